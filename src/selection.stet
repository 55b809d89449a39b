// Gives a coin each to the contenders with the largest keys, by radix selection.
//
// Each round counts the contenders by one digit of their keys, and finds the digit at which the
// coins run out. Those above it win, those below it lose, and the rest go on to the next round.
// The last few are just ranked.

import parallel
import ./slices { slice_count, slice_size }

pub const digit_bits = 8

const digit_count = 1 << digit_bits
const key_words = 4

// Ranking this many costs about as much as a round.
const max_ranked = 12

const keys_ahead = 32

// Each thread's share of the counting is at least this many slices.
const slices_per_histogram = 64

// The most significant word is first.
pub type SortKey = [u64; key_words]

// The offset is from the start of the contender's slice. Keys aren't stored, since most contenders
// are decided by their first digit.
pub data Contender { offset: u16 = 0, digit: u8 = 0 }

// Adds 1 to the amounts of the `coins` contenders with the largest keys, and returns the position
// of the one whose key is the smallest of those. There's a group of contenders for each slice. Keys
// have to be distinct, and a contender with a larger digit has to have a larger key. `prefetch` is
// told of a position before `key_at` is asked about it, so that the cache misses can overlap.
pub fn award(
  coins: Size,
  edit amounts: [Int],
  edit groups: [List<Contender>],
  key_at: pure fn(Int) -> SortKey,
  prefetch: pure fn(Int),
) -> Size {
  require coins > 0, groups.size == slice_count(amounts.size)

  var left: Int = coins, tied = groups.sum(group => group.size)
  while tied > max_ranked {
    cut = find_cut(count_digits(groups), left)
    if cut.tied < tied {
      parallel.each_index(groups.size, k => {
        decide(edit groups[k], cut.digit, edit amounts.chunk_up_to(k, slice_size))
      })
    }

    (left, tied) = (left - cut.above, cut.tied)
    if tied > max_ranked {
      place = next_place(groups, key_at, prefetch)
      groups.parallel_each(
        (k, edit group) => next_digits(edit group, k * slice_size, place, key_at)
      )
    }
  }

  for k, group in groups {
    for contender in group { prefetch(k * slice_size + contender.offset) }
  }

  award_by_rank(left, edit amounts, groups, key_at)
}

type Histogram = [Int; digit_count]

fn count_digits(groups: [List<Contender>]) -> Histogram {
  parallel.fold(
    groups.size,
    max(groups.size / slices_per_histogram, 1),
    [0; digit_count],
    (edit counts, k) => {
      for contender in groups[k] { counts[contender.digit] += 1 }
    },
    (edit counts, take part) => {
      for digit in 0..digit_count { counts[digit] += part[digit] }
    },
  )
}

// The digit at which the coins run out, and how many contenders are above it and at it.
data Cut { digit: u8, above: Int, tied: Int }

fn find_cut(counts: Histogram, coins: Int) -> Cut {
  var above = 0
  for digit, tied in reverse counts {
    if above + tied >= coins { return Cut { digit: u8(digit), above, tied } }
    above += tied
  }

  panic("there are more coins than contenders")
}

// Pays those above the digit, and keeps only those at it.
fn decide(edit contenders: List<Contender>, digit: u8, edit amounts: [Int]) {
  var tied: Size = 0
  for at in 0..contenders.size {
    contender = contenders[at]

    // A loser adds nothing to the first amount, which saves both a branch and a cache miss.
    has_won = Int(contender.digit > digit)
    amounts[Int(contender.offset) * has_won] += has_won
    contenders[tied] = contender
    tied += Int(contender.digit == digit)
  }

  contenders.truncate(tied)
}

// Where a digit is in a key.
data Place { word: Int where 0 <= it < key_words, shift: Int where 0 <= it < 64 }

// The highest digit in which the contenders' keys differ. Skipping the bits that they share saves
// some twenty rounds when millions have one remainder.
fn next_place(
  groups: [List<Contender>],
  key_at: pure fn(Int) -> SortKey,
  prefetch: pure fn(Int),
) -> Place {
  first = groups.find_where(group => not group.is_empty()) else panic("nobody is tied")
  sample = key_at(first * slice_size + groups[first][0].offset)
  differences = parallel.filled_by(groups.size, k => {
    var bits: SortKey = [0; key_words]
    for contender in groups[k].first_items(keys_ahead) {
      prefetch(k * slice_size + contender.offset)
    }

    for at, contender in groups[k] {
      if groups[k].get(at + keys_ahead) is some(later) { prefetch(k * slice_size + later.offset) }
      key = key_at(k * slice_size + contender.offset)
      for word in 0..key_words { bits[word] |= key[word] ^ sample[word] }
    }

    bits
  })

  for word in 0..key_words {
    var bits: u64 = 0
    for difference in differences { bits |= difference[word] }
    if bits != 0 {
      return Place { word, shift: max(bits.bit_width() - digit_bits, 0) }
    }
  }

  panic("two contenders have the same key")
}

fn next_digits(
  edit contenders: [Contender],
  start: Int,
  place: Place,
  key_at: pure fn(Int) -> SortKey,
) {
  for edit contender in contenders {
    contender.digit = u8.wrap(key_at(start + contender.offset)[place.word] >> place.shift)
  }
}

// This has no branches, since a processor couldn't predict them.
pub inline fn is_larger(a: SortKey, b: SortKey) -> Bool {
  var is_ahead = false
  for word in reverse 0..key_words {
    is_ahead = (a[word] > b[word]) | ((a[word] == b[word]) & is_ahead)
  }

  is_ahead
}

// The same as `award`, for a few contenders.
fn award_by_rank(
  coins: Int,
  edit amounts: [Int],
  groups: [List<Contender>],
  key_at: pure fn(Int) -> SortKey,
) -> Size {
  var positions: [Size; max_ranked] = [0; max_ranked], count: Size = 0
  var keys: [SortKey; max_ranked] = [[0; key_words]; max_ranked]
  for k, group in groups {
    for contender in group {
      positions[count] = k * slice_size + contender.offset
      keys[count] = key_at(positions[count])
      count += 1
    }
  }

  var by_rank: [Size; max_ranked] = [0; max_ranked]
  for at in 0..count {
    var rank = 0
    for rival in keys[..count] { rank += Int(is_larger(rival, keys[at])) }
    amounts[positions[at]] += Int(rank < coins)
    by_rank[rank] = positions[at]
  }

  by_rank[..count][coins - 1]
}
