// Gives a coin each to the contenders with the largest keys, by radix selection.
//
// Each round counts the contenders by one digit of their keys, and finds the digit at which the
// coins run out. Those above it win, those below it lose, and the rest go on to the next round.
// The last few are just ranked.

part proofs/selection

import parallel
import ./slices { piece, pieces_add_up, slice_count, slice_size }

pub const digit_bits = 8

const digit_count = 1 << digit_bits
const key_words = 4

// Ranking this many costs about as much as a round.
const max_ranked = 12

const keys_ahead = 32

// Each thread's share of the counting is this many slices.
const slices_per_histogram = 64

// The most significant word is first.
pub type SortKey = [u64; key_words]

// The offset is from the start of the contender's slice. Keys aren't stored, since most contenders
// are decided by their first digit.
pub data Contender { offset: u16 = 0, digit: u8 = 0 }

// Nobody is in a group twice, or past the end of its slice.
pub spec fn is_tidy(group: [Contender], size: Int) -> Bool {
  (every contender in group { contender.offset < size }) and every j in 0..group.size {
    every i in 0..j { group[i].offset < group[j].offset }
  }
}

pub spec fn are_tidy(groups: [List<Contender>], size: Int) -> Bool {
  groups.size == size.ceil_div(slice_size)
    and every k, group in groups { is_tidy(group, min(size - k * slice_size, slice_size)) }
}

// The digit of the contender at this offset, or -1 if there's none.
pub spec fn digit_in(group: [Contender], offset: Int) -> Int {
  opaque

  claim -1 <= result < digit_count
  claim result < 0
    or any contender in group { contender.offset == offset and contender.digit == result }
  claim result >= 0 or every contender in group { contender.offset != offset }

  at = group.find_where(contender => contender.offset == offset) else return -1
  group[at].digit
}

pub spec fn digit_at(groups: [List<Contender>], position: Int) -> Int {
  claim -1 <= result < digit_count

  if not (0 <= position < groups.size * slice_size) { return -1 }
  digit_in(groups[position / slice_size], position % slice_size)
}

pub spec fn is_entered(groups: [List<Contender>], position: Int) -> Bool {
  digit_at(groups, position) >= 0
}

// Adds 1 to the amounts of the `coins` contenders with the largest keys, and returns the position
// of the one whose key is the smallest of those. There's a group of contenders for each slice. Keys
// have to be distinct, and a contender with a larger digit has to have a larger key. `prefetch` is
// told of a position before `key_at` is asked about it, so that the cache misses can overlap.
pub fn award(
  coins: Size,
  edit amounts: [Int],
  edit groups: [List<Contender>],
  key_at: pure fn(Int) -> SortKey,
  prefetch: pure fn(Int),
) -> Size {
  require coins > 0, groups.size == slice_count(amounts.size)

  var left: Int = coins, tied = groups.sum(group => group.size)
  while tied > max_ranked {
    cut = find_cut(groups, left)
    if cut.tied < tied { decide_all(edit groups, cut.digit, edit amounts) }

    (left, tied) = (left - cut.above, cut.tied)
    if tied > max_ranked {
      place = next_place(groups, key_at, prefetch)
      groups.parallel_each(
        (k, edit group) => next_digits(edit group, k * slice_size, place, key_at)
      )
    }
  }

  for k, group in groups {
    for contender in group { prefetch(k * slice_size + contender.offset) }
  }

  award_by_rank(left, edit amounts, groups, key_at)
}

type Histogram = [Int; digit_count]

fn count_digits(groups: [List<Contender>]) -> Histogram {
  claim is_histogram_of(result, groups)

  if groups.size <= slices_per_histogram { return histogram_of(groups) }

  parts = parallel.filled_by(groups.size.ceil_div(slices_per_histogram), k => {
    histogram_of(groups.chunk_up_to(k, slices_per_histogram))
  })

  prove every k, part in parts {
    is_histogram_of(part, piece(groups, k, slices_per_histogram))
  }

  prove every digit in 0..digit_count {
    parts.sum(part => part[digit]) == groups.sum(group => having(group, digit))
  } by {
    pieces_add_up(
      groups,
      slices_per_histogram,
      group => having(group, digit),
      parts,
      part => part.get(digit) else 0,
    )
  }

  var counts = [0; digit_count]
  for k, part in parts {
    invariant every digit in 0..digit_count { counts[digit] == parts[..k].sum(each => each[digit]) }

    for digit in 0..digit_count { counts[digit] += part[digit] }
  }

  counts
}

fn histogram_of(groups: [List<Contender>]) -> Histogram {
  claim is_histogram_of(result, groups)

  var counts = [0; digit_count]
  for k, group in groups {
    invariant is_histogram_of(counts, groups[..k])

    spec before = counts
    for at, contender in group {
      invariant every digit in 0..digit_count {
        counts[digit] == before[digit] + having(group[..at], digit)
      }

      counts[contender.digit] += 1
    }
  }

  counts
}

// The digit at which the coins run out, and how many contenders are above it and at it.
data Cut { digit: u8, above: Int, tied: Int }

fn find_cut(groups: [List<Contender>], coins: Int) -> Cut {
  claim result.above == reaching(groups, result.digit + 1)
  claim result.tied == groups.sum(group => having(group, result.digit))

  counts = count_digits(groups)
  prove every group in groups {
    group.count(contender => contender.digit >= digit_count) == 0
  }

  var above = 0
  for digit, tied in reverse counts {
    invariant above == reaching(groups, digit)

    proof reaching_steps_down(groups, digit)
    if above + tied >= coins { return Cut { digit: u8(digit), above, tied } }
    above += tied
  }

  panic("there are more coins than contenders")
}

// Pays those above the digit, and keeps only those at it.
fn decide_all(edit groups: [List<Contender>], digit: u8, edit amounts: [Int]) {
  spec entered = old groups

  claim if are_tidy(entered, amounts.size) {
    are_tidy(groups, amounts.size)
      and amounts.sum() == (old amounts).sum() + reaching(entered, digit + 1)
      and every at in 0..amounts.size {
        amounts[at] == (old amounts)[at] + Int(digit_at(entered, at) > digit)
          and is_entered(groups, at) == (digit_at(entered, at) == digit)
      }
  }

  parallel.each_index(groups.size, k => {
    invariant every j in k..groups.size { groups[j] == entered[j] }
    invariant every at in k * slice_size..amounts.size { amounts[at] == (old amounts)[at] }
    invariant if are_tidy(entered, amounts.size) {
      are_tidy(groups, amounts.size)
        and amounts.sum() == (old amounts).sum() + reaching(entered[..k], digit + 1)
        and every at in 0..min(k * slice_size, amounts.size) {
          amounts[at] == (old amounts)[at] + Int(digit_at(entered, at) > digit)
            and is_entered(groups, at) == (digit_at(entered, at) == digit)
        }
    }

    decide(edit groups[k], digit, edit amounts.chunk_up_to(k, slice_size))
  })
}

fn decide(edit contenders: List<Contender>, digit: u8, edit amounts: [Int]) {
  spec entered = old contenders

  claim amounts.sum() == (old amounts).sum() + entered.count(each => each.digit >= digit + 1)
  claim if is_tidy(entered, amounts.size) {
    is_tidy(contenders, amounts.size) and every offset in 0..amounts.size {
      amounts[offset] == (old amounts)[offset] + Int(digit_in(entered, offset) > digit)
        and (digit_in(contenders, offset) >= 0) == (digit_in(entered, offset) == digit)
    }
  }

  var tied: Size = 0
  for at in 0..contenders.size {
    invariant tied <= at, contenders.size == entered.size
    invariant contenders[..tied] == entered[..at].filter(each => each.digit == digit)
    invariant every i in at..entered.size { contenders[i] == entered[i] }
    invariant amounts.sum()
      == (old amounts).sum() + entered[..at].count(each => each.digit >= digit + 1)
    invariant if is_tidy(entered, amounts.size) {
      every offset in 0..amounts.size {
        is_done = at > 0 and offset <= entered[at - 1].offset
        amounts[offset]
          == (old amounts)[offset] + Int(is_done and digit_in(entered, offset) > digit)
      }
    }

    contender = contenders[at]

    // A loser adds nothing to the first amount, which saves both a branch and a cache miss.
    has_won = Int(contender.digit > digit)
    amounts[Int(contender.offset) * has_won] += has_won
    contenders[tied] = contender
    tied += Int(contender.digit == digit)
  }

  contenders.truncate(tied)
}

// Where a digit is in a key.
data Place { word: Int where 0 <= it < key_words, shift: Int where 0 <= it < 64 }

// The highest digit in which the contenders' keys differ. Skipping the bits that they share saves
// some twenty rounds when millions have one remainder.
fn next_place(
  groups: [List<Contender>],
  key_at: pure fn(Int) -> SortKey,
  prefetch: pure fn(Int),
) -> Place {
  first = groups.find_where(group => not group.is_empty()) else panic("nobody is tied")
  sample = key_at(first * slice_size + groups[first][0].offset)
  differences = parallel.filled_by(groups.size, k => {
    var bits: SortKey = [0; key_words]
    for contender in groups[k].first_items(keys_ahead) {
      prefetch(k * slice_size + contender.offset)
    }

    for at, contender in groups[k] {
      if groups[k].get(at + keys_ahead) is some(later) { prefetch(k * slice_size + later.offset) }
      key = key_at(k * slice_size + contender.offset)
      for word in 0..key_words { bits[word] |= key[word] ^ sample[word] }
    }

    bits
  })

  for word in 0..key_words {
    var bits: u64 = 0
    for difference in differences { bits |= difference[word] }
    if bits != 0 {
      return Place { word, shift: max(bits.bit_width() - digit_bits, 0) }
    }
  }

  panic("two contenders have the same key")
}

fn next_digits(
  edit contenders: [Contender],
  start: Int,
  place: Place,
  key_at: pure fn(Int) -> SortKey,
) {
  for edit contender in contenders {
    contender.digit = u8.wrap(key_at(start + contender.offset)[place.word] >> place.shift)
  }
}

// This has no branches, since a processor couldn't predict them.
pub inline fn is_larger(a: SortKey, b: SortKey) -> Bool {
  var is_ahead = false
  for word in reverse 0..key_words {
    is_ahead = (a[word] > b[word]) | ((a[word] == b[word]) & is_ahead)
  }

  is_ahead
}

// The same as `award`, for a few contenders.
fn award_by_rank(
  coins: Int,
  edit amounts: [Int],
  groups: [List<Contender>],
  key_at: pure fn(Int) -> SortKey,
) -> Size {
  var positions: [Size; max_ranked] = [0; max_ranked], count: Size = 0
  var keys: [SortKey; max_ranked] = [[0; key_words]; max_ranked]
  for k, group in groups {
    for contender in group {
      positions[count] = k * slice_size + contender.offset
      keys[count] = key_at(positions[count])
      count += 1
    }
  }

  var by_rank: [Size; max_ranked] = [0; max_ranked]
  for at in 0..count {
    var rank = 0
    for rival in keys[..count] { rank += Int(is_larger(rival, keys[at])) }
    amounts[positions[at]] += Int(rank < coins)
    by_rank[rank] = positions[at]
  }

  by_rank[..count][coins - 1]
}
