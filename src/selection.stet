// Gives a coin each to the contenders with the largest keys, by radix selection.
//
// Each round counts the contenders by one digit of their keys, and finds the digit at which the
// coins run out. Those above it win, those below it lose, and the rest go on to the next round.
// The last few are just ranked.

part proofs/selection

import parallel
import ./slices { pieces_add_up, slice_count, slice_size }

pub const digit_bits = 8

const digit_count = 1 << digit_bits
const key_words = 4

// Ranking this many costs about as much as a round.
const max_ranked = 12

const keys_ahead = 32

// Each thread's share of the counting is this many slices.
const slices_per_histogram = 64

// The most significant word is first.
pub type SortKey = [u64; key_words]

pub spec fn as_number(key: SortKey) -> Int {
  opaque

  (key[0] << 192) + (key[1] << 128) + (key[2] << 64) + key[3]
}

// The key at each position, for claims to name.
pub type Keys = ProofOnly<List<SortKey>>

// The offset is from the start of the contender's slice. Keys aren't stored, since most contenders
// are decided by their first digit.
pub data Contender { offset: u16 = 0, digit: u8 = 0 }

// Nobody is in a group twice, or past the end of its slice.
pub spec fn is_tidy(group: [Contender], size: Int) -> Bool {
  (every contender in group { contender.offset < size }) and every j in 0..group.size {
    every i in 0..j { group[i].offset < group[j].offset }
  }
}

pub spec fn are_tidy(groups: [List<Contender>], size: Int) -> Bool {
  groups.size == size.ceil_div(slice_size)
    and every k, group in groups { is_tidy(group, min(size - k * slice_size, slice_size)) }
}

// The digit of the contender at this offset, or -1 if there's none.
pub spec fn digit_in(group: [Contender], offset: Int) -> Int {
  opaque

  claim -1 <= result < digit_count
  claim result < 0
    or any contender in group { contender.offset == offset and contender.digit == result }
  claim result >= 0 or every contender in group { contender.offset != offset }

  at = group.find_where(contender => contender.offset == offset) else return -1
  group[at].digit
}

pub spec fn digit_at(groups: [List<Contender>], position: Int) -> Int {
  claim -1 <= result < digit_count

  if not (0 <= position < groups.size * slice_size) { return -1 }
  digit_in(groups[position / slice_size], position % slice_size)
}

pub spec fn is_entered(groups: [List<Contender>], position: Int) -> Bool {
  digit_at(groups, position) >= 0
}

pub spec fn are_distinct(keys: [SortKey]) -> Bool {
  every j in 0..keys.size {
    every i in 0..j { as_number(keys[i]) != as_number(keys[j]) }
  }
}

// A contender with a larger digit has a larger key.
pub spec fn digits_follow(keys: [SortKey], groups: [List<Contender>]) -> Bool {
  every a in 0..keys.size {
    every b in 0..keys.size {
      if digit_at(groups, a) > digit_at(groups, b) >= 0 { as_number(keys[a]) > as_number(keys[b]) }
    }
  }
}

// The contender at `last` and those with larger keys got one coin each, and nobody else got any.
pub spec fn is_paid_down_to(
  last: Int,
  before: [Int],
  amounts: [Int],
  groups: [List<Contender>],
  keys: [SortKey],
) -> Bool {
  before.size == keys.size
    and amounts.size == keys.size
    and 0 <= last < keys.size
    and is_entered(groups, last)
    and every at in 0..keys.size {
      amounts[at]
        == before[at] + Int(is_entered(groups, at) and as_number(keys[at]) >= as_number(keys[last]))
    }
}

// Adds 1 to the amounts of the `coins` contenders with the largest keys, and returns the position
// of the one whose key is the smallest of those. There's a group of contenders for each slice.
// `prefetch` is told of a position before `key_at` is asked about it, so that the cache misses can
// overlap.
pub fn award(
  coins: Size,
  edit amounts: [Int],
  edit groups: [List<Contender>],
  keys: Keys,
  key_at: pure fn(Int) -> SortKey,
  prefetch: pure fn(Int),
) -> Size {
  require coins > 0, groups.size == slice_count(amounts.size)
  proved require every at, key in keys {
    if key_at(at) returns found { found == key }
  }

  proved require keys.size == amounts.size, are_tidy(groups, keys.size)
  proved require are_distinct(keys), digits_follow(keys, groups)
  claim amounts.sum() == (old amounts).sum() + coins
  claim is_paid_down_to(result, old amounts, amounts, old groups, keys)

  var left: Int = coins, tied = groups.sum(group => group.size)
  while tied > max_ranked {
    invariant are_tidy(groups, keys.size), tied == groups.sum(group => group.size)
    invariant amounts.sum() + left == (old amounts).sum() + coins
    invariant is_decided_so_far(old amounts, old groups, amounts, groups, keys)
    invariant tied <= max_ranked or digits_follow(keys, groups)

    cut = find_cut(groups, left)
    proof if cut.tied >= tied { all_are_tied(groups, cut.digit, keys.size) }
    if cut.tied < tied { decide_all(edit groups, cut.digit, edit amounts) }

    (left, tied) = (left - cut.above, cut.tied)
    if tied > max_ranked {
      place = next_place(groups, keys, key_at, prefetch)
      move_to(place, edit groups, keys, key_at)
    }
  }

  for k, group in groups {
    for contender in group { prefetch(k * slice_size + contender.offset) }
  }

  award_by_rank(left, edit amounts, groups, keys, key_at)
}

type Histogram = [Int; digit_count]

fn count_digits(groups: [List<Contender>]) -> Histogram {
  claim is_histogram_of(result, groups)

  if groups.size <= slices_per_histogram { return histogram_of(groups) }

  parts = parallel.filled_by(groups.size.ceil_div(slices_per_histogram), k => {
    histogram_of(groups.chunk_up_to(k, slices_per_histogram))
  })

  prove every digit in 0..digit_count {
    parts.sum(part => part[digit]) == groups.sum(group => having(group, digit))
  } by {
    pieces_add_up(
      groups,
      slices_per_histogram,
      group => having(group, digit),
      parts,
      part => part.get(digit) else 0,
    )
  }

  var counts = [0; digit_count]
  for k, part in parts {
    invariant every digit in 0..digit_count { counts[digit] == parts[..k].sum(each => each[digit]) }

    for digit in 0..digit_count { counts[digit] += part[digit] }
  }

  counts
}

fn histogram_of(groups: [List<Contender>]) -> Histogram {
  claim is_histogram_of(result, groups)

  var counts = [0; digit_count]
  for group in groups {
    spec before = counts
    for at, contender in group {
      invariant every digit in 0..digit_count {
        counts[digit] == before[digit] + having(group[..at], digit)
      }

      counts[contender.digit] += 1
    }
  }

  counts
}

// The digit at which the coins run out, and how many contenders are above it and at it.
data Cut { digit: u8, above: Int, tied: Int }

fn find_cut(groups: [List<Contender>], coins: Int) -> Cut {
  claim result.above == reaching(groups, result.digit + 1)
  claim result.tied == groups.sum(group => having(group, result.digit))

  counts = count_digits(groups)

  var above = 0
  for digit, tied in reverse counts {
    proof reaching_steps_down(groups, digit)
    if above + tied >= coins { return Cut { digit: u8(digit), above, tied } }
    above += tied
  }

  panic("there are more coins than contenders")
}

// Pays those above the digit, and keeps only those at it.
fn decide_all(edit groups: [List<Contender>], digit: u8, edit amounts: [Int]) {
  spec entered = old groups

  claim if are_tidy(entered, amounts.size) {
    are_tidy(groups, amounts.size)
      and groups.sum(group => group.size) == entered.sum(group => having(group, digit))
      and amounts.sum() == (old amounts).sum() + reaching(entered, digit + 1)
      and every at in 0..amounts.size {
        amounts[at] == (old amounts)[at] + Int(digit_at(entered, at) > digit)
          and is_entered(groups, at) == (digit_at(entered, at) == digit)
      }
  }

  parallel.each_index(groups.size, k => {
    invariant every at in k * slice_size..amounts.size { amounts[at] == (old amounts)[at] }
    invariant if are_tidy(entered, amounts.size) {
      are_tidy(groups, amounts.size)
        and (every j in 0..k { groups[j].size == having(entered[j], digit) })
        and amounts.sum() == (old amounts).sum() + reaching(entered[..k], digit + 1)
        and every at in 0..min(k * slice_size, amounts.size) {
          amounts[at] == (old amounts)[at] + Int(digit_at(entered, at) > digit)
            and is_entered(groups, at) == (digit_at(entered, at) == digit)
        }
    }

    decide(edit groups[k], digit, edit amounts.chunk_up_to(k, slice_size))
  })
}

fn decide(edit contenders: List<Contender>, digit: u8, edit amounts: [Int]) {
  spec entered = old contenders

  claim contenders.size == having(entered, digit)
  claim amounts.sum() == (old amounts).sum() + entered.count(each => each.digit >= digit + 1)
  claim if is_tidy(entered, amounts.size) {
    is_tidy(contenders, amounts.size) and every offset in 0..amounts.size {
      amounts[offset] == (old amounts)[offset] + Int(digit_in(entered, offset) > digit)
        and (digit_in(contenders, offset) >= 0) == (digit_in(entered, offset) == digit)
    }
  }

  var tied: Size = 0
  for at in 0..contenders.size {
    invariant contenders[..tied] == entered[..at].filter(each => each.digit == digit)

    contender = contenders[at]

    // A loser adds nothing to the first amount, which saves both a branch and a cache miss.
    has_won = Int(contender.digit > digit)
    amounts[Int(contender.offset) * has_won] += has_won
    contenders[tied] = contender
    tied += Int(contender.digit == digit)
  }

  contenders.truncate(tied)
}

// Where a digit is in a key.
data Place { word: Int where 0 <= it < key_words, shift: Int where 0 <= it < 64 }

inline fn Place.digit_of(self, key: SortKey) -> u8 { u8.wrap(key[@word] >> @shift) }

// The highest digit in which the contenders' keys differ. Skipping the bits that they share saves
// some twenty rounds when millions have one remainder.
fn next_place(
  groups: [List<Contender>],
  keys: Keys,
  key_at: pure fn(Int) -> SortKey,
  prefetch: pure fn(Int),
) -> Place {
  proved require every at, key in keys {
    if key_at(at) returns found { found == key }
  }

  proved require are_tidy(groups, keys.size)
  claim every a in 0..keys.size {
    every b in 0..keys.size {
      if is_entered(groups, a) and is_entered(groups, b) { result.orders(keys[a], keys[b]) }
    }
  }

  first = groups.find_where(group => not group.is_empty()) else panic("nobody is tied")
  sample = key_at(first * slice_size + groups[first][0].offset)
  differences = parallel.filled_by(groups.size, k => {
    differences_from(sample, groups[k], k * slice_size, keys, key_at, prefetch)
  })

  var bits: SortKey = [0; key_words]
  for k, difference in differences {
    invariant every at in 0..min(k * slice_size, keys.size) {
      if is_entered(groups, at) { differs_within(keys[at], sample, bits) }
    }

    add_bits(edit bits, difference)
  }

  place = top_digit(bits)
  prove every a in 0..keys.size {
    every b in 0..keys.size {
      if is_entered(groups, a) and is_entered(groups, b) { place.orders(keys[a], keys[b]) }
    }
  } by {
    top_digit_decides(keys[a], keys[b], sample, bits, place)
  }

  place
}

// The bits in which any of a group's keys differ from the sample.
fn differences_from(
  sample: SortKey,
  group: [Contender],
  start: Int,
  keys: Keys,
  key_at: pure fn(Int) -> SortKey,
  prefetch: pure fn(Int),
) -> SortKey {
  proved require keys.size <= Int.max_value()
  proved require every at, key in keys {
    if key_at(at) returns found { found == key }
  }

  claim every each in group {
    if keys.get(start + each.offset) is some(key) { differs_within(key, sample, result) }
  }

  var bits: SortKey = [0; key_words]
  for contender in group.first_items(keys_ahead) { prefetch(start + contender.offset) }
  for at, contender in group {
    invariant every i in 0..at {
      if keys.get(start + group[i].offset) is some(key) { differs_within(key, sample, bits) }
    }

    if group.get(at + keys_ahead) is some(later) { prefetch(start + later.offset) }
    key = key_at(start + contender.offset)
    add_bits(edit bits, difference_of(key, sample))
  }

  bits
}

inline fn difference_of(key: SortKey, sample: SortKey) -> SortKey {
  claim differs_within(key, sample, result)

  var bits = key
  for word in 0..key_words { bits[word] ^= sample[word] }
  bits
}

inline fn add_bits(edit bits: SortKey, more: SortKey) {
  claim every key: SortKey {
    every sample: SortKey {
      if differs_within(key, sample, old bits) or differs_within(key, sample, more) {
        differs_within(key, sample, bits)
      }
    }
  }

  for word in 0..key_words { bits[word] |= more[word] }
  prove every word in 0..key_words {
    every part: u64 {
      if is_subset(part, (old bits)[word]) or is_subset(part, more[word]) {
        is_subset(part, bits[word])
      }
    }
  }
}

fn top_digit(bits: SortKey) -> Place {
  claim result.is_top_of(bits)

  word = bits.find_where(each => each != 0) else panic("two contenders have the same key")
  Place { word, shift: max(bits[word].bit_width() - digit_bits, 0) }
}

// Gives each contender the digit that their key has at this place.
fn move_to(
  place: Place,
  edit groups: [List<Contender>],
  keys: Keys,
  key_at: pure fn(Int) -> SortKey,
) {
  spec entered = old groups

  proved require every at, key in keys {
    if key_at(at) returns found { found == key }
  }

  proved require are_tidy(groups, keys.size)
  claim are_tidy(groups, keys.size),
    groups.sum(group => group.size) == entered.sum(group => group.size)
  claim every at, key in keys {
    digit_at(groups, at) == if is_entered(entered, at) { Int(place.digit_of(key)) } else { -1 }
  }

  parallel.each_index(groups.size, k => {
    next_digits(edit groups[k], k * slice_size, place, keys, key_at)
  })
}

fn next_digits(
  edit contenders: [Contender],
  start: Int,
  place: Place,
  keys: Keys,
  key_at: pure fn(Int) -> SortKey,
) {
  proved require keys.size <= Int.max_value()
  proved require every at, key in keys {
    if key_at(at) returns found { found == key }
  }

  claim is_moved(old contenders, contenders, start, place, keys)

  for edit contender in contenders {
    contender.digit = place.digit_of(key_at(start + contender.offset))
  }
}

// This has no branches, since a processor couldn't predict them.
pub inline fn is_larger(a: SortKey, b: SortKey) -> Bool {
  claim result == (as_number(a) > as_number(b))

  var is_ahead = false
  for word in reverse 0..key_words {
    is_ahead = (a[word] > b[word]) | ((a[word] == b[word]) & is_ahead)
  }

  is_ahead
}

// The same as `award`, for a few contenders.
fn award_by_rank(
  coins: Int,
  edit amounts: [Int],
  groups: [List<Contender>],
  keys: Keys,
  key_at: pure fn(Int) -> SortKey,
) -> Size {
  proved require every at, key in keys {
    if key_at(at) returns found { found == key }
  }

  proved require keys.size == amounts.size, are_tidy(groups, keys.size), are_distinct(keys)
  claim amounts.sum() == (old amounts).sum() + coins
  claim is_paid_down_to(result, old amounts, amounts, groups, keys)

  var positions: [Size; max_ranked] = [0; max_ranked], count: Size = 0
  var rivals: [SortKey; max_ranked] = [[0; key_words]; max_ranked]
  for k, group in groups {
    invariant every i in 0..count { keys.get(positions[i]) == rivals[i] }

    for at, contender in group {
      spec end = k * slice_size + if at == 0 { 0 } else { group[at - 1].offset + 1 }

      invariant count <= max_ranked, are_listed(positions[..count], groups, end)

      positions[count] = k * slice_size + contender.offset
      rivals[count] = key_at(positions[count])
      count += 1
    }
  }

  positions[pay_the_largest(coins, edit amounts, positions[..count], rivals[..count])]
}

// Pays the positions that go with the largest keys, and returns the index of the last of those.
inline fn pay_the_largest(
  coins: Int,
  edit amounts: [Int],
  positions: [Size],
  keys: [SortKey],
) -> Size {
  require 0 < coins <= keys.size <= max_ranked, positions.size == keys.size
  proved require are_distinct(keys),
    every j in 0..keys.size {
      every i in 0..j { positions[i] < positions[j] }
    }

  proved require every position in positions { position < amounts.size }
  claim result < keys.size, amounts.sum() == (old amounts).sum() + coins
  claim every i, at in positions {
    amounts[at] == (old amounts)[at] + Int(as_number(keys[i]) >= as_number(keys[result]))
  }

  claim every at in 0..amounts.size {
    amounts[at] == (old amounts)[at] or any position in positions { position == at }
  }

  var by_rank: [Size; max_ranked] = [0; max_ranked]
  for at, key in keys {
    invariant amounts.sum()
      == (old amounts).sum() + keys[..at].count(each => rank_of(each, keys) < coins)
    invariant every i, position in positions {
      amounts[position] == (old amounts)[position] + Int(i < at and rank_of(keys[i], keys) < coins)
    }

    invariant every i in 0..at {
      if rank_of(keys[i], keys) == coins - 1 {
        rank_of(keys[by_rank[coins - 1]], keys) == coins - 1
      }
    }

    var rank = 0
    for rival in keys { rank += Int(is_larger(rival, key)) }
    prove rank == rank_of(key, keys)
    amounts[positions[at]] += Int(rank < coins)
    by_rank[rank] = at
  }

  last = by_rank[coins - 1]
  proof ranks_count_up(keys, coins)
  prove rank_of(keys[last], keys) == coins - 1
  prove every key in keys {
    (rank_of(key, keys) < coins) == (as_number(key) >= as_number(keys[last]))
  } by {
    larger_ranks_earlier(keys, key, keys[last])
    larger_ranks_earlier(keys, keys[last], key)
  }

  last
}
