// Gives a coin each to the contenders with the largest keys, by radix selection.
//
// Each round counts the contenders by one digit of their keys, and finds the digit at which the
// coins run out. Those above it win, those below it lose, and the rest go on to the next round.

import parallel
import ./slices { slice_count, slice_size }

pub const digit_bits = 8

const digit_count = 1 << digit_bits
const key_words = 4

// The most significant word is first.
pub type SortKey = [u64; key_words]

// The offset is from the start of the contender's slice. Keys aren't stored, since most contenders
// are decided by their first digit.
pub data Contender { offset: u16 = 0, digit: u8 = 0 }

// Counts one slice's contenders, which are kept at the start of that slice of their list.
pub type Histogram { size: Size = 0, counts: [u16; digit_count] = [0; digit_count] }

pub fn Histogram.new() -> Histogram { Histogram {} }

// One who isn't eligible is overwritten by the next, which saves the caller a branch.
pub inline fn Histogram.enter(
  edit self,
  edit slice: [Contender],
  contender: Contender,
  is_eligible: Bool,
) {
  slice[@size] = contender
  @size += Int(is_eligible)
  @counts[contender.digit] += u16(Int(is_eligible))
}

// Adds 1 to the amounts of the `coins` contenders with the largest keys, and returns the position
// of the one whose key is the smallest of those. Keys have to be distinct, and a contender who was
// entered with a larger digit has to have a larger key.
pub fn award(
  coins: Size,
  edit amounts: [Int],
  edit contenders: [Contender],
  edit histograms: [Histogram],
  key_at: pure fn(Int) -> SortKey,
) -> Size {
  require coins > 0, contenders.size == amounts.size, histograms.size == slice_count(amounts.size)

  var left: Int = coins, tied = List<Size>.filled(histograms.size, 0)
  loop {
    cut = find_cut(histograms, left)
    left -= cut.above
    parallel.each_index(tied.size, k => {
      edit slice = contenders.chunk_up_to(k, slice_size)
      tied[k] =
        decide(edit slice[..histograms[k].size], cut.digit, edit amounts.chunk_up_to(k, slice_size))
    })

    first = first_position(contenders, tied)
    if cut.tied == 1 {
      amounts[first] += 1
      return first
    }

    place = next_place(contenders, tied, key_at(first), key_at)
    parallel.each_index(tied.size, k => {
      edit slice = contenders.chunk_up_to(k, slice_size)
      histograms[k] = recount(edit slice[..tied[k]], k * slice_size, place, key_at)
    })
  }
}

// The digit at which the coins run out, and how many contenders are above it and at it.
data Cut { digit: u8, above: Int, tied: Int }

fn find_cut(histograms: [Histogram], coins: Int) -> Cut {
  var totals = [0; digit_count]
  for histogram in histograms {
    if histogram.size == 0 { continue }
    for digit in 0..digit_count { totals[digit] += histogram.counts[digit] }
  }

  var above = 0
  for digit, tied in reverse totals {
    if above + tied >= coins { return Cut { digit: u8(digit), above, tied } }
    above += tied
  }

  panic("there are more coins than contenders")
}

// Pays those above the digit, moves those at it to the front, and returns how many it moved.
fn decide(edit contenders: [Contender], digit: u8, edit amounts: [Int]) -> Size {
  var tied: Size = 0
  for at in 0..contenders.size {
    contender = contenders[at]
    amounts[contender.offset] += Int(contender.digit > digit)
    if contender.digit == digit {
      contenders[tied] = contender
      tied += 1
    }
  }

  tied
}

fn first_position(contenders: [Contender], sizes: [Size]) -> Size {
  k = sizes.find_where(size => size > 0) else panic("some contender has the cut's digit")
  k * slice_size + contenders[k * slice_size].offset
}

// Where a digit is in a key.
data Place { word: Int where 0 <= it < key_words, shift: Int where 0 <= it < 64 }

// The highest digit in which any contender's key differs from `sample`. Skipping the bits that
// they share saves some twenty rounds when millions have one remainder.
fn next_place(
  contenders: [Contender],
  sizes: [Size],
  sample: SortKey,
  key_at: pure fn(Int) -> SortKey,
) -> Place {
  differences = parallel.filled_by(sizes.size, k => {
    var bits: SortKey = [0; key_words]
    for contender in contenders.chunk_up_to(k, slice_size)[..sizes[k]] {
      key = key_at(k * slice_size + contender.offset)
      for word in 0..key_words { bits[word] |= key[word] ^ sample[word] }
    }

    bits
  })

  for word in 0..key_words {
    var bits: u64 = 0
    for difference in differences { bits |= difference[word] }
    if bits != 0 {
      return Place { word, shift: max(bits.bit_width() - digit_bits, 0) }
    }
  }

  panic("two contenders have the same key")
}

// Gives a slice's contenders their next digits.
fn recount(
  edit contenders: [Contender],
  start: Int,
  place: Place,
  key_at: pure fn(Int) -> SortKey,
) -> Histogram {
  var histogram = Histogram { size: contenders.size }
  for edit contender in contenders {
    contender.digit = u8.wrap(key_at(start + contender.offset)[place.word] >> place.shift)
    histogram.counts[contender.digit] += 1
  }

  histogram
}
