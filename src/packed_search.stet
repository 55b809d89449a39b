// Finds the common rate of a packed roll.
//
// Newton's method guesses a narrow bracket, in floats. One exact pass then totals everyone who has
// no threshold inside it, and the few who have go to the wide search. A bracket is checked in
// integers before it's used, so a bad guess can only cost time.

part proofs/packed_search

import masks
import parallel
import ./packing {
  Roll, Terms, are_sound, max_coins, members, row_size, terms_of, total, unpacked, words_ahead,
}
import ./rate { Rate }
import ./rule { is_common_rate, limited_share, spent }
import ./search
import ./slices { map_slices, piece, pieces_add_up, slice_size }
import ./terms { Coins, Recipient }
import ./thresholds { Bracket, Line, Threshold, excess, is_answer, suffices }

// Newton's method usually takes two or three passes. After this many, the wide search takes over.
const max_passes = 48

// No threshold is this high.
const max_rate = F64(max_coins + 1)

// A guess isn't refined once it's this close, as the next pass would cost more than it saved.
const close_enough = 1.0 / 1024.0

// A guess is never taken to be closer than this, which is a few times a Pivot's precision.
const min_margin = 1.0 / F64(1 << 27)

// A sample's total is taken to be off by at most this over the square root of its size. That's five
// standard errors, if amounts typically differ from their mean by two fifths.
const sample_noise = 2.0

// A sample's guess replaces Newton's passes if it's this close.
const max_sampled_margin = 0.025

// The wide search takes this many pending recipients as they are. More get a guess of their own.
const max_handed_over = 32

// A rate of `scaled` over 2 to the power `shift`.
data Pivot { scaled: u32, shift: Int where 0 <= it < 63 }

// Keeps the rate's first 31 bits.
fn Pivot.new(rate: F64) -> Pivot {
  require 0.0 <= rate <= max_rate

  exponent = Int(rate.bits() >> 52 & 0x7ff) - 1023
  shift = min(30 - exponent, 62)
  Pivot { scaled: u32((rate * F64(1 << shift)).to_int_clamped()), shift }
}

fn Pivot.threshold(self) -> Threshold { Threshold { coins: @scaled, weight: 1 << @shift } }

// A share is under a whole number of coins just when its whole part is.
inline fn Pivot.whole_share(self, terms: Terms) -> Int {
  Int((u64(terms.weight) * u64(@scaled)) >> @shift)
}

// The line that these words' total is on at this rate.
simd fn slice_line_at(words: [Int], pivot: Pivot) -> Line {
  require words.size <= slice_size
  claim if words.size % row_size == 0 { is_line_between(result, words, pivot, pivot) }

  var floors = [0; row_size], caps = [0; row_size], weight = [0; row_size], at: Size = 0
  while at + row_size <= words.size {
    invariant at % row_size == 0, at <= words.size
    invariant floors.sum() + caps.sum()
      == words[..at].sum(word => fixed_between(word, pivot, pivot))
    invariant weight.sum() == words[..at].sum(word => weight_between(word, pivot, pivot))

    words.prefetch(at + words_ahead)
    for k in 0..row_size {
      invariant floors.sum() + caps.sum()
        == words[..at + k].sum(word => fixed_between(word, pivot, pivot))
      invariant weight.sum() == words[..at + k].sum(word => weight_between(word, pivot, pivot))

      terms = Terms(words[at + k])
      share = pivot.whole_share(terms)
      floors[k] += if share < terms.floor { terms.floor } else { 0 }
      caps[k] += if share >= terms.cap { terms.cap } else { 0 }
      is_free = (share >= terms.floor) & (share < terms.cap)
      weight[k] += if is_free { terms.weight } else { 0 }
    }

    at += row_size
  }

  Line { fixed: total(floors) + total(caps), weight: total(weight) }
}

fn line_at(words: [Int], pivot: Pivot) -> Line {
  claim if words.size % row_size == 0 { is_line_between(result, words, pivot, pivot) }

  if words.size <= slice_size { return slice_line_at(words, pivot) }

  lines = map_slices(words, slice => slice_line_at(slice, pivot))
  proof if words.size % row_size == 0 {
    pieces_add_up(
      words,
      slice_size,
      word => fixed_between(word, pivot, pivot),
      lines,
      line => line.fixed,
    )
    pieces_add_up(
      words,
      slice_size,
      word => weight_between(word, pivot, pivot),
      lines,
      line => line.weight,
    )
  }

  var sum = Line {}
  for line in lines { sum = sum.plus(line) }
  prove sum.fixed == lines.sum(line => line.fixed), sum.weight == lines.sum(line => line.weight)
  sum
}

fn is_enough(pivot: Pivot, fund: Coins, settled: Line, words: [Int]) -> Bool {
  proved require words.size % row_size == 0, are_sound(words), settled.weight >= 0
  claim result == suffices(pivot.threshold(), fund, settled, members(words))

  line = line_at(words, pivot)
  proof split_is_the_total(line, words, pivot, pivot, pivot.rate())
  settled.plus(line).uses_up(fund, pivot.threshold())
}

// Those with a threshold between two rates are `pending`, and all the others are in `settled`.
data Split { settled: Line, pending: List<Int> }

simd fn split_slice(words: [Int], low: Pivot, high: Pivot) -> Split {
  require words.size <= slice_size
  proved require words.size % row_size == 0
  claim result.is_of(words, low, high)

  var floors = [0; row_size], caps = [0; row_size], weight = [0; row_size], at: Size = 0
  var is_pending = [u8(0); slice_size / row_size]  // A bit for each word.
  while at + row_size <= words.size {
    invariant at % row_size == 0, at <= words.size
    invariant floors.sum() + caps.sum() == words[..at].sum(word => fixed_between(word, low, high))
    invariant weight.sum() == words[..at].sum(word => weight_between(word, low, high))
    invariant every i in 0..at {
      is_set(is_pending, i) == has_threshold_between(words[i], low, high)
    }

    words.prefetch(at + words_ahead)
    var bits: u8 = 0
    for k in 0..row_size {
      invariant floors.sum() + caps.sum()
        == words[..at + k].sum(word => fixed_between(word, low, high))
      invariant weight.sum() == words[..at + k].sum(word => weight_between(word, low, high))
      invariant every j in 0..row_size {
        has_bit(bits, j) == (j < k and has_threshold_between(words[at + j], low, high))
      }

      terms = Terms(words[at + k])
      (least, most) = (low.whole_share(terms), high.whole_share(terms))
      (is_raised, is_capped) = (most < terms.floor, least >= terms.cap)
      is_free = (least >= terms.floor) & (most < terms.cap)
      floors[k] += if is_raised { terms.floor } else { 0 }
      caps[k] += if is_capped { terms.cap } else { 0 }
      weight[k] += if is_free { terms.weight } else { 0 }
      bits |= if is_raised | is_capped | is_free { 0 } else { u8(1) << k }
    }

    is_pending[at / row_size] = bits
    at += row_size
  }

  proof marked_is_a_filter(
    words,
    is_pending,
    words.size,
    word => has_threshold_between(word, low, high),
  )
  Split {
    settled: Line { fixed: total(floors) + total(caps), weight: total(weight) },
    pending: selected(words, is_pending),
  }
}

// The words whose bits are set.
inline fn selected(words: [Int], bits: [u8]) -> List<Int> {
  claim result == marked(words, bits, words.size)

  var count = 0
  for start in 0..words.size by 64 { count += bits.load_le64(start / 8).count_ones() }

  var found = List<Int>()
  found.reserve_exact(count.round_up(row_size))
  for block in 0..words.size.ceil_div(64) {
    invariant found == marked(words, bits, block * 64)

    start = block * 64
    var left = bits.load_le64(start / 8)
    proof loading_keeps_bits(bits, start)
    spec var from = start
    while left != 0 {
      invariant start <= from <= start + 64, found == marked(words, bits, from)
      invariant every k in 0..64 {
        has_bit(left, k) == (start + k >= from and is_set(bits, start + k))
      }

      at = start + masks.first_set_bit(left)
      proof none_is_marked(words, bits, from, at)
      found.push(words[at])
      left = masks.clear_first_set_bit(left)
      spec from = at + 1
    }

    proof none_is_marked(words, bits, from, start + 64)
  }

  proof none_is_marked(words, bits, words.size, words.size.ceil_div(64) * 64)
  found
}

// Returns none if several slices have more pending than there's room for.
fn split(words: [Int], low: Pivot, high: Pivot, room: Size) -> Split? {
  proved require words.size % row_size == 0
  claim if result is some(whole) { whole.is_of(words, low, high) }

  if words.size <= slice_size { return split_slice(words, low, high) }

  parts = map_slices(words, slice => split_slice(slice, low, high))
  count = parts.sum(part => part.pending.size)
  if count > room { return none }

  var whole = Split { settled: Line {}, pending: [] }
  whole.pending.reserve(count + row_size)
  for k, part in parts {
    invariant whole.is_of(words[..min(k * slice_size, words.size)], low, high)

    prove part.is_of(piece(words, k, slice_size), low, high)
    prove words[..min((k + 1) * slice_size, words.size)]
      == words[..min(k * slice_size, words.size)] + piece(words, k, slice_size)
    whole.settled = whole.settled.plus(part.settled)
    whole.pending.extend(part.pending)
  }

  whole
}

// The rates from `low` to `high`, which are only a guess.
data Range { low: F64 = 0.0, high: F64 = max_rate }

fn Range.around(rate: F64, margin: F64) -> Range {
  Range { low: max(rate * (1.0 - margin), 0.0), high: min(rate * (1.0 + margin), max_rate) }
}

// Halfway, in orders of magnitude.
fn Range.middle(self) -> F64 {
  if @low == 0.0 { @high / 16.0 } else { (@low * @high).sqrt() }
}

// Newton's method, which falls back on halving the range if a step would leave it.
type Newton { rate: F64, known: Range = Range {} }

// Moves to where this line, which is the one at the present rate, uses up the fund. Returns how far
// off that's likely to be, as a part of the rate.
fn Newton.step(edit self, fund: F64, line: Line, count: Size) -> F64 {
  (needed, weight) = (fund - F64(line.fixed), F64(line.weight))
  if @rate * weight >= needed { @known.high = @rate } else { @known.low = @rate }

  // Going back to the range's other end could bounce between the two for ever.
  next = needed / weight
  if next != @rate and not (@known.low < next < @known.high) {
    @rate = @known.middle()
    return max(@known.high / @rate - 1.0, min_margin)
  }

  // The error comes from the thresholds that the step passed, which count for more in a short list.
  change = (next - @rate).abs() / next
  @rate = next
  change * (3.0 * change + 4.0 / F64(count) + 1.0 / 256.0) + min_margin
}

// Takes in what an exact check has shown, which overrules anything that floats suggested.
fn Newton.keep_within(edit self, range: Range) {
  @known = Range { low: max(@known.low, range.low), high: min(@known.high, range.high) }
  if @known.low >= @known.high { @known = range }
  @rate = if @rate < @known.low { @known.low } else { @known.high }
}

// The rate at which these words and those that are `settled` use up the fund. It has to be in the
// `outer` range, since `settled` only holds there.
// allow(may-not-terminate): each nested search has about half as many words.
fn search_from(
  start: F64,
  fund: Coins,
  settled: Line,
  words: [Int],
  outer: Range,
  room: Size,
) -> Rate? {
  proved require words.size % row_size == 0, are_sound(words), settled.weight >= 0
  claim if result is some(rate) { is_answer(rate, fund, settled, members(words)) }

  var newton = Newton { rate: start, known: outer }
  for _ in 0..max_passes {
    line = settled.plus(line_at(words, Pivot(newton.rate)))
    margin = newton.step(F64(fund), line, words.size)
    if margin > close_enough and margin * F64(words.size) > 1.0 { continue }

    guess = Range.around(newton.rate, margin)
    inner = Range { low: max(guess.low, outer.low), high: min(guess.high, outer.high) }
    match try_range(inner, fund, settled, words, room) {
      :found(rate) => return rate
      :crowded => return none
      :too_low => newton.keep_within(Range { low: inner.high, high: outer.high })
      :too_high => newton.keep_within(Range { low: outer.low, high: inner.low })
    }
  }

  none
}

// A range is crowded if more have a threshold in it than there's room to copy.
type Attempt = found(Rate) | too_low | too_high | crowded

fn try_range(range: Range, fund: Coins, settled: Line, words: [Int], room: Size) -> Attempt {
  proved require words.size % row_size == 0, are_sound(words), settled.weight >= 0
  claim if result is :found(rate) { is_answer(rate, fund, settled, members(words)) }

  (low, high) = (Pivot(range.low), Pivot(range.high))
  var parts = split(words, low, high, room) else return :crowded
  (line, count) = (settled.plus(parts.settled), parts.pending.size)
  spec unpadded = parts
  parts.pending.grow_to(count.round_up(row_size), 0)
  if is_enough(low, fund, line, parts.pending) { return :too_high }
  if not is_enough(high, fund, line, parts.pending) { return :too_low }
  proof unpadded.keeps_the_answer(fund, settled, words, low, high, line, parts.pending)

  // If most are still pending, they have the very same threshold, and no guess will part them.
  if max_handed_over < count <= words.size / 2
      and search_from(range.middle(), fund, line, parts.pending, range, room) is some(rate) {
    return :found(rate)
  }

  bracket = Bracket { low: low.threshold(), high: high.threshold() }
  pending = parallel.map(parts.pending[..count], word => Terms(word).recipient())
  :found(search.rate_within(bracket, fund, line, pending))
}

// The rate that a sample needs for its part of the fund, and how far off that's likely to be.
fn estimate(start: F64, fund: F64, sample: [Int]) -> (F64, F64) {
  noise = sample_noise / F64(sample.size).sqrt()
  var newton = Newton { rate: start }
  for _ in 0..max_passes {
    line = line_at(sample, Pivot(newton.rate))
    if newton.step(fund, line, sample.size) < noise / 16.0 {
      // Only those who aren't at a limit make up for an error in the total.
      return (newton.rate, noise * fund / (newton.rate * F64(line.weight)))
    }
  }

  (newton.rate, F64.infinity())
}

// The lowest rate at which the packed shares add up to the fund, which has to be more than the
// floors need. Returns none if there's no such rate, if guessing doesn't find it, or if too many
// meet a limit near it.
pub fn find_rate(fund: Coins, roll: Roll, sample: [Int]) -> Rate? {
  proved require roll.words.size % row_size == 0, are_sound(roll.words)
  claim if result is some(rate) { is_common_rate(rate, fund, members(roll.words)) }

  if fund > roll.summary.packed_most { return none }

  room = search.max_copied(roll.words.size)
  start = min(F64(fund) / F64(roll.summary.weight), max_rate)
  if sample.is_empty() {
    return search_from(start, fund, Line {}, roll.words, Range {}, room)
  }

  (guess, margin) = estimate(start, F64(fund) * F64(sample.size) / F64(roll.words.size), sample)
  if margin <= max_sampled_margin
      and try_range(Range.around(guess, margin), fund, Line {}, roll.words, room) is :found(rate) {
    return rate
  }

  search_from(guess, fund, Line {}, roll.words, Range {}, room)
}
