// Finds the common rate of one list, by closing a bracket as src/thresholds.stet describes.
//
// Each round only visits the recipients who still have a threshold inside the bracket. For a
// long list, samples usually supply a first bracket that leaves only a few percent of them.
// They aren't copied out of the list until they're few, so memory hardly depends on the fund.

part proofs/search

import parallel
import random
import ./limits { are_uncrossed }
import ./pivots { drawn_thresholds, median_thresholds }
import ./rate { Rate }
import ./rule { is_common_rate, limited_share, spent }
import ./slices { piece, read_ahead, slice_size }
import ./terms { Coins, Recipient }
import ./thresholds {
  Bracket, Line, Threshold, cap_threshold, floor_threshold, is_answer, is_on_line, is_rising,
  line_at, line_is_the_total, on_line_if_settled, settling_keeps_the_answer, suffices,
}
import ./view { View }

// Choosing among this many thresholds takes four passes, and leaves about an eighth of the rest.
const pivot_count = 15

// This many take eight passes, and nearly always leave few enough of a long list to copy.
const long_pivot_count = 255

// Each sample's rate is about as likely to be too high as too low, so all of them are on one side
// of the answer about once in 128 lists.
const sample_count = 8

// Below this size, searching the samples costs more than it saves.
const min_sampled_size = 2048

// This many are searched one threshold at a time, with nothing allocated.
const max_few = 12

// How many a search may copy out of a list of this size. A round can hold three copies of them.
pub fn max_copied(size: Size) -> Size { max(size / 16, 2 * slice_size) }

// Everyone with a threshold inside the bracket is `pending`, and the others are in `settled`.
pub data Search { bracket: Bracket, settled: Line, pending: List<Recipient> }

fn Search.new(bracket: Bracket, settled: Line, recipients: [Recipient]) -> Search {
  claim result.bracket == bracket
  claim if is_rising(settled, recipients) { result.stands_for(settled, recipients) }

  list = View(recipients)
  Search.of_parts(bracket, settled, list, settle(list, bracket))
}

// A search of a whole list, or none if it would have to copy too many.
fn Search.if_few(bracket: Bracket, list: View) -> Search? {
  spec seen = list.seen()

  claim if result is some(search) { search.bracket == bracket }
  claim if are_uncrossed(seen) and result is some(search) { search.stands_for(Line {}, seen) }

  parts = settle(list, bracket)
  if parts.sum(part => part.offsets.size) > max_copied(list.size()) { return none }
  Search.of_parts(bracket, Line {}, list, parts)
}

pub fn Search.of_parts(bracket: Bracket, settled: Line, list: View, parts: [Part]) -> Search {
  spec seen = list.seen()
  spec is_sound = is_rising(settled, seen) and are_parts_of(parts, seen, bracket)

  claim result.bracket == bracket
  claim if is_sound { result.stands_for(settled, seen) }

  var search = Search { bracket, settled, pending: [] }
  search.pending.reserve_exact(parts.sum(part => part.offsets.size))
  for k, part in parts {
    spec done = seen[..min(k * slice_size, list.size())]

    invariant if is_sound { search.stands_for(settled, done) }

    search.settled = search.settled.plus(part.settled)
    copy_out(list.slice(k), part.offsets, edit search.pending)
  }

  search
}

fn copy_out(slice: View, offsets: [u16], edit pending: List<Recipient>) {
  claim pending == old pending + picked(slice.seen(), offsets)

  for offset in offsets { pending.push(slice.at(offset)) }
}

// One slice of a search, with the offsets of its pending in place of copies.
pub data Part { settled: Line, offsets: List<u16> }

pub fn settle(list: View, bracket: Bracket) -> List<Part> {
  spec seen = list.seen()

  claim if are_uncrossed(seen) { are_parts_of(result, seen, bracket) }

  list.map_slices(slice => settle_slice(slice, bracket))
}

fn settle_slice(recipients: [Recipient], bracket: Bracket) -> Part {
  require recipients.size <= slice_size
  claim if are_uncrossed(recipients) { result.stands_for(recipients, bracket) }

  var settled = Line {}, offsets = List<u16>()
  for at, recipient in recipients {
    spec pending = picked(recipients, offsets)

    invariant if are_uncrossed(recipients) { is_rising(settled, pending) }

    // At any rate in the bracket, the line and the pending are paid what everyone so far is.
    invariant every rate: Rate {
      if are_uncrossed(recipients) and bracket.has(rate) {
        settled.at(rate) + spent(pending, rate) == spent(recipients[..at], rate)
      }
    }

    read_ahead(recipients, at)
    (floor, cap) = (floor_threshold(recipient), cap_threshold(recipient))
    (leaves_floor, reaches_cap) = (floor.is_below(bracket.high), cap.is_below(bracket.high))
    if (leaves_floor & bracket.low.is_below(floor)) | (reaches_cap & bracket.low.is_below(cap)) {
      offsets.push(u16(at))
    } else {
      spec before = settled
      settled.add(recipient, leaves_floor, reaches_cap)
      prove every rate: Rate {
        if recipient.floor <= recipient.cap and bracket.has(rate) {
          settled.at(rate) == before.at(rate) + limited_share(recipient, rate)
        }
      } by {
        on_line_if_settled(recipient, bracket, rate)
      }
    }
  }

  Part { settled, offsets }
}

fn is_enough(rate: Threshold, fund: Coins, settled: Line, pending: View) -> Bool {
  spec seen = pending.seen()

  claim if is_rising(settled, seen) { result == suffices(rate, fund, settled, seen) }

  line = line_at(pending, rate)
  settled.plus(line).uses_up(fund, rate)
}

// One round of the search. It settles a quarter of the pending, or else halves their thresholds.
fn narrow(fund: Coins, bracket: Bracket, settled: Line, pending: [Recipient]) -> Search {
  claim if bracket.holds(fund, settled, pending) { result.leads_to(fund, settled, pending) }

  drawn = drawn_thresholds(View(pending), bracket, pivot_count)
  search = narrow_by(drawn, fund, bracket, settled, pending)
  if 4 * search.pending.size <= 3 * pending.size { return search }

  medians = median_thresholds(View(search.pending), search.bracket)
  narrow_by(medians, fund, search.bracket, search.settled, search.pending)
}

// Moves the bracket's ends to two neighboring pivots.
fn close_in(
  bracket: Bracket,
  pivots: [Threshold],
  fund: Coins,
  settled: Line,
  pending: View,
) -> Bracket {
  spec seen = pending.seen()

  claim if bracket.holds(fund, settled, seen) { result.holds(fund, settled, seen) }

  var inner = bracket, from: Size = 0, to = pivots.size
  while from < to {
    middle = (from + to) / 2
    exclude(edit inner, pivots[middle], fund, settled, pending)
    if pivots[middle].is_below(inner.high) { from = middle + 1 } else { to = middle }
  }

  inner
}

fn narrow_by(
  pivots: [Threshold],
  fund: Coins,
  bracket: Bracket,
  settled: Line,
  pending: [Recipient],
) -> Search {
  claim if bracket.holds(fund, settled, pending) { result.leads_to(fund, settled, pending) }

  inner = close_in(bracket, pivots, fund, settled, View(pending))
  search = Search(inner, settled, pending)
  proof search.is_on_course(fund, settled, pending)
  search
}

// The bracket around the rates that some samples need for their part of the fund.
fn guess_bracket(fund: Coins, list: View) -> Bracket {
  size = list.size().isqrt()
  sample_fund = Int(i128(fund) * size / list.size())
  brackets = parallel.filled_by(sample_count, k => {
    var rng = random.stream(list.size(), k)
    sample = List.filled_by(size, _ => list.at(rng.below(list.size())))
    finish(sample_fund, narrow(sample_fund, Bracket {}, Line {}, sample)).bracket
  })

  var guess = brackets[0]
  for bracket in brackets {
    if bracket.low.is_below(guess.low) { guess.low = bracket.low }
    if guess.high.is_below(bracket.high) { guess.high = bracket.high }
  }

  guess
}

// Starts from any bracket, in one pass. Returns none if it turns out not to hold the answer, or
// leaves too many pending.
fn try_bracket(fund: Coins, bracket: Bracket, list: View) -> Search? {
  spec seen = list.seen()

  claim if are_uncrossed(seen) and result is some(found) { found.leads_to(fund, Line {}, seen) }

  search = try Search.if_few(bracket, list)
  proof search.is_on_course(fund, Line {}, seen)
  if is_enough(bracket.low, fund, search.settled, View(search.pending)) { return none }
  if is_enough(bracket.high, fund, search.settled, View(search.pending)) { search } else { none }
}

fn begin(fund: Coins, list: View) -> Search {
  spec seen = list.seen()

  claim if Bracket {}.holds(fund, Line {}, seen) { result.leads_to(fund, Line {}, seen) }

  guessed = if list.size() < min_sampled_size {
    none
  } else {
    try_bracket(fund, guess_bracket(fund, list), list)
  }

  if list.size() <= max_copied(list.size()) {
    return guessed else list.show(few => narrow(fund, Bracket {}, Line {}, few))
  }

  guessed else narrow_in_place(fund, list)
}

// Goes over the whole list until few enough are pending to copy. If the pivots don't manage that,
// each round of medians halves the thresholds that are left, so five rounds do.
fn narrow_in_place(fund: Coins, list: View) -> Search {
  spec seen = list.seen()
  spec is_held = Bracket {}.holds(fund, Line {}, seen)

  claim if is_held { result.leads_to(fund, Line {}, seen) }

  var bracket = Bracket {}
  var pivots = drawn_thresholds(list, bracket, long_pivot_count)
  loop {
    bracket = close_in(bracket, pivots, fund, Line {}, list)
    if Search.if_few(bracket, list) is some(search) {
      proof search.is_on_course(fund, Line {}, seen)
      return search
    }

    pivots = median_thresholds(list, bracket)
  }
}

fn finish(fund: Coins, take search: Search) -> Search {
  spec start = old search
  spec is_held = start.bracket.holds(fund, start.settled, start.pending)

  claim result.pending == []
  claim if is_held { result.leads_to(fund, start.settled, start.pending) }

  while search.pending.size > max_few {
    search = narrow(fund, search.bracket, search.settled, search.pending)
  }

  finish_few(fund, search.bracket, search.settled, search.pending)
}

fn finish_few(fund: Coins, start: Bracket, settled: Line, pending: [Recipient]) -> Search {
  spec is_held = start.holds(fund, settled, pending)

  claim result.pending == []
  claim if is_held { result.leads_to(fund, settled, pending) }

  list = View(pending)
  var bracket = start
  for at, recipient in pending {
    invariant if is_held { bracket.holds(fund, settled, pending) }
    invariant every i in 0..at { bracket.settles(pending[i]) }

    exclude(edit bracket, floor_threshold(recipient), fund, settled, list)
    exclude(edit bracket, cap_threshold(recipient), fund, settled, list)
  }

  line = line_at(list, bracket.high)
  search = Search { bracket, settled: settled.plus(line), pending: [] }
  prove every rate: Rate {
    if is_held and bracket.has(rate) { line.at(rate) == spent(pending, rate) }
  } by {
    prove every each in pending { is_on_line(each, bracket.high, rate) } by {
      on_line_if_settled(each, bracket, rate)
    }

    line_is_the_total(line, pending, bracket.high, rate)
  }

  proof search.is_on_course(fund, settled, pending)
  search
}

// If the threshold is inside the bracket, moves one end to it.
inline fn exclude(
  edit bracket: Bracket,
  threshold: Threshold,
  fund: Coins,
  settled: Line,
  pending: View,
) {
  spec seen = pending.seen()

  claim if (old bracket).holds(fund, settled, seen) { bracket.holds(fund, settled, seen) }
  claim not bracket.surrounds(threshold)
  claim every limit: Threshold {
    if bracket.surrounds(limit) { (old bracket).surrounds(limit) }
  }

  claim every each: Recipient {
    if (old bracket).settles(each) { bracket.settles(each) }
  }

  if not bracket.surrounds(threshold) { return }

  if is_enough(threshold, fund, settled, pending) {
    bracket.high = threshold
  } else {
    bracket.low = threshold
  }
}

// The lowest rate at which the limited shares add up to the fund. The fund has to be more than
// the floors need, and no more than the recipients can take.
pub fn find_rate(fund: Coins, list: View) -> Rate {
  spec seen = list.seen()

  claim if are_uncrossed(seen) and fund > seen.sum(each => each.floor) {
    is_common_rate(result, fund, seen)
  }

  prove if are_uncrossed(seen) and fund > seen.sum(each => each.floor) {
    Bracket {}.holds(fund, Line {}, seen)
  }

  search = if list.size() <= max_few {
    list.show(few => finish_few(fund, Bracket {}, Line {}, few))
  } else {
    finish(fund, begin(fund, list))
  }

  search.settled.rate_for(fund)
}

// The same, from a bracket that holds the answer. All but the `pending` are on the `settled` line.
pub fn rate_within(
  bracket: Bracket,
  fund: Coins,
  settled: Line,
  take pending: List<Recipient>,
) -> Rate {
  claim if bracket.holds(fund, settled, pending) { is_answer(result, fund, settled, pending) }

  finish(fund, Search { bracket, settled, pending }).settled.rate_for(fund)
}
