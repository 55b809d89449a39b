// Finds the common rate.
//
// What a rate pays in all never falls as the rate rises, and it's a straight line between
// thresholds, the rates at which someone leaves their floor or reaches their cap. So the search
// closes a bracket around the answer until no threshold is left inside, and then solves that line.
// Each round only visits the recipients who still have a threshold inside the bracket. For a
// long list, samples usually supply a first bracket that leaves only a few percent of them.

import parallel
import random
import ./rate { Rate }
import ./slices { map_slices, read_ahead, slice_size }
import ./terms { Coins, Recipient, Weight }

// Choosing among this many thresholds takes four passes, and leaves about an eighth of the rest.
const pivot_count = 15

// Each sample's rate is about as likely to be too high as too low, so all of them are on one side
// of the answer about once in 128 lists.
const sample_count = 8

// Below this size, searching the samples costs more than it saves.
const min_sampled_size = 2048

// This many are searched one threshold at a time, with nothing allocated.
const max_few = 12

// A floor or a cap over a weight. It's narrower than a Rate, so that cross products fit an i128.
pub data Threshold { coins: Coins, weight: Weight }

const zero = Threshold { coins: 0, weight: 1 }
const infinity = Threshold { coins: 1, weight: 0 }

fn floor_threshold(recipient: Recipient) -> Threshold {
  Threshold { coins: recipient.floor, weight: recipient.weight }
}

fn cap_threshold(recipient: Recipient) -> Threshold {
  Threshold { coins: recipient.cap, weight: recipient.weight }
}

// Without weight this is never true, so a weightless recipient never leaves their floor.
fn Threshold.is_below(self, other: Threshold) -> Bool {
  i128(@coins) * other.weight < i128(other.coins) * @weight
}

// What some recipients are paid: `fixed` coins at their limits, and the rate times `weight`.
pub data Line { fixed: i128 = 0, weight: i128 = 0 }

pub fn Line.plus(self, other: Line) -> Line {
  Line { fixed: @fixed + other.fixed, weight: @weight + other.weight }
}

// This has no branches, since the cases come in no pattern that a processor could predict.
inline fn Line.add(edit self, recipient: Recipient, has_left_floor: Bool, has_reached_cap: Bool) {
  claim match (has_left_floor, has_reached_cap) {
    (false, false) => @fixed == old @fixed + recipient.floor and @weight == old @weight
    (true, false) => @fixed == old @fixed and @weight == old @weight + recipient.weight
    (true, true) => @fixed == old @fixed + recipient.cap and @weight == old @weight
    (false, true) => true  // A floor above its cap is refused before the search.
  }

  @fixed += max(recipient.floor * Int(not has_left_floor), recipient.cap * Int(has_reached_cap))
  @weight += recipient.weight * Int(has_left_floor != has_reached_cap)
}

pub fn Line.uses_up(self, fund: Coins, rate: Threshold) -> Bool {
  claim if @weight >= 0 {
    result == (@fixed * rate.weight + @weight * rate.coins >= fund * rate.weight)
  }

  if @fixed >= fund { return true }

  // A product that doesn't fit is larger than one that does.
  needed = (fund - @fixed) * rate.weight
  paid = @weight.checked_mul(rate.coins) else return true
  paid >= needed
}

// The line that the recipients' total is on at this rate.
fn line_at(recipients: [Recipient], rate: Threshold) -> Line {
  if recipients.size <= slice_size { return slice_line_at(recipients, rate) }

  var total = Line {}
  for line in map_slices(recipients, slice => slice_line_at(slice, rate)) {
    total = total.plus(line)
  }

  total
}

fn slice_line_at(recipients: [Recipient], rate: Threshold) -> Line {
  var line = Line {}
  for at, recipient in recipients {
    read_ahead(recipients, at)
    has_left_floor = floor_threshold(recipient).is_below(rate)
    line.add(recipient, has_left_floor, cap_threshold(recipient).is_below(rate))
  }

  line
}

fn is_enough(rate: Threshold, fund: Coins, settled: Line, pending: [Recipient]) -> Bool {
  settled.plus(line_at(pending, rate)).uses_up(fund, rate)
}

// It holds the answer if `high` uses up the fund and `low` doesn't.
pub data Bracket { low: Threshold = zero, high: Threshold = infinity }

fn Bracket.surrounds(self, threshold: Threshold) -> Bool {
  @low.is_below(threshold) and threshold.is_below(@high)
}

// Everyone with a threshold inside the bracket is `pending`, and the others are in `settled`.
data Search { bracket: Bracket, settled: Line, pending: List<Recipient> }

fn Search.new(bracket: Bracket, settled: Line, recipients: [Recipient]) -> Search {
  var search = Search { bracket, settled, pending: [] }
  for part in map_slices(recipients, slice => settle_slice(slice, bracket)) {
    search.settled = search.settled.plus(part.settled)
    search.pending.extend(part.pending)
  }

  search
}

fn settle_slice(recipients: [Recipient], bracket: Bracket) -> Search {
  var settled = Line {}, pending = List<Recipient>()
  for at, recipient in recipients {
    read_ahead(recipients, at)
    (floor, cap) = (floor_threshold(recipient), cap_threshold(recipient))
    (leaves_floor, reaches_cap) = (floor.is_below(bracket.high), cap.is_below(bracket.high))
    if (leaves_floor & bracket.low.is_below(floor)) | (reaches_cap & bracket.low.is_below(cap)) {
      pending.push(recipient)
    } else {
      settled.add(recipient, leaves_floor, reaches_cap)
    }
  }

  Search { bracket, settled, pending }
}

// Some thresholds inside the bracket, in order. Which ones decides only how fast the search is.
fn choose_pivots(pending: [Recipient], bracket: Bracket) -> List<Threshold> {
  var rng = random.new(pending.size), pivots = List<Threshold>()
  for _ in 0..pivot_count {
    recipient = pending[rng.below(pending.size)]
    for threshold in [floor_threshold(recipient), cap_threshold(recipient)] {
      if pivots.size < pivot_count and bracket.surrounds(threshold) { pivots.push(threshold) }
    }
  }

  pivots.sort_with(Threshold.is_below)
  pivots
}

// One round of the search, which moves the bracket's ends to two neighboring pivots.
fn narrow(fund: Coins, bracket: Bracket, settled: Line, pending: [Recipient]) -> Search {
  pivots = choose_pivots(pending, bracket)
  too_low = pivots.partition_point(pivot => not is_enough(pivot, fund, settled, pending))
  low = pivots[..too_low].last() else bracket.low
  high = pivots[too_low..].first() else bracket.high
  Search(Bracket { low, high }, settled, pending)
}

// The bracket around the rates that some samples need for their part of the fund.
fn guess_bracket(fund: Coins, recipients: [Recipient]) -> Bracket {
  size = recipients.size.isqrt()
  sample_fund = Int(i128(fund) * size / recipients.size)
  brackets = parallel.filled_by(sample_count, k => {
    var rng = random.stream(recipients.size, k)
    sample = List.filled_by(size, _ => recipients[rng.below(recipients.size)])
    finish(sample_fund, narrow(sample_fund, Bracket {}, Line {}, sample)).bracket
  })

  var guess = brackets[0]
  for bracket in brackets {
    if bracket.low.is_below(guess.low) { guess.low = bracket.low }
    if guess.high.is_below(bracket.high) { guess.high = bracket.high }
  }

  guess
}

// Starts from any bracket, in one pass. Returns none if it turns out not to hold the answer.
fn try_bracket(fund: Coins, bracket: Bracket, recipients: [Recipient]) -> Search? {
  search = Search(bracket, Line {}, recipients)
  if is_enough(bracket.low, fund, search.settled, search.pending) { return none }
  if is_enough(bracket.high, fund, search.settled, search.pending) { search } else { none }
}

fn begin(fund: Coins, recipients: [Recipient]) -> Search {
  guessed = if recipients.size < min_sampled_size {
    none
  } else {
    try_bracket(fund, guess_bracket(fund, recipients), recipients)
  }

  guessed else narrow(fund, Bracket {}, Line {}, recipients)
}

fn finish(fund: Coins, take search: Search) -> Search {
  while search.pending.size > max_few {
    search = narrow(fund, search.bracket, search.settled, search.pending)
  }

  finish_few(fund, search.bracket, search.settled, search.pending)
}

fn finish_few(fund: Coins, start: Bracket, settled: Line, pending: [Recipient]) -> Search {
  var bracket = start
  for recipient in pending {
    for threshold in [floor_threshold(recipient), cap_threshold(recipient)] {
      if not bracket.surrounds(threshold) { continue }
      if is_enough(threshold, fund, settled, pending) {
        bracket.high = threshold
      } else {
        bracket.low = threshold
      }
    }
  }

  Search { bracket, settled: settled.plus(line_at(pending, bracket.high)), pending: [] }
}

fn Line.rate_for(self, fund: Coins) -> Rate {
  Rate { coins: Int(fund - @fixed), weight: @weight }.in_lowest_terms()
}

// The lowest rate at which the limited shares add up to the fund. The fund has to be more than
// the floors need, and no more than the recipients can take.
pub fn find_rate(fund: Coins, recipients: [Recipient]) -> Rate {
  search = if recipients.size <= max_few {
    finish_few(fund, Bracket {}, Line {}, recipients)
  } else {
    finish(fund, begin(fund, recipients))
  }

  search.settled.rate_for(fund)
}

// The same, from a bracket that holds the answer. All but the `pending` are on the `settled` line.
pub fn rate_within(
  bracket: Bracket,
  fund: Coins,
  settled: Line,
  take pending: List<Recipient>,
) -> Rate {
  finish(fund, Search { bracket, settled, pending }).settled.rate_for(fund)
}
