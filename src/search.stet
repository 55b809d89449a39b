// Finds the common rate.
//
// What a rate pays in all never falls as the rate rises, and it's a straight line between
// thresholds, the rates at which someone leaves their floor or reaches their cap. So the search
// closes a bracket around the answer until no threshold is left inside, and then solves that line.
// Each round only visits the recipients who still have a threshold inside the bracket. For a
// long list, samples usually supply a first bracket that leaves only a few percent of them.
// They aren't copied out of the list until they're few, so memory hardly depends on the fund.
// Until then, the list is read through a screen, which hides anyone who has been left out.

part proofs/search

import parallel
import random
import sorted
import ./limits { are_uncrossed }
import ./rate { Rate }
import ./rule { is_common_rate, limited_share, spent }
import ./screen { Screen, no_screen }
import ./slices { piece, pieces_add_up, read_ahead, slice_size }
import ./terms { Coins, Recipient, Weight }

// Choosing among this many thresholds takes four passes, and leaves about an eighth of the rest.
const pivot_count = 15

// This many take eight passes, and nearly always leave few enough of a long list to copy.
const long_pivot_count = 255

// Each sample's rate is about as likely to be too high as too low, so all of them are on one side
// of the answer about once in 128 lists.
const sample_count = 8

// Below this size, searching the samples costs more than it saves.
const min_sampled_size = 2048

// This many are searched one threshold at a time, with nothing allocated.
const max_few = 12

// How many a search may copy out of a list of this size. A round can hold three copies of them.
pub fn max_copied(size: Size) -> Size { max(size / 16, 2 * slice_size) }

// A floor or a cap over a weight. It's narrower than a Rate, so that cross products fit an i128.
pub data Threshold { coins: Coins, weight: Weight }

const zero = Threshold { coins: 0, weight: 1 }
const infinity = Threshold { coins: 1, weight: 0 }

// One without weight is infinite, and no claim asks for its rate.
pub spec fn Threshold.rate(self) -> Rate { Rate { coins: @coins, weight: max(@weight, 1) } }

pub fn floor_threshold(recipient: Recipient) -> Threshold {
  Threshold { coins: recipient.floor, weight: recipient.weight }
}

pub fn cap_threshold(recipient: Recipient) -> Threshold {
  Threshold { coins: recipient.cap, weight: recipient.weight }
}

// Without weight this is never true, so a weightless recipient never leaves their floor.
pub fn Threshold.is_below(self, other: Threshold) -> Bool {
  i128(@coins) * other.weight < i128(other.coins) * @weight
}

// What some recipients are paid: `fixed` coins at their limits, and the rate times `weight`.
pub data Line { fixed: i128 = 0, weight: i128 = 0 }

// Like `limited_share`, this is in parts of a coin.
pub spec fn Line.at(self, rate: Rate) -> Int { @fixed * rate.weight + @weight * rate.coins }

// What a rate pays a line and some more recipients, beyond the fund.
pub spec fn excess(fund: Coins, settled: Line, pending: [Recipient], rate: Rate) -> Int {
  settled.at(rate) + spent(pending, rate) - fund * rate.weight
}

pub spec fn is_rising(settled: Line, pending: [Recipient]) -> Bool {
  settled.weight >= 0 and are_uncrossed(pending)
}

// What `is_common_rate` says, for a search that has settled some of the recipients.
pub spec fn is_answer(rate: Rate, fund: Coins, settled: Line, pending: [Recipient]) -> Bool {
  opaque

  excess(fund, settled, pending, rate) == 0 and every lower: Rate {
    if lower.is_below(rate) { excess(fund, settled, pending, lower) < 0 }
  }
}

pub spec fn suffices(rate: Threshold, fund: Coins, settled: Line, pending: [Recipient]) -> Bool {
  opaque

  rate.weight == 0 or excess(fund, settled, pending, rate.rate()) >= 0
}

pub fn Line.plus(self, other: Line) -> Line {
  Line { fixed: @fixed + other.fixed, weight: @weight + other.weight }
}

// This has no branches, since the cases come in no pattern that a processor could predict.
inline fn Line.add(edit self, recipient: Recipient, has_left_floor: Bool, has_reached_cap: Bool) {
  claim match (has_left_floor, has_reached_cap) {
    (false, false) => @fixed == old @fixed + recipient.floor and @weight == old @weight
    (true, false) => @fixed == old @fixed and @weight == old @weight + recipient.weight
    (true, true) => @fixed == old @fixed + recipient.cap and @weight == old @weight
    (false, true) => true  // A floor above its cap is refused before the search.
  }

  @fixed += max(recipient.floor * Int(not has_left_floor), recipient.cap * Int(has_reached_cap))
  @weight += recipient.weight * Int(has_left_floor != has_reached_cap)
}

pub fn Line.uses_up(self, fund: Coins, rate: Threshold) -> Bool {
  claim if @weight >= 0 {
    result == (@fixed * rate.weight + @weight * rate.coins >= fund * rate.weight)
  }

  if @fixed >= fund { return true }

  // A product that doesn't fit is larger than one that does.
  needed = (fund - @fixed) * rate.weight
  paid = @weight.checked_mul(rate.coins) else return true
  paid >= needed
}

// The line that the recipients' total is on at this rate.
pub fn line_at(recipients: [Recipient], rate: Threshold, screen: Screen = no_screen) -> Line {
  spec seen = screen.view_of(recipients)

  claim if are_uncrossed(seen) { result.is_of(seen, rate) }
  claim if are_uncrossed(seen) and rate.weight > 0 {
    result.at(rate.rate()) == spent(seen, rate.rate())
  } by {
    line_is_the_total(result, seen, rate, rate.rate())
  }

  if recipients.size <= slice_size {
    return screen.show(recipients, few => slice_line_at(few, rate))
  }

  lines = screen.map_slices(recipients, slice => slice_line_at(slice, rate))
  proof if are_uncrossed(seen) {
    pieces_add_up(seen, slice_size, each => fixed_below(each, rate), lines, line => line.fixed)
    pieces_add_up(seen, slice_size, each => weight_below(each, rate), lines, line => line.weight)
  }

  var total = Line {}
  for line in lines { total = total.plus(line) }
  prove total.fixed == lines.sum(line => line.fixed), total.weight == lines.sum(line => line.weight)

  total
}

fn slice_line_at(recipients: [Recipient], rate: Threshold) -> Line {
  claim if are_uncrossed(recipients) { result.is_of(recipients, rate) }

  var line = Line {}
  for at, recipient in recipients {
    read_ahead(recipients, at)
    has_left_floor = floor_threshold(recipient).is_below(rate)
    line.add(recipient, has_left_floor, cap_threshold(recipient).is_below(rate))
  }

  line
}

fn is_enough(
  rate: Threshold,
  fund: Coins,
  settled: Line,
  pending: [Recipient],
  screen: Screen = no_screen,
) -> Bool {
  spec seen = screen.view_of(pending)

  claim if is_rising(settled, seen) { result == suffices(rate, fund, settled, seen) }

  line = line_at(pending, rate, screen)
  settled.plus(line).uses_up(fund, rate)
}

pub data Bracket { low: Threshold = zero, high: Threshold = infinity }
  where low.weight > 0 and high.coins > 0

pub spec fn Bracket.has(self, rate: Rate) -> Bool {
  opaque

  @low.coins * rate.weight <= rate.coins * @low.weight
    and rate.coins * @high.weight <= @high.coins * rate.weight
}

// It holds the answer if `high` uses up the fund and `low` doesn't.
pub spec fn Bracket.holds(self, fund: Coins, settled: Line, pending: [Recipient]) -> Bool {
  is_rising(settled, pending)
    and not suffices(@low, fund, settled, pending)
    and suffices(@high, fund, settled, pending)
}

pub fn Bracket.surrounds(self, threshold: Threshold) -> Bool {
  @low.is_below(threshold) and threshold.is_below(@high)
}

// Everyone with a threshold inside the bracket is `pending`, and the others are in `settled`.
pub data Search { bracket: Bracket, settled: Line, pending: List<Recipient> }

fn Search.new(bracket: Bracket, settled: Line, recipients: [Recipient]) -> Search {
  claim result.bracket == bracket
  claim if is_rising(settled, recipients) { result.stands_for(settled, recipients) }

  Search.of_parts(bracket, settled, recipients, settle(recipients, bracket))
}

// A search of a whole list, or none if it would have to copy too many.
fn Search.if_few(bracket: Bracket, recipients: [Recipient], screen: Screen) -> Search? {
  spec seen = screen.view_of(recipients)

  claim if result is some(search) { search.bracket == bracket }
  claim if are_uncrossed(seen) and result is some(search) { search.stands_for(Line {}, seen) }

  parts = settle(recipients, bracket, screen)
  if parts.sum(part => part.offsets.size) > max_copied(recipients.size) { return none }
  Search.of_parts(bracket, Line {}, recipients, parts, screen)
}

pub fn Search.of_parts(
  bracket: Bracket,
  settled: Line,
  recipients: [Recipient],
  parts: [Part],
  screen: Screen = no_screen,
) -> Search {
  spec seen = screen.view_of(recipients)
  spec is_sound = is_rising(settled, seen) and are_parts_of(parts, seen, bracket)

  claim result.bracket == bracket
  claim if is_sound { result.stands_for(settled, seen) }

  var search = Search { bracket, settled, pending: [] }
  search.pending.reserve_exact(parts.sum(part => part.offsets.size))
  for k, part in parts {
    spec done = seen[..min(k * slice_size, recipients.size)]

    invariant if is_sound { search.stands_for(settled, done) }

    slice = recipients.chunk_up_to(k, slice_size)
    search.settled = search.settled.plus(part.settled)
    copy_out(slice, part.offsets, screen, edit search.pending)
  }

  search
}

fn copy_out(
  recipients: [Recipient],
  offsets: [u16],
  screen: Screen,
  edit pending: List<Recipient>,
) {
  claim pending == old pending + picked(screen.view_of(recipients), offsets)

  for offset in offsets { pending.push(screen.apply(recipients[offset])) }
}

// One slice of a search, with the offsets of its pending in place of copies.
pub data Part { settled: Line, offsets: List<u16> }

pub fn settle(recipients: [Recipient], bracket: Bracket, screen: Screen = no_screen) -> List<Part> {
  spec seen = screen.view_of(recipients)

  claim if are_uncrossed(seen) { are_parts_of(result, seen, bracket) }

  screen.map_slices(recipients, slice => settle_slice(slice, bracket))
}

fn settle_slice(recipients: [Recipient], bracket: Bracket) -> Part {
  require recipients.size <= slice_size
  claim if are_uncrossed(recipients) { result.stands_for(recipients, bracket) }

  var settled = Line {}, offsets = List<u16>()
  for at, recipient in recipients {
    spec pending = picked(recipients, offsets)

    invariant if are_uncrossed(recipients) { is_rising(settled, pending) }

    // At any rate in the bracket, the line and the pending are paid what everyone so far is.
    invariant every rate: Rate {
      if are_uncrossed(recipients) and bracket.has(rate) {
        settled.at(rate) + spent(pending, rate) == spent(recipients[..at], rate)
      }
    }

    read_ahead(recipients, at)
    (floor, cap) = (floor_threshold(recipient), cap_threshold(recipient))
    (leaves_floor, reaches_cap) = (floor.is_below(bracket.high), cap.is_below(bracket.high))
    if (leaves_floor & bracket.low.is_below(floor)) | (reaches_cap & bracket.low.is_below(cap)) {
      offsets.push(u16(at))
    } else {
      spec before = settled
      settled.add(recipient, leaves_floor, reaches_cap)
      prove every rate: Rate {
        if recipient.floor <= recipient.cap and bracket.has(rate) {
          settled.at(rate) == before.at(rate) + limited_share(recipient, rate)
        }
      } by {
        on_line_if_settled(recipient, bracket, rate)
      }
    }
  }

  Part { settled, offsets }
}

// Some thresholds inside the bracket, in order. Which ones decides only how fast the search is.
fn choose_pivots(
  pending: [Recipient],
  bracket: Bracket,
  count: Size = pivot_count,
  screen: Screen = no_screen,
) -> List<Threshold> {
  var rng = random.new(pending.size), pivots = List<Threshold>()
  for _ in 0..count {
    recipient = screen.apply(pending[rng.below(pending.size)])
    for threshold in [floor_threshold(recipient), cap_threshold(recipient)] {
      if pivots.size < count and bracket.surrounds(threshold) { pivots.push(threshold) }
    }
  }

  pivots.sort_with(Threshold.is_below)
  pivots
}

// The median of each slice's thresholds inside the bracket, in order. At most half of all those
// thresholds lie between two neighboring medians, however the list is arranged.
fn slice_medians(
  pending: [Recipient],
  bracket: Bracket,
  screen: Screen = no_screen,
) -> List<Threshold> {
  var medians =
    screen.map_slices(pending, slice => median_inside(bracket, slice)).filter_map(each => each)
  medians.sort_with(Threshold.is_below)
  medians
}

fn median_inside(bracket: Bracket, recipients: [Recipient]) -> Threshold? {
  var inside = recipients.map(floor_threshold) + recipients.map(cap_threshold)
  inside.retain(threshold => bracket.surrounds(threshold))
  if inside.is_empty() { return none }

  middle = inside.size / 2
  sorted.select_nth(edit inside, middle, Threshold.is_below)
  inside[middle]
}

// One round of the search. It settles a quarter of the pending, or else halves their thresholds.
fn narrow(fund: Coins, bracket: Bracket, settled: Line, pending: [Recipient]) -> Search {
  claim if bracket.holds(fund, settled, pending) { result.leads_to(fund, settled, pending) }

  search = narrow_by(choose_pivots(pending, bracket), fund, bracket, settled, pending)
  if 4 * search.pending.size <= 3 * pending.size { return search }

  medians = slice_medians(search.pending, search.bracket)
  narrow_by(medians, fund, search.bracket, search.settled, search.pending)
}

// Moves the bracket's ends to two neighboring pivots.
fn Bracket.between(
  self,
  pivots: [Threshold],
  fund: Coins,
  settled: Line,
  pending: [Recipient],
  screen: Screen = no_screen,
) -> Bracket {
  spec seen = screen.view_of(pending)

  claim if @holds(fund, settled, seen) { result.holds(fund, settled, seen) }

  var inner = self, from: Size = 0, to = pivots.size
  while from < to {
    middle = (from + to) / 2
    inner.exclude(pivots[middle], fund, settled, pending, screen)
    if pivots[middle].is_below(inner.high) { from = middle + 1 } else { to = middle }
  }

  inner
}

fn narrow_by(
  pivots: [Threshold],
  fund: Coins,
  bracket: Bracket,
  settled: Line,
  pending: [Recipient],
) -> Search {
  claim if bracket.holds(fund, settled, pending) { result.leads_to(fund, settled, pending) }

  inner = bracket.between(pivots, fund, settled, pending)
  search = Search(inner, settled, pending)
  proof search.is_on_course(fund, settled, pending)
  search
}

// The bracket around the rates that some samples need for their part of the fund.
fn guess_bracket(fund: Coins, recipients: [Recipient], screen: Screen = no_screen) -> Bracket {
  size = recipients.size.isqrt()
  sample_fund = Int(i128(fund) * size / recipients.size)
  brackets = parallel.filled_by(sample_count, k => {
    var rng = random.stream(recipients.size, k)
    sample = List.filled_by(size, _ => screen.apply(recipients[rng.below(recipients.size)]))
    finish(sample_fund, narrow(sample_fund, Bracket {}, Line {}, sample)).bracket
  })

  var guess = brackets[0]
  for bracket in brackets {
    if bracket.low.is_below(guess.low) { guess.low = bracket.low }
    if guess.high.is_below(bracket.high) { guess.high = bracket.high }
  }

  guess
}

// Starts from any bracket, in one pass. Returns none if it turns out not to hold the answer, or
// leaves too many pending.
fn try_bracket(
  fund: Coins,
  bracket: Bracket,
  recipients: [Recipient],
  screen: Screen = no_screen,
) -> Search? {
  spec seen = screen.view_of(recipients)

  claim if are_uncrossed(seen) and result is some(found) { found.leads_to(fund, Line {}, seen) }

  search = try Search.if_few(bracket, recipients, screen)
  proof search.is_on_course(fund, Line {}, seen)
  if is_enough(bracket.low, fund, search.settled, search.pending) { return none }
  if is_enough(bracket.high, fund, search.settled, search.pending) { search } else { none }
}

fn begin(fund: Coins, recipients: [Recipient], screen: Screen = no_screen) -> Search {
  spec seen = screen.view_of(recipients)

  claim if Bracket {}.holds(fund, Line {}, seen) { result.leads_to(fund, Line {}, seen) }

  guessed = if recipients.size < min_sampled_size {
    none
  } else {
    try_bracket(fund, guess_bracket(fund, recipients, screen), recipients, screen)
  }

  if recipients.size <= max_copied(recipients.size) {
    return guessed else screen.show(recipients, few => narrow(fund, Bracket {}, Line {}, few))
  }

  guessed else narrow_in_place(fund, recipients, screen)
}

// Goes over the whole list until few enough are pending to copy. If the pivots don't manage that,
// each round of medians halves the thresholds that are left, so five rounds do.
fn narrow_in_place(fund: Coins, recipients: [Recipient], screen: Screen = no_screen) -> Search {
  spec seen = screen.view_of(recipients)
  spec is_held = Bracket {}.holds(fund, Line {}, seen)

  claim if is_held { result.leads_to(fund, Line {}, seen) }

  var bracket = Bracket {}
  var pivots = choose_pivots(recipients, bracket, long_pivot_count, screen)
  loop {
    bracket = bracket.between(pivots, fund, Line {}, recipients, screen)
    if Search.if_few(bracket, recipients, screen) is some(search) {
      proof search.is_on_course(fund, Line {}, seen)
      return search
    }

    pivots = slice_medians(recipients, bracket, screen)
  }
}

fn finish(fund: Coins, take search: Search) -> Search {
  spec start = old search
  spec is_held = start.bracket.holds(fund, start.settled, start.pending)

  claim result.pending == []
  claim if is_held { result.leads_to(fund, start.settled, start.pending) }

  while search.pending.size > max_few {
    search = narrow(fund, search.bracket, search.settled, search.pending)
  }

  finish_few(fund, search.bracket, search.settled, search.pending)
}

fn finish_few(fund: Coins, start: Bracket, settled: Line, pending: [Recipient]) -> Search {
  spec is_held = start.holds(fund, settled, pending)

  claim result.pending == []
  claim if is_held { result.leads_to(fund, settled, pending) }

  var bracket = start
  for at, recipient in pending {
    invariant if is_held { bracket.holds(fund, settled, pending) }
    invariant every i in 0..at { bracket.settles(pending[i]) }

    bracket.exclude(floor_threshold(recipient), fund, settled, pending)
    bracket.exclude(cap_threshold(recipient), fund, settled, pending)
  }

  line = line_at(pending, bracket.high)
  search = Search { bracket, settled: settled.plus(line), pending: [] }
  prove every rate: Rate {
    if is_held and bracket.has(rate) { line.at(rate) == spent(pending, rate) }
  } by {
    prove every each in pending { is_on_line(each, bracket.high, rate) } by {
      on_line_if_settled(each, bracket, rate)
    }

    line_is_the_total(line, pending, bracket.high, rate)
  }

  proof search.is_on_course(fund, settled, pending)
  search
}

// If the threshold is inside the bracket, moves one end to it.
inline fn Bracket.exclude(
  edit self,
  threshold: Threshold,
  fund: Coins,
  settled: Line,
  pending: [Recipient],
  screen: Screen = no_screen,
) {
  spec seen = screen.view_of(pending)

  claim if (old self).holds(fund, settled, seen) { @holds(fund, settled, seen) }
  claim not @surrounds(threshold)
  claim every limit: Threshold {
    if @surrounds(limit) { (old self).surrounds(limit) }
  }

  claim every each: Recipient {
    if (old self).settles(each) { @settles(each) }
  }

  if not @surrounds(threshold) { return }

  if is_enough(threshold, fund, settled, pending, screen) {
    @high = threshold
  } else {
    @low = threshold
  }
}

pub fn Line.rate_for(self, fund: Coins) -> Rate {
  claim is_answer(result, fund, self, [])

  rate = Rate { coins: Int(fund - @fixed), weight: @weight }.in_lowest_terms()
  rate
}

// The lowest rate at which the limited shares add up to the fund. The fund has to be more than
// the floors need, and no more than the recipients can take.
pub fn find_rate(fund: Coins, recipients: [Recipient], screen: Screen = no_screen) -> Rate {
  spec seen = screen.view_of(recipients)

  claim if are_uncrossed(seen) and fund > seen.sum(each => each.floor) {
    is_common_rate(result, fund, seen)
  }

  prove if are_uncrossed(seen) and fund > seen.sum(each => each.floor) {
    Bracket {}.holds(fund, Line {}, seen)
  }

  search = if recipients.size <= max_few {
    screen.show(recipients, few => finish_few(fund, Bracket {}, Line {}, few))
  } else {
    finish(fund, begin(fund, recipients, screen))
  }

  search.settled.rate_for(fund)
}

// The same, from a bracket that holds the answer. All but the `pending` are on the `settled` line.
pub fn rate_within(
  bracket: Bracket,
  fund: Coins,
  settled: Line,
  take pending: List<Recipient>,
) -> Rate {
  claim if bracket.holds(fund, settled, pending) { is_answer(result, fund, settled, pending) }

  finish(fund, Search { bracket, settled, pending }).settled.rate_for(fund)
}
