// What the three searches for a rate share.
//
// What a rate pays in all never falls as the rate rises, and it's a straight line between
// thresholds, the rates at which someone leaves their floor or reaches their cap. So a search
// closes a bracket around the answer until no threshold is left inside, and then solves that line.

part proofs/thresholds

import ./limits { are_uncrossed }
import ./rate { Rate }
import ./rule { limited_share, spent }
import ./slices { pieces_add_up, read_ahead, slice_size }
import ./terms { Coins, Recipient, Weight }
import ./view { View }

// A floor or a cap over a weight. It's narrower than a Rate, so that cross products fit an i128.
pub data Threshold { coins: Coins, weight: Weight }

const zero = Threshold { coins: 0, weight: 1 }
const infinity = Threshold { coins: 1, weight: 0 }

// One without weight is infinite, and no claim asks for its rate.
pub spec fn Threshold.rate(self) -> Rate { Rate { coins: @coins, weight: max(@weight, 1) } }

pub fn floor_threshold(recipient: Recipient) -> Threshold {
  Threshold { coins: recipient.floor, weight: recipient.weight }
}

pub fn cap_threshold(recipient: Recipient) -> Threshold {
  Threshold { coins: recipient.cap, weight: recipient.weight }
}

// Without weight this is never true, so a weightless recipient never leaves their floor.
pub fn Threshold.is_below(self, other: Threshold) -> Bool {
  i128(@coins) * other.weight < i128(other.coins) * @weight
}

// What some recipients are paid: `fixed` coins at their limits, and the rate times `weight`.
pub data Line { fixed: i128 = 0, weight: i128 = 0 }

// Like `limited_share`, this is in parts of a coin.
pub spec fn Line.at(self, rate: Rate) -> Int { @fixed * rate.weight + @weight * rate.coins }

// What a rate pays a line and some more recipients, beyond the fund.
pub spec fn excess(fund: Coins, settled: Line, pending: [Recipient], rate: Rate) -> Int {
  settled.at(rate) + spent(pending, rate) - fund * rate.weight
}

pub spec fn is_rising(settled: Line, pending: [Recipient]) -> Bool {
  settled.weight >= 0 and are_uncrossed(pending)
}

// What `is_common_rate` says, for a search that has settled some of the recipients.
pub spec fn is_answer(rate: Rate, fund: Coins, settled: Line, pending: [Recipient]) -> Bool {
  opaque

  excess(fund, settled, pending, rate) == 0 and every lower: Rate {
    if lower.is_below(rate) { excess(fund, settled, pending, lower) < 0 }
  }
}

pub spec fn suffices(rate: Threshold, fund: Coins, settled: Line, pending: [Recipient]) -> Bool {
  opaque

  rate.weight == 0 or excess(fund, settled, pending, rate.rate()) >= 0
}

pub fn Line.plus(self, other: Line) -> Line {
  Line { fixed: @fixed + other.fixed, weight: @weight + other.weight }
}

// This has no branches, since the cases come in no pattern that a processor could predict.
pub inline fn Line.add(
  edit self,
  recipient: Recipient,
  has_left_floor: Bool,
  has_reached_cap: Bool,
) {
  claim match (has_left_floor, has_reached_cap) {
    (false, false) => @fixed == old @fixed + recipient.floor and @weight == old @weight
    (true, false) => @fixed == old @fixed and @weight == old @weight + recipient.weight
    (true, true) => @fixed == old @fixed + recipient.cap and @weight == old @weight
    (false, true) => true  // A floor above its cap is refused before the search.
  }

  @fixed += max(recipient.floor * Int(not has_left_floor), recipient.cap * Int(has_reached_cap))
  @weight += recipient.weight * Int(has_left_floor != has_reached_cap)
}

pub fn Line.uses_up(self, fund: Coins, rate: Threshold) -> Bool {
  claim if @weight >= 0 {
    result == (@fixed * rate.weight + @weight * rate.coins >= fund * rate.weight)
  }

  if @fixed >= fund { return true }

  // A product that doesn't fit is larger than one that does.
  needed = (fund - @fixed) * rate.weight
  paid = @weight.checked_mul(rate.coins) else return true
  paid >= needed
}

pub fn Line.rate_for(self, fund: Coins) -> Rate {
  claim is_answer(result, fund, self, [])

  rate = Rate { coins: Int(fund - @fixed), weight: @weight }.in_lowest_terms()
  rate
}

// The line that the recipients' total is on at this rate.
pub fn line_at(list: View, rate: Threshold) -> Line {
  spec seen = list.seen()

  claim if are_uncrossed(seen) { result.is_of(seen, rate) }
  claim if are_uncrossed(seen) and rate.weight > 0 {
    result.at(rate.rate()) == spent(seen, rate.rate())
  } by {
    line_is_the_total(result, seen, rate, rate.rate())
  }

  if list.size() <= slice_size { return list.show(few => slice_line_at(few, rate)) }

  lines = list.map_slices(slice => slice_line_at(slice, rate))
  proof if are_uncrossed(seen) {
    pieces_add_up(seen, slice_size, each => fixed_below(each, rate), lines, line => line.fixed)
    pieces_add_up(seen, slice_size, each => weight_below(each, rate), lines, line => line.weight)
  }

  var total = Line {}
  for line in lines { total = total.plus(line) }
  prove total.fixed == lines.sum(line => line.fixed), total.weight == lines.sum(line => line.weight)

  total
}

fn slice_line_at(recipients: [Recipient], rate: Threshold) -> Line {
  claim if are_uncrossed(recipients) { result.is_of(recipients, rate) }

  var line = Line {}
  for at, recipient in recipients {
    read_ahead(recipients, at)
    has_left_floor = floor_threshold(recipient).is_below(rate)
    line.add(recipient, has_left_floor, cap_threshold(recipient).is_below(rate))
  }

  line
}

pub data Bracket { low: Threshold = zero, high: Threshold = infinity }
  where low.weight > 0 and high.coins > 0

pub spec fn Bracket.has(self, rate: Rate) -> Bool {
  opaque

  @low.coins * rate.weight <= rate.coins * @low.weight
    and rate.coins * @high.weight <= @high.coins * rate.weight
}

// It holds the answer if `high` uses up the fund and `low` doesn't.
pub spec fn Bracket.holds(self, fund: Coins, settled: Line, pending: [Recipient]) -> Bool {
  is_rising(settled, pending)
    and not suffices(@low, fund, settled, pending)
    and suffices(@high, fund, settled, pending)
}

pub fn Bracket.surrounds(self, threshold: Threshold) -> Bool {
  @low.is_below(threshold) and threshold.is_below(@high)
}

pub fn Bracket.thresholds_inside(self, recipients: [Recipient]) -> List<Threshold> {
  var inside = recipients.map(floor_threshold) + recipients.map(cap_threshold)
  inside.retain(threshold => @surrounds(threshold))
  inside
}
