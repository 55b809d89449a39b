part of thresholds

// Just below a threshold, a recipient is paid these coins, and the rate times this weight.
spec fn fixed_below(recipient: Recipient, rate: Threshold) -> Int {
  if cap_threshold(recipient).is_below(rate) { return recipient.cap }
  if floor_threshold(recipient).is_below(rate) { 0 } else { recipient.floor }
}

spec fn weight_below(recipient: Recipient, rate: Threshold) -> Int {
  claim result >= 0

  is_free =
    floor_threshold(recipient).is_below(rate) and not cap_threshold(recipient).is_below(rate)
  if is_free { recipient.weight } else { 0 }
}

pub spec fn Line.is_of(self, recipients: [Recipient], rate: Threshold) -> Bool {
  @fixed == recipients.sum(each => fixed_below(each, rate))
    and @weight == recipients.sum(each => weight_below(each, rate))
}

pub spec fn Bracket.settles(self, recipient: Recipient) -> Bool {
  not @surrounds(floor_threshold(recipient)) and not @surrounds(cap_threshold(recipient))
}

pub spec fn is_on_line(recipient: Recipient, high: Threshold, rate: Rate) -> Bool {
  limited_share(recipient, rate)
    == fixed_below(recipient, high) * rate.weight + weight_below(recipient, high) * rate.coins
}

pub proof fn on_line_if_settled(recipient: Recipient, bracket: Bracket, rate: Rate) {
  require recipient.floor <= recipient.cap, bracket.settles(recipient), bracket.has(rate)
  claim is_on_line(recipient, bracket.high, rate)
}

pub proof fn line_is_the_total(line: Line, recipients: [Recipient], high: Threshold, rate: Rate) {
  require line.is_of(recipients, high), every each in recipients { is_on_line(each, high, rate) }
  claim line.at(rate) == spent(recipients, rate)

  sum_scaled(
    recipients,
    rate.coins,
    each => weight_below(each, high),
    each => weight_below(each, high) * rate.coins,
  )
  prove recipients.sum(each => limited_share(each, rate))
    == recipients.sum(each => fixed_below(each, high) * rate.weight)
      + recipients.sum(each => weight_below(each, high) * rate.coins)
}

pub proof fn share_never_falls(recipient: Recipient, low: Rate, high: Rate) {
  require not high.is_below(low)
  claim limited_share(recipient, low) * high.weight <= limited_share(recipient, high) * low.weight

  prove recipient.weight * low.coins * high.weight <= recipient.weight * high.coins * low.weight

  share_scales(recipient, low, high.weight)
}

proof fn share_scales(recipient: Recipient, rate: Rate, factor: Int) {
  spec share = recipient.weight * rate.coins
  spec floor = recipient.floor * rate.weight
  spec cap = recipient.cap * rate.weight

  require factor > 0

  claim limited_share(recipient, rate) * factor
    == max(min(share * factor, cap * factor), floor * factor)
}

// If a rate falls short of the fund, so does any lower one.
pub proof fn lower_falls_short(
  fund: Coins,
  settled: Line,
  pending: [Recipient],
  low: Rate,
  high: Rate,
) {
  require settled.weight >= 0
  claim if not high.is_below(low) and excess(fund, settled, pending, high) < 0 {
    excess(fund, settled, pending, low) < 0
  } by {
    prove every each in pending {
      limited_share(each, low) * high.weight <= limited_share(each, high) * low.weight
    } by {
      share_never_falls(each, low, high)
    }

    sum_le(
      pending,
      each => limited_share(each, low) * high.weight,
      each => limited_share(each, high) * low.weight,
    )
    prove spent(pending, low) * high.weight <= spent(pending, high) * low.weight
  }
}

proof fn ends_are_in_order(bracket: Bracket, fund: Coins, settled: Line, pending: [Recipient]) {
  claim if bracket.holds(fund, settled, pending) {
    bracket.has(bracket.low.rate())
      and (bracket.high.weight == 0 or bracket.has(bracket.high.rate()))
  } by {
    lower_falls_short(fund, settled, pending, bracket.high.rate(), bracket.low.rate())
  }
}

// Settling those who have no threshold in a bracket that holds the answer doesn't change it.
pub proof fn settling_keeps_the_answer(
  bracket: Bracket,
  fund: Coins,
  line: Line,
  recipients: [Recipient],
  settled: Line,
  pending: [Recipient],
) {
  require is_rising(line, recipients), is_rising(settled, pending)
  require every rate: Rate {
    if bracket.has(rate) {
      excess(fund, settled, pending, rate) == excess(fund, line, recipients, rate)
    }
  }

  require bracket.holds(fund, line, recipients) or bracket.holds(fund, settled, pending)
  claim bracket.holds(fund, settled, pending)
  claim every rate: Rate {
    if is_answer(rate, fund, settled, pending) { is_answer(rate, fund, line, recipients) }
  }

  low = bracket.low.rate()
  ends_are_in_order(bracket, fund, line, recipients)
  ends_are_in_order(bracket, fund, settled, pending)
  prove bracket.holds(fund, settled, pending), excess(fund, line, recipients, low) < 0
  prove every rate: Rate {
    if is_answer(rate, fund, settled, pending) { is_answer(rate, fund, line, recipients) }
  } by {
    lower_falls_short(fund, settled, pending, rate, low)
    prove every lower: Rate {
      if lower.is_below(rate) { excess(fund, line, recipients, lower) < 0 }
    } by {
      lower_falls_short(fund, line, recipients, lower, low)
    }
  }
}
