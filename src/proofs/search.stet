part of search

// Just below a threshold, a recipient is paid these coins, and the rate times this weight.
spec fn fixed_below(recipient: Recipient, rate: Threshold) -> Int {
  if cap_threshold(recipient).is_below(rate) { return recipient.cap }
  if floor_threshold(recipient).is_below(rate) { 0 } else { recipient.floor }
}

spec fn weight_below(recipient: Recipient, rate: Threshold) -> Int {
  claim result >= 0

  is_free =
    floor_threshold(recipient).is_below(rate) and not cap_threshold(recipient).is_below(rate)
  if is_free { recipient.weight } else { 0 }
}

spec fn Line.is_of(self, recipients: [Recipient], rate: Threshold) -> Bool {
  @fixed == recipients.sum(each => fixed_below(each, rate))
    and @weight == recipients.sum(each => weight_below(each, rate))
}

spec fn Bracket.settles(self, recipient: Recipient) -> Bool {
  not @surrounds(floor_threshold(recipient)) and not @surrounds(cap_threshold(recipient))
}

spec fn is_on_line(recipient: Recipient, high: Threshold, rate: Rate) -> Bool {
  limited_share(recipient, rate)
    == fixed_below(recipient, high) * rate.weight + weight_below(recipient, high) * rate.coins
}

proof fn floor_comes_first(recipient: Recipient, rate: Threshold) {
  claim if recipient.floor <= recipient.cap and cap_threshold(recipient).is_below(rate) {
    floor_threshold(recipient).is_below(rate)
  }
}

proof fn on_line_at_its_end(recipient: Recipient, high: Threshold) {
  require recipient.floor <= recipient.cap, high.weight > 0
  claim is_on_line(recipient, high, high.rate())

  unfold limited_share(recipient, high.rate())
  prove recipient.floor * high.weight <= recipient.cap * high.weight
}

// A threshold that isn't inside a bracket is on one side of all its rates.
proof fn stays_on_its_side(limit: Threshold, bracket: Bracket, rate: Rate) {
  require not bracket.surrounds(limit), bracket.has(rate)
  claim if limit.is_below(bracket.high) {
    limit.coins * rate.weight <= rate.coins * limit.weight
  } else {
    limit.coins * rate.weight >= rate.coins * limit.weight
  }

  (low, high) = (bracket.low, bracket.high)
  fractions_chain(limit.coins, limit.weight, low.coins, low.weight, rate.coins, rate.weight)
  if high.weight > 0 {
    fractions_chain(rate.coins, rate.weight, high.coins, high.weight, limit.coins, limit.weight)
  } else {
    prove limit.is_below(high) or limit.weight == 0
  }
}

proof fn on_line_if_settled(recipient: Recipient, bracket: Bracket, rate: Rate) {
  require recipient.floor <= recipient.cap, bracket.settles(recipient), bracket.has(rate)
  claim is_on_line(recipient, bracket.high, rate)

  stays_on_its_side(floor_threshold(recipient), bracket, rate)
  stays_on_its_side(cap_threshold(recipient), bracket, rate)
  unfold limited_share(recipient, rate)
  prove recipient.floor * rate.weight <= recipient.cap * rate.weight
}

proof fn line_is_the_total(line: Line, recipients: [Recipient], high: Threshold, rate: Rate) {
  require line.is_of(recipients, high), every each in recipients { is_on_line(each, high, rate) }
  claim line.at(rate) == spent(recipients, rate)

  sum_scaled(
    recipients,
    rate.weight,
    each => fixed_below(each, high),
    each => fixed_below(each, high) * rate.weight,
  )
  sum_scaled(
    recipients,
    rate.coins,
    each => weight_below(each, high),
    each => weight_below(each, high) * rate.coins,
  )
  prove recipients.sum(each => limited_share(each, rate))
    == recipients.sum(each => fixed_below(each, high) * rate.weight)
      + recipients.sum(each => weight_below(each, high) * rate.coins)
}

pub proof fn share_never_falls(recipient: Recipient, low: Rate, high: Rate) {
  require not high.is_below(low)
  claim limited_share(recipient, low) * high.weight <= limited_share(recipient, high) * low.weight

  prove recipient.weight * low.coins * high.weight <= recipient.weight * high.coins * low.weight

  share_scales(recipient, low, high.weight)
  share_scales(recipient, high, low.weight)
}

proof fn share_scales(recipient: Recipient, rate: Rate, factor: Int) {
  spec share = recipient.weight * rate.coins
  spec floor = recipient.floor * rate.weight
  spec cap = recipient.cap * rate.weight

  require factor > 0

  claim limited_share(recipient, rate) * factor
    == max(min(share * factor, cap * factor), floor * factor)

  unfold limited_share(recipient, rate)
  cases share <= cap, share <= floor, cap <= floor
}

// If a rate falls short of the fund, so does any lower one.
pub proof fn lower_falls_short(
  fund: Coins,
  settled: Line,
  pending: [Recipient],
  low: Rate,
  high: Rate,
) {
  require settled.weight >= 0
  claim if not high.is_below(low) and excess(fund, settled, pending, high) < 0 {
    excess(fund, settled, pending, low) < 0
  } by {
    prove every each in pending {
      limited_share(each, low) * high.weight <= limited_share(each, high) * low.weight
    } by {
      share_never_falls(each, low, high)
    }

    sum_le(
      pending,
      each => limited_share(each, low) * high.weight,
      each => limited_share(each, high) * low.weight,
    )
    sum_scaled(
      pending,
      high.weight,
      each => limited_share(each, low),
      each => limited_share(each, low) * high.weight,
    )
    sum_scaled(
      pending,
      low.weight,
      each => limited_share(each, high),
      each => limited_share(each, high) * low.weight,
    )
    prove spent(pending, low) * high.weight <= spent(pending, high) * low.weight
    prove settled.weight * low.coins * high.weight <= settled.weight * high.coins * low.weight
    prove excess(fund, settled, pending, low) * high.weight
      <= excess(fund, settled, pending, high) * low.weight
  }
}

proof fn ends_are_in_order(bracket: Bracket, fund: Coins, settled: Line, pending: [Recipient]) {
  claim if bracket.holds(fund, settled, pending) {
    bracket.has(bracket.low.rate())
      and (bracket.high.weight == 0 or bracket.has(bracket.high.rate()))
  } by {
    lower_falls_short(fund, settled, pending, bracket.high.rate(), bracket.low.rate())
  }
}

// Settling those who have no threshold in a bracket that holds the answer doesn't change it.
pub proof fn settling_keeps_the_answer(
  bracket: Bracket,
  fund: Coins,
  line: Line,
  recipients: [Recipient],
  settled: Line,
  pending: [Recipient],
) {
  require is_rising(line, recipients), is_rising(settled, pending)
  require every rate: Rate {
    if bracket.has(rate) {
      excess(fund, settled, pending, rate) == excess(fund, line, recipients, rate)
    }
  }

  require bracket.holds(fund, line, recipients) or bracket.holds(fund, settled, pending)
  claim bracket.holds(fund, settled, pending)
  claim every rate: Rate {
    if is_answer(rate, fund, settled, pending) { is_answer(rate, fund, line, recipients) }
  }

  low = bracket.low.rate()
  ends_are_in_order(bracket, fund, line, recipients)
  ends_are_in_order(bracket, fund, settled, pending)
  prove bracket.holds(fund, settled, pending), excess(fund, line, recipients, low) < 0
  prove every rate: Rate {
    if is_answer(rate, fund, settled, pending) { is_answer(rate, fund, line, recipients) }
  } by {
    lower_falls_short(fund, settled, pending, rate, low)
    prove bracket.high.weight == 0 or not bracket.high.rate().is_below(rate)
    prove bracket.has(rate)
    prove every lower: Rate {
      if lower.is_below(rate) { excess(fund, line, recipients, lower) < 0 }
    } by {
      lower_falls_short(fund, line, recipients, lower, low)
      fractions_chain(
        lower.coins, lower.weight, rate.coins, rate.weight, bracket.high.coins, bracket.high.weight,
      )
      prove excess(fund, settled, pending, lower) < 0
      prove bracket.has(lower) or not low.is_below(lower)
    }
  }
}

// With nobody pending, the answer is where the line meets the fund.
proof fn line_meets_the_fund(line: Line, fund: Coins, rate: Rate) {
  require line.weight > 0, rate.coins * line.weight == (fund - line.fixed) * rate.weight
  claim is_answer(rate, fund, line, [])

  prove every lower: Rate {
    if lower.is_below(rate) { excess(fund, line, [], lower) < 0 }
  } by {
    fractions_chain(
      lower.coins,
      lower.weight,
      rate.coins,
      rate.weight,
      fund - line.fixed,
      line.weight,
    )
  }
}

// Moving one end of a bracket inward brings no threshold into it.
proof fn narrowing_adds_nothing(bracket: Bracket, end: Threshold) {
  require bracket.surrounds(end)
  claim end.coins > 0, end.weight > 0
  claim every limit: Threshold {
    if limit.is_below(end) { limit.is_below(bracket.high) }
  } by {
    fractions_chain(
      limit.coins, limit.weight, end.coins, end.weight, bracket.high.coins, bracket.high.weight,
    )
  }

  claim every limit: Threshold {
    if end.is_below(limit) { bracket.low.is_below(limit) }
  } by {
    fractions_chain(
      bracket.low.coins, bracket.low.weight, end.coins, end.weight, limit.coins, limit.weight,
    )
  }
}

// Within its bracket, a search pays what the line and the recipients that it was made from do.
spec fn Search.stands_for(self, line: Line, recipients: [Recipient]) -> Bool {
  is_rising(@settled, @pending) and every rate: Rate {
    if @bracket.has(rate) {
      @settled.at(rate) + spent(@pending, rate) == line.at(rate) + spent(recipients, rate)
    }
  }
}

// The search's bracket holds its answer, which is also the answer for this line and these
// recipients.
spec fn Search.leads_to(self, fund: Coins, line: Line, recipients: [Recipient]) -> Bool {
  @bracket.holds(fund, @settled, @pending) and every rate: Rate {
    if is_answer(rate, fund, @settled, @pending) { is_answer(rate, fund, line, recipients) }
  }
}

proof fn Search.is_on_course(self, fund: Coins, line: Line, recipients: [Recipient]) {
  claim if is_rising(line, recipients)
      and @stands_for(line, recipients)
      and (@bracket.holds(fund, line, recipients) or @bracket.holds(fund, @settled, @pending)) {
    @leads_to(fund, line, recipients)
  } by {
    settling_keeps_the_answer(@bracket, fund, line, recipients, @settled, @pending)
  }
}
