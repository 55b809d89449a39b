part of national_search

spec fn Ledger.at(self, tried: Rate) -> Int { @settled.at(tried) + total_at(tried, @accounts) }

spec fn Ledger.is_sound(self) -> Bool { @settled.weight >= 0 and are_sound(@accounts) }

spec fn Ledger.falls_short(self, fund: Coins, tried: Rate) -> Bool {
  @at(tried) < fund * tried.weight
}

spec fn Ledger.has_answer(self, fund: Coins, answer: Rate) -> Bool {
  opaque

  @at(answer) == fund * answer.weight and every lower: Rate {
    if lower.is_below(answer) { @falls_short(fund, lower) }
  }
}

spec fn Span.has(self, tried: Rate) -> Bool {
  opaque

  not tried.is_below(@low) and not @high.is_below(tried)
}

// It holds the answer if `high` uses up the fund and `low` doesn't.
spec fn Span.holds(self, fund: Coins, ledger: Ledger) -> Bool {
  ledger.falls_short(fund, @low) and not ledger.falls_short(fund, @high)
}

// Within the span, the search pays what the account's members are due.
spec fn Span.settles(self, account: Account, found: Search) -> Bool {
  thresholds.is_rising(found.settled, found.pending) and every tried: Rate {
    if @has(tried) {
      found.settled.at(tried) + spent(found.pending, tried)
        == account.settled.at(tried) + spent(account.pending, tried)
    }
  }
}

proof fn line_stays_between(line: Line, limit: Coins, span: Span, tried: Rate) {
  require line.weight >= 0, span.has(tried)
  claim if line.at(span.low) >= limit * span.low.weight { line.at(tried) >= limit * tried.weight }
  claim if line.at(span.high) <= limit * span.high.weight { line.at(tried) <= limit * tried.weight }

  prove line.at(span.low) * tried.weight <= line.at(tried) * span.low.weight
  prove line.at(tried) * span.high.weight <= line.at(span.high) * tried.weight
}

proof fn amount_never_falls(account: Account, low: Rate, high: Rate) {
  require account.is_sound(), not high.is_below(low)
  claim account.at(low) * high.weight <= account.at(high) * low.weight

  spending_never_falls(account.pending, low, high)
  prove account.settled.at(low) * high.weight <= account.settled.at(high) * low.weight
  holding_scales(account.due_at(low), account.floor, account.cap, low, high.weight)
}

pub proof fn spending_never_falls(members: [Recipient], low: Rate, high: Rate) {
  require not high.is_below(low)
  claim spent(members, low) * high.weight <= spent(members, high) * low.weight

  prove every each in members {
    limited_share(each, low) * high.weight <= limited_share(each, high) * low.weight
  } by {
    thresholds.share_never_falls(each, low, high)
  }

  sum_le(
    members,
    each => limited_share(each, low) * high.weight,
    each => limited_share(each, high) * low.weight,
  )
}

proof fn holding_scales(due: Int, floor: Int, cap: Int, tried: Rate, factor: Int) {
  require factor > 0
  claim held(due, floor, cap, tried) * factor
    == max(min(due * factor, cap * tried.weight * factor), floor * tried.weight * factor)
}

proof fn total_never_falls(accounts: [Account], low: Rate, high: Rate) {
  require are_sound(accounts), not high.is_below(low)
  claim total_at(low, accounts) * high.weight <= total_at(high, accounts) * low.weight

  prove every each in accounts { each.at(low) * high.weight <= each.at(high) * low.weight } by {
    amount_never_falls(each, low, high)
  }

  sum_le(accounts, each => each.at(low) * high.weight, each => each.at(high) * low.weight)
}

// If a rate falls short of the fund, so does any lower one.
proof fn Ledger.lower_falls_short(self, fund: Coins, low: Rate, high: Rate) {
  require @is_sound()
  claim if not high.is_below(low) and @falls_short(fund, high) { @falls_short(fund, low) } by {
    total_never_falls(@accounts, low, high)
    rate.fractions_chain(@at(low), low.weight, @at(high), high.weight, fund, 1)
  }
}

// Two ledgers that agree all through a span that holds the answer have the same answer.
proof fn Span.keeps_the_answer(self, fund: Coins, ledger: Ledger, rest: Ledger) {
  require ledger.is_sound(), rest.is_sound(), @holds(fund, ledger)
  require every tried: Rate {
    if @has(tried) { rest.at(tried) == ledger.at(tried) }
  }

  claim @holds(fund, rest)
  claim every answer: Rate {
    if rest.has_answer(fund, answer) { ledger.has_answer(fund, answer) }
  }

  ledger.lower_falls_short(fund, @high, @low)
  prove every answer: Rate {
    if rest.has_answer(fund, answer) { ledger.has_answer(fund, answer) }
  } by {
    rest.lower_falls_short(fund, answer, @low)
    prove @has(answer)

    // A lower rate is in the span too, or else it's below an end that falls short.
    prove every lower: Rate {
      if lower.is_below(answer) { ledger.falls_short(fund, lower) }
    } by {
      ledger.lower_falls_short(fund, lower, @low)
      prove lower.is_below(@low) or @has(lower)
    }
  }
}
