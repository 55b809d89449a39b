// Finds the national rate.
//
// As in src/thresholds.stet, the total never falls as the rate rises, and is a straight line
// between the members' thresholds. But it also bends at each corner, where a district's due meets
// one of its limits. So the search closes a span around the answer until no threshold is inside.
// Every due is then a line, whose corners can be worked out, and it goes on until none of those is
// inside.

part proofs/national_search

import parallel
import ./national_rule { held }
import ./pivots
import ./rate { Rate, compare_products }
import ./rule { limited_share, spent }
import ./search { Search }
import ./terms { Coins, Recipient }
import ./thresholds { Bracket, Line, Threshold }
import ./view { View }

// A district's limits, and its due, which is what the line and the pending members are paid.
pub data Account { floor: Coins, cap: Coins, settled: Line = Line {}, pending: [Recipient] }

spec fn Account.due_at(self, tried: Rate) -> Int { @settled.at(tried) + spent(@pending, tried) }

pub spec fn Account.at(self, tried: Rate) -> Int {
  opaque

  held(@due_at(tried), @floor, @cap, tried)
}

pub spec fn total_at(tried: Rate, accounts: [Account]) -> Int {
  accounts.sum(each => each.at(tried))
}

spec fn Account.is_sound(self) -> Bool {
  @floor <= @cap and thresholds.is_rising(@settled, @pending)
}

pub spec fn are_sound(accounts: [Account]) -> Bool {
  every each in accounts { each.is_sound() }
}

// The districts whose amounts may bend inside a span, and the line that all the others are on.
data Ledger { settled: Line, accounts: List<Account> }

// Unlike a Bracket's ends, these can be corners, whose weights are totals.
data Span { low: Rate, high: Rate }

// At this rate, everyone who has a weight has reached their cap.
pub const max_rate = Rate { coins: Int.max_value(), weight: 1 }

// Going to where the last line meets the fund usually takes three or four passes, where halving
// takes eight. But it can crawl, so halving takes over after this many.
const max_guided_passes = 5

// While any member is pending, the only rates that are tried are thresholds.
fn as_threshold(tried: Rate) -> Threshold {
  Threshold { coins: tried.coins, weight: Int(tried.weight) }
}

// -1, 0 or 1, as the line pays less than these coins, just that many or more.
fn versus(line: Line, coins: Coins, tried: Rate) -> Int {
  spec excess = line.at(tried) - coins * tried.weight

  claim if line.weight >= 0 {
    (result < 0) == (excess < 0) and (result > 0) == (excess > 0)
  }

  if line.fixed > coins { return 1 }
  compare_products(tried.coins, line.weight, Int(coins - line.fixed), tried.weight)
}

// The line that the district's amount is on at this rate.
fn Account.line_at(self, tried: Rate) -> Line {
  proved require @is_sound()
  claim result.at(tried) == @at(tried), result.weight >= 0

  var due = @settled
  if not @pending.is_empty() {
    due = due.plus(thresholds.line_at(View(@pending), as_threshold(tried)))
  }

  prove due.at(tried) == @due_at(tried)
  if versus(due, @floor, tried) < 0 { return Line { fixed: @floor } }
  if versus(due, @cap, tried) > 0 { Line { fixed: @cap } } else { due }
}

// The line that the district's amount is on all through the span, or none if it may bend there.
fn Account.line_across(self, span: Span) -> Line? {
  proved require @is_sound()
  claim if result is some(line) { line.weight >= 0 }
  claim every tried: Rate {
    if span.has(tried) and result is some(line) { line.at(tried) == @at(tried) }
  } by {
    line_stays_between(@settled, @floor, span, tried)
    line_stays_between(@settled, @cap, span, tried)
  }

  if not @pending.is_empty() { return none }
  if versus(@settled, @floor, span.high) <= 0 { return Line { fixed: @floor } }
  if versus(@settled, @cap, span.low) >= 0 { return Line { fixed: @cap } }

  is_free = versus(@settled, @floor, span.low) >= 0 and versus(@settled, @cap, span.high) <= 0
  if is_free { @settled } else { none }
}

fn Ledger.add(edit self, account: Account, span: Span) {
  proved require @is_sound(), account.is_sound()
  claim @is_sound()
  claim every tried: Rate {
    if span.has(tried) { @at(tried) == (old self).at(tried) + account.at(tried) }
  }

  from account

  if account.line_across(span) is some(line) {
    @settled = @settled.plus(line)
  } else {
    @accounts.push(account)
  }
}

fn Ledger.line_at(self, tried: Rate) -> Line {
  proved require @is_sound()
  claim result.at(tried) == @at(tried), result.weight >= 0

  lines = parallel.filled_by(@accounts.size, at => @accounts[at].line_at(tried))

  var total = @settled
  for at, line in lines {
    invariant total.at(tried) == @settled.at(tried) + total_at(tried, @accounts[..at])

    total = total.plus(line)
  }

  total
}

// Moves the span's ends to two neighbors among these rates, which are in order.
fn Span.between(self, rates: [Rate], fund: Coins, ledger: Ledger) -> Span {
  proved require ledger.is_sound(), @holds(fund, ledger)
  claim result.holds(fund, ledger)

  var inner = self, from: Size = 0, to = rates.size, next = rates.size / 2, passes = 0
  while from < to {
    line = ledger.line_at(rates[next])
    if versus(line, fund, rates[next]) >= 0 {
      (inner.high, to) = (rates[next], next)
    } else {
      (inner.low, from) = (rates[next], next + 1)
    }

    passes += 1
    crossing = from + rates[from..to].count(each => versus(line, fund, each) < 0)
    next = if passes < max_guided_passes { min(crossing, to - 1) } else { (from + to) / 2 }
  }

  inner
}

fn Span.bracket(self) -> Bracket {
  claim every tried: Rate { result.has(tried) == @has(tried) }

  Bracket { low: as_threshold(@low), high: as_threshold(@high) }
}

// Narrows the span until few members are pending, and copies those out of each account.
fn settle_members(fund: Coins, start: Span, ledger: Ledger) -> (Span, List<Search>) {
  proved require ledger.is_sound(), start.holds(fund, ledger)
  claim result.0.holds(fund, ledger), result.1.size == ledger.accounts.size
  claim every at, account in ledger.accounts { result.0.settles(account, result.1[at]) }

  lists = ledger.accounts.map(account => account.pending)
  var span = start, is_retry = false
  loop {
    outer = span.bracket()
    chosen = pivots.choose(
      lists,
      is_retry,
      members => outer.thresholds_inside(members),
      Threshold.is_below,
    )
    var rates = chosen.map(each => Rate { coins: each.coins, weight: each.weight })
    rates.dedup()
    span = span.between(rates, fund, ledger)

    bracket = span.bracket()
    parts = parallel.map(lists, list => search.settle(View(list), bracket))
    pending = parts.sum(each => each.sum(part => part.offsets.size))
    if pivots.are_few(pending, lists.sum(list => list.size)) {
      searches = parallel.filled_by(lists.size, at => {
        Search.of_parts(bracket, ledger.accounts[at].settled, View(lists[at]), parts[at])
      })

      return (span, searches)
    }

    is_retry = true
  }
}

// allow(may-not-terminate): each nested search has at most a sixteenth as many members.
fn search_thresholds(fund: Coins, start: Span, take ledger: Ledger) -> Rate {
  proved require ledger.is_sound(), start.holds(fund, ledger)
  claim (old ledger).has_answer(fund, result)

  if ledger.accounts.all(account => account.pending.is_empty()) {
    return search_corners(fund, start, ledger)
  }

  (span, searches) = settle_members(fund, start, ledger)
  var rest = Ledger { settled: ledger.settled, accounts: [] }
  for at, each in searches {
    invariant every tried: Rate {
      if span.has(tried) {
        rest.at(tried) == ledger.settled.at(tried) + total_at(tried, ledger.accounts[..at])
      }
    }

    rest.add(Account { ..ledger.accounts[at], settled: each.settled, pending: each.pending }, span)
  }

  proof span.keeps_the_answer(fund, ledger, rest)
  search_thresholds(fund, span, rest)
}

fn corners_inside(span: Span, accounts: [Account]) -> List<Rate> {
  var corners = List<Rate>()
  for account in accounts {
    due = account.settled
    for limit in [account.floor, account.cap] {
      if versus(due, limit, span.low) < 0 and versus(due, limit, span.high) > 0 {
        corners.push(Rate { coins: Int(limit - due.fixed), weight: due.weight })
      }
    }
  }

  corners
}

// Nobody is pending by now. Each round halves the corners, and drops the districts that have none.
fn search_corners(fund: Coins, start: Span, take ledger: Ledger) -> Rate {
  proved require ledger.is_sound(), start.holds(fund, ledger)
  claim (old ledger).has_answer(fund, result)

  var span = start
  while not ledger.accounts.is_empty() {
    invariant ledger.is_sound(), span.holds(fund, ledger)
    invariant every answer: Rate {
      if ledger.has_answer(fund, answer) { (old ledger).has_answer(fund, answer) }
    }

    corners = corners_inside(span, ledger.accounts)
    if pivots.median(corners, (a, b) => a.compare(b) < 0) is some(corner) {
      span = span.between([corner], fund, ledger)
    }

    var rest = Ledger { settled: ledger.settled, accounts: [] }
    for at, account in ledger.accounts {
      invariant every tried: Rate {
        if span.has(tried) {
          rest.at(tried) == ledger.settled.at(tried) + total_at(tried, ledger.accounts[..at])
        }
      }

      rest.add(account, span)
    }

    proof span.keeps_the_answer(fund, ledger, rest)
    ledger = rest
  }

  ledger.settled.rate_for(fund)
}

// The lowest rate at which the dues, each held within its limits, add up to the fund. The districts
// have to be able to share the fund.
pub fn find_rate(fund: Coins, take accounts: List<Account>) -> Rate {
  proved require are_sound(accounts), total_at(max_rate, accounts) >= fund
  proved require total_at(rate.zero, accounts) <= fund
  claim total_at(result, old accounts) == fund * result.weight
  claim every lower: Rate {
    if lower.is_below(result) { total_at(lower, old accounts) < fund * lower.weight }
  }

  ledger = Ledger { settled: Line {}, accounts }
  if versus(ledger.line_at(rate.zero), fund, rate.zero) >= 0 { return rate.zero }
  search_thresholds(fund, Span { low: rate.zero, high: max_rate }, ledger)
}
