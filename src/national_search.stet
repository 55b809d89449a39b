// Finds the national rate.
//
// As in src/search.stet, the total never falls as the rate rises, and is a straight line between
// the members' thresholds. But it also bends at each corner, where a district's due meets one of
// its limits. So the search closes a span around the answer until no threshold is inside. Every due
// is then a line, whose corners can be worked out, and it goes on until none of those is inside.

import parallel
import ./pivots
import ./rate { Rate, compare_products }
import ./search { Bracket, Line, Search, Threshold, cap_threshold, floor_threshold }
import ./terms { Coins, Recipient }

// A district's limits, and its due, which is what the line and the pending members are paid.
pub data Account { floor: Coins, cap: Coins, settled: Line = Line {}, pending: [Recipient] }

// The districts whose amounts may bend inside a span, and the line that all the others are on.
data Ledger { settled: Line, accounts: List<Account> }

// Unlike a Bracket's ends, these can be corners, whose weights are totals.
data Span { low: Rate, high: Rate }

// At this rate, everyone who has a weight has reached their cap.
const max_rate = Rate { coins: Int.max_value(), weight: 1 }

// Going to where the last line meets the fund usually takes three or four passes, where halving
// takes eight. But it can crawl, so halving takes over after this many.
const max_guided_passes = 5

// While any member is pending, the only rates that are tried are thresholds.
fn as_threshold(tried: Rate) -> Threshold {
  Threshold { coins: tried.coins, weight: Int(tried.weight) }
}

// -1, 0 or 1, as the line pays less than these coins, just that many or more.
fn versus(line: Line, coins: Coins, tried: Rate) -> Int {
  if line.fixed > coins { return 1 }
  compare_products(tried.coins, line.weight, Int(coins - line.fixed), tried.weight)
}

// The line that the district's amount is on at this rate.
fn Account.line_at(self, tried: Rate) -> Line {
  var due = @settled
  if not @pending.is_empty() {
    due = due.plus(search.line_at(@pending, as_threshold(tried)))
  }

  if versus(due, @floor, tried) < 0 { return Line { fixed: @floor } }
  if versus(due, @cap, tried) > 0 { Line { fixed: @cap } } else { due }
}

// The line that the district's amount is on all through the span, or none if it may bend there.
fn Account.line_across(self, span: Span) -> Line? {
  if not @pending.is_empty() { return none }
  if versus(@settled, @floor, span.high) <= 0 { return Line { fixed: @floor } }
  if versus(@settled, @cap, span.low) >= 0 { return Line { fixed: @cap } }

  is_free = versus(@settled, @floor, span.low) >= 0 and versus(@settled, @cap, span.high) <= 0
  if is_free { @settled } else { none }
}

fn Ledger.add(edit self, account: Account, span: Span) {
  from account

  if account.line_across(span) is some(line) {
    @settled = @settled.plus(line)
  } else {
    @accounts.push(account)
  }
}

fn Ledger.line_at(self, tried: Rate) -> Line {
  lines = parallel.map(@accounts, account => account.line_at(tried))

  var total = @settled
  for line in lines { total = total.plus(line) }
  total
}

// Moves the span's ends to two neighbors among these rates, which are in order.
fn Span.between(self, rates: [Rate], fund: Coins, ledger: Ledger) -> Span {
  var inner = self, from: Size = 0, to = rates.size, next = rates.size / 2, passes = 0
  while from < to {
    line = ledger.line_at(rates[next])
    if versus(line, fund, rates[next]) >= 0 {
      (inner.high, to) = (rates[next], next)
    } else {
      (inner.low, from) = (rates[next], next + 1)
    }

    passes += 1
    crossing = from + rates[from..to].count(each => versus(line, fund, each) < 0)
    next = if passes < max_guided_passes { min(crossing, to - 1) } else { (from + to) / 2 }
  }

  inner
}

fn Span.bracket(self) -> Bracket {
  Bracket { low: as_threshold(@low), high: as_threshold(@high) }
}

fn thresholds_inside(bracket: Bracket, members: [Recipient]) -> List<Threshold> {
  (members.map(floor_threshold) + members.map(cap_threshold)).filter(
    each => bracket.surrounds(each)
  )
}

// Narrows the span until few members are pending, and copies those out of each account.
fn settle_members(fund: Coins, start: Span, ledger: Ledger) -> (Span, List<Search>) {
  lists = ledger.accounts.map(account => account.pending)
  var span = start, is_retry = false
  loop {
    outer = span.bracket()
    thresholds = pivots.choose(
      lists,
      is_retry,
      members => thresholds_inside(outer, members),
      Threshold.is_below,
    )
    var rates = thresholds.map(each => Rate { coins: each.coins, weight: each.weight })
    rates.dedup()
    span = span.between(rates, fund, ledger)

    bracket = span.bracket()
    parts = parallel.map(lists, list => search.settle(list, bracket))
    pending = parts.sum(each => each.sum(part => part.offsets.size))
    if pivots.are_few(pending, lists.sum(list => list.size)) {
      searches = parallel.filled_by(lists.size, at => {
        Search.of_parts(bracket, ledger.accounts[at].settled, lists[at], parts[at])
      })

      return (span, searches)
    }

    is_retry = true
  }
}

// allow(may-not-terminate): each nested search has at most a sixteenth as many members.
fn search_thresholds(fund: Coins, start: Span, take ledger: Ledger) -> Rate {
  if ledger.accounts.all(account => account.pending.is_empty()) {
    return search_corners(fund, start, ledger)
  }

  (span, searches) = settle_members(fund, start, ledger)
  var rest = Ledger { settled: ledger.settled, accounts: [] }
  for at, each in searches {
    rest.add(Account { ..ledger.accounts[at], settled: each.settled, pending: each.pending }, span)
  }

  search_thresholds(fund, span, rest)
}

fn corners_inside(span: Span, accounts: [Account]) -> List<Rate> {
  var corners = List<Rate>()
  for account in accounts {
    due = account.settled
    for limit in [account.floor, account.cap] {
      if versus(due, limit, span.low) < 0 and versus(due, limit, span.high) > 0 {
        corners.push(Rate { coins: Int(limit - due.fixed), weight: due.weight })
      }
    }
  }

  corners
}

// Nobody is pending by now. Each round halves the corners, and drops the districts that have none.
fn search_corners(fund: Coins, start: Span, take ledger: Ledger) -> Rate {
  var span = start
  while not ledger.accounts.is_empty() {
    corners = corners_inside(span, ledger.accounts)
    if pivots.median(corners, (a, b) => a.compare(b) < 0) is some(corner) {
      span = span.between([corner], fund, ledger)
    }

    var rest = Ledger { settled: ledger.settled, accounts: [] }
    for account in ledger.accounts { rest.add(account, span) }
    ledger = rest
  }

  ledger.settled.rate_for(fund)
}

// The lowest rate at which the dues, each held within its limits, add up to the fund. The districts
// have to be able to share the fund.
pub fn find_rate(fund: Coins, take accounts: List<Account>) -> Rate {
  ledger = Ledger { settled: Line {}, accounts }
  if versus(ledger.line_at(rate.zero), fund, rate.zero) >= 0 { return rate.zero }
  search_thresholds(fund, Span { low: rate.zero, high: max_rate }, ledger)
}
