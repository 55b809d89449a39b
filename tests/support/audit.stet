// Checks a division in one plain pass, for lists that are too long for the tests' model.

import apportion {
  Distribution, District, Division, Due, Explanation, NationalDistribution, Rate, Recipient,
  ScreenedDivision, Standing, TooManyLeftOut,
}

pub type Fault =
  | wrong_total
  | outside_limits
  | wrong_share
  | wrong_rate
  | queue_jumped
  | wrong_due
  | wrong_count

// A smaller place is earlier in the queue for leftover coins.
type Place = (i128, Int, Int)

data Leftovers { remainders: i128, winners: Int, last_winner: Place, first_loser: Place }

// A smallest payment, and the rate of an audited division that had none.
pub data Bar { smallest_payment: Int = 0, first_rate: Rate = Rate { coins: 0, weight: 1 } }

fn Bar.leaves_out(self, recipient: Recipient) -> Bool {
  if @smallest_payment == 0 { return false }

  whole = i128(@first_rate.coins) * recipient.weight / @first_rate.weight
  whole.clamp(recipient.floor, recipient.cap) < @smallest_payment
}

pub fn check(fund: Int, recipients: [Recipient], division: Division, bar: Bar = Bar {})
    fails Fault {
  leftovers = check_rounding(fund, recipients, division, bar)
  if leftovers.remainders != division.explanation.rate.weight * leftovers.winners {
    fail :wrong_rate
  }
}

fn check_rounding(
  fund: Int,
  recipients: [Recipient],
  division: Division,
  bar: Bar = Bar {},
) -> Leftovers fails Fault {
  if division.amounts.size != recipients.size or division.amounts.sum() != fund {
    fail :wrong_total
  }

  var last_winner = (i128.min_value(), 0, 0), first_loser = (i128.max_value(), 0, 0)
  var remainders: i128 = 0, winners = 0
  rate = division.explanation.rate
  for at, recipient in recipients {
    amount = division.amounts[at]
    if not (recipient.floor <= amount <= recipient.cap) { fail :outside_limits }
    if bar.leaves_out(recipient) {
      if amount != recipient.floor { fail :wrong_share }
      continue
    }

    product = i128(rate.coins) * recipient.weight
    whole = product / rate.weight
    remainder = if recipient.floor <= whole < recipient.cap { product % rate.weight } else { 0 }
    extra = amount - whole.clamp(recipient.floor, recipient.cap)
    if not (0 <= extra <= min(remainder, 1)) { fail :wrong_share }

    remainders += remainder
    winners += Int(extra)
    place = (-remainder, recipient.id, at)
    if extra == 1 and place > last_winner { last_winner = place }
    if extra == 0 and place < first_loser { first_loser = place }
  }

  if first_loser < last_winner { fail :queue_jumped }
  Leftovers { remainders, winners, last_winner, first_loser }
}

pub fn check_screened(fund: Int, recipients: [Recipient], bar: Bar, take paid: ScreenedDivision)
    fails Fault {
  why = paid.explanation
  if why.first_rate != bar.first_rate { fail :wrong_rate }
  if why.left_out != recipients.count(each => bar.leaves_out(each)) { fail :wrong_count }

  explanation = Explanation {
    rate: why.rate,
    raised: why.raised,
    capped: why.capped,
    leftover: why.leftover,
    cutoff: why.cutoff,
  }

  check(fund, recipients, Division { amounts: take paid.amounts, explanation }, bar)
}

pub fn check_refusal(fund: Int, recipients: [Recipient], bar: Bar, refusal: TooManyLeftOut)
    fails Fault {
  most = recipients.sum(each => i128(if bar.leaves_out(each) { 0 } else { each.most() }))
  floors = recipients.sum(each => if bar.leaves_out(each) { each.floor } else { 0 })
  if refusal.most != most or most >= fund - floors { fail :wrong_total }
  if refusal.left_out != recipients.count(each => bar.leaves_out(each)) { fail :wrong_count }
}

pub fn check_districts(fund: Int, districts: [District], distribution: Distribution) fails Fault {
  if distribution.districts.amounts.sum() != fund { fail :wrong_total }
  for at, division in distribution.members {
    check(distribution.districts.amounts[at], districts[at].members, division)
  }
}

fn due_at(rate: Rate, members: [Recipient]) -> Due {
  var coins: i128 = 0, remainders: i128 = 0
  for member in members {
    product = i128(rate.coins) * member.weight
    whole = product / rate.weight
    coins += whole.clamp(member.floor, member.cap)
    if member.floor <= whole < member.cap { remainders += product % rate.weight }
  }

  Due {
    whole: coins + remainders / rate.weight,
    remainder: remainders % rate.weight,
    divisor: rate.weight,
  }
}

// Every district has to have a weight.
pub fn check_national(fund: Int, districts: [District], paid: NationalDistribution) fails Fault {
  if paid.districts.sum(allotment => allotment.amount) != fund { fail :wrong_total }

  var last_winner = (i128.min_value(), 0, 0), first_loser = (i128.max_value(), 0, 0)
  var unpaid: i128 = 0
  for at, district in districts {
    (allotment, due) = (paid.districts[at], due_at(paid.rate, district.members))
    standing: Standing = if due.whole < district.floor {
      :raised
    } else if due.whole + due.remainder.sign() > district.cap {
      :capped
    } else {
      :free
    }

    if allotment.due != due or allotment.standing != standing { fail :wrong_due }
    if not (district.floor <= allotment.amount <= district.cap) { fail :outside_limits }
    if standing is not :free {
      check(
        if standing is :raised { district.floor } else { district.cap },
        district.members,
        paid.members[at],
      )
      continue
    }

    if paid.members[at].explanation.rate != paid.rate { fail :wrong_rate }
    own = check_rounding(allotment.amount, district.members, paid.members[at])
    unpaid += own.remainders - paid.rate.weight * own.winners
    if allotment.amount > district.floor and own.last_winner > last_winner {
      last_winner = own.last_winner
    }

    if allotment.amount < district.cap and own.first_loser < first_loser {
      first_loser = own.first_loser
    }
  }

  if unpaid != 0 { fail :wrong_rate }
  if first_loser < last_winner { fail :queue_jumped }
}

pub fn checksum(start: u64, amounts: [Int]) -> u64 {
  var sum = start
  for amount in amounts { sum = sum *% 0x100_0000_01b3 +% u64(amount) }
  sum
}
