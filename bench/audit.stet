// Checks a division in one plain pass, for lists that are too long for the tests' model.

import apportion { Distribution, District, Division, Recipient }

pub type Fault = wrong_total | outside_limits | wrong_share | wrong_rate | queue_jumped

pub fn check(fund: Int, recipients: [Recipient], division: Division) fails Fault {
  if division.amounts.size != recipients.size or division.amounts.sum() != fund {
    fail :wrong_total
  }

  // A smaller place is earlier in the queue for leftover coins.
  var last_winner = (i128.min_value(), 0, 0), first_loser = (i128.max_value(), 0, 0)
  var remainders: i128 = 0, winners = 0
  rate = division.explanation.rate
  for at, recipient in recipients {
    amount = division.amounts[at]
    if not (recipient.floor <= amount <= recipient.cap) { fail :outside_limits }

    product = i128(rate.coins) * recipient.weight
    whole = product / rate.weight
    remainder = if recipient.floor <= whole < recipient.cap { product % rate.weight } else { 0 }
    extra = amount - whole.clamp(recipient.floor, recipient.cap)
    if not (0 <= extra <= min(remainder, 1)) { fail :wrong_share }

    remainders += remainder
    winners += Int(extra)
    place = (-remainder, recipient.id, at)
    if extra == 1 and place > last_winner { last_winner = place }
    if extra == 0 and place < first_loser { first_loser = place }
  }

  if remainders != rate.weight * winners { fail :wrong_rate }
  if first_loser < last_winner { fail :queue_jumped }
}

pub fn check_districts(fund: Int, districts: [District], distribution: Distribution) fails Fault {
  if distribution.districts.amounts.sum() != fund { fail :wrong_total }
  for at, division in distribution.members {
    check(distribution.districts.amounts[at], districts[at].members, division)
  }
}

pub fn checksum(start: u64, amounts: [Int]) -> u64 {
  var sum = start
  for amount in amounts { sum = sum *% 0x100_0000_01b3 +% u64(amount) }
  sum
}
