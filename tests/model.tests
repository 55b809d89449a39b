// The slow and obvious way to divide a fund, by sorting and with unbounded integers. It shares only
// types with the package.

import big { Integer }
import ../src/explanation { Explanation }
import ../src/queue { Priority }
import ../src/rate { Rate }
import ../src/rounding { Division }
import ../src/terms { Recipient }

pub data Fraction { top: Integer, bottom: Integer }

fn fraction(top: Int, bottom: Int) -> Fraction {
  Fraction { top: Integer.from_int(top), bottom: Integer.from_int(bottom) }
}

fn Fraction.is_less(self, other: Fraction) -> Bool {
  @top.mul(other.bottom).compare(other.top.mul(@bottom)) < 0
}

pub fn Fraction.split(self) -> big.Division {
  @top.div_rem_floor(@bottom) else panic("divided by 0")
}

pub fn Fraction.reduced(self) -> Fraction {
  common = @top.magnitude.gcd(@bottom.magnitude).to_integer()
  Fraction {
    top: Fraction { top: @top, bottom: common }.split().quotient,
    bottom: Fraction { top: @bottom, bottom: common }.split().quotient,
  }
}

// As "5/2" or "3".
pub fn Fraction.lowest_terms(self) -> Text {
  Fraction { top, bottom } = @reduced()
  if bottom.to_int() == 1 { "{top}" } else { "{top}/{bottom}" }
}

pub fn wide(number: Integer) -> i128 { number.to_i128() else panic("a number is over 128 bits") }

// The share within its limits, times the rate's bottom.
pub fn limited_share(recipient: Recipient, rate: Fraction) -> Integer {
  held(rate.top.mul_int(recipient.weight), recipient.floor, recipient.cap, rate)
}

pub fn held(share: Integer, least: Int, most: Int, rate: Fraction) -> Integer {
  (floor, cap) = (rate.bottom.mul_int(least), rate.bottom.mul_int(most))
  if share.compare(floor) < 0 { floor } else if share.compare(cap) > 0 { cap } else { share }
}

// Whether the share, before any limit, is under, at or over these coins.
fn compare_share(recipient: Recipient, rate: Fraction, coins: Int) -> Int {
  rate.top.mul_int(recipient.weight).compare(rate.bottom.mul_int(coins))
}

// What the limited shares leave of the fund, times the rate's bottom.
pub fn unspent(fund: Int, recipients: [Recipient], rate: Fraction) -> Integer {
  var left = rate.bottom.mul_int(fund)
  for recipient in recipients { left = left.sub(limited_share(recipient, rate)) }
  left
}

// The lowest rate that spends exactly the fund, if any does.
pub fn common_rate(fund: Int, recipients: [Recipient]) -> Fraction? {
  if recipients.any(recipient => recipient.floor > recipient.cap) { return none }

  lowest_rate(thresholds(recipients), rate => unspent(fund, recipients, rate))
}

pub fn thresholds(recipients: [Recipient]) -> List<Fraction> {
  var corners = List<Fraction>()
  for recipient in recipients.filter(recipient => recipient.weight > 0) {
    corners.push(fraction(recipient.floor, recipient.weight))
    corners.push(fraction(recipient.cap, recipient.weight))
  }

  corners
}

// The lowest rate that leaves nothing, given every rate at which spending bends.
pub fn lowest_rate(take corners: List<Fraction>, left_at: fn(Fraction) -> Integer) -> Fraction? {
  corners.push(fraction(0, 1))
  corners.sort_with(Fraction.is_less)
  at = corners.partition_point(rate => left_at(rate).sign() > 0)
  high = try corners.get(at)
  over = left_at(high).neg()
  if over.is_zero() { return high }

  // Spending is linear between two corners, so this mix of them cancels `under` against `over`.
  low = try corners.get(at - 1)
  under = left_at(low)
  Fraction {
    top: low.top.mul(over).add(high.top.mul(under)),
    bottom: low.bottom.mul(over).add(high.bottom.mul(under)),
  }
}

// The first identifier that has already appeared: where it did, and where it's repeated.
pub fn first_repeat(ids: [Int]) -> (Int, Int)? {
  var seen = Map<Int, Int>()
  for at, id in ids {
    if seen.get(id) is some(earlier) { return (earlier, at) }
    seen[id] = at
  }

  none
}

// Returns none if the request is refused.
pub fn division(fund: Int, recipients: [Recipient]) -> Division? {
  if first_repeat(recipients.map(each => each.id)) is not none { return none }

  rate = (try common_rate(fund, recipients)).reduced()
  shares = recipients.map(recipient => {
    Fraction { top: limited_share(recipient, rate), bottom: rate.bottom }.split()
  })

  var queue = List.filled_by(recipients.size, at => at).sorted_by(at => recipients[at].id)
  queue.sort_with((a, b) => shares[a].remainder.compare(shares[b].remainder) > 0)

  var paid = shares.map(share => share.quotient.to_int() else panic("a share is over its cap"))
  leftover = fund - paid.sum()
  for at in queue[..leftover] { paid[at] += 1 }

  explanation = Explanation {
    rate: Rate { coins: Int(wide(rate.top)), weight: wide(rate.bottom) },
    raised: recipients.count(each => compare_share(each, rate, each.floor) < 0),
    capped: recipients.count(each => compare_share(each, rate, each.cap) > 0),
    leftover,
    cutoff: queue[..leftover].last().map(position => {
      Priority {
        remainder: wide(shares[position].remainder),
        id: recipients[position].id,
        position,
      }
    }),
  }

  Division { amounts: paid, explanation }
}

pub fn amounts(fund: Int, recipients: [Recipient]) -> List<Int>? {
  (try division(fund, recipients)).amounts
}

pub fn is_left_out(recipient: Recipient, first_rate: Fraction, smallest_payment: Int) -> Bool {
  limited_share(recipient, first_rate).compare(first_rate.bottom.mul_int(smallest_payment)) < 0
}

// Those at the `kept` positions divide the fund, and the others get nothing.
pub fn division_among(kept: [Int], fund: Int, recipients: [Recipient]) -> Division? {
  var rest = try division(fund, kept.map(at => recipients[at]))
  if edit rest.explanation.cutoff is some(cutoff) { cutoff.position = kept[cutoff.position] }

  var paid = List.filled(recipients.size, 0)
  for k, at in kept { paid[at] = rest.amounts[k] }
  Division { amounts: paid, explanation: rest.explanation }
}
