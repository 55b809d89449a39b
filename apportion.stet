// Divides a fund exactly among recipients, by weight and within each one's floor and cap.

pub module

import ./src/explanation
import ./src/limits
import ./src/portion
import ./src/rate
import ./src/rounding
import ./src/search
import ./src/terms

pub type Coins = terms.Coins
pub type Weight = terms.Weight
pub type Recipient = terms.Recipient
pub type Impossible = limits.Impossible

pub type Division = rounding.Division
pub type Explanation = explanation.Explanation
pub type Rate = rate.Rate
pub type Priority = portion.Priority

pub type Reason = explanation.Reason
pub type Outcome = explanation.Outcome
pub type Share = rate.Share

// Each recipient's share is their weight times a common rate, held between their floor and cap, and
// the rate is the lowest at which the shares add up to the fund. Shares are rounded down, and the
// coins that are left go one each to the largest remainders. A tie goes to the lower identifier.
pub fn divide(fund: Coins, recipients: [Recipient]) -> Division fails Impossible {
  tested claim if succeeds { result.amounts.sum() == fund }
  tested claim if succeeds {
    every at, recipient in recipients { recipient.floor <= result.amounts[at] <= recipient.cap }
  }

  capacity = limits.capacity_of(recipients)
  capacity.check(fund)
  common_rate = if fund == capacity.least { rate.zero } else { search.find_rate(fund, recipients) }
  rounding.pay(fund, recipients, common_rate)
}
