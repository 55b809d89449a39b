// Divides a fund exactly among recipients, by weight and within each one's floor and cap.

pub module

import parallel
import ./src/district
import ./src/division { Survey }
import ./src/explanation
import ./src/limits
import ./src/portion
import ./src/rate
import ./src/rounding
import ./src/terms

pub type Coins = terms.Coins
pub type Weight = terms.Weight
pub type Recipient = terms.Recipient
pub type Impossible = limits.Impossible

pub type Division = rounding.Division
pub type Explanation = explanation.Explanation
pub type Rate = rate.Rate
pub type Priority = portion.Priority

pub type Reason = explanation.Reason
pub type Outcome = explanation.Outcome
pub type Share = rate.Share

pub type District = district.District
pub type ImpossibleDistrict = district.ImpossibleDistrict
pub type Conflict = district.Conflict

// `members[k]` divides `districts.amounts[k]`.
pub data Distribution { districts: Division, members: List<Division> }

// Each recipient's share is their weight times a common rate, held between their floor and cap, and
// the rate is the lowest at which the shares add up to the fund. Shares are rounded down, and the
// coins that are left go one each to the largest remainders. A tie goes to the lower identifier.
pub fn divide(fund: Coins, recipients: [Recipient]) -> Division fails Impossible {
  claim succeeds == limits.can_share(fund, recipients)
  tested claim if succeeds { result.amounts.sum() == fund }
  tested claim if succeeds {
    every at, recipient in recipients { recipient.floor <= result.amounts[at] <= recipient.cap }
  }

  survey = Survey(recipients) catch e { fail :floor_above_cap(e.recipient) }
  survey.capacity.check(fund)
  survey.divide(fund, recipients)
}

// Divides the fund among the districts, and then each district's amount among its members. A
// district is held within what its members can share, as well as its own floor and cap.
pub fn divide_among_districts(fund: Coins, districts: [District]) -> Distribution
    fails Impossible | ImpossibleDistrict {
  tested claim if succeeds { result.districts.amounts.sum() == fund }
  tested claim if succeeds {
    every at, amount in result.districts.amounts {
      districts[at].floor <= amount <= districts[at].cap
        and result.members[at].amounts.sum() == amount
    }
  }

  var surveys = List.filled(districts.size, Survey.empty())
  var narrowed = List.filled(districts.size, Recipient { id: 0, weight: 0 })
  parallel.each_index(districts.size, at => {
    narrowed[at] = district.as_recipient(districts[at], edit surveys[at])
  })

  upper = divide(fund, narrowed)
  var members = List.filled(districts.size, rounding.no_division())
  parallel.each_index(districts.size, at => {
    survey = replace(edit surveys[at], Survey.empty())
    members[at] = survey.divide(upper.amounts[at], districts[at].members)
  })

  Distribution { districts: upper, members }
}

// A request isn't refused if there's any way at all to pay out its fund within the limits, with
// just the floor for those who have no weight.
pub proof fn no_payable_fund_is_refused(recipients: [Recipient], amounts: [Int]) {
  require amounts.size == recipients.size
  require every at, recipient in recipients {
    recipient.floor <= amounts[at] <= recipient.cap
      and (recipient.weight > 0 or amounts[at] == recipient.floor)
  }

  claim limits.can_share(amounts.sum(), recipients)
}
