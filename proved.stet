// Laws that follow from the claims in apportion.stet. `divide` succeeds just when `can_share` is
// true, and so does `divide_among_districts`, of the districts' narrowed terms.

import ./apportion { District, Rate, Recipient }
import ./src/limits
import ./src/rule { limited_share }

// Each amount is within its limits, and is just the floor for someone who has no weight.
spec fn are_allowed(amounts: [Int], recipients: [Recipient]) -> Bool {
  amounts.size == recipients.size and every at, each in recipients {
    each.floor <= amounts[at] <= each.cap and (each.weight > 0 or amounts[at] == each.floor)
  }
}

// A request isn't refused if there's any way at all to pay out its fund.
pub proof fn no_payable_fund_is_refused(recipients: [Recipient], amounts: [Int]) {
  require are_allowed(amounts, recipients)
  claim limits.can_share(amounts.sum(), recipients)
}

// The same for districts, where `payments[at]` is some way to pay the members of `districts[at]`.
pub proof fn no_payable_districts_are_refused(districts: [District], payments: [List<Int>]) {
  spec totals = payments.map(amounts => amounts.sum())
  spec narrowed = districts.map(each => each.narrowed_terms())

  require payments.size == districts.size
  require every at, each in districts {
    are_allowed(payments[at], each.members)
      and each.floor <= totals[at] <= each.cap
      and (each.weight > 0 or totals[at] == each.least())
  }

  claim limits.can_share(totals.sum(), narrowed)

  prove every at, each in districts {
    narrowed[at].floor <= totals[at] <= narrowed[at].cap and each.can_be_satisfied()
  } by {
    no_payable_fund_is_refused(each.members, payments[at])
  }

  no_payable_fund_is_refused(narrowed, totals)
}

// Nor is a request refused if some rate uses up its fund within the limits.
pub proof fn no_fund_with_a_rate_is_refused(fund: Int, recipients: [Recipient], rate: Rate) {
  require limits.are_uncrossed(recipients), rule.uses_up(rate, fund, recipients)
  claim limits.can_share(fund, recipients)

  prove every each in recipients {
    each.floor * rate.weight <= limited_share(each, rate) <= each.most() * rate.weight
  } by {
    unfold limited_share(each, rate)
  }

  sum_scaled(recipients, rate.weight, each => each.floor, each => each.floor * rate.weight)
  sum_scaled(recipients, rate.weight, each => each.most(), each => each.most() * rate.weight)
  sum_le(recipients, each => each.floor * rate.weight, each => limited_share(each, rate))
  sum_le(recipients, each => limited_share(each, rate), each => each.most() * rate.weight)
}
