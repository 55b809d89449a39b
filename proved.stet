// Laws that follow from the claims in apportion.stet. If nobody is repeated, `divide` succeeds just
// when `can_share` is true, and so do both calls for districts, of the districts' narrowed terms.

part src/proofs/one_list

import ./apportion {
  Coins, District, Division, Explanation, NationalDistribution, Rate, Recipient, ScreenedDivision,
  ScreenedExplanation,
}
import ./src/limits
import ./src/national { difference_shows }
import ./src/national_rule { held_due, is_national_rate, standing_of, total_held }
import ./src/national_search
import ./src/rule {
  have_distinct_ids, is_ahead, limited_share, remainder_of, rounded_down, spent, turn_of,
}
import ./src/screened
import ./src/thresholds

// Each amount is within its limits, and is just the floor for someone who has no weight.
spec fn are_allowed(amounts: [Int], recipients: [Recipient]) -> Bool {
  amounts.size == recipients.size and every at, each in recipients {
    each.floor <= amounts[at] <= each.cap and (each.weight > 0 or amounts[at] == each.floor)
  }
}

// A request isn't refused if there's any way at all to pay out its fund.
pub proof fn no_payable_fund_is_refused(recipients: [Recipient], amounts: [Int]) {
  require are_allowed(amounts, recipients)
  claim limits.can_share(amounts.sum(), recipients)
}

// The same for districts, where `payments[at]` is some way to pay the members of `districts[at]`.
pub proof fn no_payable_districts_are_refused(districts: [District], payments: [List<Int>]) {
  spec totals = payments.map(amounts => amounts.sum())
  spec narrowed = districts.map(each => each.narrowed_terms())

  require payments.size == districts.size
  require every at, each in districts {
    are_allowed(payments[at], each.members)
      and each.floor <= totals[at] <= each.cap
      and (each.weight > 0 or totals[at] == each.least())
  }

  claim limits.can_share(totals.sum(), narrowed)

  prove every at, each in districts {
    narrowed[at].floor <= totals[at] <= narrowed[at].cap and each.can_be_satisfied()
  }
}

// Nor is a request refused if some rate uses up its fund within the limits.
pub proof fn no_fund_with_a_rate_is_refused(fund: Int, recipients: [Recipient], rate: Rate) {
  require limits.are_uncrossed(recipients), rule.uses_up(rate, fund, recipients)
  claim limits.can_share(fund, recipients)

  sum_scaled(recipients, rate.weight, each => each.floor, each => each.floor * rate.weight)
  sum_le(recipients, each => each.floor * rate.weight, each => limited_share(each, rate))
  sum_le(recipients, each => limited_share(each, rate), each => each.most() * rate.weight)
}

// If identifiers are distinct, the order of the list doesn't change what anyone gets.
pub proof fn order_changes_nothing(
  fund: Int,
  first: [Recipient],
  a: Division,
  second: [Recipient],
  b: Division,
) {
  require is_permutation(first, second), have_distinct_ids(first), have_distinct_ids(second)
  require a.keeps_the_rules(fund, first), b.keeps_the_rules(fund, second)
  claim every i, each in first {
    every j, same in second {
      if each == same { a.amounts[i] == b.amounts[j] }
    }
  }

  nobody_gains(fund, first, a, second, b)
  nobody_gains(fund, second, b, first, a)
}

// Someone's whole reason is the same at any position, in the explanation of any call.
pub proof fn position_changes_no_reason(
  plain: Explanation,
  with_smallest: ScreenedExplanation,
  recipient: Recipient,
  a: Size,
  b: Size,
) {
  claim plain.reason(recipient, a) == plain.reason(recipient, b)
  claim with_smallest.reason(recipient, a) == with_smallest.reason(recipient, b)
}

// A smallest payment of 0 leaves nobody out, and pays just what `divide` does.
pub proof fn a_smallest_payment_of_0_changes_nothing(
  fund: Coins,
  recipients: [Recipient],
  paid: ScreenedDivision,
  plain: Division,
) {
  require have_distinct_ids(recipients)
  require paid.keeps_the_rules(fund, recipients, 0), plain.keeps_the_rules(fund, recipients)
  claim paid.amounts == plain.amounts, paid.explanation.left_out == 0

  rest = Division { amounts: paid.amounts, explanation: screened.among_the_rest(paid.explanation) }
  order_changes_nothing(fund, recipients, rest, recipients, plain)
}

spec fn have_no_limits(districts: [District]) -> Bool {
  every each in districts {
    each.weight > 0 and each.floor == 0 and each.cap == Int.max_value()
  }
}

spec fn everyone_in(districts: [District]) -> [Recipient] {
  districts.flat_map(each => each.members)
}

spec fn amounts_in(divisions: [Division]) -> [Int] { divisions.flat_map(each => each.amounts) }

// If no district has a floor, a cap or weight 0, a national rate pays just what one list would.
pub proof fn unlimited_districts_are_one_list(
  fund: Coins,
  districts: [District],
  paid: NationalDistribution,
  one_list: Division,
) {
  spec everyone = everyone_in(districts)

  require have_no_limits(districts), paid.keeps_the_rules(fund, districts)
  require have_distinct_ids(everyone), one_list.keeps_the_rules(fund, everyone)

  claim amounts_in(paid.members) == one_list.amounts

  the_rates_are_equal(fund, districts, paid.rate, one_list.explanation.rate)
  amounts_go_by_recipient(fund, everyone, one_list)
  prove is_rounding(each => paid_to(each, everyone, one_list), everyone, paid.rate) by {
    equal_rates_queue_alike(paid.rate, one_list.explanation.rate)
  }

  only_one_rounding_adds_up(fund, districts, paid, each => paid_to(each, everyone, one_list))
  amounts_join_up(districts, paid.members, each => paid_to(each, everyone, one_list))
}

spec fn paid_to(recipient: Recipient, recipients: [Recipient], division: Division) -> Int {
  opaque

  at = recipients.find(recipient) else return 0
  division.amounts.get(at) else 0
}

proof fn amounts_go_by_recipient(fund: Int, recipients: [Recipient], division: Division) {
  spec rate = division.explanation.rate

  require have_distinct_ids(recipients), division.keeps_the_rules(fund, recipients)

  claim every at, each in recipients { paid_to(each, recipients, division) == division.amounts[at] }
  claim recipients.sum(each => paid_to(each, recipients, division)) == fund
  claim every each in recipients {
    0 <= paid_to(each, recipients, division) - rounded_down(each, rate) <= 1
  }

  claim every winner in recipients {
    every loser in recipients {
      if paid_to(winner, recipients, division) > rounded_down(winner, rate)
          and paid_to(loser, recipients, division) == rounded_down(loser, rate) {
        is_ahead(turn_of(winner, rate), turn_of(loser, rate))
      }
    }
  }
}

// If someone got more the first time, another got less, and then each is ahead of the other.
proof fn nobody_gains(
  fund: Int,
  first: [Recipient],
  a: Division,
  second: [Recipient],
  b: Division,
) {
  require is_permutation(first, second), have_distinct_ids(first), have_distinct_ids(second)
  require a.keeps_the_rules(fund, first), b.keeps_the_rules(fund, second)
  claim every each in first { paid_to(each, first, a) <= paid_to(each, second, b) }

  (one, other) = (a.explanation.rate, b.explanation.rate)
  prove not one.is_below(other), not other.is_below(one)
  amounts_go_by_recipient(fund, first, a)
  amounts_go_by_recipient(fund, second, b)
  prove every at, gainer in first { paid_to(gainer, first, a) <= paid_to(gainer, second, b) } by {
    prove every each in first { paid_to(each, second, b) <= paid_to(each, first, a) } by {
      equal_rates_round_alike(gainer, one, other)
      equal_rates_round_alike(each, one, other)
      prove (remainder_of(each, one) < remainder_of(gainer, one))
        == (remainder_of(each, other) < remainder_of(gainer, other))

      // The other way round too, so a tie at one rate is a tie at the other.
      prove (remainder_of(each, one) > remainder_of(gainer, one))
        == (remainder_of(each, other) > remainder_of(gainer, other))
    }

    sum_le(first.without(at), each => paid_to(each, second, b), each => paid_to(each, first, a))
  }
}

proof fn equal_rates_round_alike(recipient: Recipient, a: Rate, b: Rate) {
  require a.coins * b.weight == b.coins * a.weight
  claim rounded_down(recipient, a) == rounded_down(recipient, b)
  claim remainder_of(recipient, a) * b.weight == remainder_of(recipient, b) * a.weight

  thresholds.share_never_falls(recipient, a, b)
  thresholds.share_never_falls(recipient, b, a)
  prove limited_share(recipient, a)
    == rounded_down(recipient, a) * a.weight + remainder_of(recipient, a)
  prove limited_share(recipient, b)
    == rounded_down(recipient, b) * b.weight + remainder_of(recipient, b)
  prove 0 <= remainder_of(recipient, a) * b.weight < a.weight * b.weight
  prove 0 <= remainder_of(recipient, b) * a.weight < a.weight * b.weight
  division_is_unique(
    limited_share(recipient, a) * b.weight,
    a.weight * b.weight,
    rounded_down(recipient, a),
    remainder_of(recipient, a) * b.weight,
  )
  division_is_unique(
    limited_share(recipient, a) * b.weight,
    a.weight * b.weight,
    rounded_down(recipient, b),
    remainder_of(recipient, b) * a.weight,
  )
}
