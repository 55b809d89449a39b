// Divides a fund exactly among recipients, by weight and within each one's floor and cap.

pub module

import parallel
import ./src/district
import ./src/division { Survey }
import ./src/due
import ./src/explanation
import ./src/limits
import ./src/national
import ./src/national_rule
import ./src/queue
import ./src/rate
import ./src/repeats
import ./src/request
import ./src/rounding { reasons_give_the_amounts }
import ./src/rule
import ./src/screened
import ./src/terms
import ./src/view { View }

pub type Coins = terms.Coins
pub type Weight = terms.Weight
pub type Recipient = terms.Recipient
pub type Impossible = limits.Impossible
pub type Repeat = repeats.Repeat
pub type MemberRepeat = repeats.MemberRepeat
pub type Place = repeats.Place

pub type Division = rounding.Division
pub type Explanation = explanation.Explanation
pub type Rate = rate.Rate
pub type Priority = queue.Priority

pub type Reason = explanation.Reason
pub type Outcome = explanation.Outcome
pub type Share = rate.Share

pub type ScreenedDivision = screened.ScreenedDivision
pub type ScreenedExplanation = screened.ScreenedExplanation
pub type ScreenedReason = screened.ScreenedReason
pub type TooManyLeftOut = screened.TooManyLeftOut

pub type District = district.District
pub type ImpossibleDistrict = district.ImpossibleDistrict
pub type Conflict = district.Conflict
pub type Narrowing = district.Narrowing

pub type NationalDistribution = national.NationalDistribution
pub type Allotment = national.Allotment
pub type Due = due.Due
pub type Standing = due.Standing

// Each recipient's share is their weight times a common rate, held between their floor and cap, and
// the rate is the lowest at which the shares add up to the fund. Shares are rounded down, and the
// coins that are left go one each to the largest remainders. A tie goes to the lower identifier.
// A list that has an identifier twice is refused.
pub fn divide(fund: Coins, recipients: [Recipient]) -> Division fails Impossible {
  spec amounts = result.amounts
  spec common_rate = result.explanation.rate

  // Nobody is paid twice. Otherwise only an impossible request is refused, and for a true reason.
  claim succeeds == request.is_possible(fund, recipients)
  claim if fails Impossible(refusal) { request.is_right_refusal(refusal, fund, recipients) }

  claim if succeeds { amounts.size == recipients.size and amounts.sum() == fund }
  claim if succeeds {
    every at, recipient in recipients { recipient.floor <= amounts[at] <= recipient.cap }
  }

  claim if succeeds {
    every at, recipient in recipients { recipient.weight > 0 or amounts[at] == recipient.floor }
  }

  claim if succeeds { rule.is_common_rate(common_rate, fund, recipients) }
  claim if succeeds { rule.are_at_rate(amounts, recipients, common_rate) }
  claim if succeeds { rule.treat_equals_alike(amounts, recipients) }
  claim if succeeds { rule.follow_the_queue(amounts, recipients, common_rate) }

  // The explanation's counts and cutoff are right, and it gives everyone the amount that they got.
  claim if succeeds { result.is_of(fund, recipients, common_rate) }
  claim if succeeds { reasons_give_the_amounts(result, recipients) }

  answer = request.survey_list(fund, recipients).divide(fund, View(recipients))
  proof answer.fairness_keeps_the_rules(fund, recipients)
  answer
}

// Leaves out anyone whose exact limited share in `divide` would be less than the smallest payment.
// They get only their floors, and what remains of the fund is divided among the rest. That's done
// once, so nobody comes back in at the new rate. This refuses what `divide` does, and a fund of
// which more remains than the rest can take.
pub fn divide_with_smallest_payment(
  fund: Coins,
  recipients: [Recipient],
  smallest_payment: Coins,
) -> ScreenedDivision fails Impossible | TooManyLeftOut {
  spec amounts = result.amounts
  spec why = result.explanation

  // It refuses what `divide` does. Otherwise it only refuses a fund that the rest can't take.
  claim fails Impossible(_) == not request.is_possible(fund, recipients)
  claim if fails Impossible(refusal) { request.is_right_refusal(refusal, fund, recipients) }
  claim if fails TooManyLeftOut(refusal) {
    refusal.left_out > 0 and refusal.is_true_of(fund, recipients, smallest_payment)
  }

  // Just those whom the rule names are left out, and the rest are paid by the rules of `divide`.
  claim if succeeds { result.keeps_the_rules(fund, recipients, smallest_payment) }
  claim if succeeds { amounts.size == recipients.size and amounts.sum() == fund }
  claim if succeeds {
    every at, recipient in recipients { recipient.floor <= amounts[at] <= recipient.cap }
  }

  claim if succeeds {
    every at, recipient in recipients { recipient.weight > 0 or amounts[at] == recipient.floor }
  }

  claim if succeeds { rule.treat_equals_alike(amounts, recipients) }

  // A floor guarantees only itself. Whoever's share reached the smallest payment gets that much.
  claim if succeeds {
    every at, recipient in recipients {
      if rule.limited_share(recipient, why.first_rate) < smallest_payment * why.first_rate.weight {
        amounts[at] == recipient.floor
      } else {
        amounts[at] >= smallest_payment
      }
    }
  }

  // Nothing but a floor is ever sent that's under the smallest payment.
  claim if succeeds {
    every at, recipient in recipients {
      amounts[at] == recipient.floor or amounts[at] >= smallest_payment
    }
  }

  claim if succeeds {
    every at, recipient in recipients {
      every position: Size { why.reason(recipient, position).amount == amounts[at] }
    }
  }

  answer =
    screened.divide(fund, recipients, smallest_payment, request.survey_list(fund, recipients))
  proof answer.spares_the_rest(fund, recipients, smallest_payment)
  answer
}

// Divides the fund among the districts, and then each district's amount among its members. A
// district is held within what its members can share, as well as its own floor and cap. A request
// that has a district twice, or a person twice in any districts, is refused.
pub fn divide_among_districts(fund: Coins, districts: [District]) -> Distribution
    fails Impossible | ImpossibleDistrict {
  spec amounts = result.districts.amounts
  spec narrowed_terms = request.narrowed_terms(districts)

  // Nobody is paid twice. Otherwise only an impossible request is refused, and for a true reason.
  claim succeeds == request.is_possible_among(fund, districts)
  claim if fails Impossible(refusal) { request.is_right_refusal_among(refusal, fund, districts) }
  claim if fails ImpossibleDistrict(refusal) { request.is_right_conflict(refusal, districts) }

  claim if succeeds {
    amounts.size == districts.size
      and result.members.size == districts.size
      and amounts.sum() == fund
  }

  claim if succeeds {
    every at, each in districts {
      each.floor <= amounts[at] <= each.cap and result.members[at].amounts.sum() == amounts[at]
    }
  }

  claim if succeeds {
    every at, each in districts {
      every k, member in each.members {
        member.floor <= result.members[at].amounts[k] <= member.cap
      }
    }
  }

  claim if succeeds {
    every at, each in districts {
      result.terms[at].weight == each.weight and (each.weight > 0 or amounts[at] == each.least())
    }
  }

  // The fund, and then each district's amount, is divided by the same rules as in `divide`.
  claim if succeeds { result.districts.keeps_the_rules(fund, narrowed_terms) }
  claim if succeeds {
    every at, each in districts {
      result.members[at].keeps_the_rules(amounts[at], each.members)
    }
  }

  // Each member's reason gives the amount that they got.
  claim if succeeds {
    every at, each in districts { reasons_give_the_amounts(result.members[at], each.members) }
  }

  // Each district's reason gives the amount that it got, and no limit that it doesn't have.
  claim if succeeds {
    result.terms == narrowed_terms
      and result.narrowings.size == districts.size
      and every at, amount in amounts { result.district_reason(at).amount == amount }
  }

  claim if succeeds {
    every at, each in districts {
      district.names_the_true_limit(result.district_reason(at), each)
    }
  }

  var surveys = List.filled(districts.size, Survey.empty())
  narrowed = request.survey_districts(districts, edit surveys)
  upper = divide(fund, narrowed)
  var members = List.filled(districts.size, rounding.no_division())
  parallel.each_index(districts.size, at => {
    invariant every k in 0..at {
      members[k].keeps_the_rules(upper.amounts[k], districts[k].members)
    }

    survey = replace(edit surveys[at], Survey.empty())
    members[at] = survey.divide(upper.amounts[at], View(districts[at].members))
    proof members[at].fairness_keeps_the_rules(upper.amounts[at], districts[at].members)
  })

  narrowings = List.filled_by(districts.size, at => Narrowing(districts[at], narrowed[at]))
  Distribution { districts: upper, members, terms: narrowed, narrowings }
}

// Pays everyone at one rate, wherever their district's limits allow. It's the lowest at which the
// districts' dues, each held within its floor and cap, add up to the fund. A district that's held
// to a limit divides that as one list, and the others share one queue for the leftover coins. A
// district's weight only matters if it's 0. This refuses just what `divide_among_districts` does.
pub fn divide_at_national_rate(fund: Coins, districts: [District]) -> NationalDistribution
    fails Impossible | ImpossibleDistrict {
  // Nobody is paid twice. Otherwise only an impossible request is refused, and for a true reason.
  claim succeeds == request.is_possible_among(fund, districts)
  claim if fails Impossible(refusal) { request.is_right_refusal_among(refusal, fund, districts) }
  claim if fails ImpossibleDistrict(refusal) { request.is_right_conflict(refusal, districts) }

  // The rate, the dues, the standings and the leftover coins all go by the rule.
  claim if succeeds { national_rule.is_national_rate(result.rate, fund, districts) }
  claim if succeeds {
    result.is_of(districts) and result.follows_the_queue(districts)
  }

  claim if succeeds { result.districts.sum(each => each.amount) == fund }
  claim if succeeds {
    every at, each in districts {
      amount = result.districts[at].amount
      each.floor <= amount <= each.cap
        and (each.weight > 0 or amount == each.least())
        and result.members[at].amounts.sum() == amount
    }
  }

  claim if succeeds {
    every at, each in districts {
      every k, member in each.members {
        member.floor <= result.members[at].amounts[k] <= member.cap
      }
    }
  }

  // Each member's reason gives the amount that they got.
  claim if succeeds {
    every at, each in districts { reasons_give_the_amounts(result.members[at], each.members) }
  }

  // Where someone lives costs them at most a coin, unless a district's limit applies.
  claim if succeeds {
    every a, one in districts {
      every b, other in districts {
        if result.districts[a].standing is :free and result.districts[b].standing is :free {
          rule.treat_equals_alike(
            result.members[a].amounts + result.members[b].amounts,
            one.members + other.members,
          )
        }
      }
    }
  }

  var surveys = List.filled(districts.size, Survey.empty())
  narrowed = request.survey_districts(districts, edit surveys)
  capacity = limits.capacity_of(narrowed) catch _ { panic("narrowed limits never cross") }
  capacity.check(fund)
  answer = national.divide(fund, districts, edit surveys)
  proof answer.keeps_the_limits(districts)
  answer
}

pub data Distribution {
  districts: Division,
  members: List<Division>,  // `members[k]` divides `districts.amounts[k]`.
  terms: List<Recipient>,   // Each district's, with limits narrowed to what its members can share.
  narrowings: List<Narrowing>,
}

// Why the district at this position got what it did. Its own limits aren't enough to tell.
pub fn Distribution.district_reason(self, position: Size) -> Reason {
  require position < @terms.size, @narrowings.size == @terms.size

  reason = @districts.explanation.reason(@terms[position], position)
  is_members_limit = match reason.outcome {
    :raised => @narrowings[position].raises_floor
    :capped => @narrowings[position].lowers_cap
    :exact | :rounded_down | :rounded_up => false
  }

  Reason { ..reason, is_members_limit }
}
