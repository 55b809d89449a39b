// Divides a fund exactly among recipients, by weight and within each one's floor and cap.

pub module

import parallel
import ./src/ascending
import ./src/district
import ./src/division { Survey }
import ./src/due
import ./src/explanation
import ./src/limits
import ./src/membership
import ./src/national
import ./src/national_rule
import ./src/queue
import ./src/rate
import ./src/repeats
import ./src/rounding
import ./src/rule
import ./src/screened
import ./src/terms
import ./src/view { View }

pub type Coins = terms.Coins
pub type Weight = terms.Weight
pub type Recipient = terms.Recipient
pub type Impossible = limits.Impossible
pub type Repeat = repeats.Repeat
pub type MemberRepeat = repeats.MemberRepeat
pub type Place = repeats.Place

pub type Division = rounding.Division
pub type Explanation = explanation.Explanation
pub type Rate = rate.Rate
pub type Priority = queue.Priority

pub type Reason = explanation.Reason
pub type Outcome = explanation.Outcome
pub type Share = rate.Share

pub type ScreenedDivision = screened.ScreenedDivision
pub type ScreenedExplanation = screened.ScreenedExplanation
pub type ScreenedReason = screened.ScreenedReason
pub type TooManyLeftOut = screened.TooManyLeftOut

pub type District = district.District
pub type ImpossibleDistrict = district.ImpossibleDistrict
pub type Conflict = district.Conflict
pub type Narrowing = district.Narrowing

pub type NationalDistribution = national.NationalDistribution
pub type Allotment = national.Allotment
pub type Due = due.Due
pub type Standing = due.Standing

pub data Distribution {
  districts: Division,
  members: List<Division>,  // `members[k]` divides `districts.amounts[k]`.
  terms: List<Recipient>,   // Each district's, with limits narrowed to what its members can share.
  narrowings: List<Narrowing>,
}

// Why the district at this position got what it did. Its own limits aren't enough to tell.
pub fn Distribution.district_reason(self, position: Size) -> Reason {
  require position < @terms.size, @narrowings.size == @terms.size

  reason = @districts.explanation.reason(@terms[position], position)
  is_members_limit = match reason.outcome {
    :raised => @narrowings[position].raises_floor
    :capped => @narrowings[position].lowers_cap
    :exact | :rounded_down | :rounded_up => false
  }

  Reason { ..reason, is_members_limit }
}

// Each recipient's share is their weight times a common rate, held between their floor and cap, and
// the rate is the lowest at which the shares add up to the fund. Shares are rounded down, and the
// coins that are left go one each to the largest remainders. A tie goes to the lower identifier.
// A list that has an identifier twice is refused.
pub fn divide(fund: Coins, recipients: [Recipient]) -> Division fails Impossible {
  spec amounts = result.amounts
  spec common_rate = result.explanation.rate

  // Nobody is paid twice. Otherwise only an impossible request is refused, and for a true reason.
  claim succeeds == (rule.have_distinct_ids(recipients) and limits.can_share(fund, recipients))
  claim rule.have_distinct_ids(recipients) or fails :repeated_recipient(_)
  claim if fails :repeated_recipient(found) { found.is_first_in(recipients.map(each => each.id)) }
  claim if fails :floor_above_cap(named) { limits.is_crossed_in(named, recipients) }
  claim if fails :fund_too_small(least) {
    fund < least and least == recipients.sum(each => each.floor)
  }

  claim if fails :fund_too_large(most) {
    fund > most and most == recipients.sum(each => each.most())
  }

  claim if succeeds { amounts.size == recipients.size and amounts.sum() == fund }
  claim if succeeds {
    every at, recipient in recipients { recipient.floor <= amounts[at] <= recipient.cap }
  }

  claim if succeeds {
    every at, recipient in recipients { recipient.weight > 0 or amounts[at] == recipient.floor }
  }

  claim if succeeds { rule.is_common_rate(common_rate, fund, recipients) }
  claim if succeeds { rule.are_at_rate(amounts, recipients, common_rate) }
  claim if succeeds { rule.treat_equals_alike(amounts, recipients) }
  claim if succeeds { rule.follow_the_queue(amounts, recipients, common_rate) }

  // The explanation's counts and cutoff are right, and it gives everyone the amount that they got.
  claim if succeeds { result.is_of(fund, recipients, common_rate) }
  claim if succeeds {
    every at, recipient in recipients {
      every position: Size {
        result.explanation.reason(recipient, position).amount == amounts[at]
      }
    }
  }

  answer = survey_list(fund, recipients).divide(fund, View(recipients))
  proof answer.fairness_keeps_the_rules(fund, recipients)
  answer
}

// Leaves out anyone whose exact limited share in `divide` would be less than the smallest payment.
// They get only their floors, and what remains of the fund is divided among the rest. That's done
// once, so nobody comes back in at the new rate. This refuses what `divide` does, and a fund of
// which more remains than the rest can take.
pub fn divide_with_smallest_payment(
  fund: Coins,
  recipients: [Recipient],
  smallest_payment: Coins,
) -> ScreenedDivision fails Impossible | TooManyLeftOut {
  spec amounts = result.amounts
  spec why = result.explanation

  // It refuses what `divide` does. Otherwise it only refuses a fund that the rest can't take.
  claim fails Impossible(_)
    == not (rule.have_distinct_ids(recipients) and limits.can_share(fund, recipients))
  claim rule.have_distinct_ids(recipients) or fails Impossible.repeated_recipient(_)
  claim if fails Impossible(refusal) { refusal.is_true_of(fund, recipients) }
  claim if fails TooManyLeftOut(refusal) {
    refusal.left_out > 0 and refusal.is_true_of(fund, recipients, smallest_payment)
  }

  // Just those whom the rule names are left out, and the rest are paid by the rules of `divide`.
  claim if succeeds { result.keeps_the_rules(fund, recipients, smallest_payment) }
  claim if succeeds { amounts.size == recipients.size and amounts.sum() == fund }
  claim if succeeds {
    every at, recipient in recipients { recipient.floor <= amounts[at] <= recipient.cap }
  }

  claim if succeeds {
    every at, recipient in recipients { recipient.weight > 0 or amounts[at] == recipient.floor }
  }

  claim if succeeds { rule.treat_equals_alike(amounts, recipients) }

  // A floor guarantees only itself. Whoever's share reached the smallest payment gets that much.
  claim if succeeds {
    every at, recipient in recipients {
      if rule.limited_share(recipient, why.first_rate) < smallest_payment * why.first_rate.weight {
        amounts[at] == recipient.floor
      } else {
        amounts[at] >= smallest_payment
      }
    }
  }

  // Nothing but a floor is ever sent that's under the smallest payment.
  claim if succeeds {
    every at, recipient in recipients {
      amounts[at] == recipient.floor or amounts[at] >= smallest_payment
    }
  }

  claim if succeeds {
    every at, recipient in recipients {
      every position: Size { why.reason(recipient, position).amount == amounts[at] }
    }
  }

  answer = screened.divide(fund, recipients, smallest_payment, survey_list(fund, recipients))
  proof answer.spares_the_rest(fund, recipients, smallest_payment)
  answer
}

// Divides the fund among the districts, and then each district's amount among its members. A
// district is held within what its members can share, as well as its own floor and cap. A request
// that has a district twice, or a person twice in any districts, is refused.
pub fn divide_among_districts(fund: Coins, districts: [District]) -> Distribution
    fails Impossible | ImpossibleDistrict {
  spec amounts = result.districts.amounts
  spec narrowed_terms = districts.map(each => each.narrowed_terms())
  spec has_no_repeat = district.are_distinct(districts) and membership.are_distinct(districts)

  // Nobody is paid twice. Otherwise only an impossible request is refused, and for a true reason.
  claim succeeds == (has_no_repeat and limits.can_share(fund, narrowed_terms))
  claim district.are_distinct(districts) or fails Impossible.repeated_district(_)
  claim has_no_repeat
    or fails Impossible.repeated_district(_)
    or fails Impossible.repeated_member(_)
  claim if fails ImpossibleDistrict(refusal) {
    any each in districts { refusal.is_true_of(each) }
  }

  claim if fails Impossible(refusal) {
    match refusal {
      :repeated_district(found) => found.is_first_in(districts.map(each => each.id))
      :repeated_member(found) => membership.is_first_repeat(found, districts)
      :repeated_recipient(_) | :floor_above_cap(_) => false
      :fund_too_small(least) => fund < least and least == narrowed_terms.sum(each => each.floor)
      :fund_too_large(most) => fund > most and most == narrowed_terms.sum(each => each.most())
    }
  }

  claim if succeeds {
    amounts.size == districts.size
      and result.members.size == districts.size
      and amounts.sum() == fund
  }

  claim if succeeds {
    every at, each in districts {
      each.floor <= amounts[at] <= each.cap and result.members[at].amounts.sum() == amounts[at]
    }
  }

  claim if succeeds {
    every at, each in districts {
      every k, member in each.members {
        member.floor <= result.members[at].amounts[k] <= member.cap
      }
    }
  }

  claim if succeeds {
    every at, each in districts {
      result.terms[at].weight == each.weight and (each.weight > 0 or amounts[at] == each.least())
    }
  }

  // The fund, and then each district's amount, is divided by the same rules as in `divide`.
  claim if succeeds { result.districts.keeps_the_rules(fund, narrowed_terms) }
  claim if succeeds {
    every at, each in districts {
      result.members[at].keeps_the_rules(amounts[at], each.members)
    }
  }

  // Each member's reason gives the amount that they got.
  claim if succeeds {
    every at, each in districts {
      paid = result.members[at]
      every k, member in each.members {
        every position: Size {
          paid.explanation.reason(member, position).amount == paid.amounts[k]
        }
      }
    }
  }

  // Each district's reason gives the amount that it got, and no limit that it doesn't have.
  claim if succeeds {
    result.terms == narrowed_terms
      and result.narrowings.size == districts.size
      and every at, amount in amounts { result.district_reason(at).amount == amount }
  }

  claim if succeeds {
    every at, each in districts {
      district.names_the_true_limit(result.district_reason(at), each)
    }
  }

  var surveys = List.filled(districts.size, Survey.empty())
  narrowed = survey_districts(districts, edit surveys)
  upper = divide(fund, narrowed)
  var members = List.filled(districts.size, rounding.no_division())
  parallel.each_index(districts.size, at => {
    invariant every k in 0..at {
      members[k].keeps_the_rules(upper.amounts[k], districts[k].members)
    }

    survey = replace(edit surveys[at], Survey.empty())
    members[at] = survey.divide(upper.amounts[at], View(districts[at].members))
    proof members[at].fairness_keeps_the_rules(upper.amounts[at], districts[at].members)
  })

  narrowings = List.filled_by(districts.size, at => Narrowing(districts[at], narrowed[at]))
  Distribution { districts: upper, members, terms: narrowed, narrowings }
}

// Pays everyone at one rate, wherever their district's limits allow. It's the lowest at which the
// districts' dues, each held within its floor and cap, add up to the fund. A district that's held
// to a limit divides that as one list, and the others share one queue for the leftover coins. A
// district's weight only matters if it's 0. This refuses just what `divide_among_districts` does.
pub fn divide_at_national_rate(fund: Coins, districts: [District]) -> NationalDistribution
    fails Impossible | ImpossibleDistrict {
  spec narrowed_terms = districts.map(each => each.narrowed_terms())
  spec has_no_repeat = district.are_distinct(districts) and membership.are_distinct(districts)

  // Nobody is paid twice. Otherwise only an impossible request is refused, and for a true reason.
  claim succeeds == (has_no_repeat and limits.can_share(fund, narrowed_terms))
  claim district.are_distinct(districts) or fails Impossible.repeated_district(_)
  claim has_no_repeat
    or fails Impossible.repeated_district(_)
    or fails Impossible.repeated_member(_)
  claim if fails ImpossibleDistrict(refusal) {
    any each in districts { refusal.is_true_of(each) }
  }

  claim if fails Impossible(refusal) {
    match refusal {
      :repeated_district(found) => found.is_first_in(districts.map(each => each.id))
      :repeated_member(found) => membership.is_first_repeat(found, districts)
      :repeated_recipient(_) | :floor_above_cap(_) => false
      :fund_too_small(least) => fund < least and least == narrowed_terms.sum(each => each.floor)
      :fund_too_large(most) => fund > most and most == narrowed_terms.sum(each => each.most())
    }
  }

  // The rate, the dues, the standings and the leftover coins all go by the rule.
  claim if succeeds { national_rule.is_national_rate(result.rate, fund, districts) }
  claim if succeeds {
    result.is_of(districts) and result.follows_the_queue(districts)
  }

  claim if succeeds { result.districts.sum(each => each.amount) == fund }
  claim if succeeds {
    every at, each in districts {
      amount = result.districts[at].amount
      each.floor <= amount <= each.cap
        and (each.weight > 0 or amount == each.least())
        and result.members[at].amounts.sum() == amount
    }
  }

  claim if succeeds {
    every at, each in districts {
      every k, member in each.members {
        member.floor <= result.members[at].amounts[k] <= member.cap
      }
    }
  }

  // Each member's reason gives the amount that they got.
  claim if succeeds {
    every at, each in districts {
      paid = result.members[at]
      every k, member in each.members {
        every position: Size {
          paid.explanation.reason(member, position).amount == paid.amounts[k]
        }
      }
    }
  }

  // Where someone lives costs them at most a coin, unless a district's limit applies.
  claim if succeeds {
    every a, one in districts {
      every b, other in districts {
        if result.districts[a].standing is :free and result.districts[b].standing is :free {
          rule.treat_equals_alike(
            result.members[a].amounts + result.members[b].amounts,
            one.members + other.members,
          )
        }
      }
    }
  }

  var surveys = List.filled(districts.size, Survey.empty())
  narrowed = survey_districts(districts, edit surveys)
  capacity = limits.capacity_of(narrowed) catch _ { panic("narrowed limits never cross") }
  capacity.check(fund)
  answer = national.divide(fund, districts, edit surveys)
  proof answer.keeps_the_limits(districts)
  answer
}

// Refuses a list that repeats someone, or that can't share the fund.
fn survey_list(fund: Coins, recipients: [Recipient]) -> Survey fails Impossible {
  claim succeeds == (rule.have_distinct_ids(recipients) and limits.can_share(fund, recipients))
  claim rule.have_distinct_ids(recipients) or fails Impossible.repeated_recipient(_)
  claim if fails Impossible(refusal) { refusal.is_true_of(fund, recipients) }
  claim if succeeds { result.is_of(recipients) }

  survey = Survey(recipients) catch e {
    refuse_repeated_recipient(recipients, ascending.ids_ascend(recipients))
    fail :floor_above_cap(e.recipient)
  }

  refuse_repeated_recipient(recipients, survey.ids_ascend)
  survey.capacity.check(fund)
  survey
}

// Refuses districts that no fund would suit, and otherwise returns their narrowed terms.
fn survey_districts(districts: [District], edit surveys: [Survey]) -> List<Recipient>
    fails Impossible | ImpossibleDistrict {
  spec narrowed_terms = districts.map(each => each.narrowed_terms())
  spec has_no_repeat = district.are_distinct(districts) and membership.are_distinct(districts)

  require surveys.size == districts.size
  claim succeeds == (has_no_repeat and limits.are_uncrossed(narrowed_terms))
  claim district.are_distinct(districts) or fails Impossible.repeated_district(_)
  claim has_no_repeat
    or fails Impossible.repeated_district(_)
    or fails Impossible.repeated_member(_)
  claim if fails ImpossibleDistrict(refusal) {
    any each in districts { refusal.is_true_of(each) }
  }

  claim if fails Impossible(refusal) {
    match refusal {
      :repeated_district(found) => found.is_first_in(districts.map(each => each.id))
      :repeated_member(found) => membership.is_first_repeat(found, districts)
      else => false
    }
  }

  claim if succeeds {
    result == narrowed_terms and every at, each in districts {
      each.can_be_satisfied() and surveys[at].is_of(each.members)
    }
  }

  if repeats.first_repeat(() => districts.map(each => each.id)) is some(found) {
    fail Impossible.repeated_district(found)
  }

  narrowed = district.as_recipients(districts, edit surveys) catch refusal {
    refuse_repeated_member(districts, districts.all(each => ascending.ids_ascend(each.members)))
    fail refusal
  }

  refuse_repeated_member(districts, surveys.all(each => each.ids_ascend))
  narrowed
}

// A repeat is reported before anything that a survey finds. But the survey runs first, since it
// learns for next to nothing whether the identifiers ascend.
fn refuse_repeated_recipient(recipients: [Recipient], ids_ascend: Bool) fails Impossible {
  proved require if ids_ascend { rule.have_ascending_ids(recipients) }
  claim succeeds == rule.have_distinct_ids(recipients)
  claim succeeds
    or (fails :repeated_recipient(found) and found.is_first_in(recipients.map(each => each.id)))

  if ids_ascend { return }

  found = repeats.first_repeat(() => parallel.map(recipients, each => each.id)) else return
  fail :repeated_recipient(found)
}

fn refuse_repeated_member(districts: [District], each_ascends: Bool) fails Impossible {
  proved require if each_ascends {
    every each in districts { rule.have_ascending_ids(each.members) }
  }

  claim succeeds == membership.are_distinct(districts)
  claim succeeds or (fails :repeated_member(found) and membership.is_first_repeat(found, districts))

  if each_ascends and membership.follow_on(districts) { return }

  found = membership.first_repeat(districts) else return
  fail :repeated_member(found)
}
