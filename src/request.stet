// Decides whether a request is refused, and for what. A repeated district comes first, then a
// repeated person, and only then any other refusal.

import parallel
import ./ascending
import ./district { District, ImpossibleDistrict }
import ./division { Survey }
import ./limits { Impossible }
import ./membership
import ./repeats
import ./rule
import ./terms { Coins, Recipient }

pub spec fn is_possible(fund: Int, recipients: [Recipient]) -> Bool {
  rule.have_distinct_ids(recipients) and limits.can_share(fund, recipients)
}

// What the refusal of a list says is true, and it doesn't pass over a repeat.
pub spec fn is_right_refusal(refusal: Impossible, fund: Int, recipients: [Recipient]) -> Bool {
  refusal.is_true_of(fund, recipients)
    and (refusal is :repeated_recipient(_) or rule.have_distinct_ids(recipients))
}

pub spec fn narrowed_terms(districts: [District]) -> [Recipient] {
  districts.map(each => each.narrowed_terms())
}

spec fn have_no_repeat(districts: [District]) -> Bool {
  district.are_distinct(districts) and membership.are_distinct(districts)
}

pub spec fn is_possible_among(fund: Int, districts: [District]) -> Bool {
  have_no_repeat(districts) and limits.can_share(fund, narrowed_terms(districts))
}

spec fn names_the_first_repeat(refusal: Impossible, districts: [District]) -> Bool {
  match refusal {
    :repeated_district(found) => found.is_first_in(districts.map(each => each.id))
    :repeated_member(found) =>
      district.are_distinct(districts) and membership.is_first_repeat(found, districts)
    else => false
  }
}

// The same as `is_right_refusal`, for districts.
pub spec fn is_right_refusal_among(refusal: Impossible, fund: Int, districts: [District]) -> Bool {
  match refusal {
    :repeated_district(_) | :repeated_member(_) => names_the_first_repeat(refusal, districts)
    :repeated_recipient(_) | :floor_above_cap(_) => false
    :fund_too_small(_) | :fund_too_large(_) =>
      have_no_repeat(districts) and refusal.is_true_of(fund, narrowed_terms(districts))
  }
}

pub spec fn is_right_conflict(refusal: ImpossibleDistrict, districts: [District]) -> Bool {
  have_no_repeat(districts) and any each in districts { refusal.is_true_of(each) }
}

// Refuses a list that repeats someone, or that can't share the fund.
pub fn survey_list(fund: Coins, recipients: [Recipient]) -> Survey fails Impossible {
  claim succeeds == is_possible(fund, recipients)
  claim if fails Impossible(refusal) { is_right_refusal(refusal, fund, recipients) }
  claim if succeeds { result.is_of(recipients) }

  survey = Survey(recipients) catch e {
    refuse_repeated_recipient(recipients, ascending.ids_ascend(recipients))
    fail :floor_above_cap(e.recipient)
  }

  refuse_repeated_recipient(recipients, survey.ids_ascend)
  survey.capacity.check(fund)
  survey
}

// Refuses districts that no fund would suit, and otherwise returns their narrowed terms.
pub fn survey_districts(districts: [District], edit surveys: [Survey]) -> List<Recipient>
    fails Impossible | ImpossibleDistrict {
  require surveys.size == districts.size
  claim succeeds == (have_no_repeat(districts) and limits.are_uncrossed(narrowed_terms(districts)))
  claim if fails Impossible(refusal) { names_the_first_repeat(refusal, districts) }
  claim if fails ImpossibleDistrict(refusal) { is_right_conflict(refusal, districts) }
  claim if succeeds {
    result == narrowed_terms(districts) and every at, each in districts {
      each.can_be_satisfied() and surveys[at].is_of(each.members)
    }
  }

  if repeats.first_repeat(() => districts.map(each => each.id)) is some(found) {
    fail Impossible.repeated_district(found)
  }

  narrowed = district.as_recipients(districts, edit surveys) catch refusal {
    refuse_repeated_member(districts, districts.all(each => ascending.ids_ascend(each.members)))
    fail refusal
  }

  refuse_repeated_member(districts, surveys.all(each => each.ids_ascend))
  narrowed
}

// A repeat is reported before anything that a survey finds. But the survey runs first, since it
// learns for next to nothing whether the identifiers ascend.
fn refuse_repeated_recipient(recipients: [Recipient], ids_ascend: Bool) fails Impossible {
  proved require if ids_ascend { rule.have_ascending_ids(recipients) }
  claim succeeds == rule.have_distinct_ids(recipients)
  claim succeeds
    or (fails :repeated_recipient(found) and found.is_first_in(recipients.map(each => each.id)))

  if ids_ascend { return }

  found = repeats.first_repeat(() => parallel.map(recipients, each => each.id)) else return
  fail :repeated_recipient(found)
}

fn refuse_repeated_member(districts: [District], each_ascends: Bool) fails Impossible {
  proved require if each_ascends {
    every each in districts { rule.have_ascending_ids(each.members) }
  }

  claim succeeds == membership.are_distinct(districts)
  claim succeeds or (fails :repeated_member(found) and membership.is_first_repeat(found, districts))

  if each_ascends and membership.follow_on(districts) { return }

  found = membership.first_repeat(districts) else return
  fail :repeated_member(found)
}
