// Turns a district into a recipient of the whole fund.

import parallel
import ./division { Survey }
import ./explanation { Reason }
import ./limits { Capacity, CrossedLimits, are_uncrossed }
import ./terms { Coins, Recipient, Weight }

// The members are borrowed, so they can be a part of one long list.
pub data District {
  id: Int,
  weight: Weight,
  floor: Coins = 0,
  cap: Coins = Int.max_value(),
  members: [Recipient],
}

// A district that no fund could satisfy.
pub data ImpossibleDistrict { id: Int, conflict: Conflict }

pub type Conflict =
  | floor_above_cap
  | member_floor_above_cap(Recipient)
  | cap_too_low(i128)     // What its members' floors need.
  | floor_too_high(i128)  // The most that its members can be paid.

ImpossibleDistrict is Shown {
  fn text(self) -> Text {
    match @conflict {
      :floor_above_cap => "district {@id} has a floor above its cap"
      :member_floor_above_cap(member) =>
        "recipient {member.id} of district {@id} has a floor above their cap"
      :cap_too_low(least) => "district {@id}'s cap is too low: its members' floors need {least}"
      :floor_too_high(most) =>
        "district {@id}'s floor is too high: its members can take only {most}"
    }
  }
}

pub spec fn are_distinct(districts: [District]) -> Bool { districts.all_distinct(each => each.id) }

// The least and the most that suit both a district and its members.
pub spec fn District.least(self) -> Int { max(@floor, @members.sum(member => member.floor)) }
pub spec fn District.most(self) -> Int { min(@cap, @members.sum(member => member.most())) }

pub spec fn District.can_be_satisfied(self) -> Bool {
  are_uncrossed(@members) and @least() <= @most()
}

pub spec fn ImpossibleDistrict.is_true_of(self, district: District) -> Bool {
  @id == district.id and match @conflict {
    :floor_above_cap => district.floor > district.cap
    :member_floor_above_cap(member) => limits.is_crossed_in(member, district.members)
    :cap_too_low(least) =>
      district.cap < least and least == district.members.sum(member => member.floor)
    :floor_too_high(most) =>
      district.floor > most and most == district.members.sum(member => member.most())
  }
}

// The terms on which a district shares the whole fund. They're crossed if it can't be satisfied.
pub spec fn District.narrowed_terms(self) -> Recipient {
  if not @can_be_satisfied() {
    return Recipient { id: @id, weight: @weight, floor: 1, cap: 0 }
  }

  Recipient { id: @id, weight: @weight, floor: @least(), cap: @most() }
}

// Which of a district's limits its members make strictly tighter.
pub data Narrowing { raises_floor: Bool, lowers_cap: Bool }

pub fn Narrowing.new(district: District, terms: Recipient) -> Narrowing {
  Narrowing { raises_floor: terms.floor > district.floor, lowers_cap: terms.cap < district.cap }
}

// A district got just the limit that its reason names, and that's its own if the two are equal.
pub spec fn names_the_true_limit(reason: Reason, district: District) -> Bool {
  amount = reason.amount
  match (reason.outcome, reason.is_members_limit) {
    (:raised, false) => amount == district.floor
    (:capped, false) => amount == district.cap
    (:raised, true) =>
      amount > district.floor and amount == district.members.sum(member => member.floor)
    (:capped, true) =>
      amount < district.cap and amount == district.members.sum(member => member.most())
    else => not reason.is_members_limit
  }
}

pub fn as_recipients(districts: [District], edit surveys: [Survey]) -> List<Recipient>
    fails ImpossibleDistrict {
  require surveys.size == districts.size
  claim if fails {
    any each in districts { not each.can_be_satisfied() }
  }

  claim if fails ImpossibleDistrict(refusal) {
    any each in districts { refusal.is_true_of(each) }
  }

  claim if succeeds {
    result.size == districts.size and every at, each in districts {
      each.can_be_satisfied()
        and result[at] == each.narrowed_terms()
        and surveys[at].is_of(each.members)
    }
  }

  var recipients = List.filled(districts.size, Recipient { id: 0, weight: 0 })
  parallel.each_index(districts.size, at => {
    (recipients[at], surveys[at]) = as_recipient(districts[at])
  })

  recipients
}

// Surveys the members, and returns the district's terms, with its limits narrowed to the amounts
// that they can share. Otherwise it could be given an amount that it can't pay out, when another
// split would have done.
fn as_recipient(district: District) -> (Recipient, Survey) fails ImpossibleDistrict {
  claim succeeds == district.can_be_satisfied()
  claim if fails ImpossibleDistrict(refusal) { refusal.is_true_of(district) }
  claim if succeeds {
    result.0 == district.narrowed_terms() and result.1.is_of(district.members)
  }

  members = Survey(district.members) catch CrossedLimits(crossed) {
    fail ImpossibleDistrict {
      id: district.id,
      conflict: :member_floor_above_cap(crossed.recipient),
    }
  }

  recipient = narrowed(district, members.capacity) catch conflict {
    fail ImpossibleDistrict { id: district.id, conflict }
  }

  (recipient, members)
}

fn narrowed(district: District, members: Capacity) -> Recipient fails Conflict {
  require 0 <= members.least <= members.most

  // The narrowed limits allow just the amounts that suit both, and a refusal means that none does.
  claim every amount: Coins {
    (district.floor <= amount <= district.cap and members.least <= amount <= members.most)
      == (succeeds and result.floor <= amount <= result.cap)
  }

  claim if succeeds { result.floor <= result.cap }

  if district.floor > district.cap { fail :floor_above_cap }
  if district.cap < members.least { fail :cap_too_low(members.least) }
  if district.floor > members.most { fail :floor_too_high(members.most) }
  Recipient {
    id: district.id,
    weight: district.weight,
    floor: Int(max(members.least, district.floor)),
    cap: Int(min(members.most, district.cap)),
  }
}
