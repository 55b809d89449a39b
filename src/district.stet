// Turns a district into a recipient of the whole fund.

import ./division { Survey }
import ./limits { Capacity, CrossedLimits }
import ./terms { Coins, Recipient, Weight }

// The members are borrowed, so they can be a part of one long list.
pub data District {
  id: Int,
  weight: Weight,
  floor: Coins = 0,
  cap: Coins = Int.max_value(),
  members: [Recipient],
}

// A district that no fund could satisfy.
pub data ImpossibleDistrict { id: Int, conflict: Conflict }

pub type Conflict =
  | floor_above_cap
  | member_floor_above_cap(Recipient)
  | cap_too_low(i128)     // What its members' floors need.
  | floor_too_high(i128)  // The most that its members can be paid.

ImpossibleDistrict is Shown {
  fn text(self) -> Text {
    match @conflict {
      :floor_above_cap => "district {@id} has a floor above its cap"
      :member_floor_above_cap(member) =>
        "recipient {member.id} of district {@id} has a floor above their cap"
      :cap_too_low(least) => "district {@id}'s cap is too low: its members' floors need {least}"
      :floor_too_high(most) =>
        "district {@id}'s floor is too high: its members can take only {most}"
    }
  }
}

// Surveys the members, and returns the district's terms, with its limits narrowed to the amounts
// that they can share. Otherwise it could be given an amount that it can't pay out, when another
// split would have done.
pub fn as_recipient(district: District, edit members: Survey) -> Recipient
    fails ImpossibleDistrict {
  members = Survey(district.members) catch CrossedLimits(crossed) {
    fail ImpossibleDistrict {
      id: district.id,
      conflict: :member_floor_above_cap(crossed.recipient),
    }
  }

  narrowed(district, members.capacity) catch conflict {
    fail ImpossibleDistrict { id: district.id, conflict }
  }
}

fn narrowed(district: District, members: Capacity) -> Recipient fails Conflict {
  require 0 <= members.least <= members.most

  // The narrowed limits allow just the amounts that suit both, and a refusal means that none does.
  claim every amount: Coins {
    (district.floor <= amount <= district.cap and members.least <= amount <= members.most)
      == (succeeds and result.floor <= amount <= result.cap)
  }

  claim if succeeds { result.floor <= result.cap }

  if district.floor > district.cap { fail :floor_above_cap }
  if district.cap < members.least { fail :cap_too_low(members.least) }
  if district.floor > members.most { fail :floor_too_high(members.most) }
  Recipient {
    id: district.id,
    weight: district.weight,
    floor: Int(max(members.least, district.floor)),
    cap: Int(min(members.most, district.cap)),
  }
}
