import apportion { District, Impossible, ImpossibleDistrict, Recipient, divide_among_districts }
import random
import ./model
import ./samples

const modest = [
  Recipient { id: 1, weight: 1, floor: 2, cap: 4 },
  Recipient { id: 2, weight: 1, floor: 3, cap: 6 },
]

const unlimited = [Recipient { id: 4, weight: 1 }, Recipient { id: 3, weight: 1 }]

fn members_amounts(fund: Int, districts: [District]) -> List<List<Int>> {
  divide_among_districts(fund, districts).members.map(division => division.amounts)
}

test "what one district's members can't take goes to the others" {
  districts = [
    District { id: 1, weight: 9, members: modest },
    District { id: 2, weight: 1, members: unlimited },
  ]
  expect members_amounts(101, districts) == [[4, 6], [45, 46]]
}

test "a district gets what its members' floors need, whatever its weight" {
  districts = [
    District { id: 1, weight: each(0, 1), members: modest },
    District { id: 2, weight: 99, members: unlimited },
  ]
  expect members_amounts(7, districts) == [[2, 3], [1, 1]]
  expect members_amounts(4, districts) fails Impossible.fund_too_small(5)
}

test "a district goes by the weight that it's given, and with none gets only the least it needs" {
  districts = [
    District { id: 1, weight: 0, floor: each(0, 7), members: modest },
    District { id: 2, weight: 1, cap: 50, members: unlimited },
  ]
  least = max(districts[0].floor, 5)
  expect divide_among_districts(least + 50, districts).districts.amounts == [least, 50]
  expect members_amounts(least + 51, districts) fails Impossible.fund_too_large(_)
}

fn refusal(district: District) -> Text {
  _ = divide_among_districts(5, [district]) catch e { return "{e}" }
  "accepted"
}

test "a district that can't be satisfied is named" {
  expect refusal(District { id: 8, weight: 1, floor: 7, cap: 6, members: modest })
    == "district 8 has a floor above its cap"
  expect refusal(District { id: 8, weight: 1, cap: 4, members: modest })
    == "district 8's cap is too low: its members' floors need 5"
  expect refusal(District { id: 8, weight: 1, floor: 11, members: modest })
    == "district 8's floor is too high: its members can take only 10"

  crossed = [Recipient { id: 3, weight: 1, floor: 2, cap: 1 }]
  expect refusal(District { id: 8, weight: 1, members: crossed })
    == "recipient 3 of district 8 has a floor above their cap"
}

// Finds the amounts that each district could take by trying them all.
fn model_amounts(fund: Int, districts: [District]) -> List<List<Int>>? {
  people = districts.flat_map(district => district.members.map(member => member.id))
  if model.first_repeat(people) is not none { return none }
  if model.first_repeat(districts.map(district => district.id)) is not none { return none }

  var terms = List<Recipient>(), paid = List<List<Int>>()
  for district in districts {
    possible = List.filled_by(district.cap + 1, amount => amount).filter(amount => {
      amount >= district.floor and model.common_rate(amount, district.members) is not none
    })

    (floor, cap) = (try possible.min(), try possible.max())
    terms.push(Recipient { id: district.id, weight: district.weight, floor, cap })
  }

  for at, amount in try model.amounts(fund, terms) {
    paid.push(try model.amounts(amount, districts[at].members))
  }

  paid
}

fn amounts_or_none(fund: Int, districts: [District]) -> List<List<Int>>? {
  members_amounts(fund, districts) catch _ { return none }
}

test "districts are paid or refused as the model says" (seed: Int) {
  var rng = random.new(seed)
  people = samples.recipients(:tiny, 16, edit rng)
  districts = samples.tiny_districts(people, 5, 19, edit rng)
  for fund in 0..30 {
    expect amounts_or_none(fund, districts) == model_amounts(fund, districts)
  }
}

test "districts and members who may be repeated are paid or refused as the model says" (seed: Int) {
  var rng = random.new(seed)
  var people = samples.recipients(:tiny, 16, edit rng)
  for edit each in people { each.id = rng.below(16) }

  var districts = samples.tiny_districts(people, 5, 19, edit rng)
  for edit each in districts { each.id = rng.below(16) }
  for fund in 0..30 {
    expect amounts_or_none(fund, districts) == model_amounts(fund, districts)
  }
}

test "of several districts that can't be satisfied, the first is named" {
  rolls = List.filled_by(8, k => modest.map(each => Recipient { ..each, id: each.id + 2 * k }))
  districts = List.filled_by(8, id => District { id, weight: 1, cap: 7 - id, members: rolls[id] })
  expect divide_among_districts(50, districts) fails ImpossibleDistrict { id: 3, .. }
}

test "each district is divided as the model says, whatever its neighbors' numbers" (seed: Int) {
  var rng = random.new(seed)
  kinds = [samples.Kind.months, :packable, :borderline, :varied, :skewed]
  rolls = kinds.map(kind => samples.recipients(kind, 1 + rng.below(40), edit rng))
  districts = List.filled_by(rolls.size, id => District { id, weight: 1, members: rolls[id] })
  fund = samples.possible_fund(rolls.flatten(), edit rng)
  distribution = divide_among_districts(fund, districts)
  for at, amount in distribution.districts.amounts {
    expect distribution.members[at] == model.division(amount, rolls[at])
  }
}

test "the order of districts and members changes no amount" (
  kind: samples.Kind,
  count: u8,
  seed: Int,
) {
  var rng = random.new(seed)
  roll = samples.recipients(kind, count, edit rng)
  districts = samples.districts(roll, rng.between(1, 40), edit rng)
  fund = samples.possible_district_fund(districts, edit rng)

  rolls = districts.map(each => each.members.reversed())
  backward = List.filled_by(rolls.size, at => District { ..districts[at], members: rolls[at] })
  expect members_amounts(fund, backward.reversed()).flatten()
    == members_amounts(fund, districts).flatten().reversed()
}

// The claims say nothing about a call that panics, as one would if a total overflowed.
test "districts with any numbers are paid, from the least that they can take to the most" (
  kinds: [samples.Kind; 3],
  seed: Int,
) {
  var rng = random.new(seed)
  top = Int.max_value()
  rolls = kinds.map(kind => copy samples.recipients(kind, 60, edit rng)[..rng.below(21)])
  districts = List.filled_by(rolls.size, id => {
    District { id, weight: top >> rng.below(63), members: rolls[id] }
  })

  everyone = rolls.flatten()
  least = everyone.sum(each => each.floor)
  most =
    Int(min(everyone.sum(each => i128(if each.weight > 0 { each.cap } else { each.floor })), top))
  if least > 0 {
    expect members_amounts(least - 1, districts) fails Impossible.fund_too_small(_)
  }

  if most < top {
    expect members_amounts(most + 1, districts) fails Impossible.fund_too_large(_)
  }

  for fund in [least, min(least + 1, most), max(most - 1, least), most] {
    paid = members_amounts(fund, districts)
    expect paid.flatten().sum() == fund
    for at, amounts in paid { expect amounts == model.amounts(amounts.sum(), rolls[at]) }
  }
}

test "a district whose members' floors pass 64 bits is refused" {
  members = List.filled_by(3, id => Recipient { id, weight: 1, floor: Int.max_value() })
  expect refusal(District { id: 8, weight: 1, members })
    == "district 8's cap is too low: its members' floors need 27670116110564327421"
}
