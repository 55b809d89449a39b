// What people and districts are told about their amounts.

import apportion {
  District, Division, Reason, Recipient, divide, divide_among_districts, divide_at_national_rate,
  divide_with_smallest_payment,
}
import random
import ./samples { Kind }

const top = Int.max_value()

test "the explanation accounts for every amount" (kind: Kind, count: u8, seed: Int) {
  var rng = random.new(seed)
  recipients = samples.recipients(kind, count, edit rng)
  Division { amounts, explanation: why } =
    divide(samples.possible_fund(recipients, edit rng), recipients)
  reasons = List.filled_by(count, at => why.reason(recipients[at], at))
  expect reasons.map(reason => reason.amount) == amounts
  expect reasons.count(reason => reason.outcome is :raised) == why.raised
  expect reasons.count(reason => reason.outcome is :capped) == why.capped
  expect reasons.count(reason => reason.outcome is :rounded_up) == why.leftover
}

test "explanations read as sentences" {
  recipients = [
    Recipient { id: 1, weight: 1, floor: 20 },
    Recipient { id: 2, weight: 3 },
    Recipient { id: 3, weight: 4 },
    Recipient { id: 4, weight: 9, cap: 64 },
    Recipient { id: 5, weight: 7, floor: 50, cap: 50 },
  ]

  why = divide(184, recipients).explanation
  expect "{why}"
    == "The rate is 50/7 per unit of weight. Raised to a floor: 1. Held to a cap: 1. "
      + "Leftover coins: 1, the last to identifier 3 for a remainder of 4/7."

  expect List.filled_by(5, at => "{why.reason(recipients[at], at)}") == [
    "20, from a share of 7 + 1/7, raised to the floor",
    "21, from a share of 21 + 3/7, rounded down",
    "29, from a share of 28 + 4/7, rounded up",
    "64, from a share of 64 + 2/7, held to the cap",
    "50, from a share of 50, paid exactly",
  ]

  expect "{divide(70, recipients).explanation}"
    == "The rate is 0 per unit of weight. Raised to a floor: 2. Held to a cap: 0. "
      + "No coins were left over."
}

test "whoever got the last leftover coin is told so at any position, and nobody else is" {
  roll = [1, 2, 3].map(id => Recipient { id, weight: 1 })
  districts = [District { id: 1, weight: 1, members: roll }]
  position = each(0, 1, 2, 99)
  (person, told) = each(
    (roll[0], "4, from a share of 3 + 1/3, rounded up"),
    (roll[1], "3, from a share of 3 + 1/3, rounded down"),
  )

  divisions = [
    divide(10, roll),
    divide_among_districts(10, districts).members[0],
    divide_at_national_rate(10, districts).members[0],
  ]

  for paid in divisions { expect "{paid.explanation.reason(person, position)}" == told }
  expect "{divide_with_smallest_payment(10, roll, 3).explanation.reason(person, position)}" == told
}

const person_1 = [Recipient { id: 1, weight: 1 }]
const second = District { id: 2, weight: 1, members: person_1 }

// What a district is told when it shares 100 with one that has no limits.
fn told(district: District) -> Text {
  "{divide_among_districts(100, [district, second]).district_reason(0)}"
}

test "a district is told of its cap only if its members could take as much" {
  members = [Recipient { id: 2, weight: 1, cap: 10 }]
  expect told(District { id: 1, weight: 1, cap: each(top, 40, 11), members })
    == "10, from a share of 90, held to what its members can take"
  expect told(District { id: 1, weight: 1, cap: 10, members })
    == "10, from a share of 90, held to the cap"
}

test "a district is told of its floor only if its members need no more" {
  members = [Recipient { id: 2, weight: 1, floor: 70 }]
  expect told(District { id: 1, weight: 1, floor: each(0, 69), members })
    == "70, from a share of 30, raised to what its members need"
  expect told(District { id: 1, weight: 1, floor: 70, members })
    == "70, from a share of 30, raised to the floor"
}

test "a district with no members is held to what they can take" {
  expect told(District { id: 1, weight: 9, members: [] })
    == "0, from a share of 900, held to what its members can take"
}

test "a district that's held to what its members can take is told so" {
  modest = [
    Recipient { id: 1, weight: 1, floor: 2, cap: 4 },
    Recipient { id: 2, weight: 1, floor: 3, cap: 6 },
  ]
  unlimited = samples.with_ids([4, 3])
  distribution = divide_among_districts(101, [
    District { id: 1, weight: 9, members: modest },
    District { id: 2, weight: 1, members: unlimited },
  ])

  expect "{distribution.district_reason(0)}"
    == "10, from a share of 819, held to what its members can take"
}

test "the last leftover coin goes to an identifier, which may be a district's or a person's" {
  members = [Recipient { id: 2, weight: 1 }]
  paid = divide_among_districts(101, [District { id: 1, weight: 1, members }, second])
  expect "{paid.districts.explanation}"
    == "The rate is 101/2 per unit of weight. Raised to a floor: 0. Held to a cap: 0. "
      + "Leftover coins: 1, the last to identifier 1 for a remainder of 1/2."
}

test "the districts' reasons account for their amounts and the explanation's counts" (seed: Int) {
  var rng = random.new(seed)
  people = samples.recipients(:tiny, 16, edit rng)
  districts = samples.tiny_districts(people, 5, 19, edit rng)
  for fund in 0..30 {
    distribution = divide_among_districts(fund, districts) catch _ { continue }
    Division { amounts, explanation: why } = distribution.districts
    reasons = List.filled_by(districts.size, at => distribution.district_reason(at))
    expect reasons.map(reason => reason.amount) == amounts
    expect reasons.count(reason => reason.outcome is :raised) == why.raised
    expect reasons.count(reason => reason.outcome is :capped) == why.capped
    expect reasons.count(reason => reason.outcome is :rounded_up) == why.leftover
  }
}

// Whether a reason's last words are true, going by the district as the caller gave it.
fn is_true_of(district: District, reason: Reason) -> Bool {
  amount = reason.amount
  gain = amount * reason.rate.weight - district.weight * reason.rate.coins
  match "{reason}".cut_last(',').1?.trim() else "" {
    "raised to the floor" => gain > 0 and amount == district.floor
    "held to the cap" => gain < 0 and amount == district.cap
    "raised to what its members need" =>
      gain > 0 and amount > district.floor and amount == district.members.sum(each => each.floor)
    "held to what its members can take" =>
      gain < 0 and amount < district.cap and amount == district.members.sum(each => each.most())
    "paid exactly" => gain == 0
    "rounded up" => 0 < gain < reason.rate.weight
    "rounded down" => 0 < -gain < reason.rate.weight
    else => false
  }
}

test "whatever a district is told is true of its own terms and its members'" (seed: Int) {
  var rng = random.new(seed)
  people = samples.recipients(:tiny, 16, edit rng)
  districts = samples.tiny_districts(people, 5, 19, edit rng)
  for fund in 0..30 {
    distribution = divide_among_districts(fund, districts) catch _ { continue }
    for at, district in districts {
      expect is_true_of(district, distribution.district_reason(at))
    }
  }
}
