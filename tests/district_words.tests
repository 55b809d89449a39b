import apportion { District, Recipient, divide_among_districts }

const top = Int.max_value()
const person_1 = [Recipient { id: 1, weight: 1 }]
const second = District { id: 2, weight: 1, members: person_1 }

// What a district is told when it shares 100 with one that has no limits.
fn told(district: District) -> Text {
  "{divide_among_districts(100, [district, second]).district_reason(0)}"
}

test "a district is told of its cap only if its members could take as much" {
  members = [Recipient { id: 2, weight: 1, cap: 10 }]
  expect told(District { id: 1, weight: 1, cap: each(top, 40, 11), members })
    == "10, from a share of 90, held to what its members can take"
  expect told(District { id: 1, weight: 1, cap: 10, members })
    == "10, from a share of 90, held to the cap"
}

test "a district is told of its floor only if its members need no more" {
  members = [Recipient { id: 2, weight: 1, floor: 70 }]
  expect told(District { id: 1, weight: 1, floor: each(0, 69), members })
    == "70, from a share of 30, raised to what its members need"
  expect told(District { id: 1, weight: 1, floor: 70, members })
    == "70, from a share of 30, raised to the floor"
}

test "a district with no members is held to what they can take" {
  expect told(District { id: 1, weight: 9, members: [] })
    == "0, from a share of 900, held to what its members can take"
}

test "the last leftover coin goes to an identifier, which may be a district's or a person's" {
  members = [Recipient { id: 2, weight: 1 }]
  paid = divide_among_districts(101, [District { id: 1, weight: 1, members }, second])
  expect "{paid.districts.explanation}"
    == "The rate is 101/2 per unit of weight. Raised to a floor: 0. Held to a cap: 0. "
      + "Leftover coins: 1, the last to identifier 1 for a remainder of 1/2."
}
