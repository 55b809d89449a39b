import apportion {
  District, Impossible, MemberRepeat, Place, Recipient, Repeat, divide, divide_among_districts,
}
import random
import ./model
import ./samples

fn person(id: Int, cap: Int = Int.max_value()) -> Recipient { Recipient { id, weight: 1, cap } }

test "someone who's listed twice is refused" {
  expect divide(90, [person(7, 30), person(8, 100), person(7, 30)]) fails :repeated_recipient(
    Repeat { id: 7, first: 0, second: 2 }
  )
  expect divide(90, [person(7, 30), person(8, 100), person(9, 30)]).amounts == [30, 30, 30]
}

test "the first entry whose identifier has already appeared is named, whatever the terms" {
  (fund, weight) = each((60, 1), (0, 0))
  expect divide(fund, [5, 9, 3, 9, 5, 9].map(id => Recipient {
    id,
    weight,
  })) fails :repeated_recipient(Repeat { id: 9, first: 1, second: 3 })
}

test "a repeat is reported before crossed limits or a fund that's too small" {
  recipients = [
    Recipient { id: 1, weight: 1, floor: 5, cap: each(4, 5) },
    Recipient { id: 2, weight: 1, floor: 50 },
    Recipient { id: 2, weight: 1, floor: 50 },
  ]

  refusal = { "{divide(10, recipients).amounts}" } catch e { "{e}" }
  expect refusal == "recipient 2 is listed twice, at positions 1 and 2"
}

test "every whole number is an identifier" {
  recipients = [Int.max_value(), 0, Int.min_value(), 1 << 32, -1].map(id => person(id))
  expect divide(7, recipients).amounts == [1, 1, 2, 1, 2]
}

test "someone who's in two districts is refused" {
  (old_home, new_home) = ([person(7, 30), person(8)], [person(9), person(7, 30)])
  var districts = [
    District { id: 1, weight: 1, members: old_home },
    District { id: 2, weight: 1, members: new_home },
  ]
  expect divide_among_districts(120, districts) fails Impossible.repeated_member(MemberRepeat {
    id: 7,
    first: Place { district: 1, position: 0 },
    second: Place { district: 2, position: 1 },
  })

  expect repeat_in(120, districts)?.text()
    == "recipient 7 is listed twice, at position 0 of district 1 and position 1 of district 2"

  for edit district in districts { district.id = 4 }
  expect repeat_in(120, districts)?.text() == "district 4 is listed twice, at positions 0 and 1"
}

test "a district and a person may have the same number" {
  (pair, single) = ([person(2), person(1)], [person(3)])
  paid = divide_among_districts(101, [
    District { id: 1, weight: 1, members: pair },
    District { id: 2, weight: 1, members: single },
  ])

  expect paid.districts.amounts == [51, 50]
  expect paid.members.map(division => division.amounts) == [[25, 26], [50]]
}

// The refusal, if it's for a repeat.
fn repeat_in(fund: Int, districts: [District]) -> Impossible? {
  _ = divide_among_districts(fund, districts) catch e {
    if e is Impossible(refusal) and refusal is :repeated_district(_) | :repeated_member(_) {
      return refusal
    }
  }

  none
}

fn model_repeat_in(districts: [District]) -> Impossible? {
  if model.first_repeat(districts.map(each => each.id)) is some((first, second)) {
    return :repeated_district(Repeat { id: districts[first].id, first, second })
  }

  ids = districts.flat_map(each => each.members.map(member => member.id))
  places = districts.flat_map(each => {
    List.filled_by(each.members.size, position => Place { district: each.id, position })
  })

  (first, second) = try model.first_repeat(ids)
  :repeated_member(MemberRepeat { id: ids[first], first: places[first], second: places[second] })
}

test "a repeated district comes first, then a repeated member, then any other refusal" (seed: Int) {
  var rng = random.new(seed)
  var people = samples.recipients(:tiny, 24, edit rng)
  for at, edit each in people {
    each.id = if rng.chance(0.1) { at - rng.below(6) } else { at }
    if rng.chance(0.03) { each.cap = 0 }
    if rng.chance(0.03) { each.weight = Int.max_value() }
  }

  var districts = samples.tiny_districts(people, 0, 99, edit rng)
  for edit each in districts { each.id = rng.below(40) }
  expect repeat_in(rng.below(50), districts) == model_repeat_in(districts)
}
