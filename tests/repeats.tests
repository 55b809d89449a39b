import apportion { District, Recipient, Repeat, divide, divide_among_districts }

fn person(id: Int, cap: Int = Int.max_value()) -> Recipient { Recipient { id, weight: 1, cap } }

test "someone who's listed twice is refused" {
  expect divide(90, [person(7, 30), person(8, 100), person(7, 30)]) fails :repeated_recipient(
    Repeat { id: 7, first: 0, second: 2 }
  )
  expect divide(90, [person(7, 30), person(8, 100), person(9, 30)]).amounts == [30, 30, 30]
}

test "the first entry whose identifier has already appeared is named, whatever the terms" {
  (fund, weight) = each((60, 1), (0, 0))
  expect divide(fund, [5, 9, 3, 9, 5, 9].map(id => Recipient {
    id,
    weight,
  })) fails :repeated_recipient(Repeat { id: 9, first: 1, second: 3 })
}

test "a repeat is reported before crossed limits or a fund that's too small" {
  recipients = [
    Recipient { id: 1, weight: 1, floor: 5, cap: each(4, 5) },
    Recipient { id: 2, weight: 1, floor: 50 },
    Recipient { id: 2, weight: 1, floor: 50 },
  ]

  refusal = { "{divide(10, recipients).amounts}" } catch e { "{e}" }
  expect refusal == "recipient 2 is listed twice, at positions 1 and 2"
}

test "every whole number is an identifier" {
  recipients = [Int.max_value(), 0, Int.min_value(), 1 << 32, -1].map(id => person(id))
  expect divide(7, recipients).amounts == [1, 1, 2, 1, 2]
}

test "someone who's in two districts is refused" {
  (old_home, new_home) = ([person(7, 30), person(8)], [person(9), person(7, 30)])
  districts = [
    District { id: 1, weight: 1, members: old_home },
    District { id: 2, weight: 1, members: new_home },
  ]
  expect divide_among_districts(120, districts) fails _
}
