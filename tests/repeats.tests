import apportion { District, Recipient, divide, divide_among_districts }

fn person(id: Int, cap: Int = Int.max_value()) -> Recipient { Recipient { id, weight: 1, cap } }

test "someone who's listed twice is refused" {
  expect divide(90, [person(7, 30), person(8, 100), person(7, 30)]) fails _
  expect divide(90, [person(7, 30), person(8, 100), person(9, 30)]).amounts == [30, 30, 30]
}

test "someone who's in two districts is refused" {
  (old_home, new_home) = ([person(7, 30), person(8)], [person(9), person(7, 30)])
  districts = [
    District { id: 1, weight: 1, members: old_home },
    District { id: 2, weight: 1, members: new_home },
  ]
  expect divide_among_districts(120, districts) fails _
}
