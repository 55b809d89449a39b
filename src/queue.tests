const top = Int.max_value()

test "the larger remainder is ahead, and then the lower identifier" {
  queue = [(i128.max_value(), top), (2, Int.min_value()), (2, top), (i128.min_value(), 0)]
  turns = queue.map(((remainder, id)) => Turn { remainder, id })
  (a, b) = (each(0..4), each(0..4))
  expect turns[a].is_ahead_of(turns[b]) == (a < b)
  expect turns[a].wins(turns[b]) == (a <= b and turns[a].remainder > 0)
}

test "a position ranks only two priorities that have the same turn" {
  first = Priority { remainder: 2, id: 5, position: 1 }
  expect first.is_ahead_of(Priority { remainder: 1, id: 4, position: 0 })
  expect first.is_ahead_of(Priority { remainder: 2, id: 6, position: 0 })

  position = each(0..3)
  expect first.is_ahead_of(Priority { ..first, position }) == (position == 2)
}
