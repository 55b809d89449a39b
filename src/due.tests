fn due_at(coins: Int, weight: Int, members: [Recipient]) -> Due {
  rate = Rate { coins, weight }
  shares_at(rate, members).due(rate)
}

const pair = [Recipient { id: 1, weight: 1, floor: 4 }, Recipient { id: 2, weight: 1, cap: 20 }]

test "a due is the exact total of the limited shares" {
  expect "{due_at(49, 3, pair)}" == "32 + 2/3"
  expect "{due_at(21, 2, pair)}" == "21"
  expect "{due_at(1, 3, pair)}" == "4 + 1/3"
  expect "{due_at(61, 2, pair)}" == "50 + 1/2"
  expect "{due_at(61, 2, [])}" == "0"
}

test "a due may pass 64 bits" {
  members = List.filled_by(3, id => Recipient { id, weight: Int.max_value() })
  expect "{due_at(Int.max_value(), 1, members)}" == "27670116110564327421"
}

test "a due that equals a limit is free, and one that's a fraction past it isn't" {
  expect due_at(21, 2, pair).standing(21, 21) == :free
  expect due_at(49, 3, pair).standing(32, 33) == :free
  expect due_at(49, 3, pair).standing(0, 32) == :capped
  expect due_at(49, 3, pair).standing(33, 50) == :raised
}
