import apportion {
  District, Recipient, divide, divide_among_districts, divide_at_national_rate,
  divide_with_smallest_payment,
}

test "whoever got the last leftover coin is told so at any position, and nobody else is" {
  roll = [1, 2, 3].map(id => Recipient { id, weight: 1 })
  districts = [District { id: 1, weight: 1, members: roll }]
  position = each(0, 1, 2, 99)
  (person, told) = each(
    (roll[0], "4, from a share of 3 + 1/3, rounded up"),
    (roll[1], "3, from a share of 3 + 1/3, rounded down"),
  )

  divisions = [
    divide(10, roll),
    divide_among_districts(10, districts).members[0],
    divide_at_national_rate(10, districts).members[0],
  ]

  for paid in divisions { expect "{paid.explanation.reason(person, position)}" == told }
  expect "{divide_with_smallest_payment(10, roll, 3).explanation.reason(person, position)}" == told
}
