test "districts follow on if each starts above the last member before it" {
  start = each(1..=3)
  (early, late) = ([1, 2], [start, 4])
  rolls: List<List<Recipient>> = [
    [],
    early.map(id => Recipient { id, weight: 1 }),
    [],
    late.map(id => Recipient { id, weight: 1 }),
  ]

  districts = List.filled_by(rolls.size, id => District { id, weight: 1, members: rolls[id] })
  expect follow_on(districts) == (start == 3)
}
