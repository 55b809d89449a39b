const recipients = [
  Recipient { id: 1, weight: 1, floor: 1 },
  Recipient { id: 2, weight: 1 },
  Recipient { id: 3, weight: 1 },
]

test "the audit notices each kind of wrong answer" {
  right = apportion.divide(10, recipients)
  expect check(10, recipients, right) succeeds
  expect check(10, recipients, Division { ..right, amounts: [3, 3, 3] }) fails :wrong_total
  expect check(10, recipients, Division { ..right, amounts: [0, 5, 5] }) fails :outside_limits
  expect check(10, recipients, Division { ..right, amounts: [5, 3, 2] }) fails :wrong_share
  expect check(10, recipients, Division { ..right, amounts: [3, 4, 3] }) fails :queue_jumped

  var too_low = copy right
  too_low.explanation.rate = Rate { coins: 13, weight: 4 }
  expect check(10, recipients, too_low) fails :wrong_rate
}

test "the audit of a national rate notices each kind of wrong answer" {
  free = [
    District { id: 1, weight: 1, members: recipients[..1] },
    District { id: 2, weight: 1, members: recipients[1..] },
  ]
  right = apportion.divide_at_national_rate(11, free)
  expect check_national(11, free, right) succeeds
  expect check_national(12, free, right) fails :wrong_total

  capped = [District { ..free[0], cap: 2 }, free[1]]
  expect check_national(11, capped, apportion.divide_at_national_rate(11, capped)) succeeds
  expect check_national(11, capped, right) fails :wrong_due

  var wrong = copy right
  (wrong.districts[1].amount, wrong.members[1].amounts) = (8, [4, 4])
  expect check_national(12, free, wrong) fails :wrong_rate

  (wrong.districts[0].amount, wrong.members[0].amounts) = (3, [3])
  expect check_national(11, free, wrong) fails :queue_jumped
}

test "the audit of a smallest payment notices each kind of wrong answer" {
  roll = [1, 2, 7, 10].map(weight => Recipient { id: weight, weight })
  bar = Bar { smallest_payment: 10, first_rate: Rate { coins: 5, weight: 1 } }
  right = apportion.divide_with_smallest_payment(100, roll, 10)
  expect check_screened(100, roll, bar, right) succeeds
  expect check_screened(100, roll, Bar { ..bar, smallest_payment: 11 }, right) fails :wrong_count
  expect check_screened(100, roll, Bar { smallest_payment: 10 }, right) fails :wrong_rate
  expect check_screened(100, roll, bar, ScreenedDivision {
    ..right,
    amounts: [1, 10, 37, 52],
  }) fails :wrong_share

  high = Bar { ..bar, smallest_payment: 51 }
  expect check_refusal(100, roll, high, TooManyLeftOut { left_out: 4, most: 0 }) succeeds
  expect check_refusal(100, roll, high, TooManyLeftOut { left_out: 3, most: 0 }) fails :wrong_count
  expect check_refusal(100, roll, bar, TooManyLeftOut { left_out: 1, most: 0 }) fails :wrong_total
}

test "the audit notices a refusal of a fund that the rest can take, less the others' floors" {
  roll = [Recipient { id: 1, weight: 1, floor: 5 }, Recipient { id: 2, weight: 9, cap: 95 }]
  refusal = TooManyLeftOut { left_out: 1, most: 95 }
  bar = Bar { smallest_payment: 20, first_rate: Rate { coins: 10, weight: 1 } }
  expect check_refusal(100, roll, bar, refusal) fails :wrong_total

  higher = Bar { ..bar, first_rate: Rate { coins: 101, weight: 10 } }
  expect check_refusal(101, roll, higher, refusal) succeeds
}
