import apportion { Rate }

const recipients = [
  Recipient { id: 1, weight: 1, floor: 1 },
  Recipient { id: 2, weight: 1 },
  Recipient { id: 3, weight: 1 },
]

test "the audit notices each kind of wrong answer" {
  right = apportion.divide(10, recipients)
  expect check(10, recipients, right) succeeds
  expect check(10, recipients, Division { ..right, amounts: [3, 3, 3] }) fails :wrong_total
  expect check(10, recipients, Division { ..right, amounts: [0, 5, 5] }) fails :outside_limits
  expect check(10, recipients, Division { ..right, amounts: [5, 3, 2] }) fails :wrong_share
  expect check(10, recipients, Division { ..right, amounts: [3, 4, 3] }) fails :queue_jumped

  var too_low = copy right
  too_low.explanation.rate = Rate { coins: 13, weight: 4 }
  expect check(10, recipients, too_low) fails :wrong_rate
}
