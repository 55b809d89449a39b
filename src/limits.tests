import ./slices { slice_size }

test "a fund has to lie between the floors and the caps" {
  capacity = capacity_of([
    Recipient { id: 1, weight: 1, floor: 2, cap: 5 },
    Recipient { id: 2, weight: 9, floor: 1, cap: 3 },
  ])

  expect capacity.check(2) fails :fund_too_small(3)
  expect capacity.check(each(3, 8)) succeeds
  expect capacity.check(9) fails :fund_too_large(8)
}

test "someone without weight can take only their floor" {
  weightless = Recipient { id: 1, weight: 0, floor: 2, cap: 5 }
  expect capacity_of([weightless]) == Capacity { least: 2, most: 2 }
}

test "totals over several slices may pass 64 bits" {
  count = 2 * slice_size + 1
  recipients = List.filled(count, Recipient { id: 1, weight: 1, floor: Int.max_value() })
  total = i128(Int.max_value()) * count
  expect capacity_of(recipients) == Capacity { least: total, most: total }
}

test "the first floor above its cap is the one reported" {
  var recipients = List.filled_by(3 * slice_size, id => Recipient { id, weight: 1, cap: 4 })
  recipients[slice_size].floor = 5
  recipients[2 * slice_size].floor = 5
  expect capacity_of(recipients) fails CrossedLimits { recipient: Recipient { id: slice_size, .. } }
}

test "a refusal says what's wrong" {
  crossed = Recipient { id: 7, weight: 1, floor: 5, cap: 4 }
  expect "{Impossible.floor_above_cap(crossed)}" == "recipient 7 has a floor of 5 but a cap of 4"
  expect "{Impossible.fund_too_small(3)}" == "the fund is too small: the floors need 3"
  expect "{Impossible.fund_too_large(8)}" == "the fund is too large: at most 8 can be paid"
}
