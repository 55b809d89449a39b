import ./packing { max_weight }

fn expect_an_exact_share(rate: Rate, weight: SmallWeight) {
  lanes = LaneRate.of(rate, 0) else return
  share = lanes.times(weight)
  product = i128(rate.coins) * weight
  if product / rate.weight > max_coins {
    expect share.whole > max_coins
  } else {
    expect share.whole == product / rate.weight and share.remainder == product % rate.weight
  }
}

test "a lane multiplies exactly, up to the largest cap" (rate: Rate, weight: SmallWeight) {
  expect_an_exact_share(rate, weight)
}

test "a lane multiplies exactly at the ends of every range" {
  rate = Rate {
    coins: each(0, 1, 2, max_coins, 3 * max_coins - 1, max_divisor - 1, Int.max_value()),
    weight: each(i128(1), 3, max_weight, 1 << 44, max_divisor - 1, max_divisor),
  }

  expect_an_exact_share(rate, each(0, 1, 3, max_coins, max_coins + 1, max_weight))
}
