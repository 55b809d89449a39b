fn divided(rate: Rate, weight: Weight) -> Share {
  product = i128(rate.coins) * weight
  Share { whole: product / rate.weight, remainder: product % rate.weight }
}

test "multiplying gives what dividing would" (rate: Rate, weight: Weight) {
  expect Multiplier(rate).times(weight) == divided(rate, weight)
}

test "multiplying is exact at the ends of every range" {
  top = Int.max_value()
  rate = Rate {
    coins: each(0, 1, 2, top - 1, top),
    weight: each(i128(1), 3, i128(top), i128(top) + 2, i128(top) * top, i128.max_value()),
  }

  weight = each(0, 1, 3, top - 1, top)
  expect Multiplier(rate).times(weight) == divided(rate, weight)
}

expect "{Rate { coins: 30, weight: 12 }.in_lowest_terms()}" == "5/2"
expect "{Rate { coins: 30, weight: 10 }.in_lowest_terms()}" == "3"
expect "{Rate { coins: 0, weight: 10 }.in_lowest_terms()}" == "0"
