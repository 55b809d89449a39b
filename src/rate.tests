import big { Integer }

fn divided(rate: Rate, weight: Weight) -> Share {
  product = i128(rate.coins) * weight
  Share { whole: product / rate.weight, remainder: product % rate.weight }
}

test "multiplying gives what dividing would" (rate: Rate, weight: Weight) {
  expect Multiplier(rate).times(weight) == divided(rate, weight)
}

test "multiplying is exact at the ends of every range" {
  top = Int.max_value()
  rate = Rate {
    coins: each(0, 1, 2, top - 1, top),
    weight: each(i128(1), 3, i128(top), i128(top) + 2, i128(top) * top, i128.max_value()),
  }

  weight = each(0, 1, 3, top - 1, top)
  expect Multiplier(rate).times(weight) == divided(rate, weight)
}

expect "{Rate { coins: 30, weight: 12 }.in_lowest_terms()}" == "5/2"
expect "{Rate { coins: 30, weight: 10 }.in_lowest_terms()}" == "3"
expect "{Rate { coins: 0, weight: 10 }.in_lowest_terms()}" == "0"

fn compared_slowly(a: Rate, b: Rate) -> Int {
  Integer.from_i128(b.weight).mul_int(a.coins).compare(Integer.from_i128(a.weight).mul_int(b.coins))
}

test "rates compare as their cross products do" (a: Rate, b: Rate) {
  expect a.compare(b) == compared_slowly(a, b)
}

test "rates that differ only in a last bit are told apart" {
  top = Int.max_value()
  weights = [
    i128(1),
    2,
    top,
    (i128(1) << 64) - 2,
    i128(1) << 64,
    i128.max_value() - 1,
    i128.max_value(),
  ]
  rates = weights.flat_map(weight => [0, 1, 2, top - 1, top].map(coins => Rate { coins, weight }))
  for a in rates {
    for b in rates { expect a.compare(b) == compared_slowly(a, b) }
  }
}
