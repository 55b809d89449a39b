import big { Integer }
import random
import ../tests/model { Fraction }
import ../tests/samples { Kind }

const top = Int.max_value()

fn model_leaves_out(screen: Screen, recipient: Recipient) -> Bool {
  Rate { coins, weight } = screen.first_rate
  first_rate = Fraction { top: Integer.from_int(coins), bottom: Integer.from_i128(weight) }
  model.is_left_out(recipient, first_rate, screen.smallest_payment)
}

test "a share that equals the smallest payment stays in, and one just under it doesn't" {
  screen = Screen(10, Rate { coins: 1, weight: 100 })
  expect not screen.leaves_out(Recipient { id: 1, weight: 1000, cap: each(10, top) })
  expect screen.leaves_out(Recipient { id: 1, weight: 999 })
  expect screen.leaves_out(Recipient { id: 1, weight: top, cap: 9 })
}

test "a floor keeps someone in just if it reaches the smallest payment" {
  screen = Screen(10, Rate { coins: 1, weight: 1 })
  light = Recipient { id: 1, weight: each(0, 1), cap: each(10, top) }
  expect screen.leaves_out(Recipient { ..light, floor: each(1, 9) })
  expect not screen.leaves_out(Recipient { ..light, floor: 10 })
}

test "it leaves out whom the model does, however wide the numbers" {
  screen = Screen(each(0, 1, 2, top), Rate {
    coins: each(0, 1, top),
    weight: each(1, top, i128(top) + 1, i128(top) * top),
  })

  for (floor, cap) in [(0, 0), (0, 1), (0, top), (1, 1), (1, top), (top, top)] {
    for weight in [0, 1, top] {
      recipient = Recipient { id: 1, weight, floor, cap }
      expect screen.leaves_out(recipient) == model_leaves_out(screen, recipient)
    }
  }
}

test "it leaves out whom the model does, at any rate" (
  smallest_payment: Coins,
  first_rate: Rate,
  weight: Weight,
) {
  screen = Screen(smallest_payment, first_rate)
  edge = screen.max_light_weight.clamp(0, top - 1)
  tried = Recipient { id: 1, weight: each(weight, edge, edge + 1) }
  expect screen.leaves_out(tried) == model_leaves_out(screen, tried)
}

test "it counts who is left out of several slices, and what the rest can take" {
  var rng = random.new(1)
  recipients = samples.with_few_floors(each(Kind.all), slice_size + 9, edit rng)
  screen = Screen(recipients[0].cap, Rate { coins: 3, weight: 2 })
  rest = recipients.filter(one => not model_leaves_out(screen, one))
  out = recipients.filter(one => model_leaves_out(screen, one))
  expect screen.partition(recipients) == Partition {
    left_out: out.size,
    floors: out.sum(one => i128(one.floor)),
    most: rest.sum(one => i128(one.most())),
  }

  expect screen.copy_of(recipients) == recipients.map(one => {
    if model_leaves_out(screen, one) { Recipient { id: one.id, weight: 0, cap: 0 } } else { one }
  })
}
