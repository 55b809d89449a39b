import big { Integer }
import random
import ../tests/model { Fraction }
import ../tests/samples { Kind }

const top = Int.max_value()

fn model_leaves_out(screen: Screen, recipient: Recipient) -> Bool {
  Rate { coins, weight } = screen.first_rate
  first_rate = Fraction { top: Integer.from_int(coins), bottom: Integer.from_i128(weight) }
  model.is_left_out(recipient, first_rate, screen.smallest_payment)
}

test "a share that equals the smallest payment stays in, and one just under it doesn't" {
  screen = Screen { smallest_payment: 10, first_rate: Rate { coins: 1, weight: 100 } }
  expect not screen.leaves_out(Recipient { id: 1, weight: 1000, cap: each(10, top) })
  expect screen.leaves_out(Recipient { id: 1, weight: 999 })
  expect screen.leaves_out(Recipient { id: 1, weight: top, cap: 9 })
}

test "someone who has a floor stays in" {
  screen = Screen { smallest_payment: 10, first_rate: Rate { coins: 1, weight: 1 } }
  expect not screen.leaves_out(Recipient { id: 1, weight: each(0, 1), floor: 1, cap: each(1, top) })
}

test "it leaves out whom the model does, however wide the numbers" {
  screen = Screen {
    smallest_payment: each(0, 1, 2, top),
    first_rate: Rate { coins: each(0, 1, top), weight: each(1, top, i128(top) * top) },
  }

  recipient = Recipient { id: 1, weight: each(0, 1, top), cap: each(0, 1, top) }
  expect screen.leaves_out(recipient) == model_leaves_out(screen, recipient)
}

test "it counts who is left out of several slices, and what the rest can take" {
  var rng = random.new(1)
  recipients = samples.with_few_floors(each(Kind.all), slice_size + 9, edit rng)
  screen = Screen { smallest_payment: recipients[0].cap, first_rate: Rate { coins: 3, weight: 2 } }
  rest = recipients.filter(one => not model_leaves_out(screen, one))
  expect screen.rest_of(recipients)
    == Rest { left_out: recipients.size - rest.size, most: rest.sum(one => i128(one.most())) }
  expect screen.copy_of(recipients).filter(one => one.cap > 0) == rest.filter(one => one.cap > 0)
}
