import random
import ../tests/national_model

test "each district gets what going down the queue would give it" (seed: Int) {
  var rng = random.new(seed)
  roll = drawn_roll(rng.below(400), edit rng)
  expect_the_models_amounts(roll, rng.between(1, 40), edit rng)
}

test "so it does in several slices, with the largest remainders wherever the sample looks" {
  var rng = random.new(1)
  var roll = drawn_roll(2 * slice_size + 7, edit rng)
  sampled = Set.of(pivots.sample_of([roll[..]]).map(member => member.id))
  for edit member in roll {
    if sampled.has(member.id) { member.weight = 99 }
  }

  expect_the_models_amounts(roll, each(3, slice_size + 100), edit rng)
}

// At a rate of 1/100, each weight is a remainder.
fn drawn_roll(count: Size, edit rng: random.Rng) -> List<Recipient> {
  step = rng.between(1, 99)
  List.filled_by(count, _ => {
    Recipient { id: Int.wrap(rng.next()), weight: rng.below(100) / step * step }
  })
}

// The limits are as close to the dues as they can be, or a coin further.
fn expect_the_models_amounts(roll: [Recipient], district_size: Size, edit rng: random.Rng) {
  var queues = List<Queue>(), places = List<(Int, Int, Int)>()
  for waiting in roll.chunks(district_size) {
    for member in waiting.filter(each => each.weight > 0) {
      places.push((-member.weight, member.id, queues.size))
    }

    due = waiting.sum(member => member.weight)
    (floor, cap) = (max(due / 100 - rng.below(2), 0), due.ceil_div(100) + rng.below(2))
    queues.push(Queue { floor, cap, paid: 0, waiting })
  }

  fund = roll.sum(member => member.weight) / 100
  var purses =
    queues.map(each => national_model.Purse { floor: each.floor, cap: each.cap, paid: 0 })
  _ = national_model.give_out(fund, places.sorted().map(place => place.2), edit purses)
  expect amounts(fund, queues, Rate { coins: 1, weight: 100 }) == purses.map(purse => purse.paid)
}
