import apportion {
  Coins, Impossible, Recipient, ScreenedDivision, ScreenedExplanation, TooManyLeftOut, divide,
  divide_with_smallest_payment,
}
import random { Rng }
import ../src/slices { slice_size }
import ./model
import ./samples { Kind }

type Answer = paid(ScreenedDivision) | too_many_left_out(TooManyLeftOut) | refused(Impossible)

fn answer(fund: Coins, recipients: [Recipient], smallest_payment: Coins) -> Answer {
  :paid(divide_with_smallest_payment(fund, recipients, smallest_payment) catch e {
    return match e {
      TooManyLeftOut(refusal) => :too_many_left_out(refusal)
      Impossible(refusal) => :refused(refusal)
    }
  })
}

// One of the model's divisions decides who is left out, and a second pays the rest.
fn model_answer(fund: Coins, recipients: [Recipient], smallest_payment: Coins) -> Answer {
  _ = divide(fund, recipients) catch refusal { return :refused(refusal) }

  first = model.division(fund, recipients) else panic("the model refused it")
  first_rate = model.common_rate(fund, recipients) else panic("the model has no rate")
  kept = List
    .filled_by(recipients.size, at => at)
    .filter(at => not model.is_left_out(recipients[at], first_rate, smallest_payment))
  left_out = recipients.size - kept.size
  var floors = recipients.map(each => each.floor)
  for at in kept { floors[at] = 0 }

  rest = model.division_among(kept, fund - floors.sum(), recipients) else {
    most = kept.sum(at => i128(recipients[at].most()))
    return :too_many_left_out(TooManyLeftOut { left_out, most })
  }

  why = rest.explanation
  explanation = ScreenedExplanation {
    smallest_payment,
    first_rate: first.explanation.rate,
    left_out,
    rate: why.rate,
    raised: why.raised,
    capped: why.capped,
    leftover: why.leftover,
    cutoff: why.cutoff,
  }

  amounts = List.filled_by(recipients.size, at => rest.amounts[at] + floors[at])
  :paid(ScreenedDivision { amounts, explanation })
}

data Request { fund: Coins, recipients: List<Recipient>, smallest_payment: Coins }

// The smallest payment is within a coin of what someone would have got.
fn Request.new(kind: Kind, count: Size, edit rng: Rng) -> Request {
  recipients = samples.with_few_floors(kind, count, edit rng)
  fund = samples.possible_fund(recipients, edit rng)
  amount = divide(fund, recipients).amounts[rng.below(count)]
  Request { fund, recipients, smallest_payment: amount + Int(amount < fund and rng.chance(0.5)) }
}

fn Request.expect_the_models_answer(self) {
  expect answer(@fund, @recipients, @smallest_payment)
    == model_answer(@fund, @recipients, @smallest_payment)
}

test "every small request is paid or refused as the model says" {
  var choices = List<Recipient>()
  for weight in 0..3 {
    for (floor, cap) in [(0, 1), (0, 6), (1, 3)] {
      choices.push(Recipient { id: 0, weight, floor, cap })
    }
  }

  (fund, smallest_payment) = (each(0..10), each(0..4))
  for at, first in choices {
    for second in choices[at..] {
      for third in choices {
        recipients = [Recipient { ..first, id: 2 }, second, Recipient { ..third, id: 1 }]
        Request { fund, recipients, smallest_payment }.expect_the_models_answer()
      }
    }
  }
}

test "any request is paid or refused as the model says" (request: Request) {
  request.expect_the_models_answer()
}

test "a drawn request is paid or refused as the model says" (kind: Kind, count: u8, seed: Int) {
  var rng = random.new(seed)
  Request(kind, Int(count) + 1, edit rng).expect_the_models_answer()
}

test "a list of several slices is paid or refused as the model says" {
  var rng = random.new(2)
  Request(each(Kind.all), 2 * slice_size + 7, edit rng).expect_the_models_answer()
}

test "a share or the smallest payment may reach or pass the largest cap that can be packed" {
  large = 1 << 20
  recipients = [
    Recipient { id: 1, weight: 1000, cap: each(large - 1, large, Int.max_value()) },
    Recipient { id: 2, weight: each(1, 1000), floor: each(0, 7), cap: each(5000, Int.max_value()) },
  ]

  fund = large + each(-2, 0, 1049, large)
  Request {
    fund,
    recipients,
    smallest_payment: each(5001, large - 1, large, large + 1),
  }.expect_the_models_answer()
}

test "no large share loses, no small one gains, and the reasons account for all" (
  kind: Kind,
  count: u8,
  seed: Int,
) {
  var rng = random.new(seed)
  Request { fund, recipients, smallest_payment } = Request(kind, Int(count) + 1, edit rng)
  :paid(paid) = answer(fund, recipients, smallest_payment) else return
  before = divide(fund, recipients).amounts
  reasons = List.filled_by(recipients.size, at => paid.explanation.reason(recipients[at], at))
  expect reasons.map(reason => reason.amount) == paid.amounts
  expect reasons.count(reason => reason.outcome is none) == paid.explanation.left_out
  for at, amount in paid.amounts {
    expect recipients[at].floor <= amount <= recipients[at].cap
    if before[at] > smallest_payment { expect amount >= before[at] - 1 }
    if before[at] < smallest_payment { expect amount <= before[at] }
    expect amount == recipients[at].floor or amount >= smallest_payment
  }
}

test "the list's order doesn't change what anyone gets" (kind: Kind, count: u8, seed: Int) {
  var rng = random.new(seed)
  Request { fund, recipients, smallest_payment } = Request(kind, Int(count) + 1, edit rng)
  :paid(paid) = answer(fund, recipients, smallest_payment) else return
  var order = List.filled_by(recipients.size, at => at)
  rng.shuffle(edit order)
  expect divide_with_smallest_payment(
    fund,
    order.map(at => recipients[at]),
    smallest_payment,
  ).amounts == order.map(at => paid.amounts[at])
}
