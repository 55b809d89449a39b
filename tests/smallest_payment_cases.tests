import apportion {
  Impossible, Recipient, Repeat, ScreenedDivision, TooManyLeftOut, divide,
  divide_with_smallest_payment,
}
import ./samples { with_weights }

const top = Int.max_value()

fn reasons(paid: ScreenedDivision, recipients: [Recipient]) -> List<Text> {
  List.filled_by(recipients.size, at => "{paid.explanation.reason(recipients[at], at)}")
}

test "whoever's share is under the smallest payment is left out, and the rest share the fund" {
  (smallest, left_out, amounts, rate) = each(
    (10, 1, [0, 10, 37, 53], "100/19"),
    (11, 2, [0, 0, 41, 59], "100/17"),
    (0, 0, [5, 10, 35, 50], "5"),
  )

  paid = divide_with_smallest_payment(100, with_weights([1, 2, 7, 10]), smallest)
  expect paid.amounts == amounts
  expect paid.explanation.left_out == left_out
  expect "{paid.explanation.first_rate}" == "5"
  expect "{paid.explanation.rate}" == rate
}

test "it's the exact share that counts, and not what rounding would make of it" {
  recipients = with_weights([1, 2, 3, 4])
  expect divide_with_smallest_payment(99, recipients, 9).amounts == [10, 20, 30, 39]

  paid = divide_with_smallest_payment(99, recipients, 10)
  expect paid.amounts == [0, 22, 33, 44]
  expect reasons(paid, recipients)[..2] == [
    "0, from a share of 9 + 9/10, left out by the smallest payment",
    "22, from a share of 22, paid exactly",
  ]
}

test "nobody comes back in at the new rate" {
  recipients = with_weights([8, 9, 83])
  paid = divide_with_smallest_payment(100, recipients, 10)
  expect paid.amounts == [0, 0, 100]
  expect "{paid.explanation.rate}" == "100/83"
  expect reasons(paid, recipients)[1] == "0, from a share of 9, left out by the smallest payment"
}

test "only their caps limit what the rest gain" {
  recipients = with_weights([100] + List.filled(10, 99))
  one = divide_with_smallest_payment(1090, recipients, 100)
  expect one.amounts == [1090] + List.filled(10, 0)
  expect "{one.explanation.rate}" == "109/10"
  expect "{one.explanation.first_rate}" == "1"
  expect one.explanation.left_out == 10

  all = divide_with_smallest_payment(1090, recipients, 99)
  expect all.amounts == [100] + List.filled(10, 99)
  expect all.explanation.left_out == 0
}

test "the counts are of the rest, but the cutoff's position is in the whole list" {
  recipients = [Recipient { id: 9, weight: 1, floor: 2 }, Recipient { id: 8, weight: 1, floor: 25 }]
    + samples.with_ids([7, 3, 5], weight: 10)
    + [Recipient { id: 4, weight: 30, cap: 40 }]
  paid = divide_with_smallest_payment(168, recipients, 20)
  expect paid.amounts == [2, 25, 33, 34, 34, 40]
  expect paid.explanation.cutoff?.position == 4
  expect "{paid.explanation}"
    == "The rate is 101/30 per unit of weight. Raised to a floor: 1. Held to a cap: 1. "
      + "Leftover coins: 2, the last to identifier 5 for a remainder of 20/30. "
      + "Left out by the smallest payment: 1, at a first rate of 103/31."
}

test "a cap can leave someone out and a floor can keep them in, and only the rest are counted" {
  var recipients = with_weights([10, 1, 10, 10, 0])
  (recipients[0].cap, recipients[1].floor) = (5, 30)
  paid = divide_with_smallest_payment(100, recipients, 20)
  expect paid.amounts == [0, 30, 35, 35, 0]
  expect "{paid.explanation}"
    == "The rate is 7/2 per unit of weight. Raised to a floor: 1. Held to a cap: 0. "
      + "No coins were left over. Left out by the smallest payment: 2, at a first rate of 13/4."

  expect reasons(paid, recipients) == [
    "0, from a share of 32 + 2/4, left out by the smallest payment",
    "30, from a share of 3 + 1/2, raised to the floor",
    "35, from a share of 35, paid exactly",
    "35, from a share of 35, paid exactly",
    "0, from a share of 0, left out by the smallest payment",
  ]
}

test "a fund that the rest can't take is refused, unless a repeat is refused first" {
  var recipients = with_weights([1, 9])
  recipients[1].cap = 95
  expect divide_with_smallest_payment(95, recipients, 20).amounts == [0, 95]
  expect divide_with_smallest_payment(100, recipients, 20) fails TooManyLeftOut {
    left_out: 1,
    most: 95,
  }

  expect "{TooManyLeftOut { left_out: 1, most: 95 }}"
    == "the smallest payment leaves out 1, and the rest can take at most 95"

  recipients[1].id = 1
  expect divide_with_smallest_payment(
    each(95, 100),
    recipients,
    20,
  ) fails Impossible.repeated_recipient(Repeat { id: 1, first: 0, second: 1 })
}

test "a refusal's most holds only for the fund that was asked" {
  var recipients = with_weights([1, 2, 7])
  (recipients[1].cap, recipients[2].cap) = (20, 70)
  expect divide_with_smallest_payment(100, recipients, 20) fails TooManyLeftOut {
    left_out: 1,
    most: 90,
  }

  expect divide_with_smallest_payment(90, recipients, 20) fails TooManyLeftOut {
    left_out: 2,
    most: 70,
  }

  expect divide_with_smallest_payment(70, recipients, 20).amounts == [0, 0, 70]
  expect divide_with_smallest_payment(110, recipients, 20).amounts == [20, 20, 70]
  expect divide_with_smallest_payment(100, recipients, 10).amounts == [10, 20, 70]
}

test "if everyone is left out and has no floor, only an empty fund can be divided" {
  recipients = with_weights([1, 1, 1])
  expect divide_with_smallest_payment(30, recipients, 10).amounts == [10, 10, 10]
  expect divide_with_smallest_payment(27, recipients, 10) fails TooManyLeftOut {
    left_out: 3,
    most: 0,
  }

  paid = divide_with_smallest_payment(0, recipients, 10)
  expect paid.amounts == [0, 0, 0]
  expect paid.explanation.left_out == 3
  expect divide_with_smallest_payment(0, [], 10).amounts == []
}

test "the first rate is exact, though its weight is past 64 bits" {
  recipients = with_weights([1, top, top])
  paid = divide_with_smallest_payment(top, recipients, 1)
  expect recipients.map(one => paid.explanation.reason(one, 0).outcome is none)
    == [true, false, false]
  expect paid.amounts == [0, 1 << 62, (1 << 62) - 1]
  expect "{paid.explanation.rate}" == "1/2"
  expect "{paid.explanation.first_rate}" == "9223372036854775807/18446744073709551615"
}

test "a small floor doesn't take a fund that nobody else can be paid from" {
  var recipients = with_weights([1] + List.filled(20, 50))
  recipients[0].floor = 1
  expect divide_with_smallest_payment(1000, recipients, 100) fails TooManyLeftOut {
    left_out: 21,
    most: 0,
  }
}

test "if everyone is left out, a fund of just their floors can be divided" {
  var recipients = with_weights([1, 1, 1])
  recipients[0].floor = 1
  expect divide_with_smallest_payment(27, recipients, 10) fails TooManyLeftOut {
    left_out: 3,
    most: 0,
  }

  paid = divide_with_smallest_payment(1, recipients, 10)
  expect paid.amounts == [1, 0, 0]
  expect paid.explanation.left_out == 3
}

test "someone who is left out gets only their floor, and is told so" {
  var recipients = with_weights([2, 99, 899])
  recipients[0].floor = 1
  paid = divide_with_smallest_payment(1000, recipients, 100)
  expect paid.amounts == [1, 0, 999]
  expect "{paid.explanation}"
    == "The rate is 999/899 per unit of weight. Raised to a floor: 0. Held to a cap: 0. "
      + "No coins were left over. Left out by the smallest payment: 2, at a first rate of 1."

  expect reasons(paid, recipients)[..2] == [
    "1, from a share of 2, left out by the smallest payment, and paid only the floor",
    "0, from a share of 99, left out by the smallest payment",
  ]
}

test "someone who is left out gets their floor, but isn't counted as raised" {
  var recipients = with_weights([0, 1, 8, 10, 76])
  (recipients[0].floor, recipients[1].floor, recipients[2].floor) = (3, 3, 3)
  paid = divide_with_smallest_payment(100, recipients, 20)
  expect paid.amounts == [3, 3, 3, 0, 91]
  expect paid.explanation.left_out == 4
  expect paid.explanation.raised == 0
  expect reasons(paid, recipients)[..2] == [
    "3, from a share of 0, left out by the smallest payment, and paid only the floor",
    "3, from a share of 1, left out by the smallest payment, and paid only the floor",
  ]
}

test "the rest have to take the fund less those floors, which a refusal's most leaves out" {
  var recipients = with_weights([1, 9])
  (recipients[0].floor, recipients[1].cap) = (5, 95)
  expect divide_with_smallest_payment(100, recipients, 20).amounts == [5, 95]
  expect divide_with_smallest_payment(101, recipients, 20) fails TooManyLeftOut {
    left_out: 1,
    most: 95,
  }
}

test "a floor keeps someone in only if it reaches the smallest payment" {
  var recipients = with_weights([4, 4, 24])
  (recipients[0].floor, recipients[2].cap) = (20, 100)
  paid = divide_with_smallest_payment(130, recipients, 20)
  expect paid.amounts == [30, 0, 100]
  expect "{paid.explanation.rate}" == "15/2"

  recipients[0].floor = 19
  expect divide_with_smallest_payment(130, recipients, 20) fails TooManyLeftOut {
    left_out: 2,
    most: 100,
  }
}

test "a smallest payment of 0 is explained just as none is" {
  recipients = with_weights([1, 2, 0, 4])
  (paid, plain) = (divide_with_smallest_payment(99, recipients, 0), divide(99, recipients))
  expect "{paid.explanation}" == "{plain.explanation}"
  expect reasons(paid, recipients)
    == List.filled_by(4, at => "{plain.explanation.reason(recipients[at], at)}")
}
