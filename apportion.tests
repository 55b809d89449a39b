import random
import ./src/slices { slice_size }
import ./tests/model
import ./tests/samples { Kind }

const top = Int.max_value()

fn division_or_none(fund: Coins, recipients: [Recipient]) -> Division? {
  divide(fund, recipients) catch _ { return none }
}

test "shares follow the weights, within the limits" {
  division = divide(100, [
    Recipient { id: 1, weight: 1, floor: 20 },
    Recipient { id: 2, weight: 3 },
    Recipient { id: 3, weight: 4 },
    Recipient { id: 4, weight: 9, cap: 30 },
  ])

  expect division.amounts == [20, 21, 29, 30]
}

test "a tie goes to the lower identifier" {
  recipients = [top, 5, Int.min_value(), 6, -1].map(id => Recipient { id, weight: 1 })
  expect divide(1, recipients).amounts == [0, 0, 1, 0, 0]
  expect divide(2, recipients).amounts == [0, 0, 1, 0, 1]
  expect divide(3, recipients).amounts == [0, 1, 1, 0, 1]
  expect divide(4, recipients).amounts == [0, 1, 1, 1, 1]
}

test "a larger fund can pay someone a coin less" {
  recipients = samples.with_weights([6, 6, 2])
  expect divide(10, recipients).amounts == [4, 4, 2]
  expect divide(11, recipients).amounts == [5, 5, 1]
}

test "an empty list can share only an empty fund" {
  expect divide(0, []).amounts == []
  expect divide(1, []) fails :fund_too_large(0)
}

test "a floor above its cap is refused, though the totals would allow the fund" {
  recipients = [Recipient { id: 1, weight: 1 }, Recipient { id: 2, weight: 1, floor: 3, cap: 2 }]
  expect divide(9, recipients) fails :floor_above_cap(Recipient { id: 2, .. })
}

test "the largest fund tells apart weights that differ in their last bit" {
  recipients =
    [(1, top - 1), (2, top - 1), (3, top)].map(((id, weight)) => Recipient { id, weight })
  expect divide(top, recipients).amounts == [top / 3, top / 3, top / 3 + 1]
  expect divide(top, [Recipient { id: 1, weight: each(1, top) }]).amounts == [top]
}

test "a share may reach or pass the largest cap that can be packed" {
  large = 1 << 20
  recipients = [
    Recipient { id: 1, weight: 1000, cap: each(large - 1, large, large + 1, top) },
    Recipient { id: 2, weight: each(0, 1, 1000), cap: each(5000, top) },
  ]

  fund = large + each(-2..3) + each(0, 1049, 5000, large)
  expect division_or_none(fund, recipients) == model.division(fund, recipients)
}

test "every small request is paid or refused as the model says" {
  var choices = List<Recipient>()
  for weight in 0..3 {
    for (floor, cap) in [(0, 1), (0, 4), (1, 1), (2, 3), (1, 0)] {
      choices.push(Recipient { id: choices.size % 4, weight, floor, cap })
    }
  }

  fund = each(0..10)
  for at, first in choices {
    for second in choices[at..] {
      for third in choices {
        var recipients = [first, second, third]
        for position, edit each in recipients { each.id = 3 * each.id + position }
        expect division_or_none(fund, recipients) == model.division(fund, recipients)
      }
    }
  }
}

test "any request is paid or refused as the model says" (fund: Coins, recipients: List<Recipient>) {
  expect division_or_none(fund, recipients) == model.division(fund, recipients)
}

test "a possible request is paid as the model says" (kind: Kind, count: u8, seed: Int) {
  var rng = random.new(seed)
  recipients = samples.recipients(kind, count, edit rng)
  fund = samples.possible_fund(recipients, edit rng)
  expect divide(fund, recipients) == model.division(fund, recipients)
}

test "a request that may repeat someone is paid or refused as the model says" (
  kind: Kind,
  ids: List<u8>,
  seed: Int,
) {
  var rng = random.new(seed)
  var recipients = samples.recipients(kind, ids.size, edit rng)
  for at, id in ids { recipients[at].id = id }
  fund = samples.possible_fund(recipients, edit rng)
  expect division_or_none(fund, recipients) == model.division(fund, recipients)
}

test "a list of several slices is paid as the model says" {
  var rng = random.new(2)
  recipients = samples.recipients(each(Kind.all), 2 * slice_size + 7, edit rng)
  fund = samples.possible_fund(recipients, edit rng)
  expect divide(fund, recipients) == model.division(fund, recipients)
}

test "a long list that's within a coin of its limits is paid as the model says" {
  var rng = random.new(2)
  recipients = samples.recipients(:identical, 3 * slice_size, edit rng)
  (least, most) = (recipients.sum(one => one.floor), recipients.sum(one => one.cap))
  fund = each(least + 1, most - 1, most)
  expect divide(fund, recipients) == model.division(fund, recipients)
}

test "identical terms differ by at most a coin, in any order" (kind: Kind, count: u8, seed: Int) {
  var rng = random.new(seed)
  drawn = samples.recipients(kind, count, edit rng)
  var recipients = List.filled_by(count, id => Recipient { ..drawn[id % 5], id })
  fund = samples.possible_fund(recipients, edit rng)
  by_id = divide(fund, recipients).amounts
  for id in 5..by_id.size { expect by_id[id % 5] - 1 <= by_id[id] <= by_id[id - 5] }

  rng.shuffle(edit recipients)
  expect divide(fund, recipients).amounts == recipients.map(recipient => by_id[recipient.id])
}
