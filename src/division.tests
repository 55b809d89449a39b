import random
import ../tests/model
import ../tests/samples { Kind }
import ./slices

// The claims would all hold if the packed code always gave up.
test "an ordinary pension roll is divided by the packed code" {
  var rng = random.new(1)
  recipients = samples.recipients(:months, each(5, 1000, sampling.min_sampled_size + 3), edit rng)
  fund = recipients.size * each(8001, 12_000)
  roll = Survey(recipients).roll else panic("it wasn't packed")
  found =
    divide_packed(fund, View(recipients), roll, true) else panic("it was left to the wide code")
  expect found == model.division(fund, recipients)
}

// The claims would also hold if no list were ever seen to ascend.
test "a survey sees whether the identifiers ascend, packed or not" {
  weight = each(1, Int.max_value())
  edge = each(1, packing.row_size, slices.slice_size)
  var recipients = List.filled_by(edge + 2, id => Recipient { id: id - 3, weight })
  expect Survey(recipients).ids_ascend

  recipients[edge + each(-1..1)].id += each(1, 2)
  expect not Survey(recipients).ids_ascend
}

// The smallest payment is about what someone would have got.
fn expect_the_rest_are_paid(kind: Kind, count: Size, edit rng: random.Rng) {
  recipients = samples.with_few_floors(kind, count, edit rng)
  fund = samples.possible_fund(recipients, edit rng)
  var survey = Survey(recipients)
  first = Survey(recipients).divide(fund, View(recipients))
  expect survey.rate(fund, recipients) == first.explanation.rate

  screen = Screen(first.amounts[0], first.explanation.rate)
  kept = List.filled_by(count, at => at).filter(at => not screen.leaves_out(recipients[at]))
  partition = survey.leave_out(recipients, screen)
  expect partition.left_out == count - kept.size

  remaining = Int(fund - partition.floors)
  alone = model.division_among(kept, remaining, recipients)
  expect (remaining <= survey.capacity.most) == (alone is not none)
  if alone is some(expected) {
    expect survey.divide(remaining, View { recipients, screen }) == expected
  }
}

test "through a screen, the rest are paid as if alone" (kind: Kind, count: u8, seed: Int) {
  var rng = random.new(seed)
  expect_the_rest_are_paid(kind, Int(count) + 1, edit rng)
}

test "through a screen, the rest of several slices are paid as if alone" {
  var rng = random.new(3)
  expect_the_rest_are_paid(each(Kind.all), 2 * slices.slice_size + 7, edit rng)
}

test "the rest of an ordinary pension roll are divided by the packed code" {
  var rng = random.new(1)
  recipients = samples.with_few_floors(:months, each(50, sampling.min_sampled_size + 3), edit rng)
  fund = recipients.size * 8000
  var survey = Survey(recipients)
  screen = Screen(4000, survey.rate(fund, recipients))
  partition = survey.leave_out(recipients, screen)
  expect partition.left_out > 0

  roll = survey.roll else panic("it isn't packed any more")
  alone = Survey(screen.copy_of(recipients)).roll else panic("it wasn't packed")
  expect roll == alone

  remaining = Int(fund - partition.floors)
  expect divide_packed(remaining, View { recipients, screen }, roll, true)
    == model.division(remaining, screen.copy_of(recipients))
}
