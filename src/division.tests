import random
import ../tests/model
import ../tests/samples
import ./slices

// The claims would all hold if the packed code always gave up.
test "an ordinary pension roll is divided by the packed code" {
  var rng = random.new(1)
  recipients = samples.recipients(:months, each(5, 1000, sampling.min_sampled_size + 3), edit rng)
  fund = recipients.size * each(8001, 12_000)
  roll = Survey(recipients).roll else panic("it wasn't packed")
  found = divide_packed(fund, recipients, roll, true) else panic("it was left to the wide code")
  expect found == model.division(fund, recipients)
}

// The claims would also hold if no list were ever seen to ascend.
test "a survey sees whether the identifiers ascend, packed or not" {
  weight = each(1, Int.max_value())
  edge = each(1, packing.row_size, slices.slice_size)
  var recipients = List.filled_by(edge + 2, id => Recipient { id: id - 3, weight })
  expect Survey(recipients).ids_ascend

  recipients[edge + each(-1..1)].id += each(1, 2)
  expect not Survey(recipients).ids_ascend
}
