import random
import ../tests/model
import ../tests/samples

// The claims would all hold if the packed code always gave up.
test "an ordinary pension roll is divided by the packed code" {
  var rng = random.new(1)
  recipients = samples.recipients(:months, each(5, 1000, sampling.min_sampled_size + 3), edit rng)
  fund = recipients.size * each(8001, 12_000)
  roll = Survey(recipients).roll else panic("it wasn't packed")
  found = divide_packed(fund, recipients, roll, true) else panic("it was left to the wide code")
  expect found == model.division(fund, recipients)
}
