import random
import ../tests/model
import ../tests/samples { Kind }
import ./sampling
import ./view { View }

fn packed(recipients: [Recipient]) -> Roll { packing.pack(recipients) else panic("they don't fit") }

// The wide search would cover for a guess that always failed, so this expects an answer.
fn expect_the_models_rate(kind: Kind, count: Size, seed: Int) {
  var rng = random.new(seed)
  roll = packing.pack(samples.recipients(kind, count, edit rng)) else return
  recipients = roll.words.map(word => Terms(word).recipient())
  fund = samples.possible_fund(recipients, edit rng)
  if fund == roll.summary.capacity.least { return }

  found = find_rate(fund, roll, []) else panic("no guess held the answer")
  expect "{found}" == model.common_rate(fund, recipients)?.lowest_terms()
}

test "it finds the model's rate" (kind: Kind, count: u8, seed: Int) {
  expect_the_models_rate(kind, count, seed)
}

test "it finds the model's rate over several slices" {
  expect_the_models_rate(
    each(Kind.tiny, :identical, :months, :packable),
    slice_size + 100,
    each(1, 2),
  )
}

test "it finds a rate that Newton's steps alone would jump over, back and forth" {
  expect_the_models_rate(:packable, 128, 63)
}

test "it finds the lowest rate after a step lands on the highest that uses up the fund" {
  expect_the_models_rate(:tiny, 8, 12_001)
}

test "a range is kept just when it holds the answer, however many are pending" {
  copies = each(1, 2 * max_handed_over)
  pair = [Recipient { id: 1, weight: 1, cap: 2 }, Recipient { id: 2, weight: 2, floor: 2 }]
  bystanders = List.filled(each(0, 8 * copies), Recipient { id: 3, weight: 0 })
  roll = packed(pair.repeat(copies) + bystanders)
  low = each(0..5)
  high = low + each(1..5)
  found = try_range(
    Range { low: F64(low), high: F64(high) },
    8 * copies,
    Line {},
    roll.words,
    roll.words.size,
  )
  expect found
    == if high < 3 {
      :too_low
    } else if low >= 3 {
      :too_high
    } else {
      :found(Rate { coins: 3, weight: 1 })
    }
}

test "of several rates that use up the fund, it finds the lowest" {
  recipients = [Recipient { id: 1, weight: 1, cap: 2 }, Recipient { id: 2, weight: 1, floor: 9 }]
  expect find_rate(11, packed(recipients), []) == Rate { coins: 2, weight: 1 }
}

test "there's no rate for a fund that needs a cap that was cut" {
  expect find_rate(max_coins + 1, packed([Recipient { id: 1, weight: each(1, 1000) }]), []) is none
}

test "a sample changes no answer, whether it's fair or misleading" {
  var rng = random.new(1)
  recipients = samples.recipients(:months, 4 * slice_size, edit rng)
  roll = packed(recipients)
  sample = each(
    sampling.sample_of(roll.words),
    roll.words,
    packed(List.filled(recipients.size, Recipient { id: 1, weight: each(0, 1, 5000) })).words,
  )

  fund = recipients.size * each(8000, 12_000)
  expect find_rate(fund, roll, sample) == search.find_rate(fund, View(recipients))
}

test "it gives up in place of copying too many who meet a limit at the rate" {
  extra = each(0, 1)
  count = search.max_copied(0) + extra
  roll = packed(List.filled(count, Recipient { id: 1, weight: 1, cap: 5 }))
  expect (find_rate(5 * count, roll, []) is none) == (extra == 1)
}
