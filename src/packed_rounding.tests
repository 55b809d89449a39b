import big
import random
import ../tests/samples { Kind }
import ./packing { max_weight }
import ./search

fn expect_an_exact_share(rate: Rate, weight: SmallWeight) {
  lanes = LaneRate.of(rate, 0) else return
  share = lanes.times(weight)
  steps = big.Integer.from_int(rate.coins).mul_int(weight << (places - 1))
  exact = steps.div_rem_floor(big.Integer.from_i128(rate.weight)) else panic("divided by 0")
  expected =
    2 * (exact.quotient.to_int() else panic("too large")) + Int(not exact.remainder.is_zero())
  over_every_cap = (max_coins << places) + 1
  expect min(share, over_every_cap) == min(expected, over_every_cap)
}

test "a lane multiplies exactly, up to the largest cap" (rate: Rate, weight: SmallWeight) {
  expect_an_exact_share(rate, weight)
}

test "a lane multiplies exactly at the ends of every range" {
  rate = Rate {
    coins: each(
      0,
      1,
      2,
      max_coins,
      3 * max_coins - 1,
      max_rate_coins - 1,
      max_rate_coins,
      max_divisor - 1,
      Int.max_value(),
    ),
    weight: each(i128(1), 3, max_weight, 1 << 44, max_divisor - 1, max_divisor),
  }

  expect_an_exact_share(rate, each(0, 1, 3, max_coins, max_coins + 1, max_weight))
}

test "lanes take a rate just when it's within their limits" {
  (coins, weight) = (max_rate_coins + each(0, 1), max_divisor + each(0, 1))
  is_taken = LaneRate.of(Rate { coins, weight }, 0) is not none
  expect is_taken == (coins == max_rate_coins and weight == max_divisor)
}

// A request that can be packed, and the wide code's answer to it.
data Request {
  fund: Coins,
  recipients: List<Recipient>,
  words: List<Int>,
  lanes: LaneRate,
  answer: Division,
}

fn request(kind: Kind, count: Size, seed: Int) -> Request? {
  var rng = random.new(seed)
  recipients = samples.recipients(kind, count, edit rng)
  fund = samples.possible_fund(recipients, edit rng)
  roll = try packing.pack(recipients)
  is_least = fund == roll.summary.capacity.least
  common_rate = if is_least { rate.zero } else { search.find_rate(fund, View(recipients)) }
  lanes = try LaneRate.of(common_rate, roll.summary.cut_weight)
  answer = rounding.pay(fund, View(recipients), common_rate)
  Request { fund, recipients, words: roll.words, lanes, answer }
}

fn Request.divide_in(self, band: Band) -> Division? {
  var draft = try draft_in_band(@fund, @words, @lanes, band)
  draft.amounts.truncate(@recipients.size)
  rounding.finish(@fund, View(@recipients), @answer.explanation.rate, draft)
}

test "a band is kept just when the last coin is in it" (kind: Kind, count: u8, seed: Int) {
  asked = request(kind, count, seed) else return
  cutoff = asked.answer.explanation.cutoff else {
    expect asked.divide_in(Band { low: 1, high: each(Digit(1), max_digit) }) == asked.answer
    return
  }

  last = asked.lanes.times(asked.recipients[cutoff.position].weight) & max_digit
  for (low, high) in [
    (last, last),
    (1, last),
    (last, max_digit),
    (1, last - 1),
    (last + 1, max_digit),
  ] {
    if low > high { continue }
    found = asked.divide_in(Band { low: Digit(low), high: Digit(high) })
    expect found == if low <= last <= high { asked.answer } else { none }
  }
}

test "a fair sample's band holds the last coin" {
  asked = request(each(Kind.tiny, :varied, :identical, :months), 2 * slice_size + 1, each(1..4))
    else panic("they fit")
  expect asked.divide_in(guess_band(asked.words[..1024], asked.lanes)) == asked.answer
}

test "a misleading sample changes no answer" {
  asked = request(:varied, 1000, 1) else panic("they fit")
  (fund, common_rate) = (asked.fund, asked.answer.explanation.rate)
  sample =
    List.filled(min_sample_size, Terms { weight: each(1..4), floor: 0, cap: max_coins }.word())
  expect asked.divide_in(guess_band(sample, asked.lanes)) is none
  expect pay(fund, View(asked.recipients), asked.words, sample, common_rate, asked.lanes)
    == asked.answer
}
