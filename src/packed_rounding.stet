// Turns the common rate into whole coins, for a packed roll.
//
// Each remainder is kept only as a digit, which is 0 for someone who can't get a leftover coin.
// Counting finds the digit at which the coins run out, and only those at it go to the selection.
// For a long roll a sample suggests a band of digits beforehand, so one pass does nearly all.

import masks
import parallel
import ./packing { Roll, SmallWeight, Terms, max_coins, row_size, words_ahead }
import ./rate { Rate }
import ./rounding { Division, Draft, Tally }
import ./selection { Contender }
import ./slices { slice_count, slice_size }
import ./terms { Coins, Recipient }

// This many digits fill the widest vector.
const block_size = 64
const max_digit = 255

// A smaller sample leaves so wide a band that its contenders cost more than another pass would.
const min_sample_size = 16_384

// A sample's share of winners is taken to be off by at most this over the square root of its
// contenders, which is about four standard errors.
const sample_noise = 1.25

const max_divisor = 1 << 62

type Shift = Int where 0 <= it < 63

// A rate, in the form that vector lanes can multiply by. `estimate` is its first 32 bits.
pub type LaneRate {
  coins: Coins,
  divisor: Int where 0 < it <= max_divisor,
  estimate: u32,
  estimate_shift: Shift,
  digit_shift: Shift,
}

// Returns none if the rate is too wide for lanes, or would pay someone past a cap that was cut.
pub fn LaneRate.of(rate: Rate, cut_weight: SmallWeight) -> LaneRate? {
  if rate.weight > max_divisor { return none }
  if i128(rate.coins) * max(cut_weight, 1) > rate.weight * max_coins { return none }

  divisor = Int(rate.weight)
  estimate_shift = 32 - (rate.coins / divisor).bit_width()
  LaneRate {
    coins: rate.coins,
    divisor,
    estimate: u32((i128(rate.coins) << estimate_shift) / divisor),
    estimate_shift,
    digit_shift: ((divisor - 1) / max_digit).bit_width(),
  }
}

data LaneShare { whole: Int, remainder: Int }

// The rate times a weight. It's exact unless the share is far above any packed cap, and then so is
// `whole`.
inline fn LaneRate.times(self, weight: SmallWeight) -> LaneShare {
  // This is right or one low, so the remainder fits a word though the two products may not.
  estimate = (weight * Int(@estimate)) >> @estimate_shift
  remainder = weight *% @coins -% estimate *% @divisor
  is_low = remainder >= @divisor
  LaneShare {
    whole: if is_low { estimate + 1 } else { estimate },
    remainder: if is_low { remainder - @divisor } else { remainder },
  }
}

// Replaces each word by its limited share, rounded down, and sets its digit. One whose digit is
// above `high` gets a leftover coin too, which the tally doesn't count.
simd fn round_down(edit words: [Int], edit digits: [u8], rate: LaneRate, high: u8) -> Tally {
  require words.size <= digits.size <= slice_size

  var paid = [0; row_size], raised = [0; row_size], capped = [0; row_size]
  var digit_bits = [0; row_size], at: Size = 0
  while at + row_size <= words.size {
    invariant every k in 0..row_size {
      0 <= paid[k] <= at * max_coins and 0 <= raised[k] <= at and 0 <= capped[k] <= at
    }

    words.prefetch(at + words_ahead)
    var coins = [0; row_size], digit = [0; row_size]
    for k in 0..row_size {
      terms = Terms(words[at + k])
      share = rate.times(terms.weight)
      coins[k] = max(min(share.whole, terms.cap), terms.floor)
      ceiling = if share.remainder > 0 { share.whole + 1 } else { share.whole }
      paid[k] += coins[k]
      raised[k] = if share.whole < terms.floor { raised[k] + 1 } else { raised[k] }
      capped[k] = if ceiling > terms.cap { capped[k] + 1 } else { capped[k] }
      is_contender =
        (share.remainder > 0) & (share.whole >= terms.floor) & (share.whole < terms.cap)
      digit[k] = if is_contender { ((share.remainder - 1) >> rate.digit_shift) + 1 } else { 0 }
      digit_bits[k] |= digit[k]
      coins[k] = if digit[k] > high { coins[k] + 1 } else { coins[k] }
    }

    for k in 0..row_size { words[at + k] = coins[k] }
    for k in 0..row_size { digits[at + k] = u8.wrap(digit[k]) }
    at += row_size
  }

  var tally = Tally {}, all_bits = 0
  for k in 0..row_size {
    tally.paid += paid[k]
    tally.raised += raised[k]
    tally.capped += capped[k]
    all_bits |= digit_bits[k]
  }

  // This is checked once for them all, which costs far less than a guard on each.
  if all_bits > max_digit { panic("a remainder is as large as its divisor") }
  tally
}

simd fn count_above(digits: [u8], digit: u8) -> Int {
  var count = 0, at: Size = 0
  while at + block_size <= digits.size {
    count += masks.bitmask_x64(k => digits[at + k] > digit).count_ones()
    at += block_size
  }

  count
}

// The lowest digit that fewer than `count` are above.
fn cut_for(count: Int, digits: [u8]) -> u8 {
  u8(max_digit.partition_point(digit => count_above(digits, u8(digit)) >= count))
}

simd fn pay_above(edit amounts: [Int], digits: [u8], high: u8) {
  require amounts.size <= digits.size

  var at: Size = 0
  while at + row_size <= amounts.size {
    var row = [0; row_size]
    for k in 0..row_size { row[k] = Int(digits[at + k]) }
    for k in 0..row_size {
      row[k] = amounts[at + k] + (if row[k] > high { 1 } else { 0 })
    }

    for k in 0..row_size { amounts[at + k] = row[k] }
    at += row_size
  }
}

// The digits that the selection has to decide. Those above them win, and those below them lose.
data Band { low: u8, high: u8 }

simd fn contenders_in(band: Band, digits: [u8]) -> List<Contender> {
  require digits.size <= slice_size

  var contenders = List<Contender>(), start: Size = 0
  while start + block_size <= digits.size {
    var found =
      masks.bitmask_x64(k => (band.low <= digits[start + k]) & (digits[start + k] <= band.high))
    while found != 0 {
      offset = start + masks.first_set_bit(found)
      contenders.push(Contender { offset: u16(offset), digit: digits[offset] })
      found = masks.clear_first_set_bit(found)
    }

    start += block_size
  }

  contenders
}

// Rounds every word down and pays no leftover coins. The digits fill whole blocks.
fn round_all_down(edit words: [Int], rate: LaneRate) -> (Tally, List<u8>) {
  var digits = List.filled(words.size.round_up(block_size), u8(0))
  var tallies = List.filled(slice_count(words.size), Tally {})
  parallel.each_index(tallies.size, k => {
    tallies[k] = round_down(
      edit words.chunk_up_to(k, slice_size),
      edit digits.chunk_up_to(k, slice_size),
      rate,
      max_digit,
    )
  })

  (Tally.sum(tallies), digits)
}

fn draft_by_counting(fund: Coins, take words: List<Int>, rate: LaneRate) -> Draft {
  (tally, digits) = round_all_down(edit words, rate)
  var groups = List.filled(slice_count(words.size), List<Contender>())
  if tally.paid == fund { return Draft { amounts: words, tally, groups } }

  cut = cut_for(fund - tally.paid, digits)
  parallel.each_index(groups.size, k => {
    pay_above(edit words.chunk_up_to(k, slice_size), digits.chunk_up_to(k, slice_size), cut)
    groups[k] = contenders_in(Band { low: cut, high: cut }, digits.chunk_up_to(k, slice_size))
  })

  Draft { amounts: words, tally, rounded_up: count_above(digits, cut), groups }
}

// The band in which the coins are likely to run out. There are as many leftover coins as the
// remainders add up to, so the sample's remainders say what part of it should win one.
fn guess_band(take sample: List<Int>, rate: LaneRate) -> Band {
  (_, digits) = round_all_down(edit sample, rate)
  contenders = F64(count_above(digits, 0))
  step = F64(1 << rate.digit_shift)
  remainders = F64(digits.sum(digit => Int(digit))) * step - contenders * (step - 1.0) / 2.0
  winners = remainders / F64(rate.divisor)
  margin = sample_noise * contenders.sqrt() + 1.0
  Band {
    low: max(cut_for((winners + margin).to_int_clamped() + 1, digits), 1),
    high: cut_for((winners - margin).to_int_clamped(), digits),
  }
}

// Returns none if the coins don't run out in the band.
fn draft_in_band(fund: Coins, take words: List<Int>, rate: LaneRate, band: Band) -> Draft? {
  slices = slice_count(words.size)
  var tallies = List.filled(slices, Tally {}), winners = List.filled(slices, 0)
  var groups = List.filled(slices, List<Contender>())
  parallel.each_index(slices, k => {
    var digits = [u8(0); slice_size]
    tallies[k] = round_down(edit words.chunk_up_to(k, slice_size), edit digits, rate, band.high)
    winners[k] = count_above(digits, band.high)
    groups[k] = contenders_in(band, digits)
  })

  (tally, rounded_up) = (Tally.sum(tallies), winners.sum())
  left = fund - tally.paid - rounded_up
  if tally.paid != fund and not (0 < left <= groups.sum(group => group.size)) { return none }
  Draft { amounts: words, tally, rounded_up, groups }
}

// The same as `rounding.pay`, for the words that `recipients` were packed into.
pub fn pay(
  fund: Coins,
  recipients: [Recipient],
  take words: List<Int>,
  take sample: List<Int>,
  rate: Rate,
  lanes: LaneRate,
) -> Division {
  var draft = if sample.size < min_sample_size {
    draft_by_counting(fund, words, lanes)
  } else {
    // A wrong guess has overwritten the words, so the wide code starts again from the recipients.
    draft_in_band(fund, words, lanes, guess_band(sample, lanes))
      else return rounding.pay(fund, recipients, rate)
  }

  draft.amounts.truncate(recipients.size)
  rounding.finish(fund, recipients, rate, draft)
}
