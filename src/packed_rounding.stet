// Turns the common rate into whole coins, for a packed roll.
//
// Each remainder is kept only as a digit, which is 0 for someone who can't get a leftover coin.
// Counting finds the digit at which the coins run out, and only those at it go to the selection.

import masks
import parallel
import cpu/simd512
import ./packing { Roll, SmallWeight, Terms, max_coins, row_size }
import ./rate { Rate }
import ./rounding { Division, Draft, Tally }
import ./selection { Contender }
import ./slices { slice_count, slice_size }
import ./terms { Coins, Recipient }

// This many digits fill the widest vector.
const block_size = 64
const max_digit = 255

const max_divisor = 1 << 62

type Shift = Int where 0 <= it < 63

// A rate, in the form that vector lanes can multiply by. `estimate` is its first 32 bits.
pub type LaneRate {
  coins: Coins,
  divisor: Int where 0 < it <= max_divisor,
  estimate: u32,
  estimate_shift: Shift,
  digit_shift: Shift,
}

// Returns none if the rate is too wide for lanes, or would pay someone past a cap that was cut.
pub fn LaneRate.of(rate: Rate, cut_weight: SmallWeight) -> LaneRate? {
  if rate.weight > max_divisor { return none }
  if i128(rate.coins) * max(cut_weight, 1) > rate.weight * max_coins { return none }

  divisor = Int(rate.weight)
  estimate_shift = 32 - (rate.coins / divisor).bit_width()
  LaneRate {
    coins: rate.coins,
    divisor,
    estimate: u32((i128(rate.coins) << estimate_shift) / divisor),
    estimate_shift,
    digit_shift: ((divisor - 1) / max_digit).bit_width(),
  }
}

data LaneShare { whole: Int, remainder: Int }

// The rate times a weight. It's exact unless the share is far above any packed cap, and then so is
// `whole`.
inline fn LaneRate.times(self, weight: SmallWeight) -> LaneShare {
  // This is right or one low, so the remainder fits a word though the two products may not.
  estimate = (weight * Int(@estimate)) >> @estimate_shift
  remainder = weight *% @coins -% estimate *% @divisor
  is_low = remainder >= @divisor
  LaneShare {
    whole: if is_low { estimate + 1 } else { estimate },
    remainder: if is_low { remainder - @divisor } else { remainder },
  }
}

// Replaces each word by its limited share, rounded down, and sets its digit.
simd fn round_down(edit words: [Int], edit digits: [u8], rate: LaneRate) -> Tally {
  require words.size <= digits.size <= slice_size

  var paid = [0; row_size], raised = [0; row_size], capped = [0; row_size]
  var digit_bits = [0; row_size], at: Size = 0
  while at + row_size <= words.size {
    invariant every k in 0..row_size {
      0 <= paid[k] <= at * max_coins and 0 <= raised[k] <= at and 0 <= capped[k] <= at
    }

    var coins = [0; row_size], digit = [0; row_size]
    for k in 0..row_size {
      terms = Terms(words[at + k])
      share = rate.times(terms.weight)
      coins[k] = max(min(share.whole, terms.cap), terms.floor)
      ceiling = if share.remainder > 0 { share.whole + 1 } else { share.whole }
      paid[k] += coins[k]
      raised[k] = if share.whole < terms.floor { raised[k] + 1 } else { raised[k] }
      capped[k] = if ceiling > terms.cap { capped[k] + 1 } else { capped[k] }
      is_contender =
        (share.remainder > 0) & (share.whole >= terms.floor) & (share.whole < terms.cap)
      digit[k] = if is_contender { ((share.remainder - 1) >> rate.digit_shift) + 1 } else { 0 }
      digit_bits[k] |= digit[k]
    }

    for k in 0..row_size { words[at + k] = coins[k] }
    for k in 0..row_size { digits[at + k] = u8.wrap(digit[k]) }
    at += row_size
  }

  var tally = Tally {}, all_bits = 0
  for k in 0..row_size {
    tally.paid += paid[k]
    tally.raised += raised[k]
    tally.capped += capped[k]
    all_bits |= digit_bits[k]
  }

  // This is checked once for them all, which costs far less than a guard on each.
  if all_bits > max_digit { panic("a remainder is as large as its divisor") }
  tally
}

simd fn count_above(digits: [u8], digit: u8) -> Int {
  var count = 0, at: Size = 0
  while at + block_size <= digits.size {
    count += masks.bitmask_x64(k => digits[at + k] > digit).count_ones()
    at += block_size
  }

  count
}

// Pays a coin to each whose digit is above `high`, and returns those from `low` to `high`.
simd fn pay_above(edit amounts: [Int], digits: [u8], low: u8, high: u8) -> List<Contender> {
  require amounts.size <= digits.size <= slice_size

  simd512.enable()

  for at in 0..amounts.size { amounts[at] += Int(digits[at] > high) }

  var contenders = List<Contender>(), start: Size = 0
  while start + block_size <= digits.size {
    var found = masks.bitmask_x64(k => (low <= digits[start + k]) & (digits[start + k] <= high))
    while found != 0 {
      offset = start + masks.first_set_bit(found)
      contenders.push(Contender { offset: u16(offset), digit: digits[offset] })
      found = masks.clear_first_set_bit(found)
    }

    start += block_size
  }

  contenders
}

// The same as `rounding.pay`, for the words that `recipients` were packed into.
pub fn pay(
  fund: Coins,
  recipients: [Recipient],
  take words: List<Int>,
  rate: Rate,
  lanes: LaneRate,
) -> Division {
  slices = slice_count(words.size)
  var digits = List.filled(words.size.round_up(block_size), u8(0))
  var tallies = List.filled(slices, Tally {})
  parallel.each_index(slices, k => {
    tallies[k] = round_down(
      edit words.chunk_up_to(k, slice_size),
      edit digits.chunk_up_to(k, slice_size),
      lanes,
    )
  })

  tally = Tally.sum(tallies)
  leftover = fund - tally.paid
  var groups = List.filled(slices, List<Contender>()), above = 0
  if leftover > 0 {
    cut = u8(max_digit.partition_point(digit => count_above(digits, u8(digit)) >= leftover))
    above = count_above(digits, cut)
    parallel.each_index(slices, k => {
      groups[k] = pay_above(
        edit words.chunk_up_to(k, slice_size),
        digits.chunk_up_to(k, slice_size),
        cut,
        cut,
      )
    })
  }

  words.truncate(recipients.size)
  rounding.finish(fund, recipients, rate, Draft {
    amounts: words,
    tally,
    rounded_up: above,
    groups,
  })
}
