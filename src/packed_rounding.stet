// Turns the common rate into whole coins, for a packed roll.
//
// Each remainder is kept only as a digit, which is 0 for someone who can't get a leftover coin.
// Counting finds the digit at which the coins run out, and only those at it go to the selection.
// For a long roll a sample suggests a band of digits beforehand, so one pass does nearly all.

part proofs/bands, proofs/lanes

import masks
import parallel
import cpu/simd512
import ./limits { are_uncrossed }
import ./packing {
  SmallWeight, Terms, max_coins, members, row_size, stand_in_for, total, unpacked, words_ahead,
}
import ./rate { Rate }
import ./rounding { Division, Draft, Tally }
import ./rule { is_over_cap, is_under_floor, limited_share, remainder_of, rounded_down, uses_up }
import ./selection { Contender, digit_at, digit_in, is_tidy }
import ./slices { piece, pieces_add_up, slice_count, slice_size }
import ./terms { Coins, Recipient }
import ./view { View }

// A share is worked out to this many binary places, which make its digit. A 32-bit estimate of the
// rate allows no more.
const places = 11
const max_digit = (1 << places) - 1
const steps_per_coin = 1 << (places - 1)
const over_every_cap = (max_coins << places) + 1

type Digit = u16

// This many digits fill the widest vector.
const block_size = 32

// A smaller sample leaves so wide a band that its contenders cost more than another pass would.
const min_sample_size = 16_384

// A sample's share of winners is taken to be off by at most this over the square root of its
// contenders, which is about four standard errors.
const sample_noise = 1.25

// Within these, the error in `LaneRate.times` fits a word. No roll that fits in memory is paid so
// many coins within its packed caps.
const max_divisor = 1 << 62
const max_rate_coins = 1 << 59

// A rate in the form that vector lanes multiply by. It's in steps, which are twice a share's last
// place: `steps` over `divisor`, whose first 32 bits are `estimate`.
pub type LaneRate {
  steps: Int,  // Just the low 64 bits.
  divisor: Int where 0 < it <= max_divisor,
  estimate: u32,
  shift: Int where 0 < it < 63,
  pub readonly exact: ProofOnly<Rate>,
}
  claim @divisor == @exact.weight, @exact.coins <= max_rate_coins
  claim (@exact.coins * steps_per_coin - @steps) % (1 << 64) == 0
  claim @estimate == @exact.coins * steps_per_coin * (1 << @shift) / @divisor
  claim @estimate >= 1 << 31 or @shift == 32

// So many coins, to `places` binary places. It's even if that's exact, and otherwise it's the odd
// number between the even ones on each side. So it compares with whole coins as the fraction does.
spec fn to_odd(top: Int, bottom: Int) -> Int {
  opaque

  require bottom > 0

  2 * (top * steps_per_coin / bottom) + Int(top * steps_per_coin % bottom != 0)
}

spec fn digit_of(recipient: Recipient, rate: Rate) -> Int {
  opaque

  to_odd(remainder_of(recipient, rate), rate.weight)
}

// Returns none if the rate is too wide for lanes, or would pay someone past a cap that was cut.
pub fn LaneRate.of(rate: Rate, cut_weight: SmallWeight) -> LaneRate? {
  claim if result is some(lanes) {
    lanes.exact == rate and cut_weight * rate.coins <= max_coins * rate.weight
  }

  if rate.weight > max_divisor or rate.coins > max_rate_coins { return none }
  if i128(rate.coins) * max(cut_weight, 1) > rate.weight * max_coins { return none }

  (steps, divisor) = (i128(rate.coins) << (places - 1), Int(rate.weight))
  shift = 32 - Int(steps / divisor).bit_width()
  prove shift == 32 or steps / divisor * (1 << shift) >= 1 << 31
  prove steps / divisor * divisor * (1 << shift) <= steps * (1 << shift)
  estimate = u32((steps << shift) / divisor)
  LaneRate { steps: Int.wrap(steps), divisor, estimate, shift, exact: proof_only(rate) }
}

// A weight's share, rounded to odd. One that's above every packed cap is only roughly right.
inline fn LaneRate.times(self, weight: SmallWeight) -> Int {
  claim min(result, over_every_cap)
    == min(to_odd(weight * @exact.coins, @exact.weight), over_every_cap)

  nearest = Int((u64(weight) * u64(@estimate) + (u64(1) << (@shift - 1))) >> @shift)
  proof nearest_is_near(self, weight, nearest)
  proof odd_rounding_from_error(weight * @exact.coins, @divisor, nearest)
  2 * nearest + max(min(@error_of(nearest, weight), 1), -1)
}

// How far the share is above `nearest` steps, times the divisor. The products may wrap, but their
// difference is the true one.
inline fn LaneRate.error_of(self, nearest: Int, weight: SmallWeight) -> Int {
  spec error = weight * @exact.coins * steps_per_coin - nearest * @divisor

  proved require Int.min_value() <= error <= Int.max_value()
  claim result == error

  weight *% @steps -% nearest *% @divisor
}

spec fn is_rounded(word: Int, rate: Rate, high: Int, amount: Int, digit: Int) -> Bool {
  digit == digit_of(unpacked(word), rate)
    and amount == rounded_down(unpacked(word), rate) + Int(digit > high)
}

// Replaces each word by its limited share, rounded down, and sets its digit. One whose digit is
// above `high` gets a leftover coin too, which the tally doesn't count.
simd fn round_down(edit words: [Int], edit digits: [Digit], rate: LaneRate, high: Digit) -> Tally {
  spec packed = old words

  require words.size <= digits.size <= slice_size
  require words.size % row_size == 0, high <= max_digit
  claim every at, word in packed { is_rounded(word, rate.exact, high, words[at], digits[at]) }
  claim every at in words.size..digits.size { digits[at] == (old digits)[at] }
  claim result.paid == packed.sum(word => rounded_down(unpacked(word), rate.exact))
  claim result.raised == packed.sum(word => Int(is_under_floor(unpacked(word), rate.exact)))
  claim result.capped == packed.sum(word => Int(is_over_cap(unpacked(word), rate.exact)))

  var paid = [0; row_size], raised = [0; row_size], capped = [0; row_size], at: Size = 0
  while at + row_size <= words.size {
    invariant at % row_size == 0, at <= words.size
    invariant every i in at..words.size { words[i] == packed[i] }

    words.prefetch(at + words_ahead)
    var limited = [0; row_size]
    for k in 0..row_size {
      invariant are_tallies_of(packed[..at + k], rate.exact, paid.sum(), raised.sum(), capped.sum())
      invariant every j in 0..k { is_limited(packed[at + j], rate.exact, limited[j]) }

      terms = Terms(words[at + k])
      share = rate.times(terms.weight)
      proof lane_is_limited(unpacked(packed[at + k]), rate.exact, share)
      (floor, cap) = (terms.floor << places, terms.cap << places)
      limited[k] = max(min(share, cap), floor)
      paid[k] += limited[k] >> places
      raised[k] = if share < floor { raised[k] + 1 } else { raised[k] }
      capped[k] = if share > cap { capped[k] + 1 } else { capped[k] }
    }

    for k in 0..row_size {
      words[at + k] = (limited[k] + (max_digit - Int(high))) >> places
    }

    for k in 0..row_size { digits[at + k] = Digit(limited[k] & max_digit) }
    at += row_size
  }

  Tally { paid: total(paid), raised: total(raised), capped: total(capped) }
}

inline fn count_in_blocks(digits: [Digit], digit: Digit) -> Int {
  claim if digits.size % block_size == 0 { result == above(digits, digit) }

  var count = 0, at: Size = 0
  while at + block_size <= digits.size {
    invariant at % block_size == 0, at <= digits.size, count == above(digits[..at], digit)

    mask = masks.bitmask_x32(k => digits[at + k] > digit)
    proof ones_stand_for_digits(mask, digits, digit, at, block_size)
    count += mask.count_ones()
    at += block_size
  }

  count
}

simd fn count_above(digits: [Digit], digit: Digit) -> Int {
  claim if digits.size % block_size == 0 { result == above(digits, digit) }

  simd512.enable()
  count_in_blocks(digits, digit)
}

// The highest digit that at least `count` reach, or 0 if there's none.
simd fn cut_for(count: Int, digits: [Digit]) -> Digit {
  claim if digits.size % block_size == 0 and above(digits, 0) >= count { result > 0 }

  simd512.enable()

  var cut: Digit = 0
  for place in reverse 0..places {
    is_reached = count_in_blocks(digits, cut | ((Digit(1) << place) - 1)) >= count
    cut |= Digit(Int(is_reached) << place)
  }

  cut
}

// Pays a coin to each whose digit is above `high`.
simd fn pay_above(edit amounts: [Int], digits: [Digit], high: Digit) {
  require amounts.size <= digits.size
  claim if amounts.size % row_size == 0 {
    every i in 0..amounts.size { amounts[i] == (old amounts)[i] + Int(digits[i] > high) }
  }

  var at: Size = 0
  while at + row_size <= amounts.size {
    invariant at % row_size == 0

    var row = [0; row_size]
    for k in 0..row_size { row[k] = Int(digits[at + k]) }
    for k in 0..row_size {
      row[k] = amounts[at + k] + (if row[k] > high { 1 } else { 0 })
    }

    for k in 0..row_size { amounts[at + k] = row[k] }
    at += row_size
  }
}

// The digits that the selection has to decide. Those above them win, and those below them lose.
data Band { low: Digit, high: Digit }

// The selection gets each one's place in the band, and tells apart any past 255 by their keys.
simd fn contenders_in(band: Band, digits: [Digit]) -> List<Contender> {
  require digits.size <= slice_size
  claim is_tidy(result, digits.size)
  claim if digits.size % block_size == 0 {
    every at, digit in digits { digit_in(result, at) == band.place_of(digit) }
  }

  simd512.enable()
  var contenders = List<Contender>(), start: Size = 0
  while start + block_size <= digits.size {
    invariant start % block_size == 0, start <= digits.size, is_tidy(contenders, start)

    var found = u64(
      masks.bitmask_x32(k => (band.low <= digits[start + k]) & (digits[start + k] <= band.high))
    )
    spec var from = start
    while found != 0 {
      invariant start <= from <= start + block_size, is_tidy(contenders, from)
      invariant every at in 0..from { digit_in(contenders, at) == band.place_of(digits[at]) }
      invariant every k in 0..64 {
        has_bit(found, k)
          == (from - start <= k < block_size and band.place_of(digits[start + k]) >= 0)
      }

      offset = start + masks.first_set_bit(found)
      next = Contender { offset: u16(offset), digit: u8(min(digits[offset] - band.low, 255)) }

      contenders.push(next)
      found = masks.clear_first_set_bit(found)
      spec from = offset + 1
    }

    start += block_size
  }

  contenders
}

// Rounds every word down and pays no leftover coins. The digits fill whole blocks.
fn round_all_down(edit words: [Int], rate: LaneRate) -> (Tally, List<Digit>) {
  spec packed = old words

  claim is_tally_of(result.0, packed, rate.exact), result.1.size == packed.size.round_up(block_size)
  claim every at, word in packed { words[at] == rounded_down(unpacked(word), rate.exact) }
  claim every at, digit in result.1 { digit == digit_for(packed, at, rate.exact) }

  var digits = List.filled(words.size.round_up(block_size), Digit(0))
  var tallies = List.filled(slice_count(words.size), Tally {})
  parallel.each_index(tallies.size, k => {
    invariant every j in 0..k {
      is_tally_of(tallies[j], piece(packed, j, slice_size), rate.exact)
    }

    invariant every at, word in packed {
      if at < k * slice_size {
        is_paid(word, rate.exact, max_digit, words[at])
      } else {
        words[at] == word
      }
    }

    invariant every at, digit in digits {
      digit == if at < k * slice_size { digit_for(packed, at, rate.exact) } else { 0 }
    }

    prove piece(words, k, slice_size) == piece(packed, k, slice_size)
    tallies[k] = round_down(
      edit words.chunk_up_to(k, slice_size),
      edit digits.chunk_up_to(k, slice_size),
      rate,
      max_digit,
    )
  })

  proof tallies_add_up(tallies, packed, rate.exact)
  proof digits_follow_remainders(rate.exact)
  (Tally.sum(tallies), digits)
}

fn draft_by_counting(
  fund: Coins,
  recipients: [Recipient],
  take words: List<Int>,
  rate: LaneRate,
) -> Draft {
  spec packed = old words

  proved require packed.size % row_size == 0, uses_up(rate.exact, fund, members(packed))
  claim any band: Band { is_banded(result, packed, rate.exact, band) }

  (tally, digits) = round_all_down(edit words, rate)
  var groups = List.filled(slice_count(words.size), List<Contender>())
  if tally.paid == fund {
    draft = Draft { amounts: words, tally, groups }
    proof digits_follow_remainders(rate.exact)
    prove is_banded(draft, packed, rate.exact, Band { low: max_digit + 1, high: max_digit })
    return draft
  }

  proof enough_have_a_digit(fund, packed, rate.exact)
  proof digits_count_the_winners(digits, packed, rate.exact, 0)
  cut = cut_for(fund - tally.paid, digits)
  band = Band { low: cut, high: cut }
  parallel.each_index(groups.size, k => {
    invariant are_entered_up_to(k, groups, packed, rate.exact, band)
    invariant every at, word in packed {
      words[at]
        == rounded_down(unpacked(word), rate.exact) + Int(at < k * slice_size and digits[at] > cut)
    }

    groups[k] = contenders_in(band, digits.chunk_up_to(k, slice_size))

    // The selection will need their identifiers, which can be on their way in the meantime.
    for contender in groups[k].first_items(row_size) {
      recipients.prefetch(k * slice_size + contender.offset)
    }

    pay_above(edit words.chunk_up_to(k, slice_size), digits.chunk_up_to(k, slice_size), cut)
  })

  draft = Draft { amounts: words, tally, rounded_up: count_above(digits, cut), groups }
  proof digits_count_the_winners(digits, packed, rate.exact, cut)
  prove is_banded(draft, packed, rate.exact, band)
  draft
}

// The band in which the coins are likely to run out. There are as many leftover coins as the
// remainders add up to, so the sample's remainders say what part of it should win one.
fn guess_band(take sample: List<Int>, rate: LaneRate) -> Band {
  claim result.low > 0

  (_, digits) = round_all_down(edit sample, rate)
  contenders = F64(count_above(digits, 0))
  winners = F64(digits.sum(digit => Int(digit))) / F64(1 << places)
  margin = sample_noise * contenders.sqrt() + 1.0
  Band {
    low: max(cut_for((winners + margin).to_int_clamped() + 1, digits), 1),
    high: cut_for((winners - margin).to_int_clamped(), digits),
  }
}

// Returns none if the coins don't run out in the band.
fn draft_in_band(fund: Coins, take words: List<Int>, rate: LaneRate, band: Band) -> Draft? {
  spec packed = old words

  claim if band.low > 0 and result is some(draft) { is_banded(draft, packed, rate.exact, band) }

  slices = slice_count(words.size)
  var tallies = List.filled(slices, Tally {}), winners = List.filled(slices, 0)
  var groups = List.filled(slices, List<Contender>())
  parallel.each_index(slices, k => {
    invariant are_entered_up_to(k, groups, packed, rate.exact, band)
    invariant every j in 0..k {
      is_tally_of(tallies[j], piece(packed, j, slice_size), rate.exact)
    }

    invariant every j in 0..k {
      winners[j] == winners_in(piece(packed, j, slice_size), rate.exact, band.high)
    }

    invariant every at, word in packed {
      if at < k * slice_size {
        is_paid(word, rate.exact, band.high, words[at])
      } else {
        words[at] == word
      }
    }

    prove piece(words, k, slice_size) == piece(packed, k, slice_size)
    var digits = [Digit(0); slice_size]
    tallies[k] = round_down(edit words.chunk_up_to(k, slice_size), edit digits, rate, band.high)
    prove every at, digit in digits { digit == digit_for(packed, k * slice_size + at, rate.exact) }
    proof digits_count_the_winners(digits, piece(packed, k, slice_size), rate.exact, band.high)
    winners[k] = count_above(digits, band.high)
    groups[k] = contenders_in(band, digits)
  })

  proof tallies_add_up(tallies, packed, rate.exact)
  proof pieces_add_up(
    packed,
    slice_size,
    word => Int(digit_of(unpacked(word), rate.exact) > band.high),
    winners,
    count => count,
  )
  (tally, rounded_up) = (Tally.sum(tallies), winners.sum())
  left = fund - tally.paid - rounded_up
  if tally.paid != fund and not (0 < left <= groups.sum(group => group.size)) { return none }
  Draft { amounts: words, tally, rounded_up, groups }
}

// The same as `rounding.pay`, for the words that `recipients` were packed into.
pub fn pay(
  fund: Coins,
  list: View,
  take words: List<Int>,
  take sample: List<Int>,
  rate: Rate,
  lanes: LaneRate,
) -> Division {
  spec packed = old words
  spec seen = list.seen()

  proved require lanes.exact == rate, stand_in_for(packed, seen, rate)
  proved require are_uncrossed(seen), rule.have_distinct_ids(seen), uses_up(rate, fund, seen)
  claim result.is_of(fund, seen, rate)

  prove uses_up(rate, fund, members(packed)) by { packing.words_are_paid_alike(packed, seen, rate) }

  var draft = if sample.size < min_sample_size {
    draft_by_counting(fund, list.recipients, words, lanes)
  } else {
    // A wrong guess has overwritten the words, so the wide code starts again from the recipients.
    draft_in_band(fund, words, lanes, guess_band(sample, lanes))
      else return rounding.pay(fund, list, rate)
  }

  spec padded = draft
  draft.amounts.truncate(list.size())
  prove every band: Band {
    if is_banded(padded, packed, rate, band) { draft.is_of(seen, rate) }
  } by {
    band_makes_a_draft(padded, draft, packed, seen, rate, band)
  }

  rounding.finish(fund, list, rate, draft)
}
