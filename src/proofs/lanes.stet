part of packed_rounding

// The estimate puts `nearest` at most half a step above the exact share. It can be further below,
// but by less than a step unless the share is over every packed cap.
proof fn nearest_is_near(lanes: LaneRate, weight: SmallWeight, nearest: Int) {
  spec unit = 1 << lanes.shift
  spec steps = lanes.exact.coins * steps_per_coin
  spec error = weight * steps - nearest * lanes.divisor

  require nearest == (weight * lanes.estimate + (1 << (lanes.shift - 1))) / unit

  claim Int.min_value() <= error <= Int.max_value()
  claim -lanes.divisor < error, error < lanes.divisor or nearest >= 1 << 30

  half = 1 << (lanes.shift - 1)
  error_bounds(weight, steps, lanes.divisor, lanes.estimate, half, nearest)
}

proof fn error_bounds(
  weight: Int,
  steps: Int,
  divisor: Int,
  estimate: Int,
  half: Int,
  nearest: Int,
) {
  spec error = weight * steps - nearest * divisor

  require 0 <= weight <= 1 << 24, 0 <= steps <= 1 << 69, 0 < divisor <= max_divisor, half > 0
  require estimate * divisor <= steps * 2 * half < (estimate + 1) * divisor
  require estimate >= 1 << 31 or half == 1 << 31
  require nearest * 2 * half <= weight * estimate + half < (nearest + 1) * 2 * half

  claim -divisor < error < 1 << 63, error < divisor or nearest >= 1 << 30

  // Rounding loses at most half a step, and the estimate's last bit loses `weight` / 2 / `half`.
  prove nearest * 2 * half * divisor <= (weight * estimate + half) * divisor,
    -half * divisor <= 2 * half * error < (half + weight) * divisor,
    -divisor <= 2 * error

  // If those could make a whole step, the estimate has all 32 bits, so the share is huge.
  if weight > half { prove weight * estimate >= half * (1 << 31) }
}

proof fn odd_rounding_from_error(top: Int, bottom: Int, nearest: Int) {
  spec error = top * steps_per_coin - nearest * bottom

  require top >= 0, bottom > 0, -bottom < error

  claim if error < bottom { to_odd(top, bottom) == 2 * nearest + max(min(error, 1), -1) }
  claim to_odd(top, bottom) >= 2 * nearest - 1
}

// Rounding to odd keeps the whole coins, and its digit is 0 just if there's no remainder.
proof fn odd_rounding_splits(top: Int, bottom: Int) {
  spec digit = to_odd(top % bottom, bottom)

  require top >= 0, bottom > 0

  claim to_odd(top, bottom) == top / bottom * (1 << places) + digit
  claim 0 <= digit <= max_digit, (digit == 0) == (top % bottom == 0)
}

proof fn odd_rounding_compares(top: Int, bottom: Int, coins: Int) {
  require top >= 0, bottom > 0, coins >= 0
  claim (to_odd(top, bottom) < coins << places) == (top < coins * bottom)
  claim (to_odd(top, bottom) > coins << places) == (top > coins * bottom)
  claim to_odd(coins * bottom, bottom) == coins << places
}

// Limiting a lane's share gives what limiting the exact one does.
proof fn lane_is_limited(recipient: Recipient, rate: Rate, share: Int) {
  spec limited = max(min(share, recipient.cap << places), recipient.floor << places)

  require recipient.floor <= max_coins, recipient.cap <= max_coins
  require min(share, over_every_cap)
    == min(to_odd(recipient.weight * rate.coins, rate.weight), over_every_cap)

  claim limited == (rounded_down(recipient, rate) << places) + digit_of(recipient, rate)
  claim 0 <= digit_of(recipient, rate) <= max_digit
  claim (share < recipient.floor << places) == is_under_floor(recipient, rate)
  claim (share > recipient.cap << places) == is_over_cap(recipient, rate)

  odd_rounding_compares(recipient.weight * rate.coins, rate.weight, recipient.floor)
  odd_rounding_splits(limited_share(recipient, rate), rate.weight)
}

spec fn is_limited(word: Int, rate: Rate, limited: Int) -> Bool {
  digit = digit_of(unpacked(word), rate)
  0 <= digit <= max_digit and limited == (rounded_down(unpacked(word), rate) << places) + digit
}

spec fn are_tallies_of(words: [Int], rate: Rate, paid: Int, raised: Int, capped: Int) -> Bool {
  paid == words.sum(word => rounded_down(unpacked(word), rate))
    and raised == words.sum(word => Int(is_under_floor(unpacked(word), rate)))
    and capped == words.sum(word => Int(is_over_cap(unpacked(word), rate)))
}
