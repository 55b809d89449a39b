// The exact arithmetic of paying at a rate.

import ./terms { Coins, Weight }

// So many coins for so much weight. The weight is wide because it starts as a total.
pub data Rate { coins: Coins, weight: i128 where it > 0 }

pub const zero = Rate { coins: 0, weight: 1 }

Rate is Shown {
  fn text(self) -> Text {
    if @weight == 1 { "{@coins}" } else { "{@coins}/{@weight}" }
  }
}

pub spec fn Rate.is_below(self, other: Rate) -> Bool {
  @coins * other.weight < other.coins * @weight
}

// -1, 0 or 1, as this rate is below, equal to or above the other.
pub fn Rate.compare(self, other: Rate) -> Int {
  compare_products(@coins, other.weight, other.coins, @weight)
}

// The sign of a * b - c * d. The products can take 190 bits, so each is made in two halves.
pub fn compare_products(a: Coins, b: i128, c: Coins, d: i128) -> Int {
  claim (result < 0) == (a * b < c * d), (result > 0) == (a * b > c * d)

  low = i128(u64.wrap(b)) * a - i128(u64.wrap(d)) * c
  high = (b >> 64) * a - (d >> 64) * c + (low >> 64)
  if high != 0 { Int(high.sign()) } else { Int(u64.wrap(low) != 0) }
}

pub fn Rate.in_lowest_terms(self) -> Rate {
  claim result.coins * @weight == @coins * result.weight

  if @coins == 0 { return zero }

  common = @coins.gcd(Int(@weight % @coins))
  prove @coins == @coins / common * common
  Rate { coins: @coins / common, weight: @weight / common }
}

// Whole coins, and the part of one more that's `remainder` over the rate's weight.
pub data Share { whole: i128, remainder: i128 }

// A rate that's been divided out once, to 64 binary places, so that no recipient needs a division.
pub type Multiplier {
  divisor: i128,
  whole: Coins,
  rest: Coins,
  fraction: u64,
  pub readonly exact: ProofOnly<Rate>,
}
  claim @divisor == @exact.weight, @whole * @divisor + @rest == @exact.coins
  claim @fraction * @divisor <= @rest * (1 << 64) < (@fraction + 1) * @divisor

pub spec fn Share.is_of(self, weight: Weight, rate: Rate) -> Bool {
  opaque

  @whole * rate.weight + @remainder == weight * rate.coins and 0 <= @remainder < rate.weight
}

pub fn Multiplier.new(rate: Rate) -> Multiplier {
  claim result.exact == rate

  rest = Int(rate.coins % rate.weight)
  Multiplier {
    divisor: rate.weight,
    whole: Int(rate.coins / rate.weight),
    rest,
    fraction: u64((i128(rest) << 64) / rate.weight),
    exact: proof_only(rate),
  }
}

// The rate times a weight, exactly.
pub inline fn Multiplier.times(self, weight: Weight) -> Share {
  claim 0 <= result.remainder < @divisor
  claim result.is_of(weight, @exact)

  // The fraction is short by less than 2^-64 and a weight is under 2^63, so this is right or one
  // low.
  estimate = Int(@fraction.mul_high(u64(weight)))
  prove estimate * (1 << 64) <= @fraction * weight < (estimate + 1) * (1 << 64)
  prove estimate * (1 << 64) * @divisor <= @fraction * weight * @divisor

  whole = i128(@whole) * weight + estimate
  remainder = i128(@rest) * weight - @divisor * estimate
  if remainder < @divisor { return Share { whole, remainder } }

  Share { whole: whole + 1, remainder: remainder - @divisor }
}

pub proof fn multiplying_is_exact(rate: Rate, weight: Weight) {
  spec share = Multiplier.new(rate).times(weight)

  claim share.whole * rate.weight + share.remainder == rate.coins * weight
  claim 0 <= share.remainder < rate.weight
}

// If a/b <= c/d <= e/f then a/b <= e/f, and strictly so if either step is.
pub proof fn fractions_chain(a: Int, b: Int, c: Int, d: Int, e: Int, f: Int) {
  require b >= 0, d > 0, f >= 0
  claim if a * d <= c * b and c * f <= e * d {
    a * f <= e * b and if (a * d < c * b and f > 0) or (c * f < e * d and b > 0) { a * f < e * b }
  }
}
