// What a national rate has to be, in the words that the claims use. None of this is built. As in
// src/rule.stet, shares and dues are in parts of a coin.

import ./district { District }
import ./due { Standing }
import ./rate { Rate }
import ./rule { spent }

// A district of weight 0 gets only the least that it and its members need.
pub spec fn cap_of(district: District) -> Int {
  if district.weight == 0 { district.least() } else { district.cap }
}

pub spec fn held(parts: Int, floor: Int, cap: Int, rate: Rate) -> Int {
  max(min(parts, cap * rate.weight), floor * rate.weight)
}

pub spec fn held_due(district: District, rate: Rate) -> Int {
  opaque

  held(spent(district.members, rate), district.floor, cap_of(district), rate)
}

pub spec fn total_held(districts: [District], rate: Rate) -> Int {
  districts.sum(each => held_due(each, rate))
}

// The lowest rate at which the dues, each held within its district's limits, add up to the fund.
pub spec fn is_national_rate(rate: Rate, fund: Int, districts: [District]) -> Bool {
  total_held(districts, rate) == fund * rate.weight and every lower: Rate {
    if lower.is_below(rate) { total_held(districts, lower) < fund * lower.weight }
  }
}

pub spec fn standing_of(district: District, rate: Rate) -> Standing {
  opaque

  parts = spent(district.members, rate)
  if parts < district.floor * rate.weight { return :raised }
  if parts > cap_of(district) * rate.weight { :capped } else { :free }
}
