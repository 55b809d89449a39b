// Divides a fund over one list, by the packed code if its numbers allow, and else by the wide code.
// The two give the same answers.

import ./limits { Capacity, CrossedLimits }
import ./packed_rounding { LaneRate }
import ./packed_search
import ./packing { Roll }
import ./rate
import ./rounding { Division }
import ./search
import ./terms { Coins, Recipient }

// What the first pass over a list finds, before its fund has to be known.
pub type Survey { pub readonly capacity: Capacity, roll: Roll? }

pub fn Survey.empty() -> Survey { Survey { capacity: Capacity {}, roll: none } }

pub fn Survey.new(recipients: [Recipient]) -> Survey fails CrossedLimits {
  roll = packing.pack(recipients)
    else return Survey { capacity: limits.capacity_of(recipients), roll: none }

  Survey { capacity: roll.summary.capacity, roll }
}

// The recipients are those that were surveyed.
pub fn Survey.divide(take self, fund: Coins, recipients: [Recipient]) -> Division {
  require @capacity.least <= fund <= @capacity.most

  needs_search = fund > @capacity.least
  if take @roll is some(roll)
      and (if needs_search { packed_search.find_rate(fund, roll) } else { rate.zero })
        is some(found)
      and LaneRate.of(found, roll.summary.cut_weight) is some(lanes) {
    return packed_rounding.pay(fund, recipients, take roll.words, found, lanes)
  }

  found = if needs_search { search.find_rate(fund, recipients) } else { rate.zero }
  rounding.pay(fund, recipients, found)
}
