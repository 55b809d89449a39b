// Divides a fund over one list, by the packed code if its numbers allow, and else by the wide code.
// The two give the same answers.

import ./limits { Capacity, CrossedLimits, are_uncrossed }
import ./packed_rounding { LaneRate }
import ./packed_search
import ./packing { Roll, are_words_of }
import ./rate
import ./rounding { Division }
import ./sampling
import ./search
import ./terms { Coins, Recipient }

// What the first pass over a list finds, before its fund has to be known.
pub type Survey { pub readonly capacity: Capacity, roll: Roll? }
  claim if @roll is some(roll) {
    roll.words.size % packing.row_size == 0 and packing.are_sound(roll.words)
  }

pub fn Survey.empty() -> Survey { Survey { capacity: Capacity {}, roll: none } }

pub spec fn Survey.is_of(self, recipients: [Recipient]) -> Bool {
  are_uncrossed(recipients)
    and @capacity.is_of(recipients)
    and if @roll is some(roll) {
      are_words_of(roll.words, recipients) and roll.summary.is_of(recipients)
    }
}

pub fn Survey.new(recipients: [Recipient]) -> Survey fails CrossedLimits {
  claim succeeds == are_uncrossed(recipients)
  claim if succeeds { result.is_of(recipients) }

  roll = packing.pack(recipients)
    else return Survey { capacity: limits.capacity_of(recipients), roll: none }

  Survey { capacity: roll.summary.capacity, roll }
}

// The recipients are those that were surveyed.
pub fn Survey.divide(take self, fund: Coins, recipients: [Recipient]) -> Division {
  require @capacity.least <= fund <= @capacity.most

  needs_search = fund > @capacity.least
  if take @roll is some(roll)
      and divide_packed(fund, recipients, roll, needs_search) is some(division) {
    return division
  }

  rounding.pay(
    fund,
    recipients,
    if needs_search { search.find_rate(fund, recipients) } else { rate.zero },
  )
}

// Returns none if the wide code has to do it after all.
fn divide_packed(
  fund: Coins,
  recipients: [Recipient],
  take roll: Roll,
  needs_search: Bool,
) -> Division? {
  proved require roll.words.size % packing.row_size == 0, packing.are_sound(roll.words)

  sample = sampling.sample_of(roll.words)
  common_rate = if needs_search {
    try packed_search.find_rate(fund, roll, sample)
  } else {
    rate.zero
  }

  lanes = try LaneRate.of(common_rate, roll.summary.cut_weight)
  packed_rounding.pay(fund, recipients, take roll.words, sample, common_rate, lanes)
}
