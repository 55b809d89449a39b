// Divides a fund over one list, by the packed code if its numbers allow, and else by the wide code.
// The two give the same answers.

import ./ascending
import ./limits { Capacity, CrossedLimits, are_uncrossed }
import ./packed_rounding { LaneRate }
import ./packed_search
import ./packing { Roll, are_words_of }
import ./rate { Rate }
import ./rounding { Division }
import ./rule { have_ascending_ids, have_distinct_ids, is_common_rate }
import ./sampling
import ./screen { Partition, Screen }
import ./search
import ./terms { Coins, Recipient }
import ./view { View }

// What the first pass over a list finds, before its fund has to be known.
pub type Survey { pub readonly capacity: Capacity, pub readonly ids_ascend: Bool, roll: Roll? }

pub fn Survey.empty() -> Survey {
  Survey { capacity: Capacity {}, ids_ascend: true, roll: none }
}

pub spec fn Survey.is_of(self, recipients: [Recipient]) -> Bool {
  are_uncrossed(recipients)
    and @capacity.is_of(recipients)
    and (not @ids_ascend or have_ascending_ids(recipients))
    and if @roll is some(roll) {
      are_words_of(roll.words, recipients) and roll.summary.is_of(recipients)
    }
}

pub fn Survey.new(recipients: [Recipient]) -> Survey fails CrossedLimits {
  claim succeeds == are_uncrossed(recipients)
  claim if fails CrossedLimits(found) { limits.is_crossed_in(found.recipient, recipients) }
  claim if succeeds { result.is_of(recipients) }

  roll = packing.pack(recipients) else {
    capacity = limits.capacity_of(recipients)
    return Survey { capacity, ids_ascend: ascending.ids_ascend(recipients), roll: none }
  }

  Survey { capacity: roll.summary.capacity, ids_ascend: roll.summary.ids_ascend, roll }
}

// The rate that `divide` would pay.
pub fn Survey.rate(self, fund: Coins, recipients: [Recipient]) -> Rate {
  require @capacity.least <= fund <= @capacity.most
  proved require @is_of(recipients)
  claim is_common_rate(result, fund, recipients)

  if fund == @capacity.least { return rate.zero }

  // The packed rate is only the true one if it pays nobody past a cap that was cut.
  if @roll is some(roll)
      and packed_search.find_rate(fund, roll, sampling.sample_of(roll.words)) is some(found)
      and LaneRate.of(found, roll.summary.cut_weight) is not none {
    proof packing.words_have_the_same_rate(roll.words, recipients, fund, found)
    return found
  }

  search.find_rate(fund, View(recipients))
}

// Makes this a survey of the list as the screen shows it.
pub fn Survey.leave_out(edit self, recipients: [Recipient], screen: Screen) -> Partition {
  proved require @is_of(recipients)
  claim @is_of(screen.view_of(recipients)), result.is_of(recipients, screen)
  claim @capacity.least == old @capacity.least - result.floors, @capacity.most == result.most

  partition = screen.partition(recipients)
  @capacity = Capacity { least: @capacity.least - partition.floors, most: partition.most }

  // Packed caps are cut too short to compare with so large a payment.
  if screen.smallest_payment > packing.max_coins { @roll = none }
  if edit @roll is some(roll) { roll.leave_out(screen, @capacity) }
  partition
}

pub fn Survey.divide(take self, fund: Coins, list: View) -> Division {
  spec seen = list.seen()

  require @capacity.least <= fund <= @capacity.most
  proved require @is_of(seen), have_distinct_ids(seen)
  claim result.is_fair(fund, seen)

  needs_search = fund > @capacity.least
  if take @roll is some(roll) and divide_packed(fund, list, roll, needs_search) is some(division) {
    return division
  }

  rounding.pay(fund, list, if needs_search { search.find_rate(fund, list) } else { rate.zero })
}

// Returns none if the wide code has to do it after all.
fn divide_packed(fund: Coins, list: View, take roll: Roll, needs_search: Bool) -> Division? {
  spec seen = list.seen()

  proved require are_words_of(roll.words, seen), roll.summary.is_of(seen), have_distinct_ids(seen)
  proved require are_uncrossed(seen), needs_search or is_common_rate(rate.zero, fund, seen)
  claim if result is some(division) { division.is_fair(fund, seen) }

  sample = sampling.sample_of(roll.words)
  common_rate = if needs_search {
    try packed_search.find_rate(fund, roll, sample)
  } else {
    rate.zero
  }

  lanes = try LaneRate.of(common_rate, roll.summary.cut_weight)

  proof if needs_search {
    packing.words_have_the_same_rate(roll.words, seen, fund, common_rate)
  }

  packed_rounding.pay(fund, list, take roll.words, sample, common_rate, lanes)
}
