// Numbers rolls, and draws oddly shaped lists and funds that are awkward for them.

import apportion { District, Recipient }
import random { Rng }

const top = Int.max_value()

// Ten-digit identifiers in no order. The multiplier has no factor in common with the modulus, so
// none is repeated.
pub fn scattered_id(at: Int) -> Int { 1_000_000_000 + at * 5_562_305_899 % 9_000_000_000 }

pub fn ascending_id(at: Int) -> Int { 1_000_000_000 + 7 * at }

type Pattern = constant | uniform | every_magnitude | two_values | rising | few_outliers | close

// How one of a list's terms varies.
data Column { pattern: Pattern, base: Int, spread: Int }

pub fn any_magnitude(bits: Int, edit rng: Rng) -> Int {
  rng.below(top) >> (63 - rng.below(bits + 1))
}

fn Column.new(bits: Int, edit rng: Rng) -> Column {
  Column {
    pattern: Pattern.all[rng.below(Pattern.all.size)],
    base: if rng.chance(0.25) { top >> (63 - bits) } else { any_magnitude(bits, edit rng) },
    spread: max(any_magnitude(bits, edit rng), 1),
  }
}

fn Column.draw(self, at: Int, count: Int, edit rng: Rng) -> Int {
  match @pattern {
    :constant => @base
    :uniform => rng.below(@spread)
    :every_magnitude => any_magnitude(@spread.bit_width(), edit rng)
    :two_values => if rng.chance(0.5) { @base } else { @spread }
    :rising => Int(i128(@spread) * at / count)
    :few_outliers => if rng.below(count) < 2 { @spread } else { @base }
    :close => max(@base - rng.below(3), 0)
  }
}

// Two in three can be packed. The floors always fit in some fund, and nobody is repeated.
pub fn odd_list(count: Int, edit rng: Rng) -> List<Recipient> {
  is_wide = rng.below(3) == 0
  weights = Column(if is_wide { 63 } else { 24 }, edit rng)
  floors = Column(if is_wide { 63 - count.bit_width() } else { 20 }, edit rng)
  caps = Column(if is_wide or rng.chance(0.25) { 63 } else { 20 }, edit rng)
  ids = Column(63 - count.bit_width(), edit rng)
  List.filled_by(count, at => {
    floor = floors.draw(at, count, edit rng)
    Recipient {
      id: (ids.draw(at, count, edit rng) - ids.base) * count + at,
      weight: weights.draw(at, count, edit rng),
      floor,
      cap: max(floor, caps.draw(at, count, edit rng)),
    }
  })
}

// The least and the most that can be paid, one between, and one that brings someone just to their
// cap, each with its neighbors.
pub fn awkward_funds(recipients: [Recipient], edit rng: Rng) -> List<Int> {
  least = recipients.sum(each => i128(each.floor))
  most = min(recipients.sum(each => i128(each.most())), top)
  someone = recipients[rng.below(recipients.size)]
  at_their_cap = recipients.sum(each => {
    (i128(each.weight) * someone.cap / max(someone.weight, 1)).clamp(each.floor, each.cap)
  })

  var funds = List<Int>()
  for fund in [least, most, least + rng.below(max(Int(most - least), 1)), at_their_cap] {
    for step in -1..=1 { funds.push_unique(Int((fund + step).clamp(least, most))) }
  }

  funds
}

// Cuts a roll into districts, of which one may have nearly everyone. Their limits allow what their
// members got as one list, often only just, so they can share the same fund. But where they can,
// two neighbors have to pass on some coins, which raises or caps them.
pub fn odd_districts(
  roll: [Recipient],
  amounts: [Int],
  count: Size,
  edit rng: Rng,
) -> List<District> {
  spread = if rng.chance(0.5) { roll.size } else { roll.size / 50 }
  var cuts = List.filled_by(count + 1, _ => rng.below(spread + 1)).sorted()
  (cuts[0], cuts[count]) = (0, roll.size)

  var districts = List<District>(), spare = 0
  for id in 0..count {
    (members, paid) = (roll[cuts[id]..cuts[id + 1]], amounts[cuts[id]..cuts[id + 1]].sum())
    var district = District { id, weight: 1, floor: paid, cap: paid, members }
    if id % 4 == 1 {
      moved = Int(min(members.sum(each => i128(each.most())) - paid, spare >> rng.below(20)))
      districts[id - 1].floor -= moved
      districts[id - 1].cap -= moved
      (district.floor, district.cap) = (paid + moved, top)
    }

    if id % 4 == 2 { district.floor = 0 }
    if id % 4 == 3 { district.cap = top }
    spare = paid - members.sum(each => each.floor)
    districts.push(district)
  }

  districts
}

// Some part of the roll meets a limit at or near the common rate. They may be listed together or
// spread out, and their numbers may be too wide to pack. Returns the roll and its fund.
pub fn crowd(one_in: Int, count: Size, edit rng: Rng) -> (List<Recipient>, Int) {
  (is_together, is_at_floor) = (rng.chance(0.5), rng.chance(0.5))
  (scale, spread) = (1 << (30 * rng.below(2)), 1 << (4 * rng.below(3)))
  roll = List.filled_by(count, at => {
    due = rng.between(100_000, 900_000)
    limit = due + rng.below(spread) - spread / 2
    free = Recipient { id: scattered_id(at), weight: due * scale, cap: 1_000_000 }
    if not (if is_together { at < count / one_in } else { at % one_in == 0 }) { return free }
    if is_at_floor { Recipient { ..free, floor: limit } } else { Recipient { ..free, cap: limit } }
  })

  fund = roll.sum(each => (each.weight / scale).clamp(each.floor, each.cap))
  (roll, fund + if is_at_floor { 1 } else { -1 })
}
