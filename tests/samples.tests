// Requests for the tests to try.

import random { Rng }
import ../src/district { District }
import ../src/terms { Coins, Recipient }

pub fn with_ids(ids: [Int], weight: Int = 1) -> List<Recipient> {
  ids.map(id => Recipient { id, weight })
}

// Their identifiers are 1, 2, 3 and so on.
pub fn with_weights(weights: [Int]) -> List<Recipient> {
  List.filled_by(weights.size, at => Recipient { id: at + 1, weight: weights[at] })
}

pub type Kind =
  | tiny  // Thresholds and remainders often tie, and some weights are 0.
  | varied
  | identical
  | huge        // Totals pass 64 bits.
  | skewed      // Numbers of every magnitude, so a few recipients outweigh all the others.
  | months      // A pension roll, where weights and thresholds often tie.
  | packable    // Every magnitude that can be packed, and some caps that can't.
  | borderline  // Just within what can be packed, and now and then just outside.

pub fn recipients(kind: Kind, count: Size, edit rng: Rng) -> List<Recipient> {
  List.filled_by(count, _ => recipient(kind, count, edit rng))
}

// The floors of `count` of these always fit in some fund.
fn recipient(kind: Kind, count: Size, edit rng: Rng) -> Recipient {
  top = Int.max_value()
  (weight, floor, room) = match kind {
    :tiny => (rng.below(4), rng.below(4), rng.below(5))
    :varied => (rng.below(100_000), rng.below(5000), rng.below(20_000))
    :identical => (7, 2, 1000)
    :huge => (top - rng.below(top / 2), rng.below(top / count / 2), rng.below(top / count / 2))
    :skewed => (
      any_magnitude(top, edit rng),
      any_magnitude(top / count / 2, edit rng),
      any_magnitude(top / 2, edit rng),
    )
    :months => (
      rng.between(60, 540),
      if rng.below(5) == 0 { 8000 } else { 2500 },
      if rng.below(3) == 0 { rng.below(12_000) } else { 17_500 },
    )
    :packable => (
      rng.below(1 << rng.below(25)),
      rng.below(1 << rng.below(20)),
      if rng.below(count) == 0 { 1 << 30 } else { rng.below(1 << rng.below(20)) },
    )
    :borderline => (
      (1 << 24) - 1 - rng.below(4) + Int(rng.below(count) == 0),
      (1 << 20) - 8 + rng.below(5),
      rng.below(4) + 8 * Int(rng.below(count) == 0),
    )
  }

  Recipient { id: Int.wrap(rng.next()), weight, floor, cap: floor + room }
}

fn any_magnitude(limit: Int, edit rng: Rng) -> Int { rng.below(limit) >> rng.below(63) }

// A fund that the recipients can share, which is often near one end of what they can.
pub fn possible_fund(recipients: [Recipient], edit rng: Rng) -> Coins {
  least = recipients.sum(recipient => recipient.floor)
  most = recipients.sum(each => i128(if each.weight > 0 { each.cap } else { each.floor }))
  room = Int(min(most, Int.max_value())) - least
  if room == 0 { return least }

  least + match rng.below(4) {
    0 => any_magnitude(room, edit rng)
    1 => room - any_magnitude(room, edit rng)
    else => rng.below(room)
  }
}

// Most of these have no floor, so a smallest payment leaves out some with one and some without.
pub fn with_few_floors(kind: Kind, count: Size, edit rng: Rng) -> List<Recipient> {
  var drawn = recipients(kind, count, edit rng)
  for edit each in drawn {
    if rng.chance(0.75) { each.floor = 0 }
  }

  drawn
}

// Cuts a roll into districts that can each be satisfied. Some are empty, and some have no weight.
pub fn districts(roll: [Recipient], count: Size, edit rng: Rng) -> List<District> {
  var cuts = List.filled_by(count + 1, _ => rng.below(roll.size + 1)).sorted()
  (cuts[0], cuts[count]) = (0, roll.size)

  var drawn = List<District>()
  for id in 0..count {
    members = roll[cuts[id]..cuts[id + 1]]
    (one, other) = (possible_fund(members, edit rng), possible_fund(members, edit rng))
    drawn.push(District {
      id,
      weight: rng.below(8),
      floor: if rng.chance(0.5) { min(min(one, other), Int.max_value() / count / 2) } else { 0 },
      cap: if rng.chance(0.5) { max(one, other) } else { Int.max_value() },
      members,
    })
  }

  drawn
}

// Up to one district for each four people, with caps in this range. Many can't be satisfied, and
// their identifiers are distinct but in no order.
pub fn tiny_districts(
  people: [Recipient],
  min_cap: Coins,
  max_cap: Coins,
  edit rng: Rng,
) -> List<District> {
  count = people.size / 4
  List.filled_by(rng.below(count + 1), at => District {
    id: count * rng.below(3) + at,
    weight: rng.below(4),
    floor: rng.below(2) * rng.below(8),
    cap: min_cap + rng.below(max_cap - min_cap + 1),
    members: people.chunk(at, 4)[..rng.below(5)],
  })
}

pub fn possible_district_fund(request: [District], edit rng: Rng) -> Coins {
  terms = request.map(each => Recipient {
    id: each.id,
    weight: each.weight,
    floor: max(each.floor, each.members.sum(member => member.floor)),
    cap: Int(min(each.members.sum(member => i128(member.most())), each.cap)),
  })

  possible_fund(terms, edit rng)
}
