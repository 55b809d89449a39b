// Times a national rate on made-up rolls of a given size, and audits each answer. It logs the
// times, beside those of the district call, and prints checksums so that runs can be compared.

import apportion { District, Recipient, Standing }
import random { Rng }
import ../tests/support/audit
import ../tests/support/shapes

type Shape =
  | pensions
  | identical  // Identifiers decide every leftover coin, and only districts meet a limit.
  | huge       // A district's total weight is far past 64 bits.

fn Shape.recipient(self, id: Int, edit rng: Rng) -> Recipient {
  floor = if rng.below(5) == 0 { 8000 } else { 2500 }
  cap = if rng.below(3) == 0 { rng.between(12_000, 20_000) } else { 20_000 }
  match self {
    :pensions => Recipient { id, weight: rng.between(60, 540), floor, cap }
    :identical => Recipient { id, weight: 40 }
    :huge => Recipient { id, weight: 1 + rng.below(Int.max_value()), floor, cap }
  }
}

// About a third of these end up raised, and a third capped.
fn cut_up(roll: [Recipient], district_size: Size, edit rng: Rng) -> List<District> {
  var districts = List<District>()
  for members in roll.chunks(district_size) {
    floor = rng.between(8000 * members.size, 11_000 * members.size)
    cap = floor + 1000 * members.size
    districts.push(District { id: districts.size, weight: members.size, floor, cap, members })
  }

  districts
}

fn time_both_calls(name: Str, fund: Int, districts: [District]) {
  start = Clock.monotonic()
  _ = apportion.divide_among_districts(fund, districts)
  middle = Clock.monotonic()
  paid = apportion.divide_at_national_rate(fund, districts)
  Log.line("{name}: {(Clock.monotonic() - middle).ms()} ms, against {(middle - start).ms()}")

  audit.check_national(fund, districts, paid)
  var sum: u64 = 0
  for division in paid.members { sum = audit.checksum(sum, division.amounts) }
  counts = Standing.all.map(kind => "{paid.districts.count(each => each.standing == kind)} {kind}")
  Console.print("{name}: {sum.hex(16)}, at a rate of {paid.rate}, with {counts.join(", ")}")
}

fn main() -> u8 {
  count = Env.args().first()?.to_int() else 0
  if count < 1000 {
    Log.line("usage: national_rate COUNT [ascending], with a COUNT of at least 1000")
    return 2
  }

  is_ascending = Env.args() is [_, "ascending"]
  for shape in Shape.all {
    var rng = random.new(1)
    roll = List.filled_by(count, at => {
      id = if is_ascending { shapes.ascending_id(at) } else { shapes.scattered_id(at) }
      shape.recipient(id, edit rng)
    })

    for district_size in [count / 20, count / 400, 1000, 100, 10] {
      districts = cut_up(roll, district_size, edit rng)
      time_both_calls(
        "{shape}, districts of {district_size}",
        10_000 * count + count / 3,
        districts,
      )
    }
  }

  0
}
