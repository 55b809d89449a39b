// Divides funds over rolls of a given size, as one list and in districts, and at a national rate
// too if it's asked to. It audits each answer, and fails if the program's peak memory has passed
// the limit. It logs the times and the peaks.

import apportion { District, Recipient }
import random { Rng }
import unix
import ./audit
import ./shapes

// These make 3 GB for 50 million. The allocator keeps some freed memory, whatever the roll's size.
const max_bytes_each = 58
const spare_bytes = 100_000_000

const district_count = 400

data TooMuchMemory { megabytes: Int }

pub fn check_peak(name: Str, start: MonotonicTime, count: Size) {
  time = Clock.monotonic() - start
  :ok(_, _, peak) = Process.resource_usage() else panic("the peak memory isn't known")
  Log.line("{name}: {time.ms()} ms, and the peak so far is {peak / 1_000_000} MB")
  if peak >= max_bytes_each * count + spare_bytes {
    fail TooMuchMemory { megabytes: peak / 1_000_000 }
  }
}

fn pay_list(name: Str, fund: Int, roll: [Recipient]) -> List<Int> {
  start = Clock.monotonic()
  division = apportion.divide(fund, roll)
  check_peak("{name}, fund {fund}", start, roll.size)
  audit.check(fund, roll, division)
  division.amounts
}

fn pay_districts(name: Str, fund: Int, roll: [Recipient]) {
  var districts = List<District>()
  for members in roll.chunks(roll.size.ceil_div(district_count)) {
    districts.push(District { id: districts.size, weight: members.size, members })
  }

  start = Clock.monotonic()
  distribution = apportion.divide_among_districts(fund, districts)
  check_peak("{name}, fund {fund}, in districts", start, roll.size)
  audit.check_districts(fund, districts, distribution)
}

fn pay_national_rate(name: Str, fund: Int, districts: [District]) {
  start = Clock.monotonic()
  paid = apportion.divide_at_national_rate(fund, districts)
  check_peak(
    "{name}, fund {fund}, at a national rate",
    start,
    districts.sum(each => each.members.size),
  )
  audit.check_national(fund, districts, paid)
}

fn pay_every_way(name: Str, funds: [Int], roll: [Recipient]) {
  for fund in funds {
    var rng = random.new(fund)
    districts = shapes.odd_districts(roll, pay_list(name, fund, roll), district_count, edit rng)
    pay_districts(name, fund, roll)
    if Env.args() is [_, _, "national"] { pay_national_rate(name, fund, districts) }
  }
}

fn scattered_id(at: Int) -> Int { 1_000_000_000 + at * 5_562_305_899 % 9_000_000_000 }

// Everyone reaches their cap at a rate of 1.
fn pay_arrears(count: Size) {
  roll = List.filled_by(count, at => {
    owed = 1000 + at * 7919 % 19_001
    Recipient { id: scattered_id(at), weight: owed, cap: owed }
  })

  total = roll.sum(each => each.cap)
  pay_every_way("arrears", [total * 99 / 100, total * 999 / 1000, total], roll)
}

fn pay_a_coin_from_the_limits(count: Size) {
  roll = List.filled_by(count, at => {
    Recipient { id: 1_000_000_000 + 7 * at, weight: 1, floor: 2500, cap: 20_000 }
  })

  for (usual, odd_one, extra) in [(2500, 0, 1), (20_000, count - 1, -1)] {
    fund = usual * count + extra
    for at, amount in pay_list("identical", fund, roll) {
      if amount != usual + extra * Int(at == odd_one) { fail audit.Fault.wrong_share }
    }

    pay_districts("identical", fund, roll)
  }
}

// Some part of the roll meets a limit at or near the common rate. They may be listed together or
// spread out, and their numbers may be too wide to pack. Returns the roll and its fund.
pub fn crowd(one_in: Int, count: Size, edit rng: Rng) -> (List<Recipient>, Int) {
  (is_together, is_at_floor) = (rng.chance(0.5), rng.chance(0.5))
  (scale, spread) = (1 << (30 * rng.below(2)), 1 << (4 * rng.below(3)))
  roll = List.filled_by(count, at => {
    due = rng.between(100_000, 900_000)
    limit = due + rng.below(spread) - spread / 2
    free = Recipient { id: scattered_id(at), weight: due * scale, cap: 1_000_000 }
    if not (if is_together { at < count / one_in } else { at % one_in == 0 }) { return free }
    if is_at_floor { Recipient { ..free, floor: limit } } else { Recipient { ..free, cap: limit } }
  })

  fund = roll.sum(each => (each.weight / scale).clamp(each.floor, each.cap))
  (roll, fund + if is_at_floor { 1 } else { -1 })
}

fn pay_a_crowd(count: Size, edit rng: Rng) {
  one_in = rng.between(1, rng.between(1, 24))
  (roll, fund) = crowd(one_in, count, edit rng)
  pay_every_way("crowd of 1 in {one_in}", [fund], roll)
}

fn main() -> u8 {
  count = Env.args().first()?.to_int() else 0
  draws = Env.args().get(1)?.to_int() else -1
  if count < 1_000_000 or draws < 0 {
    Log.line("usage: memory COUNT DRAWS [national], with a COUNT of at least 1000000")
    return 2
  }

  for seed in 0..draws {
    var rng = random.new(seed)
    pay_a_crowd(count, edit rng)
    roll = shapes.odd_list(count, edit rng)
    pay_every_way("odd list {seed}", shapes.awkward_funds(roll, edit rng), roll)
  }

  pay_arrears(count)
  pay_a_coin_from_the_limits(count)
  0
}
