// Divides funds over rolls of a given size, as one list and in districts, and at a national rate
// too if it's asked to. It audits each answer, and fails if the program's peak memory has passed
// the limit. It logs the times and the peaks.

import apportion { District, Recipient }
import random { Rng }
import ../support/audit
import ../support/peak
import ../support/shapes

const district_count = 400

fn pay_list(name: Str, fund: Int, roll: [Recipient]) -> List<Int> {
  start = Clock.monotonic()
  division = apportion.divide(fund, roll)
  peak.check("{name}, fund {fund}", start, roll.size)
  audit.check(fund, roll, division)
  division.amounts
}

fn pay_districts(name: Str, fund: Int, roll: [Recipient]) {
  var districts = List<District>()
  for members in roll.chunks(roll.size.ceil_div(district_count)) {
    districts.push(District { id: districts.size, weight: members.size, members })
  }

  start = Clock.monotonic()
  distribution = apportion.divide_among_districts(fund, districts)
  peak.check("{name}, fund {fund}, in districts", start, roll.size)
  audit.check_districts(fund, districts, distribution)
}

fn pay_national_rate(name: Str, fund: Int, districts: [District]) {
  start = Clock.monotonic()
  paid = apportion.divide_at_national_rate(fund, districts)
  peak.check(
    "{name}, fund {fund}, at a national rate",
    start,
    districts.sum(each => each.members.size),
  )
  audit.check_national(fund, districts, paid)
}

fn pay_every_way(name: Str, funds: [Int], roll: [Recipient]) {
  for fund in funds {
    var rng = random.new(fund)
    districts = shapes.odd_districts(roll, pay_list(name, fund, roll), district_count, edit rng)
    pay_districts(name, fund, roll)
    if Env.args() is [_, _, "national"] { pay_national_rate(name, fund, districts) }
  }
}

// Everyone reaches their cap at a rate of 1.
fn pay_arrears(count: Size) {
  roll = List.filled_by(count, at => {
    owed = 1000 + at * 7919 % 19_001
    Recipient { id: shapes.scattered_id(at), weight: owed, cap: owed }
  })

  total = roll.sum(each => each.cap)
  pay_every_way("arrears", [total * 99 / 100, total * 999 / 1000, total], roll)
}

fn pay_a_coin_from_the_limits(count: Size) {
  roll = List.filled_by(count, at => {
    Recipient { id: shapes.ascending_id(at), weight: 1, floor: 2500, cap: 20_000 }
  })

  for (usual, odd_one, extra) in [(2500, 0, 1), (20_000, count - 1, -1)] {
    fund = usual * count + extra
    for at, amount in pay_list("identical", fund, roll) {
      if amount != usual + extra * Int(at == odd_one) { fail audit.Fault.wrong_share }
    }

    pay_districts("identical", fund, roll)
  }
}

fn pay_a_crowd(count: Size, edit rng: Rng) {
  one_in = rng.between(1, rng.between(1, 24))
  (roll, fund) = shapes.crowd(one_in, count, edit rng)
  pay_every_way("crowd of 1 in {one_in}", [fund], roll)
}

fn main() -> u8 {
  count = Env.args().first()?.to_int() else 0
  draws = Env.args().get(1)?.to_int() else -1
  if count < 1_000_000 or draws < 0 {
    Log.line("usage: memory COUNT DRAWS [national], with a COUNT of at least 1000000")
    return 2
  }

  for seed in 0..draws {
    var rng = random.new(seed)
    pay_a_crowd(count, edit rng)
    roll = shapes.odd_list(count, edit rng)
    pay_every_way("odd list {seed}", shapes.awkward_funds(roll, edit rng), roll)
  }

  pay_arrears(count)
  pay_a_coin_from_the_limits(count)
  0
}
