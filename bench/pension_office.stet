// Times a pension office's load: ten funds, each divided over its whole roll as one list, among
// districts and among towns. It logs the times, and prints checksums so that runs can be compared.

import apportion { District, Division, Recipient }
import random { Rng }
import ../tests/support/audit
import ../tests/support/shapes

const fund_count = 10
const district_count = 400

type Weighting = months | earnings
type Layout = one_list | districts | towns

data Run { time: Duration, checksum: u64 }

fn pensioner(weighting: Weighting, number: Int, edit rng: Rng) -> Recipient {
  Recipient {
    id: shapes.scattered_id(number),
    weight: if weighting is :months { rng.between(60, 540) } else { rng.between(30_000, 330_000) },
    floor: if rng.below(5) == 0 { 8000 } else { 2500 },
    cap: if rng.below(3) == 0 { rng.between(8000, 20_000) } else { 20_000 },
  }
}

// From 8,000 to 16,000 coins a head.
fn fund(number: Int, count: Size) -> Int { 8000 * count + 8000 * count * number / (fund_count - 1) }

// The kth district is a kth of the size of the first, so 50 million make 19,000 to 7.6 million.
fn district_sizes(count: Size) -> List<Int> {
  parts = List.filled_by(district_count, k => 1_000_000_000 / (k + 1))
  var sizes = parts.map(part => count * part / parts.sum())
  sizes[0] += count - sizes.sum()
  sizes
}

fn town_sizes(count: Size, edit rng: Rng) -> List<Int> {
  var sizes = List<Int>(), left: Int = count
  while left > 0 {
    size = min(rng.between(20, 2000), left)
    sizes.push(size)
    left -= size
  }

  sizes
}

fn cut_up(roll: [Recipient], sizes: [Int]) -> List<District> {
  var districts = List<District>(), start = 0
  for id, size in sizes {
    members = roll[start..start + size]
    districts.push(District { id, weight: members.sum(member => member.weight), members })
    start += size
  }

  districts
}

fn add_to_checksum(start: u64, division: Division) -> u64 {
  why = division.explanation
  summary = [why.rate.coins, why.raised, why.capped, why.leftover, why.cutoff?.position else 0]
  audit.checksum(audit.checksum(start, summary), division.amounts)
}

fn time_one_list(roll: [Recipient]) -> Run {
  var time = 0s, sum: u64 = 0
  for number in 0..fund_count {
    start = Clock.monotonic()
    division = apportion.divide(fund(number, roll.size), roll)
    time += Clock.monotonic() - start

    sum = add_to_checksum(sum, division)
    if number == 0 { audit.check(fund(number, roll.size), roll, division) }
  }

  Run { time, checksum: sum }
}

fn time_districts(roll: [Recipient], sizes: [Int]) -> Run {
  districts = cut_up(roll, sizes)
  var time = 0s, sum: u64 = 0
  for number in 0..fund_count {
    start = Clock.monotonic()
    distribution = apportion.divide_among_districts(fund(number, roll.size), districts)
    time += Clock.monotonic() - start

    for division in distribution.members { sum = add_to_checksum(sum, division) }
    if number == 0 {
      audit.check_districts(fund(number, roll.size), districts, distribution)
    }
  }

  Run { time, checksum: sum }
}

fn main() -> u8 {
  count = Env.args().first()?.to_int() else 0
  if count < 10_000 {
    Log.line("usage: pension_office COUNT [ascending], with a COUNT of at least 10000")
    return 2
  }

  for weighting in Weighting.all {
    var rng = random.new(1)
    var roll = List.filled_by(count, number => pensioner(weighting, number, edit rng))
    if Env.args() is [_, "ascending"] {
      for number, edit each in roll { each.id = shapes.ascending_id(number) }
    }

    for layout in Layout.all {
      run = match layout {
        :one_list => time_one_list(roll)
        :districts => time_districts(roll, district_sizes(count))
        :towns => time_districts(roll, town_sizes(count, edit rng))
      }

      Log.line("{weighting}, {layout}: {run.time.ms()} ms for {fund_count} funds")
      Console.print("{weighting}, {layout}: {run.checksum.hex(16)}")
    }
  }

  0
}
