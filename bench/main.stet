// Times the package on made-up lists of a given size, and audits each answer. It logs the times,
// and prints a checksum of each list of amounts, so that runs can be compared.

import apportion { District, Recipient }
import random { Rng }
import ../tests/support/audit { checksum }

type Shape =
  | varied     // Floors and caps both bind, in no pattern.
  | identical  // Identifiers decide every leftover coin.
  | skewed     // A few recipients outweigh all the others, so a sample says little.
  | huge       // The weights' total is far past 64 bits.

fn Shape.recipient(self, edit rng: Rng) -> Recipient {
  id = rng.below(Int.max_value())
  floor = rng.below(10_000)
  cap = floor + 1000 + rng.below(20_000)
  match self {
    :varied => Recipient { id, weight: 1 + rng.below(1_000_000), floor, cap }
    :identical => Recipient { id, weight: 40, floor: 5000, cap: 20_000 }
    :skewed => Recipient { id, weight: Int.max_value() / (1 + rng.below(1 << 31)).pow(2), floor }
    :huge => Recipient { id, weight: 1 + rng.below(Int.max_value()), floor, cap }
  }
}

fn fund_for(count: Size) -> Int { 10_000 * count + count / 3 }

fn time_one_list(shape: Shape, recipients: [Recipient]) {
  fund = fund_for(recipients.size)
  start = Clock.monotonic()
  division = apportion.divide(fund, recipients)
  Log.line("{shape}: {(Clock.monotonic() - start).ms()} ms")

  audit.check(fund, recipients, division)
  Console.print("{shape}: {checksum(0, division.amounts).hex(16)}. {division.explanation}")
}

fn time_districts(recipients: [Recipient], district_size: Size) {
  var districts = List<District>()
  for members in recipients.chunks(district_size) {
    districts.push(District {
      id: districts.size,
      weight: members.sum(member => member.weight),
      members,
    })
  }

  fund = fund_for(recipients.size)
  start = Clock.monotonic()
  distribution = apportion.divide_among_districts(fund, districts)
  Log.line("districts of {district_size}: {(Clock.monotonic() - start).ms()} ms")

  audit.check_districts(fund, districts, distribution)
  var sum: u64 = 0
  for division in distribution.members { sum = checksum(sum, division.amounts) }
  Console.print("districts of {district_size}: {sum.hex(16)}")
}

// Each call divides among a handful, so this shows what a call costs before any real work.
fn time_tiny_lists(recipients: [Recipient]) {
  start = Clock.monotonic()
  var sum: u64 = 0
  for few in recipients.first_items(500_000).chunks(5) {
    fund = few.sum(recipient => recipient.floor + 500)
    sum = checksum(sum, apportion.divide(fund, few).amounts)
  }

  Log.line("up to 100,000 lists of 5: {(Clock.monotonic() - start).ms()} ms")
  Console.print("lists of 5: {sum.hex(16)}")
}

fn main() -> u8 {
  count = Env.args().first()?.to_int() else 0
  if count < 1000 {
    Log.line("usage: bench COUNT [ascending], with a COUNT of at least 1000")
    return 2
  }

  for shape in Shape.all {
    var rng = random.new(1)
    var recipients = List.filled_by(count, _ => shape.recipient(edit rng))
    if Env.args() is [_, "ascending"] {
      for at, edit each in recipients { each.id = at }
    }

    time_one_list(shape, recipients)
    if shape is :varied {
      for district_size in [count / 2, 100_000, 100] { time_districts(recipients, district_size) }
      time_tiny_lists(recipients)
    }
  }

  0
}
