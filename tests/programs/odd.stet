// Divides awkward funds over oddly shaped lists of up to a given size, and audits each answer. No
// claim says that a call returns, so this looks for one that doesn't. If it's asked to, it
// also cuts each list into districts, and pays a national rate. It prints a checksum.

import apportion { Recipient }
import random
import ../support/audit
import ../support/shapes

const list_count = 1000

fn pay_national_rate(start: u64, roll: [Recipient], amounts: [Int], edit rng: random.Rng) -> u64 {
  districts = shapes.odd_districts(roll, amounts, 1 + shapes.any_magnitude(12, edit rng), edit rng)
  paid = apportion.divide_at_national_rate(amounts.sum(), districts)
  audit.check_national(amounts.sum(), districts, paid)

  var sum = start
  for division in paid.members { sum = audit.checksum(sum, division.amounts) }
  sum
}

fn main() -> u8 {
  max_count = Env.args().first()?.to_int() else 0
  if max_count < 1 {
    Log.line("usage: odd COUNT [national], with a COUNT of at least 1")
    return 2
  }

  is_national = Env.args() is [_, "national"]
  var sum: u64 = 0
  for seed in 0..list_count {
    var rng = random.new(seed)
    count = shapes.any_magnitude(max_count.bit_width(), edit rng).clamp(1, max_count)
    recipients = shapes.odd_list(count, edit rng)
    for fund in shapes.awkward_funds(recipients, edit rng) {
      division = apportion.divide(fund, recipients)
      audit.check(fund, recipients, division)
      sum = audit.checksum(sum, division.amounts)
      if is_national {
        sum = pay_national_rate(sum, recipients, division.amounts, edit rng)
      }
    }
  }

  Console.print(sum.hex(16))
  0
}
