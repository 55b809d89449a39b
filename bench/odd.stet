// Divides awkward funds over oddly shaped lists of up to a given size, and audits each answer. No
// claim says that a call returns, so this looks for one that doesn't. It prints a checksum.

import apportion
import random
import ./audit
import ./shapes

const list_count = 1000

fn main() -> u8 {
  max_count = Env.args().first()?.to_int() else 0
  if max_count < 1 {
    Log.line("usage: odd COUNT, with a COUNT of at least 1")
    return 2
  }

  var sum: u64 = 0
  for seed in 0..list_count {
    var rng = random.new(seed)
    count = shapes.any_magnitude(max_count.bit_width(), edit rng).clamp(1, max_count)
    recipients = shapes.odd_list(count, edit rng)
    for fund in shapes.awkward_funds(recipients, edit rng) {
      division = apportion.divide(fund, recipients)
      audit.check(fund, recipients, division)
      sum = audit.checksum(sum, division.amounts)
    }
  }

  Console.print(sum.hex(16))
  0
}
