// Divides funds over a roll of a given size, audits each answer, and fails if the program's peak
// memory has passed the limit. It logs the times and the peaks.

import apportion { Division, Recipient }
import unix
import ./audit

// That's 3 GB for 50 million.
const max_bytes_each = 60

data TooMuchMemory { megabytes: Int }

fn check_peak(name: Str, time: Duration, count: Size) {
  :ok(_, _, peak) = Process.resource_usage() else panic("the peak memory isn't known")
  Log.line("{name}: {time.ms()} ms, and the peak so far is {peak / 1_000_000} MB")
  if peak >= max_bytes_each * count { fail TooMuchMemory { megabytes: peak / 1_000_000 } }
}

fn divide(name: Str, fund: Int, roll: [Recipient]) -> Division {
  start = Clock.monotonic()
  division = apportion.divide(fund, roll)
  check_peak("{name}, fund {fund}", Clock.monotonic() - start, roll.size)
  audit.check(fund, roll, division)
  division
}

// Everyone reaches their cap at a rate of 1.
fn pay_arrears(count: Size) {
  roll = List.filled_by(count, at => {
    owed = 1000 + at * 7919 % 19_001
    Recipient { id: 1_000_000_000 + at * 5_562_305_899 % 9_000_000_000, weight: owed, cap: owed }
  })

  total = roll.sum(each => each.cap)
  for thousandths in [990, 999, 1000] { _ = divide("arrears", total * thousandths / 1000, roll) }
}

fn pay_a_coin_from_the_limits(count: Size) {
  roll = List.filled_by(count, at => {
    Recipient { id: 1_000_000_000 + 7 * at, weight: 1, floor: 2500, cap: 20_000 }
  })

  for (fund, odd_one, amount) in [
    (2500 * count + 1, 0, 2501),
    (20_000 * count - 1, count - 1, 19_999),
  ] {
    if divide("identical", fund, roll).amounts[odd_one] != amount { fail audit.Fault.wrong_share }
  }
}

fn main() -> u8 {
  count = Env.args().first()?.to_int() else 0
  if count < 1_000_000 {
    Log.line("usage: memory COUNT, with a COUNT of at least 1000000")
    return 2
  }

  pay_arrears(count)
  pay_a_coin_from_the_limits(count)
  0
}
