// Divides funds with a smallest payment, and fails unless every answer and the peak memory are
// right. It logs the times, and prints a checksum so that runs can be compared.

import apportion { Coins, Recipient, TooManyLeftOut }
import random { Rng }
import ../tests/support/audit { Bar }
import ../tests/support/peak
import ../tests/support/shapes

// One in ten is left out, and identifiers decide the two leftover coins.
fn pay_two_weights(floor: Coins) {
  roll = List.filled_by(50_000_000, id => {
    if id % 10 == 0 { Recipient { id, weight: 1, floor } } else { Recipient { id, weight: 100 } }
  })

  start = Clock.monotonic()
  paid = apportion.divide_with_smallest_payment(45_000_000_002 + 5_000_000 * floor, roll, 100)
  peak.check("two weights, and a floor of {floor}", start, roll.size)

  if paid.explanation.left_out != 5_000_000 { fail audit.Fault.wrong_count }
  for id, amount in paid.amounts {
    expected = if id % 10 == 0 { floor } else { 1000 + Int(id is 1 | 2) }
    if amount != expected { fail audit.Fault.wrong_share }
  }
}

// Returns a checksum of the amounts, or of the refusal.
fn pay(name: Str, fund: Int, roll: [Recipient], bar: Bar) -> u64 {
  start = Clock.monotonic()
  paid = apportion.divide_with_smallest_payment(
    fund, roll, bar.smallest_payment,
  ) catch TooManyLeftOut(refusal) {
    audit.check_refusal(fund, roll, bar, refusal)
    return u64(refusal.left_out)
  }

  if roll.size >= 1_000_000 {
    peak.check("{name}, with {paid.explanation.left_out} left out", start, roll.size)
  }

  sum = audit.checksum(0, paid.amounts)
  audit.check_screened(fund, roll, bar, paid)
  sum
}

// A smallest payment that's at or just over what someone gets without one.
fn draw_bar(fund: Int, roll: [Recipient], edit rng: Rng) -> Bar {
  first = apportion.divide(fund, roll)
  audit.check(fund, roll, first)
  amount = first.amounts[rng.below(roll.size)]
  Bar {
    smallest_payment: amount + Int(amount < fund and rng.chance(0.5)),
    first_rate: first.explanation.rate,
  }
}

fn pay_an_odd_list(count: Size, seed: Int) -> u64 {
  var rng = random.new(seed), sum: u64 = 0
  var roll = shapes.odd_list(count, edit rng)
  one_in = 1 << rng.below(11)
  for edit each in roll {
    if rng.below(one_in) > 0 { each.floor = 0 }
  }

  for fund in shapes.awkward_funds(roll, edit rng) {
    sum = sum *% 31 +% pay("odd list {seed}", fund, roll, draw_bar(fund, roll, edit rng))
  }

  sum
}

// The search for the first rate copies the most when about one in 16 meet a limit near it.
fn pay_a_crowd(count: Size, seed: Int) -> u64 {
  var rng = random.new(seed)
  one_in = rng.between(12, 20)
  (roll, fund) = shapes.crowd(one_in, count, edit rng)
  pay("crowd of 1 in {one_in}", fund, roll, draw_bar(fund, roll, edit rng))
}

// A supplement with no floors, by weights that can be packed and by the same ones scaled up.
fn pay_a_supplement(count: Size, is_ascending: Bool) -> u64 {
  var sum: u64 = 0
  for scale in [1, 1 << 30] {
    var rng = random.new(1)
    roll = List.filled_by(count, at => Recipient {
      id: if is_ascending { shapes.ascending_id(at) } else { shapes.scattered_id(at) },
      weight: rng.between(1, 160_000) * scale,
      cap: rng.between(1000, 3000),
    })

    fund = 800 * count
    first_rate = apportion.divide(fund, roll).explanation.rate
    for smallest_payment in [0, 100] {
      sum = sum *% 31
        +% pay("weights times {scale}", fund, roll, Bar { smallest_payment, first_rate })
    }
  }

  sum
}

fn main() -> u8 {
  count = Env.args().get(1)?.to_int() else 0
  draws = Env.args().get(2)?.to_int() else 0
  var sum: u64 = 0
  match Env.args() {
    ["two_weights"] => {
      for floor in [0, 3] { pay_two_weights(floor) }
    }
    ["ascending", _] if count > 0 => sum = pay_a_supplement(count, true)
    ["scattered", _] if count > 0 => sum = pay_a_supplement(count, false)
    ["odd", _, _] if count > 0 => {
      for seed in 0..draws { sum = sum *% 31 +% pay_an_odd_list(count, seed) }
    }
    ["crowds", _, _] if count > 0 => {
      for seed in 0..draws { sum = sum *% 31 +% pay_a_crowd(count, seed) }
    }
    else => {
      Log.line("usage: two_weights, ascending|scattered COUNT, or odd|crowds COUNT DRAWS")
      return 2
    }
  }

  Console.print(sum.hex(16))
  0
}
