// Times the check for repeats on a roll of a given size, numbered a given way. It logs the
// times, and prints what became of each request, so that runs can be compared.

import apportion { District, Recipient }
import ../tests/support/shapes

const district_count = 400

type Numbering = scattered | ascending | descending | high_bits

fn Numbering.id(self, at: Int) -> Int {
  match self {
    :scattered => shapes.scattered_id(at)
    :ascending => shapes.ascending_id(at)
    :descending => Int.max_value() - at
    :high_bits => (at * 123_456_789 % (1 << 27) - (1 << 26)) * (1 << 37)
  }
}

fn pays_each_a_coin(roll: [Recipient]) -> Bool {
  apportion.divide(roll.size, roll).amounts.all(amount => amount == 1)
}

fn districts_pay_each_a_coin(roll: [Recipient]) -> Bool {
  var districts = List<District>()
  for members in roll.chunks(roll.size.ceil_div(district_count)) {
    districts.push(District { id: districts.size + 1, weight: members.size, members })
  }

  distribution = apportion.divide_among_districts(roll.size, districts)
  distribution.members.all(division => division.amounts.all(amount => amount == 1))
}

fn report(name: Str, roll: [Recipient]) {
  start = Clock.monotonic()
  Console.print({ "{name}: each gets 1: {pays_each_a_coin(roll)}" } catch e { "{name}: {e}" })
  middle = Clock.monotonic()
  Console.print({
    "{name}: each gets 1: {districts_pay_each_a_coin(roll)}"
  } catch e {
    "{name}: {e}"
  })

  Log.line(
    "{name}: {(middle - start).ms()} ms, in districts {(Clock.monotonic() - middle).ms()} ms"
  )
}

fn main() -> u8 {
  count = Env.args().first()?.to_int() else 0
  name = Env.args().get(1)?.utf8_lossy() else ""
  numbering = Numbering.from_name(name) else :scattered
  if count < 2 or numbering.name != name {
    Log.line(
      "usage: repeats COUNT NUMBERING, with a COUNT of at least 2, and one of {Numbering.all}"
    )
    return 2
  }

  var roll = List.filled_by(count, at => Recipient { id: numbering.id(at), weight: 1 })
  report("{numbering}", roll)

  roll[count - 1].id = roll[0].id
  report("{numbering}, last is first", roll)

  for at in count / 2..count { roll[at].id = roll[at - count / 2].id }
  report("{numbering}, twice over", roll)

  for at in count / 4..count { roll[at].id = roll[count / 4].id }
  report("{numbering}, stuck on one", roll)
  0
}
