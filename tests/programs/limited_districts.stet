// Pays a national rate to 50 million identical pensioners in 400 districts, of which a quarter are
// capped and a quarter raised. It fails unless every amount and the peak memory are right.

import apportion { District, Recipient }
import ../support/audit
import ../support/peak

const district_count = 400
const district_size = 125_000

fn main() {
  roll = List.filled_by(district_count * district_size, at => {
    Recipient { id: at / district_size + district_count * (at % district_size), weight: 1 }
  })

  districts = List.filled_by(district_count, id => District {
    id,
    weight: 1,
    floor: if id % 4 == 1 { 15_000_000 } else { 0 },
    cap: if id % 4 == 0 { 6_250_000 } else { Int.max_value() },
    members: roll.chunk(id, district_size),
  })

  start = Clock.monotonic()
  paid = apportion.divide_at_national_rate(4_625_000_003, districts)
  peak.check("limited districts", start, roll.size)

  for at, district in districts {
    usual = [50, 120, 100, 100][at % 4]
    for k, member in district.members {
      expected = usual + Int(member.id is 2 | 3 | 6)
      if paid.members[at].amounts[k] != expected { fail audit.Fault.wrong_share }
    }
  }
}
