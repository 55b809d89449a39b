// Shares a supplement among two districts and their pensioners, and says why each got what they
// did.

import apportion { District, Recipient }

fn main() -> u8 {
  coast = [
    Recipient { id: 101, weight: 40, cap: 2000 },
    Recipient { id: 102, weight: 25 },
    Recipient { id: 103, weight: 25 },
    Recipient { id: 104, weight: 3, floor: 499 },
  ]

  hills = [
    Recipient { id: 201, weight: 30, cap: 2500 },
    Recipient { id: 202, weight: 12, cap: 1500 },
  ]
  districts = [
    District { id: 1, weight: 1, members: coast },
    District { id: 2, weight: 1, members: hills },
  ]
  distribution = apportion.divide_among_districts(10_000, districts) catch refusal {
    Log.line("refused: {refusal}")
    return 1
  }

  for at, district in districts {
    why = distribution.members[at].explanation
    Console.print(
      "District {district.id} gets {distribution.districts.amounts[at]}, at a rate of {why.rate}"
    )
    for position, member in district.members {
      Console.print("  {member.id} gets {why.reason(member, position)}")
    }
  }

  0
}
