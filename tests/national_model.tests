// The slow and obvious way to pay a national rate, with unbounded integers.

import big { Integer }
import ../src/district { District }
import ./model { Fraction }

pub fn cap_of(district: District) -> Int {
  if district.weight > 0 { return district.cap }
  max(district.floor, district.members.sum(member => member.floor))
}

// Times the rate's bottom.
fn due(district: District, rate: Fraction) -> Integer {
  model.unspent(0, district.members, rate).neg()
}

fn unspent(fund: Int, districts: [District], rate: Fraction) -> Integer {
  var left = rate.bottom.mul_int(fund)
  for each in districts {
    left = left.sub(model.held(due(each, rate), each.floor, cap_of(each), rate))
  }

  left
}

// Each district has to be one that can be satisfied.
pub fn national_rate(fund: Int, districts: [District]) -> Fraction? {
  corners = districts.flat_map(each => {
    model.thresholds(each.members)
      + [each.floor, cap_of(each)].filter_map(limit => model.common_rate(limit, each.members))
  })

  model.lowest_rate(corners, rate => unspent(fund, districts, rate))
}

pub data Purse { floor: Int, cap: Int, paid: Int }

// `homes` has the district of each one in the queue. Returns which of them get a coin.
pub fn give_out(coins: Int, homes: [Int], edit purses: [Purse]) -> List<Bool> {
  var left = coins, has_coin = List.filled(homes.size, false)
  for place, home in homes {
    if purses[home].paid < purses[home].floor {
      has_coin[place] = true
      purses[home].paid += 1
      left -= 1
    }
  }

  for place, home in homes {
    if left > 0 and not has_coin[place] and purses[home].paid < purses[home].cap {
      has_coin[place] = true
      purses[home].paid += 1
      left -= 1
    }
  }

  has_coin
}
