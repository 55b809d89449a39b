// The slow and obvious way to pay a national rate, with unbounded integers.

import big { Integer }
import ../src/district { District }
import ../src/due { Due, Standing }
import ../src/national { Allotment }
import ../src/rate { Rate }
import ./model { Fraction, wide }

pub fn cap_of(district: District) -> Int {
  if district.weight > 0 { return district.cap }
  max(district.floor, district.members.sum(member => member.floor))
}

// Times the rate's bottom.
fn due_of(district: District, rate: Fraction) -> Integer {
  model.unspent(0, district.members, rate).neg()
}

fn unspent(fund: Int, districts: [District], rate: Fraction) -> Integer {
  var left = rate.bottom.mul_int(fund)
  for each in districts {
    left = left.sub(model.held(due_of(each, rate), each.floor, cap_of(each), rate))
  }

  left
}

// Each district has to be one that can be satisfied.
pub fn national_rate(fund: Int, districts: [District]) -> Fraction? {
  corners = districts.flat_map(each => {
    model.thresholds(each.members)
      + [each.floor, cap_of(each)].filter_map(limit => model.common_rate(limit, each.members))
  })

  model.lowest_rate(corners, rate => unspent(fund, districts, rate))
}

pub data Purse { floor: Int, cap: Int, paid: Int }

// `homes` has the district of each one in the queue. Returns which of them get a coin.
pub fn give_out(coins: Int, homes: [Int], edit purses: [Purse]) -> List<Bool> {
  var left = coins, has_coin = List.filled(homes.size, false)
  for place, home in homes {
    if purses[home].paid < purses[home].floor {
      has_coin[place] = true
      purses[home].paid += 1
      left -= 1
    }
  }

  for place, home in homes {
    if left > 0 and not has_coin[place] and purses[home].paid < purses[home].cap {
      has_coin[place] = true
      purses[home].paid += 1
      left -= 1
    }
  }

  has_coin
}

fn standing_of(district: District, rate: Fraction) -> Standing {
  owed = due_of(district, rate)
  if owed.compare(rate.bottom.mul_int(district.floor)) < 0 { return :raised }
  if owed.compare(rate.bottom.mul_int(cap_of(district))) > 0 { :capped } else { :free }
}

pub data Answer { rate: Rate, districts: List<Allotment>, amounts: List<List<Int>> }

data Place { remainder: i128, id: Int, home: Int, position: Int }

// The request has to be one that can be paid.
pub fn answer(fund: Int, districts: [District]) -> Answer {
  rate = (national_rate(fund, districts) else panic("no rate uses up the fund")).reduced()
  exact = Rate { coins: Int(wide(rate.top)), weight: wide(rate.bottom) }

  var amounts = List<List<Int>>(), rates = List<Rate>(), queue = List<Place>()
  for home, each in districts {
    standing = standing_of(each, rate)
    if standing is not :free {
      limit = if standing is :raised { each.floor } else { cap_of(each) }
      own = model.division(limit, each.members) else panic("a limit can't be shared")
      amounts.push(own.amounts)
      rates.push(own.explanation.rate)
      continue
    }

    amounts.push([])
    rates.push(exact)
    for position, member in each.members {
      share = Fraction { top: model.limited_share(member, rate), bottom: rate.bottom }.split()
      amounts[home].push(Int(wide(share.quotient)))
      queue.push(Place { remainder: wide(share.remainder), id: member.id, home, position })
    }
  }

  queue.retain(place => place.remainder > 0)
  queue.sort_by(place => (-place.remainder, place.id))
  var purses = List.filled_by(districts.size, at => {
    Purse { floor: districts[at].floor, cap: cap_of(districts[at]), paid: amounts[at].sum() }
  })

  leftover = fund - purses.sum(purse => purse.paid)
  for at, has_coin in give_out(leftover, queue.map(place => place.home), edit purses) {
    amounts[queue[at].home][queue[at].position] += Int(has_coin)
  }

  allotments = List.filled_by(districts.size, at => {
    owed = Fraction { top: due_of(districts[at], rate), bottom: rate.bottom }.split()
    Allotment {
      amount: amounts[at].sum(),
      due: Due {
        whole: wide(owed.quotient),
        remainder: wide(owed.remainder),
        divisor: exact.weight,
      },
      standing: standing_of(districts[at], rate),
      rate: rates[at],
    }
  })

  Answer { rate: exact, districts: allotments, amounts }
}
