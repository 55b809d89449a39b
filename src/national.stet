// Pays one national rate wherever the districts' limits allow.

import parallel
import ./district { District }
import ./division { Survey }
import ./due { Due, Standing, shares_at }
import ./limits { Capacity }
import ./national_queue { Queue }
import ./national_search { Account }
import ./rate { Rate }
import ./rounding { Division }
import ./terms { Coins }

// What a district got, and why.
pub data Allotment {
  amount: Coins,
  due: Due,  // At the national rate.
  standing: Standing,
  rate: Rate,  // The one at which its members were paid.
}

Allotment is Shown {
  fn text(self) -> Text {
    "{@amount}, from a due of {@due}, {@standing.name}, paid at a rate of {@rate}"
  }
}

// The lists are in the request's order.
pub data NationalDistribution {
  rate: Rate,  // In lowest terms.
  districts: List<Allotment>,
  members: List<Division>,  // `members[k]` divides `districts[k].amount`.
}

// The districts have to be able to share the fund. This uses up their surveys.
pub fn divide(fund: Coins, districts: [District], edit surveys: [Survey]) -> NationalDistribution {
  accounts = List.filled_by(districts.size, at => account_of(districts[at], surveys[at].capacity))
  rate = national_search.find_rate(fund, accounts)
  assessments = parallel.map(accounts, account => assess(account, rate))
  queues = List.filled_by(districts.size, at => queue_of(accounts[at], assessments[at]))
  amounts = national_queue.amounts(fund, queues, rate)

  var members = List.filled(districts.size, rounding.no_division())
  parallel.each_index(districts.size, at => {
    members[at] = if assessments[at].standing is :free {
      surveys[at] = Survey.empty()  // Its packed words make room for the amounts.
      rounding.pay(amounts[at], districts[at].members, rate)
    } else {
      replace(edit surveys[at], Survey.empty()).divide(amounts[at], districts[at].members)
    }
  })

  allotments = parallel.filled_by(districts.size, at => Allotment {
    amount: amounts[at],
    due: assessments[at].due,
    standing: assessments[at].standing,
    rate: members[at].explanation.rate,
  })

  NationalDistribution { rate, districts: allotments, members }
}

fn account_of(district: District, members: Capacity) -> Account {
  cap = if district.weight > 0 { district.cap } else { Int(max(members.least, district.floor)) }
  Account { floor: district.floor, cap, pending: district.members }
}

// A district at the national rate, before the leftover coins.
data Assessment { due: Due, standing: Standing, rounded_down: i128 }

fn assess(account: Account, rate: Rate) -> Assessment {
  shares = shares_at(rate, account.pending)
  total = shares.due(rate)
  Assessment {
    due: total,
    standing: total.standing(account.floor, account.cap),
    rounded_down: shares.coins,
  }
}

// A raised or capped district has its limit already, and nobody in the national queue.
fn queue_of(account: Account, assessment: Assessment) -> Queue {
  Account { floor, cap, .. } = account
  match assessment.standing {
    :raised => Queue { floor, cap, paid: floor, waiting: [] }
    :capped => Queue { floor, cap, paid: cap, waiting: [] }
    :free => Queue { floor, cap, paid: assessment.rounded_down, waiting: account.pending }
  }
}
