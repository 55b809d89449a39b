// Pays one national rate wherever the districts' limits allow.

part proofs/national

import parallel
import ./district { District }
import ./division { Survey }
import ./due { Due, Standing, shares_at }
import ./limits { Capacity, are_uncrossed }
import ./national_queue { Queue, are_amounts_at, winners_in }
import ./national_rule { cap_of, held_due, is_national_rate, standing_of, total_held }
import ./national_search { Account, max_rate, total_at }
import ./queue { Turn }
import ./rate { Rate, zero }
import ./rounding { Division }
import ./rule { have_distinct_ids, is_ahead, rounded_down, turn_of, wins }
import ./terms { Coins }
import ./thresholds { Line }
import ./view { View }

// What a district got, and why.
pub data Allotment {
  amount: Coins,
  due: Due,  // At the national rate.
  standing: Standing,
  rate: Rate,  // The one at which its members were paid.
}

Allotment is Shown {
  fn text(self) -> Text {
    "{@amount}, from a due of {@due}, {@standing.name}, paid at a rate of {@rate}"
  }
}

// The lists are in the request's order.
pub data NationalDistribution {
  rate: Rate,  // In lowest terms.
  districts: List<Allotment>,
  members: List<Division>,  // `members[k]` divides `districts[k].amount`.
}

pub spec fn Allotment.is_of(self, district: District, paid: Division, national_rate: Rate) -> Bool {
  @due.is_of(district.members, national_rate)
    and @standing == standing_of(district, national_rate)
    and district.floor <= @amount <= cap_of(district)
    and paid.is_of(@amount, district.members, @rate)
    and match @standing {
      :raised => @amount == district.floor and paid.is_fair(@amount, district.members)
      :capped => @amount == cap_of(district) and paid.is_fair(@amount, district.members)
      :free => @rate == national_rate
    }
}

// Each district has its true due and standing at this rate, and was paid accordingly.
pub spec fn NationalDistribution.is_of(self, districts: [District]) -> Bool {
  @has_the_shape_of(districts)
    and every at, each in districts { @districts[at].is_of(each, @members[at], @rate) }
}

spec fn NationalDistribution.has_the_shape_of(self, districts: [District]) -> Bool {
  @districts.size == districts.size
    and @members.size == districts.size
    and every at, each in districts { @members[at].amounts.size == each.members.size }
}

// In free districts, whoever was rounded up is ahead of anyone who wasn't, unless the winner's
// district got just its floor, or the loser's got its cap.
pub spec fn NationalDistribution.follows_the_queue(self, districts: [District]) -> Bool {
  opaque

  @has_the_shape_of(districts) and every a, one in districts {
    every b, other in districts {
      every i, winner in one.members {
        every j, loser in other.members {
          if @districts[a].standing is :free
              and @districts[a].amount > one.floor
              and @members[a].amounts[i] > rounded_down(winner, @rate)
              and @districts[b].standing is :free
              and @districts[b].amount < cap_of(other)
              and @members[b].amounts[j] <= rounded_down(loser, @rate) {
            is_ahead(turn_of(winner, @rate), turn_of(loser, @rate))
          }
        }
      }
    }
  }
}

pub spec fn NationalDistribution.keeps_the_rules(self, fund: Int, districts: [District]) -> Bool {
  is_national_rate(@rate, fund, districts)
    and @is_of(districts)
    and @follows_the_queue(districts)
    and @districts.sum(each => each.amount) == fund
}

spec fn can_share(fund: Int, districts: [District]) -> Bool {
  limits.can_share(fund, districts.map(each => each.narrowed_terms()))
    and every each in districts { each.can_be_satisfied() }
}

// This uses up the districts' surveys.
pub fn divide(fund: Coins, districts: [District], edit surveys: [Survey]) -> NationalDistribution {
  proved require can_share(fund, districts), surveys.size == districts.size
  proved require every at, each in districts { surveys[at].is_of(each.members) }
  proved require every each in districts { have_distinct_ids(each.members) }
  claim result.keeps_the_rules(fund, districts)

  accounts = List.filled_by(districts.size, at => account_of(districts[at], surveys[at].capacity))
  prove every at, each in districts { is_account_of(accounts[at], each) }
  proof accounts_stand_for(districts, accounts, fund)
  rate = national_search.find_rate(fund, accounts)
  assessments = parallel.filled_by(districts.size, at => assess(accounts[at], rate))
  prove every at, each in districts { assessments[at].is_of(each, rate) }
  queues = List.filled_by(districts.size, at => queue_of(accounts[at], assessments[at]))
  prove every cutoff: Turn {
    every at, each in districts {
      queues[at].amount_at(rate, cutoff) == amount_at(cutoff, each, rate)
    }
  }

  amounts = national_queue.amounts(fund, queues, rate)

  var members = List.filled(districts.size, rounding.no_division())
  parallel.each_index(districts.size, at => {
    invariant every k in 0..at { is_paid(members[k], amounts[k], districts[k], rate) }

    list = View(districts[at].members)
    members[at] = if assessments[at].standing is :free {
      surveys[at] = Survey.empty()  // Its packed words make room for the amounts.
      rounding.pay(amounts[at], list, rate)
    } else {
      replace(edit surveys[at], Survey.empty()).divide(amounts[at], list)
    }
  })

  allotments = parallel.filled_by(districts.size, at => Allotment {
    amount: amounts[at],
    due: assessments[at].due,
    standing: assessments[at].standing,
    rate: members[at].explanation.rate,
  })

  answer = NationalDistribution { rate, districts: allotments, members }
  prove every cutoff: Turn {
    if are_amounts_at(cutoff, amounts, queues, rate) {
      answer.is_of(districts) and answer.follows_the_queue(districts)
    }
  } by {
    prove every at, each in districts {
      answer.districts[at].amount == amount_at(cutoff, each, rate)
    }

    prove every at, each in districts { answer.districts[at].is_of(each, answer.members[at], rate) }
    answer.one_cutoff_makes_one_queue(cutoff, districts)
  }

  answer
}

fn account_of(district: District, members: Capacity) -> Account {
  cap = if district.weight > 0 { district.cap } else { Int(max(members.least, district.floor)) }
  Account { floor: district.floor, cap, pending: district.members }
}

// A district at the national rate, before the leftover coins.
data Assessment { due: Due, standing: Standing, rounded_down: i128 }

fn assess(account: Account, rate: Rate) -> Assessment {
  proved require are_uncrossed(account.pending)

  shares = shares_at(rate, account.pending)
  total = shares.due(rate)
  Assessment {
    due: total,
    standing: total.standing(account.floor, account.cap),
    rounded_down: shares.coins,
  }
}

// A raised or capped district has its limit already, and nobody in the national queue.
fn queue_of(account: Account, assessment: Assessment) -> Queue {
  Account { floor, cap, .. } = account
  match assessment.standing {
    :raised => Queue { floor, cap, paid: floor, waiting: [] }
    :capped => Queue { floor, cap, paid: cap, waiting: [] }
    :free => Queue { floor, cap, paid: assessment.rounded_down, waiting: account.pending }
  }
}
