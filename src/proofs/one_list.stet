part of proved

proof fn districts_add_up(districts: [District], of_member: fn(Recipient) -> Int) {
  decreases districts.size
  claim everyone_in(districts).sum(of_member) == districts.sum(each => each.members.sum(of_member))

  if districts.size > 0 { districts_add_up(districts[..districts.size - 1], of_member) }
}

proof fn nobody_is_left_out(districts: [District]) {
  decreases districts.size
  claim every each in districts {
    every member in each.members { everyone_in(districts).has(member) }
  }

  if districts.size > 0 { nobody_is_left_out(districts[..districts.size - 1]) }
}

proof fn amounts_join_up(districts: [District], paid: [Division], owed: fn(Recipient) -> Int) {
  require paid.size == districts.size
  require every at, each in districts { paid[at].amounts == each.members.map(owed) }
  decreases districts.size
  claim amounts_in(paid) == everyone_in(districts).map(owed)

  if districts.size > 0 {
    amounts_join_up(districts[..districts.size - 1], paid[..paid.size - 1], owed)
  }
}

proof fn no_due_is_held(fund: Coins, districts: [District], rate: Rate) {
  require have_no_limits(districts), rule.uses_up(rate, fund, everyone_in(districts))
  claim total_held(districts, rate) == fund * rate.weight
  claim every each in districts { standing_of(each, rate) is :free }

  districts_add_up(districts, member => limited_share(member, rate))
  prove districts.sum(each => spent(each.members, rate)) == fund * rate.weight
  prove every each in districts { spent(each.members, rate) <= fund * rate.weight }
}

proof fn the_rates_are_equal(fund: Coins, districts: [District], found: Rate, common: Rate) {
  spec everyone = everyone_in(districts)

  require have_no_limits(districts), is_national_rate(found, fund, districts)
  require rule.is_common_rate(common, fund, everyone)

  claim found.coins * common.weight == common.coins * found.weight
  claim every each in districts { standing_of(each, found) is :free }

  no_due_is_held(fund, districts, common)
  districts_add_up(districts, member => limited_share(member, found))
  sum_le(districts, each => held_due(each, found), each => spent(each.members, found))

  // Each rate is enough for the other's total, and each is the lowest that is.
  prove not common.is_below(found), not found.is_below(common)
  national_search.spending_never_falls(everyone, found, common)
  no_due_is_held(fund, districts, found)
}

// What's owed is each share rounded down, and a coin more for those who are first in the queue.
spec fn is_rounding(owed: fn(Recipient) -> Int, everyone: [Recipient], rate: Rate) -> Bool {
  every winner in everyone {
    0 <= owed(winner) - rounded_down(winner, rate) <= 1 and every loser in everyone {
      if owed(winner) > rounded_down(winner, rate) and owed(loser) == rounded_down(loser, rate) {
        is_ahead(turn_of(winner, rate), turn_of(loser, rate))
      }
    }
  }
}

proof fn equal_rates_queue_alike(a: Rate, b: Rate) {
  require a.coins * b.weight == b.coins * a.weight
  claim every each: Recipient { rounded_down(each, a) == rounded_down(each, b) } by {
    equal_rates_round_alike(each, a, b)
  }

  claim every one: Recipient {
    every other: Recipient {
      (remainder_of(one, a) < remainder_of(other, a))
        == (remainder_of(one, b) < remainder_of(other, b))
    }
  }
}

// With no limits, nobody is passed over for the one at position `i` of district `a`.
proof fn nobody_is_passed_over(
  fund: Coins,
  districts: [District],
  paid: NationalDistribution,
  a: Int,
  i: Int,
) {
  require have_no_limits(districts), paid.keeps_the_rules(fund, districts)
  require every each in districts { standing_of(each, paid.rate) is :free }
  require 0 <= a < districts.size, 0 <= i < districts[a].members.size
  require paid.members[a].amounts[i] > rounded_down(districts[a].members[i], paid.rate)
  claim every b, other in districts {
    every j, loser in other.members {
      winner = districts[a].members[i]
      paid.members[b].amounts[j] > rounded_down(loser, paid.rate)
        or not is_ahead(turn_of(loser, paid.rate), turn_of(winner, paid.rate))
    }
  }

  prove every b, other in districts {
    paid.districts[b].standing is :free
      and paid.members[b].is_of(paid.districts[b].amount, other.members, paid.rate)
  }

  difference_shows(i, paid.members[a].amounts, districts[a].members, _ => 0)
  prove paid.districts[a].amount > 0
  prove every b in 0..districts.size { b == a or paid.districts[b].amount < fund } by {
    sum_without(paid.districts, b, each => each.amount)
    prove b == a or paid.districts.without(b)[a - Int(a > b)] == paid.districts[a]
  }
}

// If someone got more than they're owed, nobody got less, and then the total would be too high.
proof fn only_one_rounding_adds_up(
  fund: Coins,
  districts: [District],
  paid: NationalDistribution,
  owed: fn(Recipient) -> Int,
) {
  require have_no_limits(districts), paid.keeps_the_rules(fund, districts)
  require every each in districts { standing_of(each, paid.rate) is :free }
  require is_rounding(owed, everyone_in(districts), paid.rate),
    everyone_in(districts).sum(owed) == fund
  claim every at, each in districts { paid.members[at].amounts == each.members.map(owed) }

  totals = paid.districts.map(each => each.amount)
  districts_add_up(districts, owed)
  nobody_is_left_out(districts)
  prove every at, each in districts { paid.members[at].is_of(totals[at], each.members, paid.rate) }
  prove every a, one in districts {
    every i, gainer in one.members {
      if paid.members[a].amounts[i] > owed(gainer) { false }
    }
  } by {
    nobody_is_passed_over(fund, districts, paid, a, i)
    prove every b, other in districts {
      every j, each in other.members { paid.members[b].amounts[j] >= owed(each) }
    }

    prove every b, other in districts { totals[b] >= other.members.sum(owed) }
    difference_shows(i, paid.members[a].amounts, one.members, owed)
  }

  prove every a, one in districts {
    every i, each in one.members { paid.members[a].amounts[i] == owed(each) }
  } by {
    difference_shows(i, paid.members[a].amounts, one.members, owed)
    difference_shows(a, totals, districts, other => other.members.sum(owed))
  }
}
