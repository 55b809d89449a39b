part of national

spec fn is_account_of(account: Account, district: District) -> Bool {
  account.floor == district.floor
    and account.cap == cap_of(district)
    and account.settled == Line {}
    and account.pending == district.members
}

spec fn Assessment.is_of(self, district: District, rate: Rate) -> Bool {
  @due.is_of(district.members, rate)
    and @standing == standing_of(district, rate)
    and @rounded_down == district.members.sum(each => rounded_down(each, rate))
}

spec fn is_paid(paid: Division, amount: Int, district: District, rate: Rate) -> Bool {
  opaque

  if standing_of(district, rate) is :free {
    paid.is_of(amount, district.members, rate)
  } else {
    paid.is_fair(amount, district.members)
  }
}

// What a district gets, if the leftover coins run out at this cutoff.
spec fn amount_at(cutoff: Turn, district: District, rate: Rate) -> Int {
  opaque

  paid = district.members.sum(each => rounded_down(each, rate))
    + winners_in(district.members, rate, cutoff)
  match standing_of(district, rate) {
    :raised => district.floor
    :capped => cap_of(district)
    :free => max(min(paid, cap_of(district)), district.floor)
  }
}

proof fn extreme_rates_pay_the_limits(district: District) {
  require district.can_be_satisfied()
  claim held_due(district, zero) == district.narrowed_terms().floor
  claim held_due(district, max_rate) == district.narrowed_terms().most()
}

proof fn accounts_stand_for(districts: [District], accounts: [Account], fund: Int) {
  require can_share(fund, districts), accounts.size == districts.size
  require every at, each in districts { is_account_of(accounts[at], each) }
  claim national_search.are_sound(accounts)
  claim every rate: Rate { total_at(rate, accounts) == total_held(districts, rate) }

  claim total_held(districts, zero) <= fund <= total_held(districts, max_rate)

  prove every each in districts {
    held_due(each, zero) == each.narrowed_terms().floor
      and held_due(each, max_rate) == each.narrowed_terms().most()
  } by {
    extreme_rates_pay_the_limits(each)
  }
}

// If nobody has less than they're owed, or nobody has more, any one difference is in the
// total.
pub proof fn difference_shows<T: Exact>(at: Int, amounts: [Int], payees: [T], owed: fn(T) -> Int) {
  spec excess = amounts.sum() - payees.sum(owed)

  require amounts.size == payees.size, 0 <= at < payees.size

  claim if (every k, each in payees { amounts[k] >= owed(each) }) {
    excess >= amounts[at] - owed(payees[at])
  }

  claim if (every k, each in payees { amounts[k] <= owed(each) }) {
    excess <= amounts[at] - owed(payees[at])
  }
}

// A free district's coins go by the national cutoff, except as far as one of its limits decided.
proof fn coins_follow(cutoff: Turn, district: District, paid: Division, rate: Rate, at: Int) {
  spec amount = amount_at(cutoff, district, rate)
  spec members = district.members

  require standing_of(district, rate) is :free,
    paid.is_of(amount, members, rate),
    0 <= at < members.size

  claim if amount > district.floor and paid.amounts[at] > rounded_down(members[at], rate) {
    wins(members[at], rate, cutoff)
  }

  claim if amount < cap_of(district) and wins(members[at], rate, cutoff) {
    paid.amounts[at] > rounded_down(members[at], rate)
  }

  difference_shows(
    at,
    paid.amounts,
    members,
    each => rounded_down(each, rate) + Int(wins(each, rate, cutoff)),
  )
}

proof fn NationalDistribution.one_cutoff_makes_one_queue(
  self,
  cutoff: Turn,
  districts: [District],
) {
  require @is_of(districts)
  require every at, each in districts { @districts[at].amount == amount_at(cutoff, each, @rate) }
  claim @follows_the_queue(districts)

  prove every at, district in districts {
    every k, member in district.members {
      if @districts[at].standing is :free {
        has_coin = @members[at].amounts[k] > rounded_down(member, @rate)
        has_coin == wins(member, @rate, cutoff)
          or @districts[at].amount == if has_coin { district.floor } else { cap_of(district) }
      }
    }
  } by {
    coins_follow(cutoff, district, @members[at], @rate, k)
  }
}

pub proof fn NationalDistribution.keeps_the_limits(self, districts: [District]) {
  require @is_of(districts), every each in districts { each.can_be_satisfied() }
  claim every at, each in districts {
    every k, member in each.members { member.floor <= @members[at].amounts[k] <= member.cap }
  } by {
    rule.rounding_keeps_limits(member, @districts[at].rate)
  }

  claim every at, each in districts {
    amount = @districts[at].amount
    each.floor <= amount <= each.cap
      and (each.weight > 0 or amount == each.least())
      and @members[at].amounts.sum() == amount
  }
}
