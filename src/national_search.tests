import random
import ../tests/national_model
import ../tests/samples { Kind }
import ./district { District }

fn accounts_of(districts: [District]) -> List<Account> {
  districts.map(each => {
    Account { floor: each.floor, cap: national_model.cap_of(each), pending: each.members }
  })
}

fn expect_the_models_rate(fund: Coins, districts: [District]) {
  expect "{find_rate(fund, accounts_of(districts))}"
    == national_model.national_rate(fund, districts)?.lowest_terms()
}

test "the national rate is the model's" (kind: Kind, count: u8, seed: Int) {
  var rng = random.new(seed)
  roll = samples.recipients(kind, count, edit rng)
  districts = samples.districts(roll, rng.between(1, 40), edit rng)
  expect_the_models_rate(samples.possible_district_fund(districts, edit rng), districts)
}

test "few are copied, even with the lowest caps wherever the sample looks" {
  var rng = random.new(1)
  var roll = samples.recipients(each(Kind.identical, :varied), 2000, edit rng)
  for at, edit member in roll { member.id = at }
  for member in pivots.sample_of([roll[..]]) {
    roll[member.id] = Recipient { id: member.id, weight: Int.max_value(), cap: 1 }
  }

  size = each(1, 50, 2000)
  districts = List.filled_by(roll.size / size, id => {
    District { id, weight: 1, members: roll.chunk(id, size) }
  })

  fund = roll.sum(member => member.floor + member.cap) / 2
  ledger = Ledger { settled: Line {}, accounts: accounts_of(districts) }
  (_, searches) = settle_members(fund, Span { low: rate.zero, high: max_rate }, ledger)
  expect searches.sum(one => one.pending.size) <= roll.size / 16
  expect_the_models_rate(fund, districts)
}
