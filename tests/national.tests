import apportion { District, Recipient, divide, divide_among_districts, divide_at_national_rate }
import random { Rng }
import ./national_model { Answer }
import ./samples { Kind }

fn expect_the_models_answer(fund: Int, districts: [District]) {
  paid = divide_at_national_rate(fund, districts)
  amounts = paid.members.map(division => division.amounts)
  expect Answer { rate: paid.rate, districts: paid.districts, amounts }
    == national_model.answer(fund, districts)

  for at, district in districts {
    why = paid.members[at].explanation
    reasons = List.filled_by(district.members.size, k => why.reason(district.members[k], k))
    expect reasons.map(reason => reason.amount) == amounts[at]
    expect reasons.count(reason => reason.outcome is :rounded_up) == why.leftover
  }
}

test "a possible request is paid as the model says" (kind: Kind, count: u8, seed: Int) {
  var rng = random.new(seed)
  roll = samples.recipients(kind, count, edit rng)
  districts = samples.districts(roll, rng.between(1, 40), edit rng)
  expect_the_models_answer(samples.possible_district_fund(districts, edit rng), districts)
}

fn unlimited_districts(roll: [Recipient], edit rng: Rng) -> List<District> {
  var districts = samples.districts(roll, rng.between(1, 40), edit rng)
  for edit each in districts {
    (each.weight, each.floor, each.cap) = (each.weight + 1, 0, Int.max_value())
  }

  districts
}

test "limits that are within a coin of the dues are kept as the model says" (
  kind: Kind,
  count: u8,
  seed: Int,
) {
  var rng = random.new(seed)
  roll = samples.recipients(kind, count, edit rng)
  fund = samples.possible_fund(roll, edit rng)
  var districts = unlimited_districts(roll, edit rng)
  dues = divide_at_national_rate(fund, districts).districts.map(allotment => allotment.due)
  for at, due in dues {
    if rng.chance(0.7) { districts[at].floor = Int(due.whole) }
    if rng.chance(0.7) { districts[at].cap = Int(due.whole + due.remainder.sign()) }
  }

  expect_the_models_answer(fund, districts)
}

test "districts with no limits get what one list would" (kind: Kind, count: u8, seed: Int) {
  var rng = random.new(seed)
  roll = samples.recipients(kind, count, edit rng)
  fund = samples.possible_fund(roll, edit rng)
  paid = divide_at_national_rate(fund, unlimited_districts(roll, edit rng))
  one_list = divide(fund, roll)
  expect paid.members.flat_map(division => division.amounts) == one_list.amounts
  expect paid.rate == one_list.explanation.rate
  expect paid.districts.all(allotment => allotment.standing is :free)
}

fn amounts_by_id(fund: Int, districts: [District]) -> Map<Int, Int> {
  var amounts = Map<Int, Int>()
  for at, division in divide_at_national_rate(fund, districts).members {
    for k, member in districts[at].members { amounts[member.id] = division.amounts[k] }
  }

  amounts
}

test "the order of districts and members changes nothing" (kind: Kind, count: u8, seed: Int) {
  var rng = random.new(seed)
  roll = samples.recipients(kind, count, edit rng)
  districts = samples.districts(roll, rng.between(1, 40), edit rng)
  fund = samples.possible_district_fund(districts, edit rng)

  var rolls = districts.map(each => copy each.members)
  for edit members in rolls { rng.shuffle(edit members) }
  var shuffled = List.filled_by(rolls.size, at => District { ..districts[at], members: rolls[at] })
  rng.shuffle(edit shuffled)
  expect amounts_by_id(fund, shuffled) == amounts_by_id(fund, districts)
}

test "any small request gets the district call's refusal, or the model's answer" (seed: Int) {
  var rng = random.new(seed)
  var people = samples.recipients(:tiny, 16, edit rng)
  for at, edit each in people {
    each.id = if rng.chance(0.03) { rng.below(16) } else { at }
    if rng.chance(0.03) { each.cap = 0 }
  }

  var districts = samples.tiny_districts(people, 3, 17, edit rng)
  for edit each in districts { each.id = rng.below(40) }
  for fund in 0..40 {
    refusal = {
      _ = divide_among_districts(fund, districts)
      ""
    } catch e {
      "{e}"
    }

    expect ({
      _ = divide_at_national_rate(fund, districts)
      ""
    } catch e {
      "{e}"
    }) == refusal

    if refusal == "" { expect_the_models_answer(fund, districts) }
  }
}

test "the largest numbers are paid as the model says" {
  top = Int.max_value()
  roll = [top, top, top, each(1, top - 1), 1].map(weight => Recipient { id: 0, weight })
  numbered = List.filled_by(roll.size, id => Recipient { ..roll[id], id })
  expect_the_models_answer(each(1, top - 1, top), [
    District { id: 1, weight: each(0, 1), cap: each(0, 5, top - 1, top), members: numbered[..3] },
    District { id: 2, weight: 1, floor: each(0, 1), members: numbered[3..each(4, 5)] },
  ])
}
