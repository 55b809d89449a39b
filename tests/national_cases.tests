import apportion {
  District, Impossible, MemberRepeat, NationalDistribution, Place, Recipient,
  divide_among_districts, divide_at_national_rate,
}
import ./samples { with_ids }

const top = Int.max_value()

fn amounts(paid: NationalDistribution) -> List<List<Int>> {
  paid.members.map(division => division.amounts)
}

fn sentences(paid: NationalDistribution) -> List<Text> {
  paid.districts.map(allotment => "{allotment}")
}

test "free districts share one rate, whatever their weights" {
  (first, second) =
    ([Recipient { id: 1, weight: 1, cap: 10 }, Recipient { id: 2, weight: 1 }], with_ids([3, 4]))
  paid = divide_at_national_rate(100, [
    District { id: 1, weight: 1, members: first },
    District { id: 2, weight: each(1, 1000), members: second },
  ])

  expect amounts(paid) == [[10, 30], [30, 30]]
  expect "{paid.rate}" == "30"
  expect paid.districts.map(one => (one.amount, one.standing)) == [(40, :free), (60, :free)]
}

test "a raised or capped district divides its limit at its own rate" {
  first = with_ids([1, 2])
  second = [Recipient { id: 3, weight: 1 }, Recipient { id: 4, weight: 1, cap: 20 }]
  third = [Recipient { id: 5, weight: 1 }, Recipient { id: 6, weight: 2 }]
  paid = divide_at_national_rate(120, [
    District { id: 1, weight: 1, cap: 21, members: first },
    District { id: 2, weight: 1, floor: 50, members: second },
    District { id: 3, weight: 1, members: third },
  ])

  expect amounts(paid) == [[11, 10], [30, 20], [16, 33]]
  expect "{paid.rate}" == "49/3"
  expect sentences(paid) == [
    "21, from a due of 32 + 2/3, capped, paid at a rate of 21/2",
    "50, from a due of 32 + 2/3, raised, paid at a rate of 30",
    "49, from a due of 49, free, paid at a rate of 49/3",
  ]

  expect "{paid.members[2].explanation.reason(third[1], 1)}"
    == "33, from a share of 32 + 2/3, rounded up"
  expect "{paid.members[1].explanation.reason(second[1], 1)}"
    == "20, from a share of 30, held to the cap"
}

test "what capped districts can't take may lift another off its floor" {
  roll = with_ids([1, 2, 3])
  paid = divide_at_national_rate(90, [
    District { id: 1, weight: 1, cap: 10, members: roll[..1] },
    District { id: 2, weight: 1, floor: 35, members: roll[1..2] },
    District { id: 3, weight: 1, cap: 38, members: roll[2..] },
  ])

  expect amounts(paid) == [[10], [42], [38]]
  expect "{paid.rate}" == "42"
  expect paid.districts.map(one => one.standing) == [:capped, :free, :capped]
}

test "districts that their own weights would raise or cap can all be free at a national rate" {
  var roll = samples.with_weights([1, 1, 1, 0, 1, 2])
  (roll[0].floor, roll[2].cap, roll[3].floor) = (70, 5, 2)
  districts = [
    District { id: 1, weight: 0, members: roll[..1] },
    District { id: 2, weight: 1, cap: 20, members: roll[1..2] },
    District { id: 3, weight: 1, members: roll[2..4] },
    District { id: 4, weight: 1, members: roll[4..] },
  ]

  by_weight = divide_among_districts(140, districts)
  expect by_weight.members.map(division => division.amounts) == [[70], [20], [5, 2], [14, 29]]
  expect by_weight.districts.explanation.raised == 1
  expect by_weight.districts.explanation.capped == 2
  expect List.filled_by(4, at => "{by_weight.district_reason(at)}") == [
    "70, from a share of 0, raised to what its members need",
    "20, from a share of 43, held to the cap",
    "7, from a share of 43, held to what its members can take",
    "43, from a share of 43, paid exactly",
  ]

  paid = divide_at_national_rate(140, districts)
  expect amounts(paid) == [[70], [16], [5, 2], [16, 31]]
  expect "{paid.rate}" == "63/4"
  expect paid.districts.all(one => one.standing is :free)
  expect paid.districts.map(one => "{one.due}") == ["70", "15 + 3/4", "7", "47 + 1/4"]
}

test "the national queue goes by identifiers, whatever someone's district and position" {
  roll = with_ids([5, 1, 4, 2, 6, 3])
  districts =
    List.filled_by(3, at => District { id: at + 1, weight: 1, members: roll.chunk(at, 2) })
  paid = divide_at_national_rate(10, districts)
  expect amounts(paid) == [[1, 2], [2, 2], [1, 2]]
  expect paid.districts.map(one => one.amount) == [3, 4, 3]

  cutoffs = paid.members.filter_map(division => division.explanation.cutoff)
  expect cutoffs.map(cutoff => (cutoff.id, cutoff.position)) == [(1, 1), (4, 0), (3, 1)]

  by_weight = divide_among_districts(10, districts)
  expect by_weight.districts.amounts == [4, 3, 3]
  expect by_weight.members.map(division => division.amounts) == [[2, 2], [1, 2], [1, 2]]
}

test "the queue passes over someone whose district has reached its cap" {
  (first, second) = (with_ids([1, 2, 3], 5), with_ids([4], 4) + with_ids([5, 6]))
  var districts = [
    District { id: 1, weight: 1, cap: 5, members: first },
    District { id: 2, weight: 1, members: second },
  ]

  paid = divide_at_national_rate(7, districts)
  expect amounts(paid) == [[2, 2, 1], [2, 0, 0]]
  expect "{paid.rate}" == "1/3"
  expect paid.districts.map(one => "{one.due} {one.standing}") == ["5 free", "2 free"]
  expect paid.members[0].explanation.reason(first[2], 2).outcome == :rounded_down

  districts[0].cap = top
  expect amounts(divide_at_national_rate(7, districts)) == [[2, 2, 2], [1, 0, 0]]
}

test "a free district that's left below its floor gets the first coins" {
  (first, second) = (with_ids([1, 2, 3, 4], 7), with_ids([7, 6, 5], 4))
  var districts = [
    District { id: 1, weight: 1, members: first },
    District { id: 2, weight: 1, floor: 1, members: second },
  ]

  paid = divide_at_national_rate(4, districts)
  expect amounts(paid) == [[1, 1, 1, 0], [0, 0, 1]]
  expect "{paid.rate}" == "1/10"
  expect paid.districts.map(one => one.standing) == [:free, :free]

  districts[1].floor = 0
  expect amounts(divide_at_national_rate(4, districts)) == [[1, 1, 1, 1], [0, 0, 0]]
}

fn pay_with_a_weightless_district(fund: Int, last_id: Int = 4) -> NationalDistribution {
  first = [Recipient { id: 1, weight: 1, floor: 2 }, Recipient { id: 2, weight: 1 }]
  second = [Recipient { id: 3, weight: 2 }, Recipient { id: last_id, weight: 0, floor: 4 }]
  divide_at_national_rate(fund, [
    District { id: 1, weight: 0, floor: 7, members: first },
    District { id: 2, weight: 9, floor: 10, cap: 30, members: second },
    District { id: 3, weight: 1, members: [] },
  ])
}

test "the least that a district of weight 0 needs counts as its cap" {
  least = pay_with_a_weightless_district(17)
  expect amounts(least) == [[4, 3], [6, 4], []]
  expect "{least.rate}" == "0"
  expect least.districts.map(one => one.standing) == [:raised, :raised, :free]

  most = pay_with_a_weightless_district(37)
  expect amounts(most) == [[4, 3], [26, 4], []]
  expect "{most.rate}" == "13"
  expect sentences(most) == [
    "7, from a due of 26, capped, paid at a rate of 7/2",
    "30, from a due of 30, free, paid at a rate of 13",
    "0, from a due of 0, free, paid at a rate of 13",
  ]
}

test "a fund that the districts can't share is refused, and a repeat before that" {
  expect pay_with_a_weightless_district(16) fails Impossible.fund_too_small(17)
  expect pay_with_a_weightless_district(38) fails Impossible.fund_too_large(37)
  expect pay_with_a_weightless_district(
    each(16, 17, 37, 38),
    last_id: 1,
  ) fails Impossible.repeated_member(MemberRepeat {
    id: 1,
    first: Place { district: 1, position: 0 },
    second: Place { district: 2, position: 1 },
  })
}

test "the largest fund is paid at a rate whose weight is too large for an Int" {
  roll = with_ids([1, 2, 4], top) + with_ids([3], top - 1)
  paid = divide_at_national_rate(top, [
    District { id: 1, weight: 1, cap: 1 << 61, members: roll[..2] },
    District { id: 2, weight: 1, members: roll[2..3] },
    District { id: 3, weight: 1, members: roll[3..] },
  ])

  expect amounts(paid) == [[1 << 60, 1 << 60], [3 << 60], [(3 << 60) - 1]]
  expect paid.rate.coins == (3 << 61) - 1
  expect paid.rate.weight == (i128(1) << 64) - 3
}

test "where identifiers are issued by district, one district wins every tie" {
  set_time_limit(120s)
  roll = List.filled_by(2_000_000, at => Recipient { id: at + 1, weight: 1 })
  paid = divide_at_national_rate(201_000_000, [
    District { id: 1, weight: 1, members: roll[..1_000_000] },
    District { id: 2, weight: 1, members: roll[1_000_000..] },
  ])

  expect sentences(paid) == [
    "101000000, from a due of 100500000, free, paid at a rate of 201/2",
    "100000000, from a due of 100500000, free, paid at a rate of 201/2",
  ]
}
