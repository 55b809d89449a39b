part of membership

spec fn are_starts_of(starts: [Int], districts: [District]) -> Bool {
  starts.size == districts.size + 1
    and starts[0] == 0
    and (every k, each in districts { starts[k + 1] == starts[k] + each.members.size })
    and every b in 0..starts.size {
      every a in 0..b { starts[a] <= starts[b] }
    }
}

spec fn are_ids_of(ids: [Int], districts: [District], starts: [Int]) -> Bool {
  are_starts_of(starts, districts)
    and ids.size == starts[districts.size]
    and every k, each in districts {
      every at, member in each.members { ids[starts[k] + at] == member.id }
    }
}

proof fn one_list_is_in_reading_order(
  ids: [Int],
  districts: [District],
  starts: [Int],
  end: Int,
  position: Int,
) {
  require are_ids_of(ids, districts, starts), 0 <= end < starts.size, position >= 0
  require repeats.differ_before(starts[end] + position, ids)
  claim differ_before(end, position, districts)
}
