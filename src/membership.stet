// Finds the first member who's listed twice, by reading all the districts as one list.

part proofs/membership

import parallel
import ./district { District }
import ./repeats { MemberRepeat, Place }
import ./rule { have_ascending_ids }
import ./slices { read_ahead, slice_size }
import ./terms { Recipient }

// Nobody is listed twice before this position of the district at `end`.
pub spec fn differ_before(end: Int, position: Int, districts: [District]) -> Bool {
  every a, one in districts {
    every b, other in districts {
      every i, first in one.members {
        every j, second in other.members {
          if (a, i) < (b, j) and (b, j) < (end, position) { first.id != second.id }
        }
      }
    }
  }
}

// Nobody is listed twice, in one district or in two.
pub spec fn are_distinct(districts: [District]) -> Bool {
  differ_before(districts.size, 0, districts)
}

spec fn is_at(place: Place, id: Int, district: District) -> Bool {
  place.district == district.id
    and place.position < district.members.size
    and district.members[place.position].id == id
}

// It names two entries that have its identifier, and nobody is repeated before the second.
pub spec fn is_first_repeat(found: MemberRepeat, districts: [District]) -> Bool {
  any a, one in districts {
    any b, other in districts {
      is_at(found.first, found.id, one)
        and is_at(found.second, found.id, other)
        and (a, found.first.position) < (b, found.second.position)
        and differ_before(b, found.second.position, districts)
    }
  }
}

// Whether each district's first identifier is above the last one before it.
pub fn follow_on(districts: [District]) -> Bool {
  proved require every each in districts { have_ascending_ids(each.members) }
  claim if result { are_distinct(districts) }

  var highest: Int? = none
  for k, each in districts {
    invariant every j in 0..k {
      every member in districts[j].members { highest is some(id) and member.id <= id }
    }

    first = each.members.first() else continue
    if highest is some(id) and first.id <= id { return false }
    prove every j, later in each.members {
      every i in 0..j { each.members[i].id < later.id }
    }

    highest = each.members.last()?.id
  }

  true
}

pub fn first_repeat(districts: [District]) -> MemberRepeat? {
  claim (result is none) == are_distinct(districts)
  claim if result is some(found) { is_first_repeat(found, districts) }

  starts = starts_of(districts)
  spec ids = ids_of(districts, starts)
  found = try repeats.first_repeat(() => ids_of(districts, starts))
  (a, b) = (district_at(found.first, starts), district_at(found.second, starts))
  proof one_list_is_in_reading_order(ids, districts, starts, b, found.second - starts[b])
  prove districts[b].members[found.second - starts[b]].id == found.id
  MemberRepeat {
    id: found.id,
    first: Place { district: districts[a].id, position: found.first - starts[a] },
    second: Place { district: districts[b].id, position: found.second - starts[b] },
  }
}

// Where each district starts in the one list, and then where that ends.
fn starts_of(districts: [District]) -> List<Int> {
  claim are_starts_of(result, districts)

  var starts: List<Int> = [0]
  for at, each in districts { starts.push(starts[at] + each.members.size) }
  starts
}

fn ids_of(districts: [District], starts: [Int]) -> List<Int> {
  proved require are_starts_of(starts, districts)
  claim are_ids_of(result, districts, starts)

  var ids = List.filled(starts[districts.size], 0)

  // allow(slow-guard): it reads each start once.
  parallel.parts(edit ids, starts, (k, edit part) => copy_ids(districts[k].members, edit part))
  ids
}

fn copy_ids(members: [Recipient], edit ids: [Int]) {
  require ids.size == members.size
  claim every at, member in members { ids[at] == member.id }

  ids.parallel_chunks(slice_size, (start, edit slice) => {
    for at, edit id in slice {
      read_ahead(members, start + at)
      id = members[start + at].id
    }
  })
}

fn district_at(at: Size, starts: [Int]) -> Size {
  claim result < starts.size, starts[result] <= at
  claim result + 1 == starts.size or at < starts[result + 1]

  starts.partition_point(start => start <= at) - 1
}
