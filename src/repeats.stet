// Finds the first identifier in a list that has already appeared.

// An identifier, where it first appeared and where it appeared again. Positions count from 0.
pub data Repeat { id: Int, first: Size, second: Size }

// A district's identifier, and a position among its members.
pub data Place { district: Int, position: Size }

pub data MemberRepeat { id: Int, first: Place, second: Place }

Place is Shown {
  fn text(self) -> Text { "position {@position} of district {@district}" }
}

pub spec fn differ_before(end: Int, ids: [Int]) -> Bool {
  every j in 0..min(end, ids.size) {
    every i in 0..j { ids[i] != ids[j] }
  }
}

// It names two entries that have its identifier, and nothing is repeated before the second.
pub spec fn Repeat.is_first_in(self, ids: [Int]) -> Bool {
  @first < @second < ids.size
    and ids[@first] == @id
    and ids[@second] == @id
    and differ_before(@second, ids)
}

pub fn first_repeat(ids: [Int]) -> Repeat? {
  claim if result is some(found) { found.is_first_in(ids) } else { differ_before(ids.size, ids) }

  var seen = Set<Int>()
  for second, id in ids {
    invariant differ_before(second, ids), every i in 0..second { seen.has(ids[i]) }

    if not seen.add(id) {
      return Repeat { id, first: ids[..second].find(id) else panic("it was seen"), second }
    }
  }

  none
}
