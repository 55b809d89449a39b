part of repeats

spec fn is_in_order(ids: [Int]) -> Bool {
  every j in 0..ids.size {
    every i in 0..j { ids[i] <= ids[j] }
  }
}

spec fn are_runs_sorted(ids: [Int], run_size: Int) -> Bool {
  run_size > 0
    and every k in 0..ids.size.ceil_div(run_size) { is_in_order(piece(ids, k, run_size)) }
}

spec fn have_the_same_runs(a: [Int], b: [Int], run_size: Int) -> Bool {
  run_size > 0 and a.size == b.size and every k in 0..a.size.ceil_div(run_size) {
    is_permutation(piece(a, k, run_size), piece(b, k, run_size))
  }
}

spec fn differ_in_range(end: Int, ids: [Int], low: Int, high: Int) -> Bool {
  every j in 0..min(end, ids.size) {
    every i in 0..j {
      if low <= ids[j] <= high { ids[i] != ids[j] }
    }
  }
}

spec fn in_range(end: Int, ids: [Int], low: Int, high: Int) -> [Int] {
  ids[..max(min(end, ids.size), 0)].filter(id => low <= id <= high)
}

proof fn range_hides_no_repeat(end: Int, ids: [Int], low: Int, high: Int) {
  spec found = in_range(end, ids, low, high)

  require 0 <= end <= ids.size
  decreases end

  claim if differ_before(found.size, found) { differ_in_range(end, ids, low, high) }

  if end > 0 { range_hides_no_repeat(end - 1, ids, low, high) }
}

// The number of a range that holds this identifier.
spec fn range_of(id: Int, bounds: [Int]) -> Int {
  require bounds.size >= 2, bounds[0] <= id <= bounds[bounds.size - 1]
  decreases bounds.size
  claim 0 <= result < bounds.size - 1, bounds[result] <= id <= bounds[result + 1]

  last = bounds.size - 2
  if bounds[last] <= id { last } else { range_of(id, bounds[..last + 1]) }
}

proof fn sorting_runs_hides_no_repeat(sorted: [Int], ids: [Int], run_size: Int, count: Int) {
  spec end = min(count * run_size, ids.size)

  require have_the_same_runs(sorted, ids, run_size), count >= 0
  decreases count

  claim is_permutation(sorted[..end], ids[..end])
  claim if differ_before(end, sorted) { differ_before(end, ids) }

  if count > 0 {
    sorting_runs_hides_no_repeat(sorted, ids, run_size, count - 1)
    start = min((count - 1) * run_size, ids.size)
    prove ids[..end] == ids[..start] + piece(ids, count - 1, run_size)
  }
}
