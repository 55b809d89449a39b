// Finds the first identifier in a list that has already appeared.
//
// One set of tens of millions would be slow and large. So the list is cut into a few runs, and each
// is sorted in place. A narrow range of identifiers can then be collected from every run and
// checked in a core's own cache, and threads take different ranges. That shows which run has the
// first repeat, if any does.

part proofs/repeats

import parallel
import sorted/numbers
import ./slices { piece }

const run_count = 32

// Ranges are cut by a sample of the sorted runs. So whatever the identifiers, a range has at most
// `(samples_per_range + run_count) * sample_gap` different ones, give or take a gap.
const sample_gap = 256
const samples_per_range = 64

// A list of up to this size is a single run.
const max_short = samples_per_range * sample_gap

// An identifier, where it first appeared and where it appeared again. Positions count from 0.
pub data Repeat { id: Int, first: Size, second: Size }

// A district's identifier, and a position among its members.
pub data Place { district: Int, position: Size }

pub data MemberRepeat { id: Int, first: Place, second: Place }

Place is Shown {
  fn text(self) -> Text { "position {@position} of district {@district}" }
}

pub spec fn differ_before(end: Int, ids: [Int]) -> Bool {
  every j in 0..min(end, ids.size) {
    every i in 0..j { ids[i] != ids[j] }
  }
}

// It names two entries that have its identifier, and nothing is repeated before the second.
pub spec fn Repeat.is_first_in(self, ids: [Int]) -> Bool {
  @first < @second < ids.size
    and ids[@first] == @id
    and ids[@second] == @id
    and differ_before(@second, ids)
}

// Sorting uses up the list, and a copy would double the memory. So if there's a repeat, this calls
// `list_ids` again to find its places.
pub inline fn first_repeat(list_ids: pure fn() -> List<Int>) -> Repeat? {
  start = try first_repeating_run(list_ids())
  first_in_run(start, list_ids())
}

fn run_size_for(size: Size) -> Size {
  if size <= max_short { size } else { size.ceil_div(run_count) }
}

// The start of the run that has the first repeat.
fn first_repeating_run(take ids: List<Int>) -> Size? {
  spec unsorted = old ids

  claim differ_before(result else unsorted.size, unsorted)

  if ids.size <= max_short {
    return if all_differ(ids) { none } else { 0 }
  }

  run_size = run_size_for(ids.size)
  sort_runs(edit ids, run_size)
  bounds = range_bounds(ids)
  counts =
    parallel.filled_by(bounds.size - 1, k => clean_runs(ids, run_size, bounds[k], bounds[k + 1]))
  clean = counts.min() else panic("there's always a range")
  prove every j in 0..min(clean * run_size, ids.size) {
    every i in 0..j { ids[i] != ids[j] }
  } by {
    k = range_of(ids[j], bounds)
    prove clean * run_size <= counts[k] * run_size
  }

  proof sorting_runs_hides_no_repeat(ids, unsorted, run_size, clean)
  if clean * run_size < ids.size { clean * run_size } else { none }
}

fn all_differ(take ids: List<Int>) -> Bool {
  claim if result { differ_before((old ids).size, old ids) }

  numbers.sort_ints(edit ids)
  proof permutation_distinct(ids, old ids, id => id)
  rise(ids)
}

simd fn rise(ids: [Int]) -> Bool {
  claim result == every at in 1..ids.size { ids[at - 1] < ids[at] }

  var falls = 0
  for at in 1..ids.size { falls += Int(ids[at - 1] >= ids[at]) }
  falls == 0
}

fn sort_runs(edit ids: [Int], run_size: Size) {
  require run_size > 0
  claim are_runs_sorted(ids, run_size), have_the_same_runs(ids, old ids, run_size)

  parallel.each_index(ids.size.ceil_div(run_size), k => {
    invariant every j in 0..k { is_in_order(piece(ids, j, run_size)) }
    invariant every j in 0..k {
      is_permutation(piece(ids, j, run_size), piece(old ids, j, run_size))
    }

    numbers.sort_ints(edit ids.chunk_up_to(k, run_size))
  })
}

// Each two neighbors are the ends of a range, and together they cover every Int.
fn range_bounds(runs: [Int]) -> List<Int> {
  claim result.size >= 2, result[0] == Int.min_value(), result[result.size - 1] == Int.max_value()

  var sample = parallel.filled_by(runs.size / sample_gap, k => runs[k * sample_gap])
  numbers.sort_ints(edit sample)

  var bounds: List<Int> = [Int.min_value()]
  for at in samples_per_range..sample.size by samples_per_range {
    if bounds.last() != sample[at] { bounds.push(sample[at]) }
  }

  bounds.push(Int.max_value())
  bounds
}

// How many runs go by before an identifier from `low` to `high` is repeated.
fn clean_runs(runs: [Int], run_size: Size, low: Int, high: Int) -> Size {
  require run_size > 0
  proved require are_runs_sorted(runs, run_size)
  claim differ_in_range(result * run_size, runs, low, high)

  (found, ends) = collect(runs, run_size, low, high)
  clean = if all_differ(found) {
    ends.size - 1
  } else {
    ends.partition_point(end => all_differ(copy found[..end])) - 1
  }

  prove found[..ends[clean]] == in_range(min(clean * run_size, runs.size), runs, low, high)
  proof range_hides_no_repeat(min(clean * run_size, runs.size), runs, low, high)
  clean
}

// A range's identifiers from each run in turn, and how many came from none of the runs, from the
// first, from the first two and so on.
fn collect(runs: [Int], run_size: Size, low: Int, high: Int) -> (List<Int>, List<Size>) {
  require run_size > 0
  proved require are_runs_sorted(runs, run_size)
  claim every k, end in result.1 {
    end <= result.0.size and result.0[..end] == in_range(k * run_size, runs, low, high)
  }

  var found = List<Int>(), ends: List<Size> = [0]
  found.reserve(2 * max_short)
  for k in 0..runs.size.ceil_div(run_size) {
    invariant ends.size == k + 1, ends[k] == found.size

    // Each end so far marks off what the runs before it have in the range.
    invariant every j, end in ends {
      end <= found.size and found[..end] == in_range(j * run_size, runs, low, high)
    }

    prove is_in_order(piece(runs, k, run_size))
    part = between(low, high, runs.chunk_up_to(k, run_size))

    // A run that repeats itself isn't clean, and may have millions of copies of one identifier.
    if not rise(part) { break }

    found.extend(part)
    ends.push(found.size)
  }

  (found, ends)
}

fn between(low: Int, high: Int, run: [Int]) -> [Int] {
  proved require is_in_order(run)
  claim result == in_range(run.size, run, low, high)

  run[run.partition_point(id => id < low)..run.partition_point(id => id <= high)]
}

// A Set's hash has a random key, so nobody can choose identifiers that slow this down.
fn first_in_run(start: Size, ids: [Int]) -> Repeat {
  claim if differ_before(start, ids) { result.is_first_in(ids) }

  run = ids[start..].first_items(run_size_for(ids.size))
  in_run = Set.of(run)
  var seen = Set.of(parallel.filter(ids[..start], id => in_run.has(id)))
  for at, id in run {
    invariant if differ_before(start, ids) { differ_before(start + at, ids) }
    invariant every i in 0..start + at {
      if in_run.has(ids[i]) { seen.has(ids[i]) }
    }

    if not seen.add(id) {
      second = start + at
      return Repeat { id, first: ids[..second].find(id) else panic("it was seen"), second }
    }
  }

  panic("the run has no repeat")
}
