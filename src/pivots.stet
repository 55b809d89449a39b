// Chooses the values at which a search over several districts tries its total. Which ones decides
// only how fast the search is.

import random
import sorted
import ./slices { map_slices }
import ./terms { Recipient }

// This many take seven or eight passes, and nearly always leave few enough to copy.
const sample_size = 127

// A search copies those who are still undecided once they're this few, of the `size` that it had.
pub fn are_few(undecided: Int, size: Int) -> Bool { undecided <= size / 16 }

// Some of the recipients' `candidates`, in order. The first try takes a sample's. A retry takes
// each slice's median, which halves the candidates however the lists are arranged.
pub inline fn choose<T: Plain>(
  lists: [[Recipient]],
  is_retry: Bool,
  candidates: pure fn([Recipient]) -> List<T>,
  before: pure fn(T, T) -> Bool,
) -> List<T> {
  var chosen = if is_retry {
    medians = lists.flat_map(list => map_slices(list, slice => median(candidates(slice), before)))
    medians.filter_map(each => each)
  } else {
    candidates(sample_of(lists))
  }

  chosen.sort_with(before)
  chosen
}

pub inline fn median<T: Plain>(take items: List<T>, before: pure fn(T, T) -> Bool) -> T? {
  if items.is_empty() { return none }

  middle = items.size / 2
  sorted.select_nth(edit items, middle, before)
  items[middle]
}

// One recipient from each of some equal stretches of the lists, read as one.
pub fn sample_of(lists: [[Recipient]]) -> List<Recipient> {
  size = lists.sum(list => list.size)
  stretch = max(size.ceil_div(sample_size), 1)
  var rng = random.new(size), sample = List<Recipient>(), start = 0
  var next = rng.below(stretch)
  for list in lists {
    while next < start + list.size {
      sample.push(list[next - start])
      next = sample.size * stretch + rng.below(stretch)
    }

    start += list.size
  }

  sample
}
