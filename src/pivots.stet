// Chooses the values at which a search tries its total. Which ones decides only how fast it is.

import random
import sorted
import ./terms { Recipient }
import ./thresholds { Bracket, Threshold, cap_threshold, floor_threshold }
import ./view { View }

// This many take seven or eight passes, and nearly always leave few enough to copy.
const sample_size = 127

// A search over several districts copies those who are still undecided once they're this few, of
// the `size` that it had.
pub fn are_few(undecided: Int, size: Int) -> Bool { undecided <= size / 16 }

// Up to `count` thresholds inside the bracket, of people drawn from one list, in order.
pub fn drawn_thresholds(pending: View, bracket: Bracket, count: Size) -> List<Threshold> {
  var rng = random.new(pending.size()), chosen = List<Threshold>()
  for _ in 0..count {
    recipient = pending.at(rng.below(pending.size()))
    for threshold in [floor_threshold(recipient), cap_threshold(recipient)] {
      if chosen.size < count and bracket.surrounds(threshold) { chosen.push(threshold) }
    }
  }

  chosen.sort_with(Threshold.is_below)
  chosen
}

// Each slice's median threshold inside the bracket, in order.
pub fn median_thresholds(pending: View, bracket: Bracket) -> List<Threshold> {
  var chosen = slice_medians(pending, slice => bracket.thresholds_inside(slice), Threshold.is_below)
  chosen.sort_with(Threshold.is_below)
  chosen
}

// Some of several lists' `candidates`, in order. The first try takes a sample's, and a retry takes
// each slice's median.
pub inline fn choose<T: Plain>(
  lists: [[Recipient]],
  is_retry: Bool,
  candidates: pure fn([Recipient]) -> List<T>,
  before: pure fn(T, T) -> Bool,
) -> List<T> {
  var chosen = if is_retry {
    lists.flat_map(list => slice_medians(View(list), candidates, before))
  } else {
    candidates(sample_of(lists))
  }

  chosen.sort_with(before)
  chosen
}

// At most half of all the candidates lie between two of these that are neighbors in value, however
// the list is arranged.
inline fn slice_medians<T: Plain>(
  list: View,
  candidates: pure fn([Recipient]) -> List<T>,
  before: pure fn(T, T) -> Bool,
) -> List<T> {
  list.map_slices(slice => median(candidates(slice), before)).filter_map(each => each)
}

pub inline fn median<T: Plain>(take items: List<T>, before: pure fn(T, T) -> Bool) -> T? {
  if items.is_empty() { return none }

  middle = items.size / 2
  sorted.select_nth(edit items, middle, before)
  items[middle]
}

// One recipient from each of some equal stretches of the lists, read as one.
pub fn sample_of(lists: [[Recipient]]) -> List<Recipient> {
  size = lists.sum(list => list.size)
  stretch = max(size.ceil_div(sample_size), 1)
  var rng = random.new(size), sample = List<Recipient>(), start = 0
  var next = rng.below(stretch)
  for list in lists {
    while next < start + list.size {
      sample.push(list[next - start])
      next = sample.size * stretch + rng.below(stretch)
    }

    start += list.size
  }

  sample
}
