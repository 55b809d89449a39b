import random { Rng }
import ../tests/model

type Numbering = rising | falling | scattered | high_bits | extremes | interleaved

fn distinct_ids(numbering: Numbering, count: Size, edit rng: Rng) -> List<Int> {
  List.filled_by(count, at => match numbering {
    :rising => at
    :falling => -at
    :scattered => Int.wrap(rng.next())
    :high_bits => (at * 7919 % 1_000_003) << 40
    :extremes => if at % 2 == 0 { Int.max_value() - at / 2 } else { Int.min_value() + at / 2 }
    :interleaved => at % sample_gap * count + at
  })
}

fn expect_the_models_repeat(ids: [Int]) {
  expect first_repeat(() => ids)
    == model.first_repeat(ids).map(((first, second)) => Repeat { id: ids[first], first, second })
}

test "it finds the model's repeat in a short list" (ids: List<Int>) {
  expect_the_models_repeat(ids)
}

test "it finds the model's repeat in several runs and ranges" {
  var rng = random.new(each(1..4))
  var ids = distinct_ids(each(Numbering.all), rng.between(max_short, 4 * max_short), edit rng)
  for _ in 0..each(0, 1, 5, 1000) { ids[rng.below(ids.size)] = ids[rng.below(ids.size)] }
  expect_the_models_repeat(ids)
}

test "it finds a repeat at the edge of a run" {
  var rng = random.new(1)
  var ids = distinct_ids(:extremes, max_short + each(0, 1), edit rng)
  edge = ids.size.ceil_div(run_count)
  ids[each(edge - 1, edge, ids.size - 1)] = ids[each(0, 1, edge - 1, ids.size - 2)]
  expect_the_models_repeat(ids)
}

test "it finds a repeat at the edge of a range" {
  var ids = List.filled_by(3 * max_short, at => at)
  ids[ids.size - 1] = range_bounds(ids)[1] + each(-1..2)
  expect_the_models_repeat(ids)
}

test "it finds the first repeat when a list goes round again and again" {
  period = each(1, 2, 1000, 2 * max_short)
  expect_the_models_repeat(List.filled_by(4 * max_short, at => at % period))
}

// That bounds the sets' memory, and keeps them in the cache.
test "no numbering crowds a range" {
  var rng = random.new(1)
  var ids = distinct_ids(each(Numbering.all), 8 * max_short + 1, edit rng)
  sort_runs(edit ids, run_size_for(ids.size))
  bounds = range_bounds(ids)
  for k in 1..bounds.size {
    expect ids.count(id => bounds[k - 1] <= id <= bounds[k])
      <= (samples_per_range + run_count + 1) * sample_gap
  }
}

// Each of its ranges reads all of its copies in a run.
test "an identifier is in only two ranges, however often it's repeated" {
  expect range_bounds(List.filled(8 * max_short, 5)) == [Int.min_value(), 5, Int.max_value()]
}
