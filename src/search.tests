import ../tests/model
import ../tests/samples { Kind }
import ./screen { Screen }
import ./slices { slice_size }

fn expect_the_models_rate(kind: Kind, count: Size, seed: Int) {
  var rng = random.new(seed)
  recipients = samples.recipients(kind, count, edit rng)
  fund = samples.possible_fund(recipients, edit rng)
  if fund == recipients.sum(recipient => recipient.floor) { return }

  expect "{find_rate(fund, View(recipients))}"
    == model.common_rate(fund, recipients)?.lowest_terms()
}

test "it finds the model's rate" (kind: Kind, count: u8, seed: Int) {
  expect_the_models_rate(kind, count, seed)
}

test "it finds the model's rate over several slices" {
  expect_the_models_rate(each(Kind.all), slice_size + 100, 1)
}

test "what a cap holds back raises the rate, and a floor lowers it" {
  free = Recipient { id: 1, weight: 2 }
  expect "{find_rate(12, View([free, Recipient { id: 2, weight: 2 }]))}" == "3"
  expect "{find_rate(12, View([free, Recipient { id: 2, weight: 2, cap: 1 }]))}" == "11/2"
  expect "{find_rate(12, View([free, Recipient { id: 2, weight: 2, floor: 11 }]))}" == "1/2"
}

test "of several rates that use up the fund, it finds the lowest" {
  recipients = [Recipient { id: 1, weight: 1, cap: 2 }, Recipient { id: 2, weight: 1, floor: 9 }]
  expect "{find_rate(11, View(recipients))}" == "2"
}

test "a guess is kept just when it holds the answer" {
  recipients = [Recipient { id: 1, weight: 1, cap: 2 }, Recipient { id: 2, weight: 2, floor: 2 }]
  low = each(0..5)
  high = low + each(1..5)
  bracket = Bracket {
    low: Threshold { coins: low, weight: 1 },
    high: Threshold { coins: high, weight: 1 },
  }

  expect (try_bracket(8, bracket, View(recipients)) is not none) == (low < 3 <= high)
}

test "one recipient whom the samples miss can move the rate far from the guess" {
  var rng = random.new(1)
  var recipients = samples.recipients(:varied, min_sampled_size, edit rng)
  fund = recipients.size * 9000
  recipients.push(Recipient { id: 0, weight: 1, floor: fund / 2 })
  expect try_bracket(fund, guess_bracket(fund, View(recipients)), View(recipients)) is none
  expect "{find_rate(fund, View(recipients))}"
    == model.common_rate(fund, recipients)?.lowest_terms()
}

test "it finds the model's rate in a list long enough to sample" (kind: Kind, seed: Int) {
  set_time_limit(120s)
  expect_the_models_rate(kind, min_sampled_size, seed)
}

// Where a round takes its pivots from in a list of this size, in order.
fn pivot_positions(size: Size, count: Size = pivot_count) -> List<Int> {
  numbered = List.filled_by(size, at => Recipient { id: at, weight: 1, cap: at + 1 })
  var positions =
    drawn_thresholds(View(numbered), Bracket {}, count).map(pivot => pivot.coins - 1).sorted()
  positions.dedup()
  positions
}

test "a list with its lowest caps wherever each round will look takes only a few passes" {
  count = 2000
  var recipients = List.filled_by(count, id => Recipient { id, weight: 1 << 24 })
  var unplaced = List.filled_by(count, at => at), cap = 0
  while not unplaced.is_empty() {
    cap += 1
    for at in reverse pivot_positions(unplaced.size) { recipients[unplaced.remove(at)].cap = cap }
  }

  fund = recipients.sum(each => each.cap) - 1
  var search = Search(Bracket {}, Line {}, recipients), visits = 0
  while search.pending.size > max_few {
    visits += search.pending.size
    search = narrow(fund, search.bracket, search.settled, search.pending)
  }

  expect visits <= 5 * count
}

// Each pending recipient, and each of their thresholds that's inside the bracket.
fn Search.work_left(self) -> Int {
  @pending.sum(each => {
    1 + [floor_threshold(each), cap_threshold(each)].count(limit => @bracket.surrounds(limit))
  })
}

// That keeps the total of all the rounds' sizes linear.
test "a round does a fixed part of the work, however bad its pivots" (kind: Kind, seed: Int) {
  var rng = random.new(seed)
  expect_progress(kind, rng.between(max_few + 1, 1000), edit rng)
}

test "a round over several slices does a fixed part of the work, however bad its pivots" {
  var rng = random.new(each(1..4))
  expect_progress(each(Kind.all), slice_size + each(1, slice_size + 100), edit rng)
}

fn expect_progress(kind: Kind, count: Size, edit rng: random.Rng) {
  var recipients = samples.recipients(kind, count, edit rng)
  if rng.chance(0.5) { recipients.sort_by(each => each.weight) }

  // These leave their floor at once, and reach their cap before anyone else does.
  for at in pivot_positions(count) {
    recipients[at] = Recipient { id: at, weight: Int.max_value(), cap: 1 }
  }

  fund = samples.possible_fund(recipients, edit rng)
  if fund == recipients.sum(each => each.floor) { return }

  before = Search { bracket: Bracket {}, settled: Line {}, pending: recipients }
  after = narrow(fund, before.bracket, before.settled, before.pending)
  expect 12 * after.work_left() <= 11 * before.work_left()
}

test "few are copied out of a long list, wherever its thresholds crowd and however bad the pivots" {
  var rng = random.new(1)
  count = 3 * slice_size
  var recipients = samples.recipients(each(Kind.identical, :tiny, :varied), count, edit rng)
  if each(false, true) {
    for at in pivot_positions(count, long_pivot_count) {
      recipients[at] = Recipient { id: at, weight: Int.max_value(), cap: 1 }
    }
  }

  fund = each(recipients.sum(one => one.floor) + 1, recipients.sum(one => one.most()))
  expect begin(fund, View(recipients)).pending.size <= max_copied(count)
  expect "{finish(fund, narrow_in_place(fund, View(recipients))).settled.rate_for(fund)}"
    == model.common_rate(fund, recipients)?.lowest_terms()
}

// The screen leaves out those who are lighter than someone, unless a floor keeps them in, and those
// whose caps are too low.
fn expect_the_rests_rate(kind: Kind, count: Size, edit rng: random.Rng) {
  recipients = samples.with_few_floors(kind, count, edit rng)
  someone = recipients[rng.below(count)]
  screen =
    Screen(someone.cap / 2 + 1, Rate { coins: someone.cap / 2 + 1, weight: max(someone.weight, 1) })

  rest = recipients.filter(one => not screen.leaves_out(one))
  fund = samples.possible_fund(rest, edit rng)
  if fund == rest.sum(one => one.floor) { return }

  expected = find_rate(fund, View(rest))
  expect find_rate(fund, View { recipients, screen }) == expected
  expect finish(fund, narrow_in_place(fund, View { recipients, screen })).settled.rate_for(fund)
    == expected
}

test "through a screen, it finds the rate of the rest" (kind: Kind, count: u8, seed: Int) {
  var rng = random.new(seed)
  expect_the_rests_rate(kind, Int(count) + 1, edit rng)
}

test "through a screen, it finds the rate of the rest of a long list" {
  var rng = random.new(each(1..3))
  expect_the_rests_rate(each(Kind.all), each(min_sampled_size, 3 * slice_size), edit rng)
}
