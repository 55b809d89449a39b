import random

// Every third position sits out. The mask decides which bits of the keys can differ.
fn expect_the_largest_to_win(count: Size, mask: u64, seed: Int) {
  var rng = random.new(seed)
  keys: List<SortKey> =
    List.filled_by(count, at => [rng.next() & mask, rng.next() & mask, rng.next() & mask, u64(at)])
  entered = List.filled_by(count, at => at).filter(at => at % 3 != 2)
  coins = 1 + rng.below(entered.size)

  var groups = List.filled(slice_count(count), List<Contender>())
  for at in entered {
    contender = Contender { offset: u16(at % slice_size), digit: u8(keys[at][0] >> 56) }
    groups[at / slice_size].push(contender)
  }

  winners = entered.sorted_by(at => (keys[at][0], keys[at][1], keys[at][2], at)).last_items(coins)
  var expected = List.filled(count, 0), amounts = List.filled(count, 0)
  for at in winners { expected[at] = 1 }

  expect award(coins, edit amounts, edit groups, proof_only(keys), at => keys[at], _ => {})
    == winners[0]
  expect amounts == expected
}

test "it picks those that sorting would" (others: u8, mask: u64, seed: Int) {
  expect_the_largest_to_win(Int(others) + 1, mask, seed)
}

test "it picks those that sorting would, over several slices" {
  count = each(slice_size, 2 * slice_size + 1)
  expect_the_largest_to_win(count, each(u64(0), 0x8000_0000_0000_0001, u64.max_value()), 1)
}

test "it picks those that sorting would, when several threads share the counting" {
  set_time_limit(120s)
  expect_the_largest_to_win(slices_per_histogram * slice_size + 1, u64.max_value(), 1)
}
