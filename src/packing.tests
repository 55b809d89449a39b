import random
import ../tests/samples { Kind }

test "terms come out of a word as they went in" (terms: Terms) {
  expect Terms(terms.word()) == terms
}

test "a list is packed just when each weight and floor fits" {
  var recipients = List.filled(part_size + 3, Recipient { id: 1, weight: 1 })
  (weight, floor, cap, is_packed) = each(
    (max_weight, max_coins, max_coins, true),
    (0, max_coins, Int.max_value(), true),
    (max_weight + 1, 0, 1, false),
    (1, max_coins + 1, Int.max_value(), false),
    (1, 2, 1, false),
  )

  recipients[each(0, 100, part_size + 2)] = Recipient { id: 1, weight, floor, cap }
  expect (pack(recipients) is not none) == is_packed
}

test "packing finds the capacity that the wide code does" (kind: Kind, count: u8, seed: Int) {
  var rng = random.new(seed)
  recipients = samples.recipients(kind, count, edit rng)
  roll = pack(recipients) else return
  expect roll.summary.capacity == limits.capacity_of(recipients)
}

test "identifiers have to ascend from one part to the next" {
  var recipients = List.filled_by(part_size + 1, id => Recipient { id, weight: 1 })
  expect pack(recipients)?.summary.ids_ascend == true

  recipients[part_size].id -= 1
  expect pack(recipients)?.summary.ids_ascend == false
}
