part of selection

// How many contenders have this digit or a larger one.
spec fn reaching(groups: [List<Contender>], digit: Int) -> Int {
  groups.sum(group => group.count(contender => contender.digit >= digit))
}

spec fn having(group: [Contender], digit: Int) -> Int {
  group.count(contender => contender.digit == digit)
}

spec fn is_histogram_of(counts: Histogram, groups: [List<Contender>]) -> Bool {
  every digit in 0..digit_count { counts[digit] == groups.sum(group => having(group, digit)) }
}

proof fn reaching_steps_down(groups: [List<Contender>], digit: Int) {
  claim reaching(groups, digit)
    == reaching(groups, digit + 1) + groups.sum(group => having(group, digit))
}

proof fn all_are_tied(groups: [List<Contender>], digit: Int, size: Int) {
  require groups.sum(group => having(group, digit)) >= groups.sum(group => group.size)
  claim reaching(groups, digit + 1) == 0
  claim groups.sum(group => having(group, digit)) == groups.sum(group => group.size)
  claim every at in 0..size {
    if is_entered(groups, at) { digit_at(groups, at) == digit }
  }
}

// Of those who have left the selection, just the ones ahead of whoever is still in it were paid.
spec fn is_decided_so_far(
  before: [Int],
  entered: [List<Contender>],
  amounts: [Int],
  groups: [List<Contender>],
  keys: [SortKey],
) -> Bool {
  before.size == keys.size and amounts.size == keys.size and every rival in 0..keys.size {
    if is_entered(groups, rival) {
      is_entered(entered, rival) and every at in 0..keys.size {
        has_left = is_entered(entered, at) and not is_entered(groups, at)
        amounts[at] == before[at] + Int(has_left and as_number(keys[at]) >= as_number(keys[rival]))
      }
    }
  }
}

// The key differs from the sample only in these bits.
spec fn differs_within(key: SortKey, sample: SortKey, bits: SortKey) -> Bool {
  every word in 0..key_words { is_subset(key[word] ^ sample[word], bits[word]) }
}

spec fn is_subset(bits: u64, of: u64) -> Bool {
  opaque

  bits & ~of == 0
}

// No bit is set above the place's digit.
spec fn Place.is_top_of(self, bits: SortKey) -> Bool {
  bits[@word] >> @shift < digit_count and every word in 0..@word { bits[word] == 0 }
}

spec fn Place.orders(self, a: SortKey, b: SortKey) -> Bool {
  if @digit_of(a) > @digit_of(b) { as_number(a) > as_number(b) }
}

proof fn top_digit_decides_a_word(a: u64, b: u64, sample: u64, bits: u64, shift: u8) {
  require shift < 64, bits >> shift < digit_count
  require (a ^ sample) & ~bits == 0, (b ^ sample) & ~bits == 0
  claim if u8.wrap(a >> shift) > u8.wrap(b >> shift) { a > b } by bits
}

proof fn top_digit_decides(a: SortKey, b: SortKey, sample: SortKey, bits: SortKey, place: Place) {
  require differs_within(a, sample, bits), differs_within(b, sample, bits), place.is_top_of(bits)
  claim place.orders(a, b)

  prove every word in 0..place.word { a[word] == sample[word] and b[word] == sample[word] }

  top_digit_decides_a_word(
    a[place.word],
    b[place.word],
    sample[place.word],
    bits[place.word],
    u8(place.shift),
  )
}

// The group has the same contenders as before, each with their key's digit at this place.
spec fn is_moved(
  before: [Contender],
  group: [Contender],
  start: Int,
  place: Place,
  keys: [SortKey],
) -> Bool {
  group.size == before.size and every i in 0..group.size {
    group[i].offset == before[i].offset
      and if keys.get(start + before[i].offset) is some(key) {
        group[i].digit == place.digit_of(key)
      }
  }
}

// How many of the keys are larger than this one.
spec fn rank_of(key: SortKey, keys: [SortKey]) -> Int {
  keys.count(rival => as_number(rival) > as_number(key))
}

proof fn larger_ranks_earlier(keys: [SortKey], a: SortKey, b: SortKey) {
  decreases keys.size
  claim if as_number(a) >= as_number(b) { rank_of(a, keys) <= rank_of(b, keys) }
  claim if as_number(a) > as_number(b) and keys.has(a) { rank_of(a, keys) < rank_of(b, keys) }
  claim rank_of(a, keys) + Int(keys.has(a)) <= keys.size

  if keys.size > 0 { larger_ranks_earlier(keys[..keys.size - 1], a, b) }
}

// Distinct keys have each rank once.
proof fn ranks_count_up(keys: [SortKey], coins: Int) {
  require 0 <= coins <= keys.size
  require every j in 0..keys.size {
    every i in 0..j { as_number(keys[i]) != as_number(keys[j]) }
  }

  decreases coins
  claim keys.count(key => rank_of(key, keys) < coins) == coins
  claim coins == 0 or any key in keys { rank_of(key, keys) == coins - 1 }

  if coins == 0 { return }
  ranks_count_up(keys, coins - 1)

  pigeonhole_in_range(keys, key => rank_of(key, keys), 0, keys.size)
  if keys.find_where(key => rank_of(key, keys) == coins - 1) is some(last) {
    count_differs_at(
      keys,
      last,
      key => rank_of(key, keys) < coins,
      key => rank_of(key, keys) < coins - 1,
    )
  }
}

// The list has just the contenders before `end`, in order.
spec fn are_listed(positions: [Size], groups: [List<Contender>], end: Int) -> Bool {
  (every position in positions { position < end and is_entered(groups, position) })
    and (every j in 0..positions.size {
      every i in 0..j { positions[i] < positions[j] }
    })
    and every at in 0..end {
      if is_entered(groups, at) {
        any position in positions { position == at }
      }
    }
}

pub proof fn entering_keeps_the_rest(group: [Contender], next: Contender) {
  require is_tidy(group, next.offset)
  claim is_tidy(group + [next], next.offset + 1), digit_in(group, next.offset) == -1
  claim every offset: Int {
    digit_in(group + [next], offset)
      == if offset == next.offset { Int(next.digit) } else { digit_in(group, offset) }
  }
}

pub proof fn nobody_is_past_the_end(groups: [List<Contender>], size: Int) {
  require size >= 0,
    groups.size == size.ceil_div(slice_size),
    every group in groups { is_tidy(group, slice_size) }
  require every at in size..groups.size * slice_size { not is_entered(groups, at) }
  claim are_tidy(groups, size)

  prove every k, group in groups {
    every each in group { k * slice_size + each.offset < size }
  } by {
    prove is_entered(groups, k * slice_size + each.offset)
  }
}
