part of packed_search

spec fn Pivot.rate(self) -> Rate { @threshold().rate() }

spec fn Pivot.whole_coins(self, terms: Terms) -> Int { (terms.weight * @scaled) >> @shift }

spec fn is_between(rate: Rate, low: Pivot, high: Pivot) -> Bool {
  opaque

  not rate.is_below(low.rate()) and not high.rate().is_below(rate)
}

// Between two rates, a word that isn't pending is paid these coins, and the rate times this weight.
spec fn fixed_between(word: Int, low: Pivot, high: Pivot) -> Int {
  terms = terms_of(word)
  (if high.whole_coins(terms) < terms.floor { terms.floor } else { 0 })
    + (if low.whole_coins(terms) >= terms.cap { terms.cap } else { 0 })
}

spec fn weight_between(word: Int, low: Pivot, high: Pivot) -> Int {
  claim result >= 0

  terms = terms_of(word)
  is_free = low.whole_coins(terms) >= terms.floor and high.whole_coins(terms) < terms.cap
  if is_free { terms.weight } else { 0 }
}

spec fn has_threshold_between(word: Int, low: Pivot, high: Pivot) -> Bool {
  terms = terms_of(word)
  (least, most) = (low.whole_coins(terms), high.whole_coins(terms))
  not (most < terms.floor or least >= terms.cap or (least >= terms.floor and most < terms.cap))
}

spec fn is_line_between(line: Line, words: [Int], low: Pivot, high: Pivot) -> Bool {
  line.fixed == words.sum(word => fixed_between(word, low, high))
    and line.weight == words.sum(word => weight_between(word, low, high))
}

spec fn Split.is_of(self, words: [Int], low: Pivot, high: Pivot) -> Bool {
  is_line_between(@settled, words, low, high)
    and @pending == words.filter(word => has_threshold_between(word, low, high))
}

spec fn is_set(bits: [u8], at: Int) -> Bool {
  0 <= at < bits.size * 8 and has_bit(bits[at / 8], at % 8)
}

// The words before `end` whose bits are set.
spec fn marked(words: [Int], bits: [u8], end: Int) -> [Int] {
  decreases end

  if end <= 0 { return [] }
  earlier = marked(words, bits, end - 1)
  if end <= words.size and is_set(bits, end - 1) { earlier + [words[end - 1]] } else { earlier }
}

proof fn none_is_marked(words: [Int], bits: [u8], from: Int, to: Int) {
  require 0 <= from <= to, every at in from..min(to, words.size) { not is_set(bits, at) }
  decreases to
  claim marked(words, bits, to) == marked(words, bits, from)

  if from < to { none_is_marked(words, bits, from, to - 1) }
}

proof fn marked_is_a_filter(words: [Int], bits: [u8], end: Int, is_kept: fn(Int) -> Bool) {
  require 0 <= end <= words.size, every at, word in words { is_set(bits, at) == is_kept(word) }
  decreases end
  claim marked(words, bits, end) == words[..end].filter(is_kept)

  if end > 0 { marked_is_a_filter(words, bits, end - 1, is_kept) }
}

proof fn loading_keeps_bits(bits: [u8], start: Size) {
  require start % 8 == 0, start / 8 + 8 <= bits.size
  claim every at in start..start + 64 {
    has_bit(bits.load_le64(start / 8), at - start) == is_set(bits, at)
  } by {
    word = bits.load_le64(start / 8)
    prove every k in 0..8 { (word >> (8 * k)) & 255 == bits[start / 8 + k] }
  }
}

proof fn whole_share_compares(pivot: Pivot, terms: Terms, coins: Int, rate: Rate) {
  claim if pivot.whole_coins(terms) >= coins and not rate.is_below(pivot.rate()) {
    terms.weight * rate.coins >= coins * rate.weight
  }

  claim if pivot.whole_coins(terms) < coins and not pivot.rate().is_below(rate) {
    terms.weight * rate.coins < coins * rate.weight
  }
}

proof fn word_is_settled_or_pending(word: Int, low: Pivot, high: Pivot, rate: Rate) {
  require terms_of(word).floor <= terms_of(word).cap, is_between(rate, low, high)
  claim fixed_between(word, low, high) * rate.weight + weight_between(word, low, high) * rate.coins
    == if has_threshold_between(word, low, high) { 0 } else { limited_share(unpacked(word), rate) }

  terms = terms_of(word)
  whole_share_compares(low, terms, terms.floor, rate)
  whole_share_compares(low, terms, terms.cap, rate)
  whole_share_compares(high, terms, terms.floor, rate)
  whole_share_compares(high, terms, terms.cap, rate)
}

// Between its two rates, a split pays what the words that it was made from do.
proof fn split_is_the_total(line: Line, words: [Int], low: Pivot, high: Pivot, rate: Rate) {
  spec pending = words.filter(word => has_threshold_between(word, low, high))

  require are_sound(words), is_line_between(line, words, low, high), is_between(rate, low, high)

  claim line.at(rate) + spent(members(pending), rate) == spent(members(words), rate)

  prove every word in words {
    fixed_between(word, low, high) * rate.weight + weight_between(word, low, high) * rate.coins
      == if has_threshold_between(word, low, high) {
        0
      } else {
        limited_share(unpacked(word), rate)
      }
  } by {
    word_is_settled_or_pending(word, low, high, rate)
  }

  sum_scaled(
    words,
    rate.weight,
    word => fixed_between(word, low, high),
    word => fixed_between(word, low, high) * rate.weight,
  )
  sum_scaled(
    words,
    rate.coins,
    word => weight_between(word, low, high),
    word => weight_between(word, low, high) * rate.coins,
  )
  filter_sum(
    words,
    word => has_threshold_between(word, low, high),
    word => limited_share(unpacked(word), rate),
  )
  prove spent(members(words), rate) == words.sum(word => limited_share(unpacked(word), rate))
  prove spent(members(pending), rate) == pending.sum(word => limited_share(unpacked(word), rate))
  prove words.sum(word => limited_share(unpacked(word), rate))
    == words.sum(word => fixed_between(word, low, high) * rate.weight)
      + words.sum(word => weight_between(word, low, high) * rate.coins)
      + words.sum(word => if has_threshold_between(word, low, high) {
        limited_share(unpacked(word), rate)
      } else {
        0
      })
}

// The zeros that fill up a row are paid nothing.
proof fn padding_is_free(words: [Int], count: Int) {
  require 0 <= count <= words.size, every at in count..words.size { words[at] == 0 }
  claim every rate: Rate {
    spent(members(words), rate) == spent(members(words[..count]), rate)
  }
}

// If a split's rates bracket the answer for what it left pending, that's the answer for all.
proof fn Split.keeps_the_answer(
  self,
  fund: Coins,
  settled: Line,
  words: [Int],
  low: Pivot,
  high: Pivot,
  line: Line,
  padded: [Int],
) {
  require are_sound(words), settled.weight >= 0, @is_of(words, low, high)
  require line.fixed == settled.fixed + @settled.fixed,
    line.weight == settled.weight + @settled.weight
  require @pending.is_prefix_of(padded), every at in @pending.size..padded.size { padded[at] == 0 }
  require not suffices(low.threshold(), fund, line, members(padded))
  require suffices(high.threshold(), fund, line, members(padded))
  claim high.scaled > 0
    and Bracket { low: low.threshold(), high: high.threshold() }.holds(
      fund,
      line,
      members(@pending),
    )
  claim every rate: Rate {
    if is_answer(rate, fund, line, members(@pending))
        or is_answer(rate, fund, line, members(padded)) {
      is_answer(rate, fund, settled, members(words))
    }
  }

  prove line.weight >= 0, are_sound(@pending), are_sound(padded)

  thresholds.lower_falls_short(fund, line, members(padded), high.rate(), low.rate())
  prove high.scaled > 0
  bracket = Bracket { low: low.threshold(), high: high.threshold() }
  padding_is_free(padded, @pending.size)
  prove padded[..@pending.size] == @pending
  prove every rate: Rate {
    if bracket.has(rate) {
      excess(fund, line, members(@pending), rate) == excess(fund, settled, members(words), rate)
        and excess(fund, line, members(padded), rate) == excess(fund, settled, members(words), rate)
    }
  } by {
    split_is_the_total(@settled, words, low, high, rate)
  }

  thresholds.settling_keeps_the_answer(
    bracket,
    fund,
    line,
    members(padded),
    line,
    members(@pending),
  )
  thresholds.settling_keeps_the_answer(
    bracket,
    fund,
    settled,
    members(words),
    line,
    members(padded),
  )
  thresholds.settling_keeps_the_answer(
    bracket,
    fund,
    settled,
    members(words),
    line,
    members(@pending),
  )
}
