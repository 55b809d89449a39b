part of packed_rounding

// The digit that the selection gets for one of a lane's, or -1 if that's outside the band.
spec fn Band.place_of(self, digit: Int) -> Int {
  if @low <= digit <= @high { min(digit - @low, 255) } else { -1 }
}

spec fn digit_for(words: [Int], at: Int, rate: Rate) -> Int {
  if 0 <= at < words.size { digit_of(unpacked(words[at]), rate) } else { 0 }
}

spec fn winners_in(words: [Int], rate: Rate, high: Int) -> Int {
  words.sum(word => Int(digit_of(unpacked(word), rate) > high))
}

// Those above the band have their coin, and those in it are the contenders.
spec fn is_banded(draft: Draft, words: [Int], rate: Rate, band: Band) -> Bool {
  band.low > 0
    and draft.amounts.size == words.size
    and is_tally_of(draft.tally, words, rate)
    and draft.rounded_up == winners_in(words, rate, band.high)
    and (every at, word in words { is_paid(word, rate, band.high, draft.amounts[at]) })
    and draft.groups.size == words.size.ceil_div(slice_size)
    and are_entered_up_to(draft.groups.size, draft.groups, words, rate, band)
}

spec fn is_paid(word: Int, rate: Rate, high: Int, amount: Int) -> Bool {
  amount == rounded_down(unpacked(word), rate) + Int(digit_of(unpacked(word), rate) > high)
}

spec fn are_entered_up_to(
  end: Int,
  groups: [List<Contender>],
  words: [Int],
  rate: Rate,
  band: Band,
) -> Bool {
  (every group in groups { is_tidy(group, slice_size) }) and every at in 0..end * slice_size {
    digit_at(groups, at) == band.place_of(digit_for(words, at, rate))
  }
}

spec fn is_tally_of(tally: Tally, words: [Int], rate: Rate) -> Bool {
  are_tallies_of(words, rate, tally.paid, tally.raised, tally.capped)
}

proof fn tallies_add_up(tallies: [Tally], words: [Int], rate: Rate) {
  require tallies.size * slice_size >= words.size
  require every k, tally in tallies { is_tally_of(tally, piece(words, k, slice_size), rate) }
  claim are_tallies_of(
    words,
    rate,
    tallies.sum(part => part.paid),
    tallies.sum(part => part.raised),
    tallies.sum(part => part.capped),
  )

  pieces_add_up(
    words,
    slice_size,
    word => rounded_down(unpacked(word), rate),
    tallies,
    part => part.paid,
  )
  pieces_add_up(
    words,
    slice_size,
    word => Int(is_under_floor(unpacked(word), rate)),
    tallies,
    part => part.raised,
  )
  pieces_add_up(
    words,
    slice_size,
    word => Int(is_over_cap(unpacked(word), rate)),
    tallies,
    part => part.capped,
  )
}

spec fn ones_below(mask: u32, end: Int) -> Int {
  decreases end

  if end <= 0 { 0 } else { ones_below(mask, end - 1) + Int(has_bit(mask, end - 1)) }
}

proof fn ones_stand_for_digits(mask: u32, digits: [Digit], digit: Digit, at: Int, end: Int) {
  require 0 <= at, 0 <= end, at + end <= digits.size
  require every k in 0..end { has_bit(mask, k) == (digits[at + k] > digit) }
  decreases end
  claim above(digits[..at + end], digit) == above(digits[..at], digit) + ones_below(mask, end)

  if end > 0 { ones_stand_for_digits(mask, digits, digit, at, end - 1) }
}

spec fn above(digits: [Digit], digit: Int) -> Int { digits.sum(each => Int(each > digit)) }

proof fn digits_count_the_winners(digits: [Digit], words: [Int], rate: Rate, high: Digit) {
  require words.size <= digits.size,
    every at, digit in digits { digit == digit_for(words, at, rate) }
  claim above(digits, high) == winners_in(words, rate, high)
}

proof fn digits_follow_remainders(rate: Rate) {
  claim every each: Recipient {
    0 <= digit_of(each, rate) <= max_digit
      and (digit_of(each, rate) > 0) == (remainder_of(each, rate) > 0)
  }

  claim every a: Recipient {
    every b: Recipient {
      if remainder_of(a, rate) <= remainder_of(b, rate) { digit_of(a, rate) <= digit_of(b, rate) }
    }
  }
}

proof fn enough_have_a_digit(fund: Coins, words: [Int], rate: Rate) {
  require uses_up(rate, fund, members(words))
  claim fund - words.sum(word => rounded_down(unpacked(word), rate)) <= winners_in(words, rate, 0)

  digits_follow_remainders(rate)
  rule.remainders_make_the_leftover(fund, members(words), rate)
}

// Without its padding, a draft for the words is one for the recipients.
proof fn band_makes_a_draft(
  padded: Draft,
  draft: Draft,
  words: [Int],
  recipients: [Recipient],
  rate: Rate,
  band: Band,
) {
  require is_banded(padded, words, rate, band), stand_in_for(words, recipients, rate)
  require draft.amounts == padded.amounts[..recipients.size], draft.groups == padded.groups
  require draft.tally == padded.tally, draft.rounded_up == padded.rounded_up
  claim draft.is_of(recipients, rate)

  packing.words_are_paid_alike(words, recipients, rate)
  digits_follow_remainders(rate)

  prove every at in recipients.size..words.size { padded.amounts[at] == 0 }
  prove padded.amounts[recipients.size..].sum() == 0
  prove padded.amounts.sum() == words.sum(
    word => rounded_down(unpacked(word), rate) + Int(digit_of(unpacked(word), rate) > band.high)
  )
  prove draft.amounts.sum() == padded.amounts.sum()
  prove draft.tally.is_of(recipients, rate)
  selection.nobody_is_past_the_end(draft.groups, recipients.size)
}
