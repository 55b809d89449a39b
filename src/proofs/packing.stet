part of packing

spec fn before(recipients: [Recipient], at: Int) -> [Recipient] {
  recipients[..max(min(at, recipients.size), 0)]
}

// Some lane's flag is set just if someone before `at` doesn't fit.
spec fn are_flagged(misfits: [Int; row_size], recipients: [Recipient], at: Int) -> Bool {
  (every k in 0..row_size { 0 <= misfits[k] <= 1 })
    and (misfits.sum() == 0) == every i in 0..at { fits(entry(recipients, i)) }
}

// Each lane has at least the weight of everyone in it, before `at`, whose cap was cut.
spec fn bound_the_cut(weights: [Int; row_size], recipients: [Recipient], at: Int) -> Bool {
  every i in 0..at {
    each = entry(recipients, i)
    each.cap <= max_coins or min(each.weight, max_weight) <= weights[i % row_size]
  }
}

spec fn is_word_if_it_fits(word: Int, recipient: Recipient) -> Bool {
  if fits(recipient) { is_word_of(word, recipient) }
}

spec fn describes(found: Summary?, recipients: [Recipient]) -> Bool {
  (found is not none) == (every recipient in recipients { fits(recipient) })
    and if found is some(summary) { summary.is_of(recipients) }
}

spec fn or_empty(found: Summary?) -> Summary { found else Summary {} }

proof fn parts_cover(recipients: [Recipient], parts: [Summary?]) {
  require parts.size == recipients.size.ceil_div(part_size)
  require every k in 0..parts.size { describes(parts[k], piece(recipients, k, part_size)) }
  claim every k in 0..parts.size {
    if parts[k] is none {
      any recipient in recipients { not fits(recipient) }
    }
  }

  claim every at, recipient in recipients {
    if parts[at / part_size] is some(summary) {
      fits(recipient) and (recipient.cap <= max_coins or recipient.weight <= summary.cut_weight)
    }
  }

  claim if every k in 0..parts.size { parts[k] is not none } {
    parts.sum(each => or_empty(each).capacity.least) == recipients.sum(each => each.floor)
      and parts.sum(each => or_empty(each).capacity.most) == recipients.sum(each => each.most())
  } by {
    pieces_add_up(
      recipients,
      part_size,
      each => each.floor,
      parts,
      each => or_empty(each).capacity.least,
    )
    pieces_add_up(
      recipients,
      part_size,
      each => each.most(),
      parts,
      each => or_empty(each).capacity.most,
    )
  }
}

spec fn are_paid_alike(a: Recipient, b: Recipient, rate: Rate) -> Bool {
  limited_share(a, rate) == limited_share(b, rate)
    and rounded_down(a, rate) == rounded_down(b, rate)
    and remainder_of(a, rate) == remainder_of(b, rate)
    and is_under_floor(a, rate) == is_under_floor(b, rate)
    and is_over_cap(a, rate) == is_over_cap(b, rate)
}

proof fn sums_agree(words: [Int], recipients: [Recipient], part: fn(Recipient) -> Int) {
  require recipients.size <= words.size, part(entry(recipients, -1)) == 0
  require every at, word in words { part(unpacked(word)) == part(entry(recipients, at)) }
  claim words.sum(word => part(unpacked(word))) == recipients.sum(part)
}

pub proof fn words_have_the_same_rate(
  words: [Int],
  recipients: [Recipient],
  fund: Int,
  rate: Rate,
) {
  require stand_in_for(words, recipients, rate), is_common_rate(rate, fund, members(words))
  claim is_common_rate(rate, fund, recipients)

  words_are_paid_alike(words, recipients, rate)
  prove every lower: Rate {
    if lower.is_below(rate) { spent(recipients, lower) < fund * lower.weight }
  } by {
    prove every each in recipients {
      each.cap <= max_coins or each.weight * lower.coins <= max_coins * lower.weight
    } by {
      fractions_chain(lower.coins, lower.weight, rate.coins, rate.weight, max_coins, each.weight)
    }

    words_are_paid_alike(words, recipients, lower)
  }
}

pub proof fn words_are_paid_alike(words: [Int], recipients: [Recipient], rate: Rate) {
  spec nobody = entry(recipients, -1)

  require stand_in_for(words, recipients, rate)

  claim rounded_down(nobody, rate) == 0, remainder_of(nobody, rate) == 0
  claim every at, word in words { are_paid_alike(unpacked(word), entry(recipients, at), rate) }
  claim spent(members(words), rate) == spent(recipients, rate)
  claim words.sum(word => rounded_down(unpacked(word), rate))
    == recipients.sum(each => rounded_down(each, rate))
  claim words.sum(word => Int(is_under_floor(unpacked(word), rate)))
    == recipients.sum(each => Int(is_under_floor(each, rate)))
  claim words.sum(word => Int(is_over_cap(unpacked(word), rate)))
    == recipients.sum(each => Int(is_over_cap(each, rate)))

  sums_agree(words, recipients, each => limited_share(each, rate))
  sums_agree(words, recipients, each => rounded_down(each, rate))
  sums_agree(words, recipients, each => Int(is_under_floor(each, rate)))
  sums_agree(words, recipients, each => Int(is_over_cap(each, rate)))
}
