part of packing

spec fn before(recipients: [Recipient], at: Int) -> [Recipient] {
  recipients[..max(min(at, recipients.size), 0)]
}

// Some lane's flag is set just if someone before `at` doesn't fit.
spec fn are_flagged(misfits: [Int; row_size], recipients: [Recipient], at: Int) -> Bool {
  (every k in 0..row_size { 0 <= misfits[k] <= 1 })
    and (misfits.sum() == 0) == every i in 0..at { fits(entry(recipients, i)) }
}

// Each lane has at least the weight of everyone in it, before `at`, whose cap was cut.
spec fn bound_the_cut(weights: [Int; row_size], recipients: [Recipient], at: Int) -> Bool {
  every i in 0..at {
    each = entry(recipients, i)
    each.cap <= max_coins or min(each.weight, max_weight) <= weights[i % row_size]
  }
}

spec fn is_word_if_it_fits(word: Int, recipient: Recipient) -> Bool {
  if fits(recipient) { is_word_of(word, recipient) }
}

spec fn describes(found: Summary?, recipients: [Recipient]) -> Bool {
  (found is not none) == (every recipient in recipients { fits(recipient) })
    and if found is some(summary) { summary.is_of(recipients) }
}

spec fn or_empty(found: Summary?) -> Summary { found else Summary {} }

proof fn parts_cover(recipients: [Recipient], parts: [Summary?]) {
  require parts.size == recipients.size.ceil_div(part_size)
  require every k in 0..parts.size { describes(parts[k], piece(recipients, k, part_size)) }
  claim every k in 0..parts.size {
    if parts[k] is none {
      any recipient in recipients { not fits(recipient) }
    }
  }

  claim every at, recipient in recipients {
    if parts[at / part_size] is some(summary) {
      fits(recipient) and (recipient.cap <= max_coins or recipient.weight <= summary.cut_weight)
    }
  } by {
    prove piece(recipients, at / part_size, part_size)[at % part_size] == recipient
  }

  claim if every k in 0..parts.size { parts[k] is not none } {
    parts.sum(each => or_empty(each).capacity.least) == recipients.sum(each => each.floor)
      and parts.sum(each => or_empty(each).capacity.most) == recipients.sum(each => each.most())
  } by {
    pieces_add_up(
      recipients,
      part_size,
      each => each.floor,
      parts,
      each => or_empty(each).capacity.least,
    )
    pieces_add_up(
      recipients,
      part_size,
      each => each.most(),
      parts,
      each => or_empty(each).capacity.most,
    )
  }
}
