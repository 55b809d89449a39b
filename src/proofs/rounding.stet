part of rounding

// This ignores the limits, since nobody who is at one contends.
spec fn priority_of(recipient: Recipient, position: Size, rate: Rate) -> Priority {
  opaque

  claim result.id == recipient.id, result.position == position, result.remainder >= 0
  claim remainder_of(recipient, rate) == 0 or result.remainder == remainder_of(recipient, rate) by {
    limits_leave_no_remainder(recipient, rate)
  }

  Priority { remainder: recipient.weight * rate.coins % rate.weight, id: recipient.id, position }
}

spec fn keys_of(recipients: [Recipient], rate: Rate) -> List<SortKey> {
  opaque

  require recipients.size <= 1 << 48
  claim result.size == recipients.size
  claim every at, recipient in recipients { result[at] == priority_of(recipient, at, rate).key() }

  last = recipients.last() else return []
  keys_of(recipients[..recipients.size - 1], rate)
    + [priority_of(last, recipients.size - 1, rate).key()]
}

// The digit that `round_down` enters a recipient under, or -1 if it doesn't.
spec fn top_digit(recipient: Recipient, rate: Rate, shift: Int) -> Int {
  require 0 <= shift < 128

  remainder = remainder_of(recipient, rate)
  if remainder == 0 { -1 } else { remainder >> shift }
}

proof fn top_digits_follow_remainders(rate: Rate, shift: Int) {
  require 0 <= shift < 128
  claim every a: Recipient {
    every b: Recipient {
      if top_digit(a, rate, shift) > top_digit(b, rate, shift) {
        remainder_of(a, rate) > remainder_of(b, rate)
      }
    }
  }
}

proof fn limits_leave_no_remainder(recipient: Recipient, rate: Rate) {
  claim remainder_of(recipient, rate) == 0
    or remainder_of(recipient, rate) == recipient.weight * rate.coins % rate.weight
}

proof fn keys_are_the_queue(recipients: [Recipient], rate: Rate) {
  spec keys = keys_of(recipients, rate)

  require recipients.size <= 1 << 48

  claim every a, first in recipients {
    every b, second in recipients {
      (as_number(keys[a]) > as_number(keys[b]))
        == priority_of(first, a, rate).is_ahead_of(priority_of(second, b, rate))
    }
  }
}

proof fn Draft.is_ready(self, recipients: [Recipient], rate: Rate) {
  require @is_of(recipients, rate), recipients.size <= 1 << 48
  claim selection.are_distinct(keys_of(recipients, rate))
  claim selection.digits_follow(keys_of(recipients, rate), @groups)

  keys_are_the_queue(recipients, rate)
}

// Once the contenders are paid down to the last, so is the whole queue.
proof fn Draft.ends_at(self, last: Size, amounts: [Int], recipients: [Recipient], rate: Rate) {
  require @is_of(recipients, rate), have_distinct_ids(recipients), last < recipients.size <= 1 << 48
  require selection.is_paid_down_to(last, @amounts, amounts, @groups, keys_of(recipients, rate))
  claim every at, each in recipients {
    cutoff = priority_of(recipients[last], last, rate).turn()
    amounts[at] == rounded_down(each, rate) + Int(rule.wins(each, rate, cutoff))
  }
}

pub proof fn Division.fairness_keeps_the_rules(self, fund: Int, recipients: [Recipient]) {
  require @is_fair(fund, recipients), are_uncrossed(recipients)
  claim @keeps_the_rules(fund, recipients)

  rate = @explanation.rate
  prove every each in recipients {
    rule.limited_share(each, rate)
      == rounded_down(each, rate) * rate.weight + remainder_of(each, rate)
  }
}
