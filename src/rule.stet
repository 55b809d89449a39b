// What a division has to be, in the words that the claims use. None of this is built, and its
// arithmetic is exact.

import ./queue { Turn }
import ./rate { Rate }
import ./terms { Recipient }

pub spec fn have_distinct_ids(recipients: [Recipient]) -> Bool {
  every j in 0..recipients.size {
    every i in 0..j { recipients[i].id != recipients[j].id }
  }
}

pub spec fn have_ascending_ids(recipients: [Recipient]) -> Bool {
  every at in 1..recipients.size { recipients[at - 1].id < recipients[at].id }
}

// A recipient's weight times the rate, held within their limits. It's in parts of a coin, and the
// rate's weight is how many parts make one.
pub spec fn limited_share(recipient: Recipient, rate: Rate) -> Int {
  opaque

  claim result >= 0

  max(
    min(recipient.weight * rate.coins, recipient.cap * rate.weight),
    recipient.floor * rate.weight,
  )
}

pub spec fn spent(recipients: [Recipient], rate: Rate) -> Int {
  recipients.sum(recipient => limited_share(recipient, rate))
}

pub spec fn uses_up(rate: Rate, fund: Int, recipients: [Recipient]) -> Bool {
  spent(recipients, rate) == fund * rate.weight
}

// The lowest rate at which the limited shares add up to the fund.
pub spec fn is_common_rate(rate: Rate, fund: Int, recipients: [Recipient]) -> Bool {
  uses_up(rate, fund, recipients) and every lower: Rate {
    if lower.is_below(rate) { spent(recipients, lower) < fund * lower.weight }
  }
}

pub spec fn rounded_down(recipient: Recipient, rate: Rate) -> Int {
  opaque

  limited_share(recipient, rate) / rate.weight
}

pub spec fn remainder_of(recipient: Recipient, rate: Rate) -> Int {
  opaque

  claim 0 <= result < rate.weight

  limited_share(recipient, rate) % rate.weight
}

pub spec fn is_under_floor(recipient: Recipient, rate: Rate) -> Bool {
  opaque

  recipient.weight * rate.coins < recipient.floor * rate.weight
}

pub spec fn is_over_cap(recipient: Recipient, rate: Rate) -> Bool {
  opaque

  recipient.weight * rate.coins > recipient.cap * rate.weight
}

// Whether a smallest payment leaves someone out, so that they get only their floor.
pub spec fn is_left_out(recipient: Recipient, first_rate: Rate, smallest_payment: Int) -> Bool {
  limited_share(recipient, first_rate) < smallest_payment * first_rate.weight
}

pub spec fn count_left_out(
  recipients: [Recipient],
  first_rate: Rate,
  smallest_payment: Int,
) -> Int {
  recipients.sum(each => Int(is_left_out(each, first_rate, smallest_payment)))
}

// Each amount is less than a coin from that recipient's limited share.
pub spec fn are_at_rate(amounts: [Int], recipients: [Recipient], rate: Rate) -> Bool {
  amounts.size == recipients.size and every at, each in recipients {
    -rate.weight < amounts[at] * rate.weight - limited_share(each, rate) < rate.weight
  }
}

pub spec fn treat_equals_alike(amounts: [Int], recipients: [Recipient]) -> Bool {
  amounts.size == recipients.size and every i, a in recipients {
    every j, b in recipients {
      if a.weight == b.weight and a.floor == b.floor and a.cap == b.cap {
        amounts[i] - amounts[j] <= 1
      }
    }
  }
}

pub spec fn turn_of(recipient: Recipient, rate: Rate) -> Turn {
  Turn { remainder: remainder_of(recipient, rate), id: recipient.id }
}

// The rule of the queue for leftover coins: the larger remainder, and then the lower identifier.
pub spec fn is_ahead(a: Turn, b: Turn) -> Bool { a.remainder + Int(a.id < b.id) > b.remainder }

// Whether someone has a remainder, and is no later in the queue than the cutoff.
pub spec fn wins(recipient: Recipient, rate: Rate, cutoff: Turn) -> Bool {
  opaque

  remainder_of(recipient, rate) > 0 and not is_ahead(cutoff, turn_of(recipient, rate))
}

// Whoever was rounded up is ahead of anyone who wasn't.
pub spec fn follow_the_queue(amounts: [Int], recipients: [Recipient], rate: Rate) -> Bool {
  amounts.size == recipients.size and every i, winner in recipients {
    every j, loser in recipients {
      if amounts[i] > rounded_down(winner, rate) and amounts[j] <= rounded_down(loser, rate) {
        is_ahead(turn_of(winner, rate), turn_of(loser, rate))
      }
    }
  }
}

// A share that's rounded down is within the limits, with room for a coin if it has a remainder.
pub proof fn rounding_keeps_limits(recipient: Recipient, rate: Rate) {
  require recipient.floor <= recipient.cap
  claim recipient.floor <= rounded_down(recipient, rate)
  claim rounded_down(recipient, rate) + Int(remainder_of(recipient, rate) > 0) <= recipient.cap
}

// The coins that rounding down leaves are what the remainders add up to. So there are no more of
// them than recipients who have a remainder, and none only if nobody has one.
pub proof fn remainders_make_the_leftover(fund: Int, recipients: [Recipient], rate: Rate) {
  spec leftover = fund - recipients.sum(each => rounded_down(each, rate))

  require uses_up(rate, fund, recipients)

  claim 0 <= leftover <= recipients.sum(each => Int(remainder_of(each, rate) > 0))
  claim if leftover == 0 {
    every each in recipients { remainder_of(each, rate) == 0 }
  }

  prove every each in recipients {
    limited_share(each, rate) == rounded_down(each, rate) * rate.weight + remainder_of(each, rate)
  }

  remainders = recipients.sum(each => remainder_of(each, rate))
  prove spent(recipients, rate)
    == recipients.sum(each => rounded_down(each, rate) * rate.weight) + remainders
  sum_le(
    recipients,
    each => remainder_of(each, rate),
    each => if remainder_of(each, rate) > 0 { rate.weight } else { 0 },
  )
}
