// Turns the common rate into whole coins.

part proofs/rounding

import parallel
import u128
import ./explanation { Explanation }
import ./limits { are_uncrossed }
import ./portion { Portion }
import ./queue { Priority }
import ./rate { Multiplier, Rate }
import ./rule {
  have_distinct_ids, is_over_cap, is_under_floor, remainder_of, rounded_down, uses_up,
}
import ./selection {
  Contender, SortKey, are_tidy, as_number, digit_at, digit_bits, digit_in, is_entered, is_tidy,
}
import ./slices { piece, pieces_add_up, read_ahead, slice_count, slice_size }
import ./terms { Coins, Recipient }
import ./view { View }

// The amounts are in the recipients' order.
pub data Division { amounts: List<Int>, explanation: Explanation }

// The amounts are the shares at this rate, rounded as the explanation says, and they add up.
pub spec fn Division.is_of(self, fund: Int, recipients: [Recipient], rate: Rate) -> Bool {
  @amounts.size == recipients.size
    and @amounts.sum() == fund
    and @explanation.rate == rate
    and @explanation.raised == recipients.sum(each => Int(is_under_floor(each, rate)))
    and @explanation.capped == recipients.sum(each => Int(is_over_cap(each, rate)))
    and @explanation.leftover == fund - recipients.sum(each => rounded_down(each, rate))
    and names_the_last_winner(@explanation, recipients)
    and every at, each in recipients {
      @amounts[at] == rounded_down(each, rate) + Int(@explanation.rounds_up(each, at))
    }
}

// The cutoff is the place of someone who was rounded up, and isn't just between two places.
spec fn names_the_last_winner(why: Explanation, recipients: [Recipient]) -> Bool {
  cutoff = why.cutoff else return why.leftover == 0
  cutoff.remainder > 0
    and cutoff.position < recipients.size
    and cutoff.id == recipients[cutoff.position].id
    and cutoff.remainder == remainder_of(recipients[cutoff.position], why.rate)
}

pub spec fn Division.is_fair(self, fund: Int, recipients: [Recipient]) -> Bool {
  rule.is_common_rate(@explanation.rate, fund, recipients)
    and @is_of(fund, recipients, @explanation.rate)
}

pub spec fn Division.keeps_the_rules(self, fund: Int, recipients: [Recipient]) -> Bool {
  @is_fair(fund, recipients)
    and (every at, each in recipients { each.floor <= @amounts[at] <= each.cap })
    and rule.are_at_rate(@amounts, recipients, @explanation.rate)
    and rule.treat_equals_alike(@amounts, recipients)
    and rule.follow_the_queue(@amounts, recipients, @explanation.rate)
}

// Everyone's reason gives the amount that they got, whatever position it's asked with.
pub spec fn reasons_give_the_amounts(paid: Division, recipients: [Recipient]) -> Bool {
  paid.amounts.size == recipients.size and every at, each in recipients {
    every position: Size {
      if paid.explanation.reason(each, position) returns reason {
        reason.amount == paid.amounts[at]
      }
    }
  }
}

// Nothing, divided among nobody.
pub fn no_division() -> Division {
  explanation = Explanation { rate: rate.zero, raised: 0, capped: 0, leftover: 0, cutoff: none }
  Division { amounts: [], explanation }
}

// What rounding down did to some recipients.
pub data Tally { paid: Int = 0, raised: Int = 0, capped: Int = 0 }

pub spec fn Tally.is_of(self, recipients: [Recipient], rate: Rate) -> Bool {
  @paid == recipients.sum(each => rounded_down(each, rate))
    and @raised == recipients.sum(each => Int(is_under_floor(each, rate)))
    and @capped == recipients.sum(each => Int(is_over_cap(each, rate)))
}

pub fn Tally.sum(parts: [Tally]) -> Tally {
  Tally {
    paid: parts.sum(part => part.paid),
    raised: parts.sum(part => part.raised),
    capped: parts.sum(part => part.capped),
  }
}

// Rounds each limited share down, and gives the coins that this leaves to the largest remainders.
// The rate needn't use up the fund exactly, but there has to be a remainder for each of those
// coins.
pub fn pay(fund: Coins, list: View, rate: Rate) -> Division {
  spec seen = list.seen()

  proved require are_uncrossed(seen), have_distinct_ids(seen)
  claim result.is_of(fund, seen, rate)

  finish(fund, list, rate, draft_at(rate, list))
}

fn draft_at(rate: Rate, list: View) -> Draft {
  spec seen = list.seen()

  proved require are_uncrossed(seen)
  claim result.is_of(seen, rate), result.rounded_up == 0

  multiplier = Multiplier(rate)
  shift = max(u128.wrap(rate.weight - 1).bit_width() - digit_bits, 0)
  slices = slice_count(list.size())

  var amounts = List.filled(list.size(), 0)
  var groups = List.filled(slices, List<Contender>()), tallies = List.filled(slices, Tally {})
  parallel.each_index(slices, k => {
    invariant are_tidy(groups, list.size())
    invariant every j in 0..k { tallies[j].is_of(piece(seen, j, slice_size), rate) }
    invariant every at in 0..min(k * slice_size, list.size()) {
      amounts[at] == rounded_down(seen[at], rate)
        and digit_at(groups, at) == top_digit(seen[at], rate, shift)
    }

    edit paid = amounts.chunk_up_to(k, slice_size)
    (tallies[k], groups[k]) =
      list.slice(k).show(slice => round_down(slice, multiplier, shift, edit paid))
  })

  proof pieces_add_up(
    seen,
    slice_size,
    each => rounded_down(each, rate),
    tallies,
    part => part.paid,
  )
  proof pieces_add_up(
    seen,
    slice_size,
    each => Int(is_under_floor(each, rate)),
    tallies,
    part => part.raised,
  )
  proof pieces_add_up(
    seen,
    slice_size,
    each => Int(is_over_cap(each, rate)),
    tallies,
    part => part.capped,
  )
  proof top_digits_follow_remainders(rate, shift)
  prove amounts.sum() == seen.sum(each => rounded_down(each, rate))
  Draft { amounts, tally: Tally.sum(tallies), groups }
}

// A division whose last coins are still to be given out, to some of the contenders in `groups`.
pub data Draft {
  amounts: List<Int>,
  tally: Tally,
  rounded_up: Int = 0,  // How many already have a leftover coin. They're ahead of every contender.
  groups: List<List<Contender>>,
}

// Those who have a leftover coin stand above every digit, and those who can't get one are at -1.
pub spec fn Draft.standing(self, at: Int, recipients: [Recipient], rate: Rate) -> Int {
  require 0 <= at < recipients.size, at < @amounts.size

  if @amounts[at] > rounded_down(recipients[at], rate) {
    1 << digit_bits
  } else {
    digit_at(@groups, at)
  }
}

pub spec fn Draft.is_of(self, recipients: [Recipient], rate: Rate) -> Bool {
  @amounts.size == recipients.size
    and are_tidy(@groups, recipients.size)
    and @tally.is_of(recipients, rate)
    and @amounts.sum() == @tally.paid + @rounded_up
    and (every at, each in recipients {
      0 <= @amounts[at] - rounded_down(each, rate) <= Int(not is_entered(@groups, at))
        and (remainder_of(each, rate) > 0 or @standing(at, recipients, rate) < 0)
    })
    and every a, first in recipients {
      every b, second in recipients {
        if @standing(a, recipients, rate) > @standing(b, recipients, rate) {
          remainder_of(first, rate) > remainder_of(second, rate)
        }
      }
    }
}

pub fn finish(fund: Coins, list: View, rate: Rate, take draft: Draft) -> Division {
  spec seen = list.seen()

  proved require draft.is_of(seen, rate), have_distinct_ids(seen)
  proved require draft.rounded_up == 0 or uses_up(rate, fund, seen)
  claim result.is_of(fund, seen, rate)

  proof if draft.rounded_up != 0 { rule.remainders_make_the_leftover(fund, seen, rate) }
  leftover = fund - draft.tally.paid
  var cutoff: Priority? = none
  if leftover != 0 {
    multiplier = Multiplier(rate)
    coins = leftover - draft.rounded_up
    spec before = draft
    proof before.is_ready(seen, rate)
    last = selection.award(
      coins,
      edit draft.amounts,
      edit draft.groups,
      proof_only(keys_of(seen, rate)),
      position => { priority_at(list, position, multiplier).key() },
      position => list.recipients.prefetch(position),
    )

    proof before.ends_at(last, draft.amounts, seen, rate)
    cutoff = priority_at(list, last, multiplier)
  }

  Tally { raised, capped, .. } = draft.tally
  explanation = Explanation { rate, raised, capped, leftover, cutoff }
  Division { amounts: take draft.amounts, explanation }
}

// Fills in one slice's amounts, and enters everyone who has a remainder under its top digit, which
// is what `shift` leaves of it.
fn round_down(
  recipients: [Recipient],
  multiplier: Multiplier,
  shift: Int,
  edit amounts: [Int],
) -> (Tally, List<Contender>) {
  spec rate = multiplier.exact

  require recipients.size <= slice_size, 0 <= shift < 128
  require amounts.size == recipients.size
  proved require are_uncrossed(recipients)
  claim result.0.is_of(recipients, rate), is_tidy(result.1, recipients.size)
  claim every at, each in recipients {
    amounts[at] == rounded_down(each, rate)
      and digit_in(result.1, at) == top_digit(each, rate, shift)
  }

  var tally = Tally {}, contenders = List.filled(recipients.size, Contender {}), entered: Size = 0
  for offset, recipient in recipients {
    invariant entered <= offset,
      contenders.size == recipients.size,
      is_tidy(contenders[..entered], offset)
    invariant tally.is_of(recipients[..offset], rate)
    invariant every at in 0..offset {
      amounts[at] == rounded_down(recipients[at], rate)
        and digit_in(contenders[..entered], at) == top_digit(recipients[at], rate, shift)
    }

    read_ahead(recipients, offset)
    portion = Portion(multiplier.times(recipient.weight), recipient)
    amounts[offset] = portion.coins
    tally.paid += portion.coins
    tally.raised += Int(portion.is_raised)
    tally.capped += Int(portion.is_capped)

    // Someone with no remainder is overwritten by the next, which saves a branch.
    contenders[entered] = Contender { offset: u16(offset), digit: u8(portion.remainder >> shift) }
    entered += Int(portion.remainder != 0)
  }

  contenders.truncate(entered)
  (tally, contenders)
}

inline fn priority_at(list: View, position: Int, multiplier: Multiplier) -> Priority {
  claim 0 <= position < list.size()
    and result == priority_of(list.seen()[position], position, multiplier.exact)

  recipient = list.at(position)
  Priority { remainder: multiplier.times(recipient.weight).remainder, id: recipient.id, position }
}
