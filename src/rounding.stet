// Turns the common rate into whole coins.

part proofs/rounding

import parallel
import u128
import ./explanation { Explanation }
import ./portion { Portion, Priority }
import ./rate { Multiplier, Rate }
import ./rule { remainder_of }
import ./selection { Contender, SortKey, digit_bits }
import ./slices { read_ahead, slice_count, slice_size }
import ./terms { Coins, Recipient }

// The amounts are in the recipients' order.
pub data Division { amounts: List<Int>, explanation: Explanation }

// Nothing, divided among nobody.
pub fn no_division() -> Division {
  explanation = Explanation { rate: rate.zero, raised: 0, capped: 0, leftover: 0, cutoff: none }
  Division { amounts: [], explanation }
}

// What rounding down did to some recipients.
pub data Tally { paid: Int = 0, raised: Int = 0, capped: Int = 0 }

pub fn Tally.sum(parts: [Tally]) -> Tally {
  Tally {
    paid: parts.sum(part => part.paid),
    raised: parts.sum(part => part.raised),
    capped: parts.sum(part => part.capped),
  }
}

// Rounds each limited share down, and gives the coins that this leaves to the largest remainders.
// The rate has to be one that uses up the fund.
pub fn pay(fund: Coins, recipients: [Recipient], rate: Rate) -> Division {
  multiplier = Multiplier(rate)
  shift = max(u128.wrap(rate.weight - 1).bit_width() - digit_bits, 0)
  slices = slice_count(recipients.size)

  var amounts = List.filled(recipients.size, 0)
  var groups = List.filled(slices, List<Contender>()), tallies = List.filled(slices, Tally {})
  parallel.each_index(slices, k => {
    (tallies[k], groups[k]) = round_down(
      recipients.chunk_up_to(k, slice_size),
      multiplier,
      shift,
      edit amounts.chunk_up_to(k, slice_size),
    )
  })

  finish(fund, recipients, rate, Draft { amounts, tally: Tally.sum(tallies), groups })
}

// A division whose last coins are still to be given out, to some of the contenders in `groups`.
pub data Draft {
  amounts: List<Int>,
  tally: Tally,
  rounded_up: Int = 0,  // How many already have a leftover coin. They're ahead of every contender.
  groups: List<List<Contender>>,
}

pub fn finish(fund: Coins, recipients: [Recipient], rate: Rate, take draft: Draft) -> Division {
  leftover = fund - draft.tally.paid
  var cutoff: Priority? = none
  if leftover != 0 {
    multiplier = Multiplier(rate)
    coins = leftover - draft.rounded_up
    last = selection.award(
      coins,
      edit draft.amounts,
      edit draft.groups,
      proof_only(keys_of(recipients, rate)),
      position => { priority_at(recipients, position, multiplier).key() },
      position => recipients.prefetch(position),
    )

    cutoff = priority_at(recipients, last, multiplier)
  }

  Tally { raised, capped, .. } = draft.tally
  explanation = Explanation { rate, raised, capped, leftover, cutoff }
  Division { amounts: take draft.amounts, explanation }
}

// Fills in one slice's amounts, and enters everyone who has a remainder under its top digit, which
// is what `shift` leaves of it.
fn round_down(
  recipients: [Recipient],
  multiplier: Multiplier,
  shift: Int,
  edit amounts: [Int],
) -> (Tally, List<Contender>) {
  require recipients.size <= slice_size, 0 <= shift < 128
  require amounts.size == recipients.size

  var tally = Tally {}, contenders = List.filled(recipients.size, Contender {}), entered: Size = 0
  for offset, recipient in recipients {
    read_ahead(recipients, offset)
    portion = Portion(multiplier.times(recipient.weight), recipient)
    amounts[offset] = portion.coins
    tally.paid += portion.coins
    tally.raised += Int(portion.is_raised)
    tally.capped += Int(portion.is_capped)

    // Someone with no remainder is overwritten by the next, which saves a branch.
    contenders[entered] = Contender { offset: u16(offset), digit: u8(portion.remainder >> shift) }
    entered += Int(portion.remainder != 0)
  }

  contenders.truncate(entered)
  (tally, contenders)
}

inline fn priority_at(recipients: [Recipient], position: Int, multiplier: Multiplier) -> Priority {
  recipient = recipients[position]
  Priority { remainder: multiplier.times(recipient.weight).remainder, id: recipient.id, position }
}
