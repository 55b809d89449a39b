// The rules for one recipient: how their limits apply, and how they rank for a leftover coin.

import ./rate { Rate, Share }
import ./rule { is_over_cap, is_under_floor, remainder_of, rounded_down }
import ./selection { SortKey }
import ./terms { Coins, Recipient }

// What a recipient has before the leftover coins are given out. Only someone with a remainder can
// get one of those.
pub data Portion { coins: Coins, remainder: i128, is_raised: Bool, is_capped: Bool }

pub inline fn Portion.new(share: Share, recipient: Recipient) -> Portion {
  spec may_round_up = result.remainder > 0

  claim if recipient.floor <= recipient.cap {
    recipient.floor <= result.coins and result.coins + Int(may_round_up) <= recipient.cap
  }

  claim if recipient.floor <= share.whole < recipient.cap {
    result.coins == share.whole and result.remainder == share.remainder
  }

  claim every rate: Rate {
    if share.is_of(recipient.weight, rate) and recipient.floor <= recipient.cap {
      result.is_of(recipient, rate)
    }
  }

  // This has no branches, since the cases come in no pattern that a processor could predict.
  under_cap = Int(min(share.whole, recipient.cap))
  is_raised = under_cap < recipient.floor
  is_capped = share.whole > recipient.cap - Int(share.remainder > 0)
  remainder = share.remainder * Int(not (is_raised | is_capped))
  Portion { coins: max(under_cap, recipient.floor), remainder, is_raised, is_capped }
}

pub spec fn Portion.is_of(self, recipient: Recipient, rate: Rate) -> Bool {
  @coins == rounded_down(recipient, rate)
    and @remainder == remainder_of(recipient, rate)
    and @is_raised == is_under_floor(recipient, rate)
    and @is_capped == is_over_cap(recipient, rate)
}

// Limiting a share's whole coins does what limiting the exact share does.
pub proof fn whole_coins_decide(share: Share, recipient: Recipient, rate: Rate) {
  spec is_free = recipient.floor <= share.whole < recipient.cap

  require share.is_of(recipient.weight, rate), recipient.floor <= recipient.cap

  claim share.remainder >= 0
  claim rounded_down(recipient, rate) == max(min(share.whole, recipient.cap), recipient.floor)
  claim remainder_of(recipient, rate) == if is_free { share.remainder } else { 0 }
  claim is_under_floor(recipient, rate) == (share.whole < recipient.floor)
  claim is_over_cap(recipient, rate) == (share.whole + Int(share.remainder > 0) > recipient.cap)
}

// A place in the queue for leftover coins. The larger remainder goes first, then the lower
// identifier, and then the earlier position in the list.
pub data Priority { remainder: i128, id: Int, position: Size }

pub fn Priority.is_ahead_of(self, other: Priority) -> Bool {
  if @remainder != other.remainder { return @remainder > other.remainder }
  (@id, @position) < (other.id, other.position)
}

// Whoever goes first has the larger key.
pub inline fn Priority.key(self) -> SortKey {
  require @remainder >= 0
  claim never panics

  [u64(@remainder >> 64), u64.wrap(@remainder), u64(i128(Int.max_value()) - @id), ~u64(@position)]
}

spec fn is_larger(a: SortKey, b: SortKey) -> Bool {
  if a[0] != b[0] { return a[0] > b[0] }
  if a[1] != b[1] { return a[1] > b[1] }
  if a[2] != b[2] { return a[2] > b[2] }
  a[3] > b[3]
}

// The selection goes by keys, and the explanation by the queue.
pub proof fn keys_follow_the_queue(a: Priority, b: Priority) {
  require a.remainder >= 0, b.remainder >= 0
  claim is_larger(a.key(), b.key()) == a.is_ahead_of(b)
  claim selection.is_larger(a.key(), b.key()) == a.is_ahead_of(b)
  claim (selection.as_number(a.key()) > selection.as_number(b.key())) == a.is_ahead_of(b)
}
