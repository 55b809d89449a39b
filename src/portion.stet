// How one recipient's limits apply to their share.

import ./rate { Rate, Share }
import ./rule { is_over_cap, is_under_floor, remainder_of, rounded_down }
import ./terms { Coins, Recipient }

// What a recipient has before the leftover coins are given out. Only someone with a remainder can
// get one of those.
pub data Portion { coins: Coins, remainder: i128, is_raised: Bool, is_capped: Bool }

pub inline fn Portion.new(share: Share, recipient: Recipient) -> Portion {
  spec may_round_up = result.remainder > 0

  claim if recipient.floor <= recipient.cap {
    recipient.floor <= result.coins and result.coins + Int(may_round_up) <= recipient.cap
  }

  claim if recipient.floor <= share.whole < recipient.cap {
    result.coins == share.whole and result.remainder == share.remainder
  }

  claim every rate: Rate {
    if share.is_of(recipient.weight, rate) and recipient.floor <= recipient.cap {
      result.is_of(recipient, rate)
    }
  }

  // This has no branches, since the cases come in no pattern that a processor could predict.
  under_cap = Int(min(share.whole, recipient.cap))
  is_raised = under_cap < recipient.floor
  is_capped = share.whole > recipient.cap - Int(share.remainder > 0)
  remainder = share.remainder * Int(not (is_raised | is_capped))
  Portion { coins: max(under_cap, recipient.floor), remainder, is_raised, is_capped }
}

pub spec fn Portion.is_of(self, recipient: Recipient, rate: Rate) -> Bool {
  @coins == rounded_down(recipient, rate)
    and @remainder == remainder_of(recipient, rate)
    and @is_raised == is_under_floor(recipient, rate)
    and @is_capped == is_over_cap(recipient, rate)
}

// Limiting a share's whole coins does what limiting the exact share does.
pub proof fn whole_coins_decide(share: Share, recipient: Recipient, rate: Rate) {
  spec is_free = recipient.floor <= share.whole < recipient.cap

  require share.is_of(recipient.weight, rate), recipient.floor <= recipient.cap

  claim share.remainder >= 0
  claim rounded_down(recipient, rate) == max(min(share.whole, recipient.cap), recipient.floor)
  claim remainder_of(recipient, rate) == if is_free { share.remainder } else { 0 }
  claim is_under_floor(recipient, rate) == (share.whole < recipient.floor)
  claim is_over_cap(recipient, rate) == (share.whole + Int(share.remainder > 0) > recipient.cap)
}
