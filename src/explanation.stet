// Says how a fund was divided, and why each recipient got what they did.

import ./portion { Portion }
import ./queue { Priority, Turn }
import ./rate { Multiplier, Rate, Share }
import ./rule { rounded_down, wins }
import ./terms { Coins, Recipient }

// With this, anyone can work out their own amount without seeing anyone else's terms.
pub data Explanation {
  rate: Rate,         // In lowest terms.
  raised: Size,       // How many had a share below their floor.
  capped: Size,       // How many had a share above their cap.
  leftover: Size,     // The coins left by rounding down, and so how many were rounded up.
  cutoff: Priority?,  // The last in line to get a leftover coin.
}

Explanation is Shown {
  fn text(self) -> Text {
    limits = "The rate is {@rate} per unit of weight. "
      + "Raised to a floor: {@raised}. Held to a cap: {@capped}."
    cutoff = @cutoff else return "{limits} No coins were left over."
    "{limits} Leftover coins: {@leftover}, the last to identifier {cutoff.id} for a remainder of "
      + "{cutoff.remainder}/{@rate.weight}."
  }
}

pub table Outcome | phrase: Str {
  raised          | "raised to the floor"
  capped          | "held to the cap"
  exact           | "paid exactly"
  rounded_down    | "rounded down"
  rounded_up      | "rounded up"
}

// The share is the recipient's weight times the rate, before any limit or rounding.
pub data Reason {
  amount: Coins,
  outcome: Outcome,
  share: Share,
  rate: Rate,

  // Whether a district was raised or capped by its members' limits, and not by its own. A case of
  // Outcome for that would break a program that matches them all, or counts those that are capped.
  is_members_limit: Bool = false,
}

Reason is Shown {
  fn text(self) -> Text {
    phrase = match @outcome {
      :raised if @is_members_limit => "raised to what its members need"
      :capped if @is_members_limit => "held to what its members can take"
      else => @outcome.phrase
    }

    sentence(@amount, @share, @rate, phrase)
  }
}

pub fn sentence(amount: Coins, share: Share, rate: Rate, phrase: Str) -> Text {
  fraction: Text = if share.remainder == 0 { "" } else { " + {share.remainder}/{rate.weight}" }
  "{amount}, from a share of {share.whole}{fraction}, {phrase}"
}

// Whether the leftover coins get as far as someone. As in `reason`, `position` isn't needed.
// allow(unread): callers' claims still pass `position`.
pub spec fn Explanation.rounds_up(self, recipient: Recipient, position: Size) -> Bool {
  @cutoff is some(cutoff) and wins(recipient, @rate, cutoff.turn())
}

spec fn Reason.has_true_outcome(self, recipient: Recipient) -> Bool {
  (paid, due) = (@amount * @rate.weight, recipient.weight * @rate.coins)
  is_within_limits = recipient.floor * @rate.weight <= due <= recipient.cap * @rate.weight
  match @outcome {
    :raised => @amount == recipient.floor and paid > due
    :capped => @amount == recipient.cap and paid < due
    :exact => paid == due
    :rounded_down => is_within_limits and paid < due
    :rounded_up => is_within_limits and paid > due
  }
}

// Works out the amount of someone in the list that was divided. Nobody else there has their
// identifier, so `position` isn't needed.
// allow(unread): callers still pass `position`, and may label it by that name.
pub fn Explanation.reason(self, recipient: Recipient, position: Size) -> Reason {
  claim if recipient.floor <= recipient.cap {
    result.amount == rounded_down(recipient, @rate) + Int(@rounds_up(recipient, position))
  }

  claim result.rate == @rate, result.share.is_of(recipient.weight, @rate)
  claim if recipient.floor <= recipient.cap { result.has_true_outcome(recipient) }

  share = Multiplier(@rate).times(recipient.weight)
  portion = Portion(share, recipient)
  turn = Turn { remainder: portion.remainder, id: recipient.id }
  outcome: Outcome = if portion.is_raised {
    :raised
  } else if portion.is_capped {
    :capped
  } else if portion.remainder == 0 {
    :exact
  } else if @cutoff is some(cutoff) and not cutoff.turn().is_ahead_of(turn) {
    :rounded_up
  } else {
    :rounded_down
  }

  Reason { amount: portion.coins + Int(outcome is :rounded_up), outcome, share, rate: @rate }
}
