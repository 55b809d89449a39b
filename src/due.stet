// Works out what a district's members are due at the national rate, and how its limits apply.

import ./portion { Portion }
import ./rate { Multiplier, Rate }
import ./slices { map_slices, read_ahead }
import ./terms { Coins, Recipient }

// The exact total of some limited shares: `whole` coins, and `remainder` over `divisor` of one
// more.
pub data Due { whole: i128, remainder: i128, divisor: i128 }

Due is Shown {
  fn text(self) -> Text {
    if @remainder == 0 { "{@whole}" } else { "{@whole} + {@remainder}/{@divisor}" }
  }
}

pub type Standing = raised | capped | free

pub fn Due.standing(self, floor: Coins, cap: Coins) -> Standing {
  if @whole < floor { return :raised }
  if @whole + Int(@remainder > 0) > cap { :capped } else { :free }
}

// The totals of some shares' whole coins, and of their remainders.
pub data Shares { coins: i128 = 0, remainders: i128 = 0 }

pub fn Shares.due(self, rate: Rate) -> Due {
  Due {
    whole: @coins + @remainders / rate.weight,
    remainder: @remainders % rate.weight,
    divisor: rate.weight,
  }
}

pub fn shares_at(rate: Rate, members: [Recipient]) -> Shares {
  multiplier = Multiplier(rate)
  parts = map_slices(members, slice => slice_shares(slice, multiplier))
  Shares { coins: parts.sum(part => part.coins), remainders: parts.sum(part => part.remainders) }
}

fn slice_shares(members: [Recipient], multiplier: Multiplier) -> Shares {
  var shares = Shares {}
  for at, member in members {
    read_ahead(members, at)
    portion = Portion(multiplier.times(member.weight), member)
    shares.coins += portion.coins
    shares.remainders += portion.remainder
  }

  shares
}
