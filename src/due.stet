// Works out what a district's members are due at the national rate, and how its limits apply.

import ./limits { are_uncrossed }
import ./portion { Portion }
import ./rate { Multiplier, Rate }
import ./rule { limited_share, remainder_of, rounded_down, spent }
import ./slices { map_slices, pieces_add_up, read_ahead, slice_size }
import ./terms { Coins, Recipient }

// The exact total of some limited shares: `whole` coins, and `remainder` over `divisor` of one
// more.
pub data Due { whole: i128, remainder: i128, divisor: i128 }

Due is Shown {
  fn text(self) -> Text {
    if @remainder == 0 { "{@whole}" } else { "{@whole} + {@remainder}/{@divisor}" }
  }
}

pub spec fn Due.is_of(self, members: [Recipient], rate: Rate) -> Bool {
  @divisor == rate.weight
    and 0 <= @remainder < rate.weight
    and @whole * rate.weight + @remainder == spent(members, rate)
}

pub type Standing = raised | capped | free

pub fn Due.standing(self, floor: Coins, cap: Coins) -> Standing {
  spec parts = @whole * @divisor + @remainder

  claim if 0 <= @remainder < @divisor and floor <= cap {
    (result is :raised) == (parts < floor * @divisor)
      and (result is :capped) == (parts > cap * @divisor)
  }

  if @whole < floor { return :raised }
  if @whole + Int(@remainder > 0) > cap { :capped } else { :free }
}

// The totals of some shares' whole coins, and of their remainders.
pub data Shares { coins: i128 = 0, remainders: i128 = 0 }

spec fn Shares.is_of(self, members: [Recipient], rate: Rate) -> Bool {
  @coins == members.sum(each => rounded_down(each, rate))
    and @remainders == members.sum(each => remainder_of(each, rate))
}

pub fn Shares.due(self, rate: Rate) -> Due {
  Due {
    whole: @coins + @remainders / rate.weight,
    remainder: @remainders % rate.weight,
    divisor: rate.weight,
  }
}

pub fn shares_at(rate: Rate, members: [Recipient]) -> Shares {
  proved require are_uncrossed(members)
  claim result.is_of(members, rate), result.remainders >= 0
  claim result.coins * rate.weight + result.remainders == spent(members, rate)

  multiplier = Multiplier(rate)
  parts = map_slices(members, slice => slice_shares(slice, multiplier))
  proof pieces_add_up(
    members,
    slice_size,
    each => rounded_down(each, rate),
    parts,
    part => part.coins,
  )
  proof pieces_add_up(
    members,
    slice_size,
    each => remainder_of(each, rate),
    parts,
    part => part.remainders,
  )
  prove every each in members {
    limited_share(each, rate) == rounded_down(each, rate) * rate.weight + remainder_of(each, rate)
  }

  prove spent(members, rate)
    == members.sum(each => rounded_down(each, rate) * rate.weight)
      + members.sum(each => remainder_of(each, rate))
  Shares { coins: parts.sum(part => part.coins), remainders: parts.sum(part => part.remainders) }
}

fn slice_shares(members: [Recipient], multiplier: Multiplier) -> Shares {
  proved require are_uncrossed(members)
  claim result.is_of(members, multiplier.exact)

  var shares = Shares {}
  for at, member in members {
    read_ahead(members, at)
    portion = Portion(multiplier.times(member.weight), member)
    shares.coins += portion.coins
    shares.remainders += portion.remainder
  }

  shares
}
