// Decides who is left out because their payment would be too small to send.
//
// There's no room to copy the rest out of a long list. So a pass reads the list through a screen,
// where someone who is left out keeps their place, on terms that can't be paid.

import ./rate { Rate, compare_products }
import ./rule
import ./slices { map_slices, pieces_add_up, read_ahead, slice_size }
import ./terms { Coins, Recipient }

// The first rate is the one at which the whole list would share the fund.
pub data Screen { smallest_payment: Coins, first_rate: Rate }

pub const no_screen = Screen { smallest_payment: 0, first_rate: rate.zero }

// Someone who has a floor always stays in, since getting nothing would break it.
pub inline fn Screen.leaves_out(self, recipient: Recipient) -> Bool {
  claim result == rule.is_left_out(recipient, @first_rate, @smallest_payment)

  Rate { coins, weight } = @first_rate
  is_light = compare_products(recipient.weight, coins, @smallest_payment, weight) < 0
  (recipient.floor == 0) & (is_light | (recipient.cap < @smallest_payment))
}

// The terms on which someone takes part in the division among the rest.
pub spec fn Screen.terms_of(self, recipient: Recipient) -> Recipient {
  if rule.is_left_out(recipient, @first_rate, @smallest_payment) {
    Recipient { id: recipient.id, weight: 0, cap: 0 }
  } else {
    recipient
  }
}

pub spec fn Screen.view_of(self, recipients: [Recipient]) -> [Recipient] {
  claim if @smallest_payment == 0 { result == recipients }

  recipients.map(each => @terms_of(each))
}

pub inline fn Screen.apply(self, recipient: Recipient) -> Recipient {
  claim result == @terms_of(recipient)

  if @smallest_payment == 0 { return recipient }

  // This has no branches, since the cases come in no pattern that a processor could predict.
  stays = Int(not @leaves_out(recipient))
  Recipient { ..recipient, weight: recipient.weight * stays, cap: recipient.cap * stays }
}

pub fn Screen.copy_of(self, recipients: [Recipient]) -> List<Recipient> {
  claim result == @view_of(recipients)

  recipients.map(each => @apply(each))
}

// Gives `use` a short list as the screen shows it. It's only copied if there's a smallest payment.
pub inline fn Screen.show<U: Owned>(self, few: [Recipient], use: fn([Recipient]) -> U) -> U {
  if @smallest_payment == 0 { use(few) } else { use(@copy_of(few)) }
}

// Returns what `summarize` makes of each slice, as the screen shows it.
pub inline fn Screen.map_slices<U: Owned>(
  self,
  recipients: [Recipient],
  summarize: pure fn([Recipient]) -> U,
) -> List<U> {
  map_slices(recipients, slice => @show(slice, summarize))
}

// How many a screen leaves out of a list, and the most that the rest can take.
pub data Rest { left_out: Int, most: i128 }

pub spec fn Rest.is_of(self, recipients: [Recipient], screen: Screen) -> Bool {
  @left_out == rule.count_left_out(recipients, screen.first_rate, screen.smallest_payment)
    and @most == recipients.sum(each => screen.terms_of(each).most())
}

pub fn Screen.rest_of(self, recipients: [Recipient]) -> Rest {
  claim result.is_of(recipients, self)

  parts = map_slices(recipients, slice => @rest_of_slice(slice))
  proof pieces_add_up(
    recipients,
    slice_size,
    each => Int(rule.is_left_out(each, @first_rate, @smallest_payment)),
    parts,
    part => part.left_out,
  )
  proof pieces_add_up(
    recipients,
    slice_size,
    each => @terms_of(each).most(),
    parts,
    part => part.most,
  )
  Rest { left_out: parts.sum(part => part.left_out), most: parts.sum(part => part.most) }
}

fn Screen.rest_of_slice(self, recipients: [Recipient]) -> Rest {
  claim result.is_of(recipients, self)

  var left_out = 0, most: i128 = 0
  for at, recipient in recipients {
    read_ahead(recipients, at)
    is_out = @leaves_out(recipient)
    left_out += Int(is_out)
    most += recipient.most() * Int(not is_out)
  }

  Rest { left_out, most }
}
