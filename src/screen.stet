// Decides who is left out because their payment would be too small to send.
//
// There's no room to copy the rest out of a long list. So a pass reads the list through a screen,
// where someone who is left out keeps their place but has no weight, and so gets only their floor.

import ./rate { Rate, compare_products }
import ./rule
import ./slices { map_slices, pieces_add_up, read_ahead, slice_size }
import ./terms { Coins, Recipient }

// The first rate is the one at which the whole list would share the fund.
pub data Screen { smallest_payment: Coins, first_rate: Rate }

pub inline fn Screen.leaves_out(self, recipient: Recipient) -> Bool {
  claim result == rule.is_left_out(recipient, @first_rate, @smallest_payment)

  // Most rates are narrow enough for products of 128 bits, which cost far less.
  Rate { coins, weight } = @first_rate
  is_light = if Int.of(weight) is some(narrow) {
    i128(recipient.weight) * coins < i128(@smallest_payment) * narrow
  } else {
    compare_products(recipient.weight, coins, @smallest_payment, weight) < 0
  }

  (recipient.floor < @smallest_payment) & (is_light | (recipient.cap < @smallest_payment))
}

// The terms on which someone takes part in the division among the rest.
pub spec fn Screen.terms_of(self, recipient: Recipient) -> Recipient {
  if rule.is_left_out(recipient, @first_rate, @smallest_payment) {
    Recipient { ..recipient, weight: 0 }
  } else {
    recipient
  }
}

pub spec fn Screen.view_of(self, recipients: [Recipient]) -> [Recipient] {
  recipients.map(each => @terms_of(each))
}

pub inline fn Screen.apply(self, recipient: Recipient) -> Recipient {
  claim result == @terms_of(recipient)

  // This has no branches, since the cases come in no pattern that a processor could predict.
  Recipient { ..recipient, weight: recipient.weight * Int(not @leaves_out(recipient)) }
}

pub fn Screen.copy_of(self, recipients: [Recipient]) -> List<Recipient> {
  claim result == @view_of(recipients)

  recipients.map(each => @apply(each))
}

// Whom a screen leaves out of a list, and what the rest can take.
pub data Rest {
  left_out: Int,
  with_floors: Int,  // How many of those have a floor above 0.
  floors: i128,      // What those floors add up to.
  most: i128,        // The most that everyone else can take.
}

spec fn Screen.floor_if_out(self, recipient: Recipient) -> Int {
  if rule.is_left_out(recipient, @first_rate, @smallest_payment) { recipient.floor } else { 0 }
}

spec fn Screen.most_if_in(self, recipient: Recipient) -> Int {
  if rule.is_left_out(recipient, @first_rate, @smallest_payment) { 0 } else { recipient.most() }
}

pub spec fn Rest.is_of(self, recipients: [Recipient], screen: Screen) -> Bool {
  @left_out == rule.count_left_out(recipients, screen.first_rate, screen.smallest_payment)
    and @with_floors == recipients.sum(each => Int(screen.floor_if_out(each) > 0))
    and @floors == recipients.sum(each => screen.floor_if_out(each))
    and @most == recipients.sum(each => screen.most_if_in(each))
}

pub fn Screen.rest_of(self, recipients: [Recipient]) -> Rest {
  claim result.is_of(recipients, self)

  parts = map_slices(recipients, slice => @rest_of_slice(slice))
  proof pieces_add_up(
    recipients,
    slice_size,
    each => Int(rule.is_left_out(each, @first_rate, @smallest_payment)),
    parts,
    part => part.left_out,
  )
  proof pieces_add_up(
    recipients,
    slice_size,
    each => Int(@floor_if_out(each) > 0),
    parts,
    part => part.with_floors,
  )
  proof pieces_add_up(
    recipients,
    slice_size,
    each => @floor_if_out(each),
    parts,
    part => part.floors,
  )
  proof pieces_add_up(recipients, slice_size, each => @most_if_in(each), parts, part => part.most)
  Rest {
    left_out: parts.sum(part => part.left_out),
    with_floors: parts.sum(part => part.with_floors),
    floors: parts.sum(part => part.floors),
    most: parts.sum(part => part.most),
  }
}

fn Screen.rest_of_slice(self, recipients: [Recipient]) -> Rest {
  claim result.is_of(recipients, self)

  var left_out = 0, with_floors = 0, floors: i128 = 0, most: i128 = 0
  for at, recipient in recipients {
    read_ahead(recipients, at)
    is_out = @leaves_out(recipient)
    floor = recipient.floor * Int(is_out)
    left_out += Int(is_out)
    with_floors += Int(floor > 0)
    floors += floor
    most += recipient.most() * Int(not is_out)
  }

  Rest { left_out, with_floors, floors, most }
}
