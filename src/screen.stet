// Decides who is left out because their payment would be too small to send.
//
// There's no room to copy the rest out of a long list. So a pass reads the list through a screen,
// where someone who is left out keeps their place but can't be paid. They get their floor
// afterward.

import ./rate { Rate }
import ./rule
import ./slices { map_slices, pieces_add_up, read_ahead, slice_size }
import ./terms { Coins, Recipient, Weight }

pub type Screen {
  pub readonly smallest_payment: Coins,
  pub readonly first_rate: Rate,  // The one at which the whole list would share the fund.

  // The most that someone can weigh and still have too small a share. Dividing once to find this
  // saves every pass from multiplying.
  max_light_weight: Int,
}
  claim every weight: Weight {
    (weight <= @max_light_weight)
      == (weight * @first_rate.coins < @smallest_payment * @first_rate.weight)
  }

pub fn Screen.new(smallest_payment: Coins, first_rate: Rate) -> Screen {
  claim result.smallest_payment == smallest_payment, result.first_rate == first_rate
  claim never panics

  Rate { coins, weight } = first_rate
  min_weight: i128 = if coins == 0 or weight / coins > Int.max_value() {
    i128(smallest_payment) << 63  // Nobody weighs enough for even one coin.
  } else {
    // The payment over the rate, rounded up. It's in two parts, since one product could overflow.
    weight / coins * smallest_payment + (weight % coins * smallest_payment + coins - 1) / coins
  }

  Screen {
    smallest_payment,
    first_rate,
    max_light_weight: Int(min(min_weight - 1, Int.max_value())),
  }
}

pub inline fn Screen.leaves_out(self, recipient: Recipient) -> Bool {
  claim result == rule.is_left_out(recipient, @first_rate, @smallest_payment)

  is_light = recipient.weight <= @max_light_weight
  (recipient.floor < @smallest_payment) & (is_light | (recipient.cap < @smallest_payment))
}

// The terms on which someone takes part in the division among the rest.
pub spec fn Screen.terms_of(self, recipient: Recipient) -> Recipient {
  if rule.is_left_out(recipient, @first_rate, @smallest_payment) {
    Recipient { id: recipient.id, weight: 0, cap: 0 }
  } else {
    recipient
  }
}

pub spec fn Screen.view_of(self, recipients: [Recipient]) -> [Recipient] {
  recipients.map(each => @terms_of(each))
}

pub inline fn Screen.apply(self, recipient: Recipient) -> Recipient {
  claim result == @terms_of(recipient)

  // This has no branches, since the cases come in no pattern that a processor could predict.
  Recipient { id, weight, floor, cap } = recipient
  is_in = Int(not @leaves_out(recipient))
  Recipient { id, weight: weight * is_in, floor: floor * is_in, cap: cap * is_in }
}

pub fn Screen.copy_of(self, recipients: [Recipient]) -> List<Recipient> {
  claim result == @view_of(recipients)

  recipients.map(each => @apply(each))
}

// How a screen parts a list into those who are left out and the rest.
pub data Partition {
  left_out: Int,
  floors: i128,  // What those who are left out get.
  most: i128,    // The most that the rest can take.
}

pub spec fn Screen.floor_if_out(self, recipient: Recipient) -> Int {
  if rule.is_left_out(recipient, @first_rate, @smallest_payment) { recipient.floor } else { 0 }
}

pub spec fn Screen.most_if_in(self, recipient: Recipient) -> Int {
  if rule.is_left_out(recipient, @first_rate, @smallest_payment) { 0 } else { recipient.most() }
}

pub spec fn Partition.is_of(self, recipients: [Recipient], screen: Screen) -> Bool {
  @left_out == rule.count_left_out(recipients, screen.first_rate, screen.smallest_payment)
    and @floors == recipients.sum(each => screen.floor_if_out(each))
    and @most == recipients.sum(each => screen.most_if_in(each))
}

pub fn Screen.partition(self, recipients: [Recipient]) -> Partition {
  claim result.is_of(recipients, self)

  parts = map_slices(recipients, slice => @partition_slice(slice))
  proof pieces_add_up(
    recipients,
    slice_size,
    each => Int(rule.is_left_out(each, @first_rate, @smallest_payment)),
    parts,
    part => part.left_out,
  )
  proof pieces_add_up(
    recipients,
    slice_size,
    each => @floor_if_out(each),
    parts,
    part => part.floors,
  )
  proof pieces_add_up(recipients, slice_size, each => @most_if_in(each), parts, part => part.most)
  Partition {
    left_out: parts.sum(part => part.left_out),
    floors: parts.sum(part => part.floors),
    most: parts.sum(part => part.most),
  }
}

fn Screen.partition_slice(self, recipients: [Recipient]) -> Partition {
  claim result.is_of(recipients, self)

  var left_out = 0, floors: i128 = 0, most: i128 = 0
  for at, recipient in recipients {
    read_ahead(recipients, at)
    is_out = @leaves_out(recipient)
    left_out += Int(is_out)
    floors += recipient.floor * Int(is_out)
    most += recipient.most() * Int(not is_out)
  }

  Partition { left_out, floors, most }
}
