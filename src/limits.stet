// Decides whether a request is possible.

import ./repeats { MemberRepeat, Repeat }
import ./slices { map_slices, pieces_add_up, read_ahead, slice_size }
import ./terms { Coins, Recipient }

// Why a fund can't be divided. If several of these apply, the first is given.
pub type Impossible =
  | repeated_district(Repeat)
  | repeated_member(MemberRepeat)
  | repeated_recipient(Repeat)
  | floor_above_cap(Recipient)  // The first such recipient in the list.
  | fund_too_small(i128)        // What the floors need.
  | fund_too_large(i128)        // The most that can be paid.

Impossible is Shown {
  fn text(self) -> Text {
    match self {
      :repeated_district(Repeat { id, first, second }) =>
        "district {id} is listed twice, at positions {first} and {second}"
      :repeated_member(MemberRepeat { id, first, second }) =>
        "recipient {id} is listed twice, at {first} and {second}"
      :repeated_recipient(Repeat { id, first, second }) =>
        "recipient {id} is listed twice, at positions {first} and {second}"
      :floor_above_cap(recipient) =>
        "recipient {recipient.id} has a floor of {recipient.floor} but a cap of {recipient.cap}"
      :fund_too_small(least) => "the fund is too small: the floors need {least}"
      :fund_too_large(most) => "the fund is too large: at most {most} can be paid"
    }
  }
}

// The smallest and largest funds that some recipients can share.
pub data Capacity { least: i128 = 0, most: i128 = 0 }

pub fn Capacity.plus(self, other: Capacity) -> Capacity {
  Capacity { least: @least + other.least, most: @most + other.most }
}

pub spec fn Capacity.is_of(self, recipients: [Recipient]) -> Bool {
  @least == recipients.sum(recipient => recipient.floor)
    and @most == recipients.sum(recipient => recipient.most())
}

pub spec fn are_uncrossed(recipients: [Recipient]) -> Bool {
  every recipient in recipients { recipient.floor <= recipient.cap }
}

pub spec fn is_crossed_in(recipient: Recipient, recipients: [Recipient]) -> Bool {
  recipient.floor > recipient.cap and recipients.has(recipient)
}

// Whether a request is possible.
pub spec fn can_share(fund: Int, recipients: [Recipient]) -> Bool {
  are_uncrossed(recipients)
    and recipients.sum(each => each.floor) <= fund <= recipients.sum(each => each.most())
}

// What a refusal of one list says is so.
pub spec fn Impossible.is_true_of(self, fund: Int, recipients: [Recipient]) -> Bool {
  match self {
    :repeated_district(_) | :repeated_member(_) => false
    :repeated_recipient(found) => found.is_first_in(recipients.map(each => each.id))
    :floor_above_cap(named) => is_crossed_in(named, recipients)
    :fund_too_small(least) => fund < least and least == recipients.sum(each => each.floor)
    :fund_too_large(most) => fund > most and most == recipients.sum(each => each.most())
  }
}

// The first recipient whose floor is above their cap.
pub data CrossedLimits { recipient: Recipient }

pub fn capacity_of(recipients: [Recipient]) -> Capacity fails CrossedLimits {
  claim succeeds == are_uncrossed(recipients)
  claim if fails CrossedLimits(found) { is_crossed_in(found.recipient, recipients) }
  claim if succeeds { result.is_of(recipients) }

  parts = map_slices(recipients, slice => slice_capacity(slice))
  proof pieces_add_up(recipients, slice_size, each => each.floor, parts, part => part.least)
  proof pieces_add_up(recipients, slice_size, each => each.most(), parts, part => part.most)

  var total = Capacity {}
  for part in parts { total = total.plus(part) }

  total
}

fn slice_capacity(recipients: [Recipient]) -> Capacity fails CrossedLimits {
  claim fails == recipients.any(recipient => recipient.floor > recipient.cap)
  claim if fails CrossedLimits(found) { is_crossed_in(found.recipient, recipients) }
  claim if succeeds { result.least == recipients.sum(recipient => recipient.floor) }
  claim if succeeds { result.most == recipients.sum(recipient => recipient.most()) }

  var least: i128 = 0, most: i128 = 0
  for at, recipient in recipients {
    read_ahead(recipients, at)
    if recipient.floor > recipient.cap { fail CrossedLimits { recipient } }
    least += recipient.floor
    most += recipient.most()
  }

  Capacity { least, most }
}

pub fn Capacity.check(self, fund: Coins) fails Impossible {
  claim succeeds == (@least <= fund <= @most)

  if fund < @least { fail :fund_too_small(@least) }
  if fund > @most { fail :fund_too_large(@most) }
}
