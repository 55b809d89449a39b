// How the wide code reads a list. Nearly all of that code works on plain slices, and the rest gets
// them from a View, so none of it has to know about a smallest payment.

import ./screen { Screen }
import ./slices { piece, slice_size }
import ./terms { Recipient }

// A list as it is, or as a screen shows it.
pub data View { recipients: [Recipient], screen: Screen? }

pub inline fn View.new(recipients: [Recipient]) -> View { View { recipients, screen: none } }

pub spec fn View.seen(self) -> [Recipient] {
  claim result.size == @recipients.size

  if @screen is some(screen) { screen.view_of(@recipients) } else { @recipients }
}

pub inline fn View.size(self) -> Size { @recipients.size }

pub inline fn View.at(self, position: Int) -> Recipient {
  claim 0 <= position < @size() and result == @seen()[position]

  recipient = @recipients[position]
  if @screen is some(screen) { screen.apply(recipient) } else { recipient }
}

pub inline fn View.slice(self, k: Size) -> View {
  claim result.seen() == piece(@seen(), k, slice_size)

  View { recipients: @recipients.chunk_up_to(k, slice_size), screen: @screen }
}

// Gives `use` the whole of a short list. It's only copied if there's a screen.
pub inline fn View.show<U: Owned>(self, use: fn([Recipient]) -> U) -> U {
  if @screen is some(screen) { use(screen.copy_of(@recipients)) } else { use(@recipients) }
}

// Returns what `summarize` makes of each slice, in order.
pub inline fn View.map_slices<U: Owned>(self, summarize: pure fn([Recipient]) -> U) -> List<U> {
  slices.map_slices(@recipients, slice => View { ..self, recipients: slice }.show(summarize))
}
