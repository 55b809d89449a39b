// The queue for leftover coins. The larger remainder goes first, and a tie goes to the lower
// identifier. This is the code for that, and the claims go by `rule.is_ahead` and `rule.wins`.

import ./rule
import ./selection { SortKey, as_number }

// A place in the queue. A request with a repeat is refused, so no two people have the same one.
pub data Turn { remainder: i128, id: Int }

pub inline fn Turn.is_ahead_of(self, other: Turn) -> Bool {
  claim result == rule.is_ahead(self, other)

  if @remainder == other.remainder { @id < other.id } else { @remainder > other.remainder }
}

// Whether this turn gets a coin, if the last one goes to the cutoff.
pub inline fn Turn.wins(self, cutoff: Turn) -> Bool {
  (@remainder > 0) & (not cutoff.is_ahead_of(self))
}

// Someone's turn, and where they are in their list.
pub data Priority { remainder: i128, id: Int, position: Size }

internal fn Priority.turn(self) -> Turn { Turn { remainder: @remainder, id: @id } }

// A position never decides who gets a coin. It ranks last here and in `key`, because callers can
// use both on any two priorities, such as one person's in two lists, and those have to differ.
pub fn Priority.is_ahead_of(self, other: Priority) -> Bool {
  if @turn() == other.turn() {
    @position < other.position
  } else {
    @turn().is_ahead_of(other.turn())
  }
}

// Whoever goes first has the larger key.
pub inline fn Priority.key(self) -> SortKey {
  require @remainder >= 0
  claim never panics

  [u64(@remainder >> 64), u64.wrap(@remainder), u64(i128(Int.max_value()) - @id), ~u64(@position)]
}

// The selection goes by keys, and the explanation by the queue.
pub proof fn keys_follow_the_queue(a: Priority, b: Priority) {
  require a.remainder >= 0, b.remainder >= 0
  claim (as_number(a.key()) > as_number(b.key())) == a.is_ahead_of(b)
}
