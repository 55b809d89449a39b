// Finds how many leftover coins each free district gets.
//
// A district's coins always go to its own earliest members, so only their number has to be found.
// If the coins run out at some cutoff in the national queue, a district has one for each member
// down to there, but at least what its floor lacks and at most what its cap allows. That total
// rises by at most one at each place in the queue, so a search finds a cutoff at which it's just
// the fund.

import parallel
import ./limits { are_uncrossed }
import ./pivots
import ./portion { Portion }
import ./queue { Turn }
import ./rate { Multiplier, Rate }
import ./rule { is_ahead, turn_of, wins }
import ./slices { map_slices, pieces_add_up, read_ahead, slice_size }
import ./terms { Coins, Recipient }

// A district's limits, the coins that it has so far, and the members who may yet get one more.
pub data Queue { floor: Coins, cap: Coins, paid: i128, waiting: [Recipient] }

fn Queue.amount_with(self, coins: Int) -> Coins { Int(max(min(@paid + coins, @cap), @floor)) }

pub spec fn winners_in(members: [Recipient], rate: Rate, cutoff: Turn) -> Int {
  members.sum(each => Int(wins(each, rate, cutoff)))
}

pub spec fn Queue.amount_at(self, rate: Rate, cutoff: Turn) -> Int {
  opaque

  max(min(@paid + winners_in(@waiting, rate, cutoff), @cap), @floor)
}

spec fn total_at(queues: [Queue], rate: Rate, cutoff: Turn) -> Int {
  queues.sum(each => each.amount_at(rate, cutoff))
}

pub spec fn are_sound(queues: [Queue]) -> Bool {
  every each in queues { are_uncrossed(each.waiting) }
}

inline fn turn_for(member: Recipient, multiplier: Multiplier) -> Turn {
  claim if member.floor <= member.cap { result == turn_of(member, multiplier.exact) }

  Turn { remainder: Portion(multiplier.times(member.weight), member).remainder, id: member.id }
}

fn count_winners(members: [Recipient], multiplier: Multiplier, cutoff: Turn) -> Int {
  proved require are_uncrossed(members)
  claim result == winners_in(members, multiplier.exact, cutoff)

  if members.size <= slice_size { return count_in_slice(members, multiplier, cutoff) }

  counts = map_slices(members, slice => count_in_slice(slice, multiplier, cutoff))
  proof pieces_add_up(
    members,
    slice_size,
    each => Int(wins(each, multiplier.exact, cutoff)),
    counts,
    count => count,
  )
  counts.sum()
}

fn count_in_slice(members: [Recipient], multiplier: Multiplier, cutoff: Turn) -> Int {
  proved require are_uncrossed(members)
  claim result == winners_in(members, multiplier.exact, cutoff)

  var count = 0
  for at, member in members {
    read_ahead(members, at)
    count += Int(turn_for(member, multiplier).wins(cutoff))
  }

  count
}

fn winners_at(cutoff: Turn, queues: [Queue], multiplier: Multiplier) -> List<Int> {
  proved require are_sound(queues)
  claim result.size == queues.size
  claim every at, each in queues {
    result[at] == winners_in(each.waiting, multiplier.exact, cutoff)
  }

  parallel.filled_by(queues.size, at => count_winners(queues[at].waiting, multiplier, cutoff))
}

fn amounts_with(winners: [Int], queues: [Queue]) -> List<Coins> {
  List.filled_by(queues.size, at => queues[at].amount_with(winners[at]))
}

// A cutoff at `first` leaves some of the fund, and one at `last` doesn't.
data Stretch { first: Turn, last: Turn }

spec fn Stretch.covers(self, cutoff: Turn) -> Bool {
  opaque

  not is_ahead(cutoff, @first) and not is_ahead(@last, cutoff)
}

inline fn Stretch.has(self, turn: Turn) -> Bool { turn.wins(@last) & (not turn.wins(@first)) }

fn Stretch.surrounds(self, turn: Turn) -> Bool { @has(turn) and turn != @last }

// How many of some members are ahead of a stretch, and those who are in it.
data Split { ahead: Int = 0, inside: List<Recipient> = [] }

spec fn Split.stands_for(self, members: [Recipient], rate: Rate, stretch: Stretch) -> Bool {
  are_uncrossed(@inside) and every cutoff: Turn {
    if stretch.covers(cutoff) {
      @ahead + winners_in(@inside, rate, cutoff) == winners_in(members, rate, cutoff)
    }
  }
}

fn split(members: [Recipient], multiplier: Multiplier, stretch: Stretch) -> Split {
  proved require are_uncrossed(members)
  claim result.stands_for(members, multiplier.exact, stretch)

  if members.size <= slice_size { return split_slice(members, multiplier, stretch) }

  parts = map_slices(members, slice => split_slice(slice, multiplier, stretch))
  var whole = Split {}
  for k, part in parts {
    invariant whole.stands_for(
      members[..min(k * slice_size, members.size)],
      multiplier.exact,
      stretch,
    )

    whole.ahead += part.ahead
    whole.inside.extend(part.inside)
  }

  whole
}

fn split_slice(members: [Recipient], multiplier: Multiplier, stretch: Stretch) -> Split {
  proved require are_uncrossed(members)
  claim result.stands_for(members, multiplier.exact, stretch)

  var part = Split {}
  for at, member in members {
    invariant part.stands_for(members[..at], multiplier.exact, stretch)

    read_ahead(members, at)
    turn = turn_for(member, multiplier)
    part.ahead += Int(turn.wins(stretch.first))
    if stretch.has(turn) { part.inside.push(member) }
  }

  part
}

type Progress = found(Turn) | narrowed(Stretch)

fn untried_cutoffs(members: [Recipient], multiplier: Multiplier, stretch: Stretch) -> List<Turn> {
  turns = members.map(member => turn_for(member, multiplier))
  turns.filter(turn => stretch.surrounds(turn))
}

// Tries cutoffs until one uses up the fund, or few enough are left in the stretch to copy.
fn narrow(fund: Int, start: Stretch, queues: [Queue], multiplier: Multiplier) -> Progress {
  proved require are_sound(queues)
  claim match result {
    :found(cutoff) => start.covers(cutoff) and total_at(queues, multiplier.exact, cutoff) == fund
    :narrowed(inner) => every cutoff: Turn {
      if inner.covers(cutoff) { start.covers(cutoff) }
    }
  }

  lists = queues.map(queue => queue.waiting)
  size = lists.sum(list => list.size)

  var stretch = start, cutoffs = List<Turn>(), is_retry = false
  var winners_at_first = 0, winners_at_last = winners_at(start.last, queues, multiplier).sum()
  while not pivots.are_few(winners_at_last - winners_at_first, size) {
    invariant every cutoff: Turn {
      if stretch.covers(cutoff) { start.covers(cutoff) }
    }

    cutoffs.retain(cutoff => stretch.surrounds(cutoff))
    if cutoffs.is_empty() {
      cutoffs = pivots.choose(
        lists,
        is_retry,
        members => untried_cutoffs(members, multiplier, stretch),
        Turn.is_ahead_of,
      )

      if is_retry and cutoffs.is_empty() { panic("no cutoff uses up the fund") }
      is_retry = true
      continue
    }

    cutoff = cutoffs[cutoffs.size / 2]
    winners = winners_at(cutoff, queues, multiplier)
    total = amounts_with(winners, queues).sum(amount => i128(amount))
    if total == fund { return :found(cutoff) }

    if total < fund {
      (stretch.first, winners_at_first) = (cutoff, winners.sum())
    } else {
      (stretch.last, winners_at_last) = (cutoff, winners.sum())
    }
  }

  :narrowed(stretch)
}

// allow(may-not-terminate): each nested search has at most a sixteenth as many members.
fn find_cutoff(fund: Int, start: Stretch, queues: [Queue], multiplier: Multiplier) -> Turn {
  proved require are_sound(queues)
  claim start.covers(result), total_at(queues, multiplier.exact, result) == fund

  stretch = match narrow(fund, start, queues, multiplier) {
    :found(cutoff) => return cutoff
    :narrowed(inner) => inner
  }

  splits = parallel.filled_by(queues.size, at => split(queues[at].waiting, multiplier, stretch))
  var rest = List<Queue>(), left = fund
  for at, part in splits {
    invariant are_sound(rest)
    invariant every cutoff: Turn {
      if stretch.covers(cutoff) {
        total_at(rest, multiplier.exact, cutoff) - left
          == total_at(queues[..at], multiplier.exact, cutoff) - fund
      }
    }

    queue = queues[at]
    if part.inside.is_empty() {
      left -= queue.amount_with(part.ahead)
    } else {
      rest.push(Queue { ..queue, paid: queue.paid + part.ahead, waiting: part.inside })
    }
  }

  find_cutoff(left, stretch, rest, multiplier)
}

pub spec fn are_amounts_at(cutoff: Turn, paid: [Coins], queues: [Queue], rate: Rate) -> Bool {
  paid.size == queues.size and every at, each in queues { paid[at] == each.amount_at(rate, cutoff) }
}

// Each district's amount, once the coins that rounding down at this rate left have been given out.
pub fn amounts(fund: Coins, queues: [Queue], rate: Rate) -> List<Coins> {
  proved require are_sound(queues)
  claim result.sum() == fund, result.size == queues.size
  claim any cutoff: Turn { are_amounts_at(cutoff, result, queues, rate) }

  everyone = Stretch {
    first: Turn { remainder: rate.weight, id: 0 },
    last: Turn { remainder: 0, id: 0 },
  }

  at_floors = queues.map(queue => queue.amount_with(0))
  if at_floors.sum() == fund { return at_floors }

  multiplier = Multiplier(rate)
  cutoff = find_cutoff(fund, everyone, queues, multiplier)
  amounts_with(winners_at(cutoff, queues, multiplier), queues)
}
