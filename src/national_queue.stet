// Finds how many leftover coins each free district gets.
//
// A district's coins always go to its own earliest members, so only their number has to be found.
// If the coins run out at some cutoff in the national queue, a district has one for each member
// down to there, but at least what its floor lacks and at most what its cap allows. That total
// rises by at most one at each place in the queue, so a search finds a cutoff at which it's just
// the fund.

import parallel
import ./pivots
import ./portion { Portion, Priority }
import ./rate { Multiplier, Rate }
import ./slices { map_slices, read_ahead, slice_size }
import ./terms { Coins, Recipient }

// A district's limits, the coins that it has so far, and the members who may yet get one more.
pub data Queue { floor: Coins, cap: Coins, paid: i128, waiting: [Recipient] }

fn Queue.amount_with(self, coins: Int) -> Coins { Int(max(min(@paid + coins, @cap), @floor)) }

// Nobody is listed twice, so a position never decides.
inline fn priority_of(member: Recipient, multiplier: Multiplier) -> Priority {
  portion = Portion(multiplier.times(member.weight), member)
  Priority { remainder: portion.remainder, id: member.id, position: 0 }
}

// This has no branches, since a processor couldn't predict them.
inline fn reaches(priority: Priority, cutoff: Priority) -> Bool {
  (priority.remainder > 0) & (priority.remainder > cutoff.remainder - Int(priority.id <= cutoff.id))
}

fn count_winners(members: [Recipient], multiplier: Multiplier, cutoff: Priority) -> Int {
  if members.size <= slice_size { return count_in_slice(members, multiplier, cutoff) }
  map_slices(members, slice => count_in_slice(slice, multiplier, cutoff)).sum()
}

fn count_in_slice(members: [Recipient], multiplier: Multiplier, cutoff: Priority) -> Int {
  var count = 0
  for at, member in members {
    read_ahead(members, at)
    count += Int(reaches(priority_of(member, multiplier), cutoff))
  }

  count
}

fn winners_at(cutoff: Priority, queues: [Queue], multiplier: Multiplier) -> List<Int> {
  parallel.map(queues, queue => count_winners(queue.waiting, multiplier, cutoff))
}

fn amounts_with(winners: [Int], queues: [Queue]) -> List<Coins> {
  List.filled_by(queues.size, at => queues[at].amount_with(winners[at]))
}

// A cutoff at `first` leaves some of the fund, and one at `last` doesn't.
data Stretch { first: Priority, last: Priority }

inline fn Stretch.has(self, priority: Priority) -> Bool {
  reaches(priority, @last) & (not reaches(priority, @first))
}

// How many of some members are ahead of a stretch, and those who are in it.
data Split { ahead: Int = 0, inside: List<Recipient> = [] }

fn split(members: [Recipient], multiplier: Multiplier, stretch: Stretch) -> Split {
  if members.size <= slice_size { return split_slice(members, multiplier, stretch) }

  var whole = Split {}
  for part in map_slices(members, slice => split_slice(slice, multiplier, stretch)) {
    whole.ahead += part.ahead
    whole.inside.extend(part.inside)
  }

  whole
}

fn split_slice(members: [Recipient], multiplier: Multiplier, stretch: Stretch) -> Split {
  var part = Split {}
  for at, member in members {
    read_ahead(members, at)
    priority = priority_of(member, multiplier)
    part.ahead += Int(reaches(priority, stretch.first))
    if stretch.has(priority) { part.inside.push(member) }
  }

  part
}

type Progress = found(Priority) | narrowed(Stretch)

fn untried_cutoffs(
  members: [Recipient],
  multiplier: Multiplier,
  stretch: Stretch,
) -> List<Priority> {
  priorities = members.map(member => priority_of(member, multiplier))
  priorities.filter(priority => stretch.has(priority) and priority != stretch.last)
}

// Tries cutoffs until one uses up the fund, or few enough are left in the stretch to copy.
fn narrow(fund: Int, start: Stretch, queues: [Queue], multiplier: Multiplier) -> Progress {
  lists = queues.map(queue => queue.waiting)
  size = lists.sum(list => list.size)

  var stretch = start, cutoffs = List<Priority>(), is_retry = false
  var winners_at_first = 0, winners_at_last = winners_at(start.last, queues, multiplier).sum()
  while not pivots.are_few(winners_at_last - winners_at_first, size) {
    if cutoffs.is_empty() {
      cutoffs = pivots.choose(
        lists,
        is_retry,
        members => untried_cutoffs(members, multiplier, stretch),
        Priority.is_ahead_of,
      )

      if is_retry and cutoffs.is_empty() { panic("no cutoff uses up the fund") }
      is_retry = true
      continue
    }

    middle = cutoffs.size / 2
    cutoff = cutoffs[middle]
    winners = winners_at(cutoff, queues, multiplier)
    total = amounts_with(winners, queues).sum(amount => i128(amount))
    if total == fund { return :found(cutoff) }

    if total < fund {
      (stretch.first, winners_at_first) = (cutoff, winners.sum())
      cutoffs.remove_range(0, middle + 1)
    } else {
      (stretch.last, winners_at_last) = (cutoff, winners.sum())
      cutoffs.truncate(middle)
    }
  }

  :narrowed(stretch)
}

// allow(may-not-terminate): each nested search has at most a sixteenth as many members.
fn find_cutoff(fund: Int, start: Stretch, queues: [Queue], multiplier: Multiplier) -> Priority {
  stretch = match narrow(fund, start, queues, multiplier) {
    :found(cutoff) => return cutoff
    :narrowed(inner) => inner
  }

  splits = parallel.map(queues, queue => split(queue.waiting, multiplier, stretch))
  var rest = List<Queue>(), left = fund
  for at, part in splits {
    queue = queues[at]
    if part.inside.is_empty() {
      left -= queue.amount_with(part.ahead)
    } else {
      rest.push(Queue { ..queue, paid: queue.paid + part.ahead, waiting: part.inside })
    }
  }

  find_cutoff(left, stretch, rest, multiplier)
}

// Each district's amount, once the coins that rounding down at this rate left have been given out.
pub fn amounts(fund: Coins, queues: [Queue], rate: Rate) -> List<Coins> {
  at_floors = queues.map(queue => queue.amount_with(0))
  if at_floors.sum() == fund { return at_floors }

  everyone = Stretch {
    first: Priority { remainder: rate.weight, id: 0, position: 0 },
    last: Priority { remainder: 0, id: 0, position: 0 },
  }

  multiplier = Multiplier(rate)
  cutoff = find_cutoff(fund, everyone, queues, multiplier)
  amounts_with(winners_at(cutoff, queues, multiplier), queues)
}
