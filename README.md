# apportion

A Stet package that divides a fund exactly among tens of millions of recipients, by weight and
within each one's floor and cap. It uses every core, and doesn't sort the list.

Add it to a project with `stet add DIR office/apportion`, where DIR is this folder.

```stet
import office/apportion { Recipient }

fn main() {
  recipients = [
    Recipient { id: 1, weight: 1, floor: 20 },
    Recipient { id: 2, weight: 3 },
    Recipient { id: 3, weight: 4 },
    Recipient { id: 4, weight: 9, cap: 30 },
  ]

  division = apportion.divide(100, recipients)
  Console.print("{division.amounts}")
  Console.print("{division.explanation.reason(recipients[2], 2)}")
}
```

    [20, 21, 29, 30]
    29, from a share of 28 + 4/7, rounded up

demo/main.stet does the same with districts: `stet build demo/main.stet -o tmp/demo && tmp/demo`.

## The rule
A recipient's share is their weight times a common rate, raised to their floor or held to their cap.
The rate is the lowest at which those shares add up to the fund. Shares are rounded down, and the
coins that are left go one each to the largest remainders. A tie goes to the lower identifier.

Coins and weights are any Int that isn't negative. `Coins.of(n)` and `Weight.of(n)` test a number
from outside, and a negative one that's used without them panics. Someone of weight 0 gets just their
floor. Identifiers only break ties, and aren't checked for repeats.

| Call | What it returns |
|-|-|
| `divide(fund, recipients)` | A `Division`, with the `amounts` in the list's order, and an `explanation`: the rate as an exact fraction, how many were raised or capped, the leftover coins, and who got the last. |
| `explanation.reason(recipient, position)` | One recipient's amount, their exact share, and what was done to it, in constant time. |
| `divide_among_districts(fund, districts)` | A `Distribution`, with a Division among the `districts`, and one for each district's `members`. A district is held within its own limits, and within what its members can share. |

A request that can't be met fails with `Impossible` or `ImpossibleDistrict`, which say why.

## Speed
Samples suggest a narrow bracket for the rate. Threads total their own slices in 128-bit integers,
and set aside the few recipients who meet a limit inside the bracket. An exact search among those
gives the rate. A wrong guess costs about five more passes, and never changes the answer. Radix
selection then finds the largest remainders. No floats are used.

| 50 million recipients | 4 cores | 1 core |
|-|-:|-:|
| Varied terms, in one list or districts of 100,000 | 0.4 to 0.7 s | 1.6 to 2.0 s |
| Identical terms, so that identifiers decide every coin | 0.8 s | 2.6 s |
| Districts of 100 | 1.2 s | 4.1 s |

Those runs peak at 2.2 GB, of which the recipients take 1.6 and the amounts 0.4. To repeat them, run
`stet build bench/main.stet -o tmp/bench && tmp/bench 50000000`. Time is linear in the list's size
on average, but the samples' seeds are fixed, so a list that's arranged against them could be slow.
`STET_CORES` limits the threads. Inside a server's request, Stet runs the work on one.

## What's proved, and what's tested
These steps are proved, for every call that returns:
- A weight times a rate gives the exact whole coins and remainder.
- A share that's been limited and rounded down is within the floor and cap, and has room for another
  coin if it has a remainder.
- The keys that the selection compares put the larger remainder first, then the lower identifier,
  and then the earlier position.
- Given the least and the most that some recipients can take, a fund is refused just when it's
  outside them, and a district's narrowed limits allow just the amounts that suit it and its members.

The search, the selection and the code that joins the steps are only tested. So it's tested, and not
proved, that a whole division adds up to the fund, respects every limit, refuses only what it must,
keeps identical recipients within a coin and agrees with its explanation. The tests compare it with
a model that sorts and uses unbounded integers. test/threads.sh audits lists of 20 million, and
compares the answers for a million on 1, 2, 3 and 8 threads. Overflow and indexes are checked at run
time wherever they aren't proved.
