# apportion

A Stet package that divides a fund exactly among tens of millions of recipients, by weight and
within each one's floor and cap. It uses every core, and doesn't sort the list.

Add it to a project with `stet add DIR office/apportion`, where DIR is this folder. That project's
first `stet prove` or release proves part of the package again, which takes 20 to 40 s on 4 cores.

```stet
import office/apportion { Recipient }

fn main() {
  recipients = [
    Recipient { id: 1, weight: 1, floor: 20 },
    Recipient { id: 2, weight: 3 },
    Recipient { id: 3, weight: 4 },
    Recipient { id: 4, weight: 9, cap: 30 },
  ]

  division = apportion.divide(100, recipients)
  Console.print("{division.amounts}")
  Console.print("{division.explanation.reason(recipients[2], 2)}")
}
```

    [20, 21, 29, 30]
    29, from a share of 28 + 4/7, rounded up

demo/main.stet does the same with districts: `stet build demo/main.stet -o tmp/demo && tmp/demo`.

## The rule
A recipient's share is their weight times a common rate, raised to their floor or held to their cap.
The rate is the lowest at which those shares add up to the fund. Shares are rounded down, and the
coins that are left go one each to the largest remainders. A tie goes to the lower identifier.

Coins and weights are any Int that isn't negative. `Coins.of(n)` and `Weight.of(n)` test a number
from outside, and a negative one that's used without them panics. Someone of weight 0 gets just their
floor. Identifiers only break ties, and aren't checked for repeats.

| Call | What it returns |
|-|-|
| `divide(fund, recipients)` | A `Division`, with the `amounts` in the list's order, and an `explanation`: the rate as an exact fraction, how many were raised or capped, the leftover coins, and who got the last. |
| `explanation.reason(recipient, position)` | One recipient's amount, their exact share, and what was done to it, in constant time. It takes the terms and position on trust, so pass those of the list that was divided. |
| `divide_among_districts(fund, districts)` | A `Distribution`, with a Division among the `districts`, and one for each district's `members`. A district is held within its own limits, and within what its members can share. |
| `distribution.district_reason(position)` | A district's reason. It goes by `distribution.terms`, which has those narrowed limits. A district's own would give a wrong answer. |

A request that can't be met fails with `Impossible` or `ImpossibleDistrict`, which say why.

## Speed
If every weight is under 2^24 and every floor under 2^20, one pass packs each recipient into the
word that will hold their amount, and the rest is done on those words, in vector lanes. Caps can be
any size, as long as no share whose cap is 2^20 or more gets that far. Any other list takes the wide
code, which works on the recipients themselves in 128-bit integers. The two give the same answers,
and each district goes its own way.

Samples and Newton's method suggest a narrow bracket for the rate. Threads total their own slices,
and set aside the few recipients who meet a limit inside the bracket. An exact search among those
gives the rate, and radix selection finds the largest remainders. Floats are only used to guess.
Each guess is checked in integers, so a wrong one costs time and never changes the answer.

| One fund among 50 million recipients | 4 cores | 1 core |
|-|-:|-:|
| A pension roll, as one list or 400 uneven districts | 0.04 to 0.06 s | 0.13 s |
| The same, as 50,000 towns | 0.06 to 0.07 s | 0.2 s |
| Districts of 100 | 0.25 s | 0.6 s |
| Identical terms, so that identifiers decide every coin | 0.2 s | 0.7 s |
| Numbers that need the wide code | 0.3 s | 1.3 s |

Those are with AVX-512, and without it a pension roll takes about half as long again. A list of five
takes 0.5 us. The pension roll peaks at 2.1 GB, of which the recipients take 1.6 and the amounts
0.4, and the others at 2.2. To repeat the first two rows, run
`stet build bench/national.stet -o tmp/national && tmp/national 50000000`, and for the rest do the
same with bench/main.stet.

Time is about linear in the list's size, in any order. Samples are taken at fixed places, but the
search turns to medians when they mislead it, so a million who are arranged against them take 0.15 s.
If most of a list meets a limit at or near the common rate, the search copies them all. Then 50
million can take 3.5 s and peak at 5.7 GB, as when identical recipients get a coin more than their
floors need. A fund that pays them all their caps takes as much memory.
`STET_CORES` limits the threads. Inside a server's request, Stet runs the work on one.

## What's proved, and what's tested
These are proved of `divide`, for the packed code and the wide code alike, on every call that returns:
- The amounts add up to the fund, and each is within its floor and cap.
- A request is refused just when a floor is above its cap, or the fund is less than the floors need
  or more than can be paid. So none is refused that some rate could use up, or that could be paid in
  any other way with just the floor for those of weight 0. A refusal's least or most is the true one,
  and a recipient whom it names is in the list, with a floor above their cap.
- The rate is the lowest at which the limited shares add up to the fund, and each amount is less
  than a coin from its limited share.
- Recipients with identical terms differ by at most one coin.
- The leftover coins go one each to the largest remainders. A tie goes to the lower identifier, and
  then to the earlier entry.
- If identifiers are distinct, the list's order doesn't change what anyone gets.
- The explanation's counts are right, and it names whoever got the last leftover coin. `reason` gives
  the amount that was paid, the exact share, and what was really done to it.

These are proved of `divide_among_districts`, again on every call that returns:
- The districts' amounts add up to the fund, and each district's members get exactly its amount.
- Every district and every member is within their own floor and cap.
- The fund, and then each district's amount, is divided by the rules above for the rate, identical
  terms and leftover coins. A district's limits are first narrowed to what its members can share.
- `district_reason` gives the amount that the district was paid.
- It refuses no request that could be paid, with just the least for a district or member of weight 0.
  What a refusal says of the fund, a district or a member is true.

The claims are in apportion.stet and proved.stet, in words that src/rule.stet defines. They rest on
claims for each step: the packing and its totals, both searches, the share arithmetic, the rounding
and the selection. Those include that the wrapping difference in `LaneRate.times` is the true one.
Nothing is proved of the samples or of Newton's method, and no answer depends on them being right.

These are only tested:
- **That a call returns.** Overflow and indexes are checked at run time wherever they aren't proved,
  and the loops aren't proved to end. So a slip could still make a possible request panic or hang.
  test/odd.sh looks for one among a thousand oddly shaped lists.
- **That the number of threads changes nothing.** The proofs take it from Stet that a parallel loop
  gives a plain loop's result. test/threads.sh compares the answers for a million on 1, 2, 3 and 8.
- That a refusal names the first recipient or district, if several are at fault.
- That the rate is in lowest terms, and all the wording.
- That an ordinary roll takes the packed code.

The tests compare amounts and explanations with a model that sorts and uses unbounded integers.
test/threads.sh also audits lists of 20 million, and test/national.sh compares 60 divisions of 50
million with checksums from before there was any packed code. test/import.sh releases a program that
imports the package and relies on its claims.
