# apportion

A Stet package that divides a fund exactly among tens of millions of recipients, by weight and
within each one's floor and cap. It uses every core, and takes the list in any order.

Add it to a project with `stet add DIR office/apportion`, where DIR is this folder. That project's
first `stet prove` or release proves part of the package again, which takes up to 2 minutes on
4 cores.

```stet
import office/apportion { Recipient }

fn main() {
  recipients = [
    Recipient { id: 1, weight: 1, floor: 20 },
    Recipient { id: 2, weight: 3 },
    Recipient { id: 3, weight: 4 },
    Recipient { id: 4, weight: 9, cap: 30 },
  ]

  division = apportion.divide(100, recipients)
  Console.print("{division.amounts}")
  Console.print("{division.explanation.reason(recipients[2], 2)}")
}
```

    [20, 21, 29, 30]
    29, from a share of 28 + 4/7, rounded up

demo/main.stet does the same with districts: `stet build demo/main.stet -o tmp/demo && tmp/demo`.

## The rule
A recipient's share is their weight times a common rate, raised to their floor or held to their cap.
The rate is the lowest at which those shares add up to the fund. Shares are rounded down, and the
coins that are left go one each to the largest remainders. A tie goes to the lower identifier.

Coins and weights are any Int that isn't negative. `Coins.of(n)` and `Weight.of(n)` test a number
from outside, and a negative one that's used without them panics. Someone of weight 0 gets just their
floor, and a district of weight 0 just the least that it and its members need. A district's weight is
whatever the caller gives it.

| Call | What it returns |
|-|-|
| `divide(fund, recipients)` | A `Division`, with the `amounts` in the list's order, and an `explanation`: the rate as an exact fraction, how many were raised or capped, the leftover coins, and who got the last. |
| `explanation.reason(recipient, position)` | One recipient's amount, their exact share, and what was done to it, in constant time. It's the same at any position, in all four calls. It can't notice a stranger or altered terms, so pass the identifier and terms from the list that was divided. |
| `divide_with_smallest_payment(fund, recipients, smallest_payment)` | A `ScreenedDivision`, with `amounts` and an `explanation` like a Division's, in which those whose share is too small get only their floors. |
| `divide_among_districts(fund, districts)` | A `Distribution`, with a Division among the `districts`, and one for each district's `members`. A district is held within its own limits, and within what its members can share. |
| `distribution.district_reason(position)` | A district's reason. It goes by `distribution.terms`, which has those narrowed limits. A district's own would give a wrong answer. |
| `divide_at_national_rate(fund, districts)` | A `NationalDistribution`, with the national `rate`, an `Allotment` for each of the `districts`, and a Division for each district's `members`. |

A request that can't be met fails with `Impossible`, `ImpossibleDistrict` or `TooManyLeftOut`, which
say why.

If a district's members set a limit that's strictly tighter than its own, and it's held to that, its
reason ends "held to what its members can take" or "raised to what its members need", and has
`is_members_limit`. Its `outcome` is still `:capped` or `:raised`, and it's counted as that.
`distribution.narrowings` says which of each district's limits are its members'. An explanation says
that the last leftover coin went "to identifier 1", which among districts is a district's.

## A smallest payment
`divide_with_smallest_payment` leaves out payments that are too small to send. It works out each
limited share exactly, as `divide` would before rounding. Anyone whose share is less than the smallest
payment is left out, and gets exactly their floor, or 0 if they have none. The fund, less those
floors, is divided among the rest. That's done once, so nobody comes back in at the new rate.

A smallest payment never overrides a floor, but a floor guarantees only itself. So a floor is the
only payment that can be under the smallest.

```stet
pub fn pay_at_least_ten() {
  recipients = [1, 2, 3, 4].map(id => Recipient { id, weight: id })
  paid = apportion.divide_with_smallest_payment(99, recipients, 10)
  why = paid.explanation

  Console.print("{paid.amounts}")
  Console.print("{why.left_out} left out, so the rate went from {why.first_rate} to {why.rate}")
  for at in 0..2 { Console.print("{why.reason(recipients[at], at)}") }
}
```

    [0, 22, 33, 44]
    1 left out, so the rate went from 99/10 to 11
    0, from a share of 9 + 9/10, left out by the smallest payment
    22, from a share of 22, paid exactly

The explanation's `rate`, `raised`, `capped`, `leftover` and `cutoff` are those of the division
among the rest, so nobody who was left out counts as raised or capped. The cutoff's position is in
the whole list. `reason` takes constant time. For someone who was left out, its `outcome` is none
and its `share` is their weight times the `first_rate`. If they have a floor above 0, it ends "left
out by the smallest payment, and paid only the floor".

Whatever `divide` refuses is refused in the same way. If the rest can't take the fund less those
floors, the call fails with `TooManyLeftOut`. That has how many were `left_out`, and the `most` that
the rest can take, which doesn't include those floors.

**That `most` holds only for the fund that was asked.** A smaller fund can leave out more people, so
a fund of `most` may be refused too. A larger fund or a lower smallest payment may succeed.

A smallest payment of 0 gives `divide`'s answer, as fast.

## One national rate
Choose `divide_at_national_rate` when the same terms should get the same amount in every district,
but districts have floors or caps to keep. Choose `divide_among_districts` when a district's weight
should decide its amount, so that each has a rate of its own. The two take the same request, and
give the same refusals. If no district has a limit or weight 0, `divide` pays what a national rate
would, and is faster.

```stet
pub fn pay_three_districts() {
  coast = [Recipient { id: 1, weight: 1 }, Recipient { id: 2, weight: 1 }]
  hills = [Recipient { id: 3, weight: 1 }, Recipient { id: 4, weight: 1, cap: 20 }]
  plain = [Recipient { id: 5, weight: 1 }, Recipient { id: 6, weight: 2 }]
  paid = apportion.divide_at_national_rate(120, [
    apportion.District { id: 1, weight: 1, cap: 21, members: coast },
    apportion.District { id: 2, weight: 1, floor: 50, members: hills },
    apportion.District { id: 3, weight: 1, members: plain },
  ])

  Console.print("{paid.rate}: {paid.members.map(division => division.amounts)}")
  for allotment in paid.districts { Console.print("{allotment}") }
  Console.print("{paid.members[2].explanation.reason(plain[1], 1)}")
}
```

    49/3: [[11, 10], [30, 20], [16, 33]]
    21, from a due of 32 + 2/3, capped, paid at a rate of 21/2
    50, from a due of 32 + 2/3, raised, paid at a rate of 30
    49, from a due of 49, free, paid at a rate of 49/3
    33, from a share of 32 + 2/3, rounded up

A district's *due* is the exact total of its members' limited shares. The national rate is the lowest
at which the dues, each held within its district's floor and cap, add up to the fund. A district's
weight only matters if it's 0, and then the least that it and its members need counts as its cap.

An `Allotment` has the district's `amount`, its `due` at the national rate, its `standing`, and the
`rate` at which its members were paid. A `Due` is `whole` coins, and `remainder` over `divisor`.

| Standing | Its due is | What it gets |
|-|-|-|
| `:raised` | below its floor | Its floor, which its members divide as one list, at their own rate. |
| `:capped` | above its cap | Its cap, in the same way. |
| `:free` | within its limits, or equal to one | Whatever its members get at the national rate, which differs from its due by under a coin per member. |

The free districts' members form one queue for the leftover coins, and get at most one each. A
district that rounding down left below its floor first gets what it lacks, for its earliest members.
The other coins go down the queue, passing over anyone whose district has reached its cap. Each
district's `explanation` counts only its own members, and names the last of them to get a coin.

**Where identifiers are issued by district, the same districts win every tie,** and those coins add
up. Say that two districts each have a million members of weight 1, numbered in order, and share
201,000,000. Each is due 100,500,000, but the first gets 101,000,000 and the second 100,000,000.

## Repeats
An identifier is any Int, and names one person in the whole request. Districts have their own, so a
district and a person may share a number. A request with a repeat fails with one of these cases of
`Impossible`, whatever its terms and its fund:

| Case | Its text |
|-|-|
| `:repeated_district(Repeat)` | district 4 is listed twice, at positions 0 and 1 |
| `:repeated_member(MemberRepeat)` | recipient 7 is listed twice, at position 0 of district 1 and position 1 of district 2 |
| `:repeated_recipient(Repeat)`, from `divide` | recipient 7 is listed twice, at positions 0 and 2 |

Each has the `id` and two places. `second` is the first entry, in reading order, whose identifier has
already appeared, and `first` is where it did. A `Repeat`'s places are positions, counted from 0. A
`MemberRepeat`'s are each a `Place`, with the `district`'s identifier and a `position` in it. A
repeated district is reported first, then a repeated person, and only then any other refusal.

## Speed
If every weight is under 2^24 and every floor under 2^20, one pass packs each recipient into the
word that will hold their amount, and the rest is done on those words, in vector lanes. Caps can be
any size, as long as no share whose cap is 2^20 or more gets that far. Any other list takes the wide
code, which works on the recipients themselves in 128-bit integers. The two give the same answers,
and each district goes its own way.

Samples and Newton's method suggest a narrow bracket for the rate. Threads total their own slices,
and set aside the few recipients who meet a limit inside the bracket. An exact search among those
gives the rate, and radix selection finds the largest remainders. Floats are only used to guess.
Each guess is checked in integers, so a wrong one costs time and never changes the answer.

Packing also sees whether the identifiers ascend, from each district to the next too. If they do,
none is repeated. That adds about 5 ms for 50 million, or 20 ms in the wide code. Otherwise a copy of
the identifiers is sorted in 32 runs, and each thread checks a narrow range of them at a time. That
adds about 0.2 s and 0.4 GB, whatever the identifiers and their order.

| One fund among 50 million, on 4 cores (and on 1) | Ascending identifiers | Scattered |
|-|-:|-:|
| A pension roll, as one list or 400 uneven districts | 0.05 to 0.07 s (0.15) | 0.23 s (0.8) |
| The same, as 50,000 towns | 0.07 s (0.23) | 0.25 s (0.8) |
| Districts of 100 | 0.26 s (0.75) | 0.5 s (1.4) |
| Identical terms, so that identifiers decide every coin | 0.2 s (0.7) | 0.45 s (1.3) |
| Numbers that need the wide code | 0.35 s (1.3) | 0.55 s (1.8) |
| The peak memory of any of those | 2.1 to 2.3 GB | 2.4 to 2.6 GB |

Those are with AVX-512, and take longer without it. Refusing 50 million for a repeat takes up to
0.8 s, and a list of five takes 0.5 us, or 0.8 if it's scattered. To repeat the first two rows, run
`stet build bench/pension_office.stet -o tmp/pension_office && tmp/pension_office 50000000`, with `ascending` after it
for that column. For the rest do the same with bench/main.stet.

Any fund among 50 million, as one list or in 400 districts, peaks under 3 GB. The recipients take 1.6
of that and the amounts 0.4, and the most that's been measured is 2.6. A search copies at most a
sixteenth of a long list. If more than that meet a limit at or near the common rate, as when arrears
are paid in full, it makes more passes instead. Such funds have taken up to 1.5 s on 4 cores.

A smallest payment adds a second search, and a pass that counts who is left out. The rest are read
where they are, and aren't copied. With 6% of 50 million left out, that took 0.23 s on 4 cores, or
0.7 if the identifiers are scattered, where a smallest payment of 0 took 0.08 and 0.4. The wide code
took 1.4 to 2.5 s. The most that's been measured for any roll is 2.48 GB, and 7.6 s for a crowd at a
limit. To repeat those, build bench/smallest_payment.stet, and run it with `ascending 50000000` or
`scattered 50000000`.

A national rate is found and paid by the wide code, in some twenty passes, so it takes longer. Only
raised and capped districts are paid by the packed code. Its time is about linear in the members and
the districts, however many meet a limit. These times are from a slower machine than those above, so
the district call's time for the same request is in brackets.

| A national rate for 50 million, on 4 cores | Ascending identifiers | Scattered |
|-|-:|-:|
| A pension roll in 400 districts | 2.4 s (0.14) | 2.5 s (0.6) |
| The same in 50,000 | 2.3 s (0.19) | 2.7 s (0.6) |
| In 500,000 | 3.1 s (0.5) | 3.1 s (0.9) |
| In 5 million | 8.2 s (3.0) | 8.3 s (3.4) |
| Identical terms, in 400 districts | 2.1 s (0.6) | 2.5 s (0.9) |
| Weights up to 2^63, in 400 districts | 3.6 s (1.0) | 3.7 s (1.4) |

About a third of those districts are raised, and a third capped. To repeat them, build and run
bench/national_rate.stet as above. In 400 districts, the most that's been measured for any roll is
2.53 GB and 6.4 s.

Time is about linear in the list's size, in any order. Samples are taken at fixed places, but the
search turns to medians when they mislead it.
`STET_CORES` limits the threads. Inside a server's request, Stet runs the work on one.

## What's proved, and what's tested
The proofs cover every answer and every refusal, from the packed code and the wide code alike. They
don't rule out a panic or a hang. A *limited share* is someone's weight times the rate, held within
their floor and cap. What's proved of `reason` holds only if it's given the person's real identifier
and terms. It's proved to be the same at any position.

These are proved of `divide`:
- The amounts add up to the fund, and each is within its floor and cap.
- Someone of weight 0 gets just their floor.
- A list that repeats an identifier is refused for that. The refusal names the first repeat in
  reading order, and both of its positions.
- Any other list is refused just when a floor is above its cap, or the fund is less than the floors
  need or more than the recipients can take. What the refusal says of the fund or a recipient is true.
- The rate is the lowest at which the limited shares add up to the fund, and each amount is less
  than a coin from its limited share.
- Recipients with identical terms differ by at most one coin.
- The leftover coins go one each to the largest remainders. A tie goes to the lower identifier.
- The list's order doesn't change what anyone gets.
- The explanation's counts are right, and it names whoever got the last leftover coin. `reason` gives
  the amount that was paid, the exact share, and what was really done to it.

These are proved of `divide_with_smallest_payment`:
- The amounts add up to the fund, and each is within its floor and cap.
- The first rate is the lowest at which everyone's limited shares add up to the fund. Those whose
  limited share at that rate is under the smallest payment get exactly their floors, and `left_out`
  counts them.
- The rest divide what remains, by the rules above for the rate, weight 0, identical terms, leftover
  coins and the explanation's counts. Only their caps limit how much they gain.
- Each of the rest gets at least the smallest payment. So any smaller amount is just that person's
  floor.
- `reason` gives the amount that was paid. It says that someone was left out just when they were, and
  then gives their exact share at the first rate.
- It fails with `Impossible` just when `divide` does. It names the same repeat, and what any other
  such refusal says is true.
- It fails with `TooManyLeftOut` only if the rest can't take the fund less the others' floors. That
  refusal's `left_out` and `most` are right.
- A smallest payment of 0 leaves nobody out, and gives the amounts that `divide` does.

These are proved of `divide_among_districts`:
- The districts' amounts add up to the fund, and each district's members get exactly its amount.
- Every district and every member is within their own floor and cap.
- The fund, and then each district's amount, is divided by the rules above for the rate, identical
  terms and leftover coins. A district's limits are first narrowed to what its members can share.
- Each member's reason gives the amount that they were paid.
- `district_reason` gives the amount that the district was paid. If it names a limit, the district
  got just that. It names the members' limit only if that's strictly tighter than the district's own.
- A district's share goes by the weight that the caller gave it. One of weight 0 gets just the least
  that it and its members need.
- A request that repeats a district is refused for that. Otherwise one that repeats a person, in one
  district or in two, is refused for that. Either refusal names the first repeat in reading order.
- Any other request is refused only if there's no way to pay it within the limits and the rules for
  weight 0. What a refusal says of the fund, a district or a member is true.

These are proved of `divide_at_national_rate`:
- The districts' amounts add up to the fund. That's checked on every call, which would panic if it
  found no way to give out the leftover coins.
- Each district's members get exactly its amount. Every district and every member is within their own
  floor and cap, and a district of weight 0 gets just the least that it and its members need.
- The national rate is the lowest at which the dues, each held within its district's limits, add up
  to the fund. Each district's due and standing are right for that rate.
- A raised or capped district gets exactly that limit, and divides it by the rules for one list.
- In free districts, each member gets their limited share at the national rate, rounded down, and at
  most one coin more if it has a remainder. Two with identical terms differ by at most one coin.
- Within a free district, those coins go to the largest remainders, and a tie to the lower identifier.
  That order holds between free districts too, except that one which got exactly its floor may go
  first, and one which got its cap may be passed over.
- If no district has a floor, a cap or weight 0, everyone gets what `divide` would give them.
- Each member's reason gives the amount that they were paid.
- It refuses just the requests that `divide_among_districts` does. It names the same repeat, and what
  any other refusal says is true.

The claims are in apportion.stet and proved.stet, in words that src/rule.stet, src/national_rule.stet,
src/national.stet, src/screen.stet, src/screened.stet, src/limits.stet, src/repeats.stet and
src/membership.stet define. They rest on claims for each step: the check for repeats, the packing and
its totals, the searches, the share arithmetic, the rounding and the selection. Those include that
the wrapping difference in `LaneRate.times` is the true one.
Nothing is proved of the samples or of Newton's method, and no answer depends on them being right.

These are only tested:
- **That a call returns.** Overflow and indexes are checked at run time wherever they aren't proved,
  and the loops aren't proved to end. So a slip could still make a possible request panic or hang.
  test/odd.sh looks for one among a thousand oddly shaped lists, and test/national_rate.sh does so
  in districts. test/smallest_payment.sh tries 200 with a smallest payment.
- **That the number of threads changes nothing.** The proofs take it from Stet that a parallel loop
  gives a plain loop's result. test/threads.sh compares the answers for a million on 1, 2, 3 and 8,
  and test/repeats.sh the refusals for 50 million on 1, 3 and 8. test/national_rate.sh checks a
  national rate for 50 million on those three, and test/smallest_payment.sh a smallest payment.
- **That memory stays under 3 GB.** test/memory.sh measures funds at and near everyone's limits, and
  test/national_rate.sh one national rate. slow/memory.sh, which takes about half an hour, measures
  `divide` and both calls for districts on 48 drawn rolls of 50 million. With a smallest payment,
  test/smallest_payment.sh measures one such roll, and slow/smallest_payment.sh 32 in ten minutes.
- That the list's order changes nothing when there's a smallest payment.
- That the order of districts and members changes nothing at a national rate.
- Which refusal is given if several are true and none is a repeat: that it names the first recipient
  or district at fault, that a smallest payment gets the same one as `divide`, and that the two calls
  for districts agree.
- That each rate is in lowest terms, and all the wording.
- That an ordinary roll takes the packed code, and that ascending identifiers are seen to ascend.

The tests compare amounts and explanations with a model that sorts and uses unbounded integers.
test/threads.sh also audits lists of 20 million, and test/pension_office.sh compares 60 divisions of 50
million with checksums from before there was any packed code. test/import.sh releases a program that
imports the package and relies on its claims.
