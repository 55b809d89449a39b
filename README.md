# apportion

This Stet package divides a fund exactly among recipients, by weight and within each one's floor and
cap. It's for jobs such as sharing a supplement among a country's pensioners, where every coin has
to be accounted for and everyone can ask why they got what they did. It handles tens of millions of
recipients, in any order, and uses every core.

## Dividing a fund
Add the package to a project with `stet add DIR office/apportion`, where DIR is this folder. That
project's first `stet prove` or release proves part of the package again, which has taken up to 2
minutes. Then put this in src/main.stet, and run it with `stet run src/main.stet`.

```stet
import office/apportion { Recipient }

fn main() {
  recipients = [
    Recipient { id: 1, weight: 1, floor: 20 },
    Recipient { id: 2, weight: 3 },
    Recipient { id: 3, weight: 4 },
    Recipient { id: 4, weight: 9, cap: 30 },
  ]

  division = apportion.divide(100, recipients)
  Console.print("{division.amounts}")
  for position, recipient in recipients {
    Console.print("{recipient.id} gets {division.explanation.reason(recipient, position)}")
  }
}
```

```text
[20, 21, 29, 30]
1 gets 20, from a share of 7 + 1/7, raised to the floor
2 gets 21, from a share of 21 + 3/7, rounded down
3 gets 29, from a share of 28 + 4/7, rounded up
4 gets 30, from a share of 64 + 2/7, held to the cap
```

Someone's *limited share* is their weight times a common rate, raised to their floor or held to
their cap. The rate is the lowest at which the limited shares add up to the fund, and here it's
50/7. The shares are rounded down, and the coins that are left go one each to the largest
remainders. A tie goes to the lower identifier. Someone of weight 0 gets just their floor.

The amounts are in the list's order. The explanation has the rate, how many were raised or capped,
how many coins were left over and who got the last of them. It works out a reason in constant time.

## Which call to choose
| Call | Choose it when |
|-|-|
| `divide(fund, recipients)` | You have one list. |
| `divide_with_smallest_payment(fund, recipients, smallest_payment)` | You have one list, and some payments would be too small to send. |
| `divide_among_districts(fund, districts)` | Each district's weight should decide its amount, so that each has a rate of its own. |
| `divide_at_national_rate(fund, districts)` | The same terms should get the same amount in every district, but districts have floors or caps to keep. |

**With a smallest payment,** anyone whose exact limited share in `divide` would be under that
payment is left out, and gets just their floor. The fund, less those floors, is divided among the
rest. That's done once, so nobody comes back in at the new rate. The explanation also has the
`first_rate`, and how many were `left_out`.

**Among districts,** the fund is divided among the districts, and then each one's amount among its
members. A `District` has a recipient's terms and its `members`. Its weight is whatever you give it,
and its limits are narrowed to what its members can share. The answer has a division for the
`districts`, and one for each district's `members`. demo/main.stet is an example.

**At a national rate,** a district's *due* is the exact total of its members' limited shares. The
rate is the lowest at which the dues, each held within its district's limits, add up to the fund. A
district that's *raised* to its floor or *capped* divides that limit as one list. The others are
*free*: their members are paid at the national rate, and share one queue for the leftover coins as
far as their districts' limits allow. The answer has the `rate`, a division for each district's
`members`, and for each of the `districts` its `amount`, `due`, `standing` and `rate`. If no
district has a limit or weight 0, `divide` pays the same and is faster.

In both calls for districts, one of weight 0 gets just the least that it and its members need.

## Refusals
A request that can't be met fails with a value that says why, and prints as a sentence.
- `Impossible` means that an identifier is repeated, someone's floor is above their cap, or the fund
  is too small or too large. A repeat is reported before anything else.
- `ImpossibleDistrict` names a district that no fund could satisfy.
- `TooManyLeftOut` means that the rest can't take the fund less the floors of those left out. It has
  how many were `left_out`, and the `most` that the rest can take, which doesn't include those
  floors.

An identifier is any Int, and names one person in the whole request. Districts have their own, so a
district and a person may share a number.

## Before you pay
- **A larger fund can pay someone a coin less.** Weights of 6, 6 and 2 share 10 as 4, 4 and 2, but
  they share 11 as 5, 5 and 1.
- **A negative fund, weight or limit panics.** Test a number from outside with `Coins.of(n)` or
  `Weight.of(n)`.
- **`reason` can't notice a stranger or altered terms,** so pass the recipient from the list that
  was divided. The position that you pass makes no difference.
- **Ask for a district's reason with `distribution.district_reason(position)`.** That goes by the
  narrowed limits in `distribution.terms`, and the district's own would give a wrong answer. If its
  members' limit held it, the outcome is still `:raised` or `:capped`, but the reason has
  `is_members_limit` and says so in its words.
- **Only their caps limit what the rest gain from a smallest payment,** so look at `left_out`. One
  weight of 100 and ten of 99 share 1,090 almost evenly, but with a smallest payment of 100 the
  first gets it all.
- **A floor can be under the smallest payment,** and is paid anyway. No other payment can be.
- **A refusal's `most` holds only for the fund that was asked.** A smaller fund can leave out more
  people, so a fund of `most` may be refused too. A larger fund or a lower smallest payment may
  succeed.
- **A free district can differ from its due by nearly a coin a member.** Where identifiers are
  issued by district, the same districts win every tie. If two districts each have a million members
  of weight 1, numbered in order, and share 201,000,000, the first gets 101,000,000 and the second
  100,000,000.

## Speed and memory
**These times are measurements, and not limits.** Another machine or another roll can take longer.
They're for one fund among 50 million, on 4 cores with AVX-512.

| Request | Ascending identifiers | Scattered | Program in bench/ |
|-|-:|-:|-|
| A pension roll, as one list or in 400 districts | 0.1 s | 0.5 s | pension_office.stet |
| A roll in districts of 100 | 0.4 s | 0.7 s | main.stet |
| Identical terms, so that identifiers decide every coin | 0.5 s | 0.8 s | main.stet |
| Weights up to 2^63 | 0.8 s | 1.1 s | main.stet |
| A smallest payment that leaves out 6% | 0.2 s | 0.6 s | smallest_payment.stet |
| A national rate in 400 districts | 2.0 s | 2.3 s | national_rate.stet |
| A national rate in 5 million districts | 6.8 s | 7.0 s | national_rate.stet |

To repeat a row, build its program with `stet build`, and run it with no arguments to see its usage.
Awkward rolls have taken 7.6 s with a smallest payment, and 7.8 s at a national rate in 400
districts.

Time is about linear in the list's size. A list is fastest if its identifiers ascend, its weights
are under 2^24 and its amounts are under 2^20. `STET_CORES` limits the threads, and inside a
server's request Stet runs the work on one.

A fund among 50 million, as one list or in 400 districts, takes under 3 GB. The recipients take 1.6
of that and the amounts 0.4, and the most that's been measured is 2.6.

## What's proved
The proofs cover every answer and every refusal, but they don't rule out a panic or a hang.

These are proved of all four calls:
- The amounts add up to the fund, and each district's members get exactly its amount. At a national
  rate the total is checked on every call, which would panic if it couldn't give out the last coins.
- Everyone, and every district, is within their own floor and cap, and the rules for weight 0 hold.
- A request with a repeat is refused for that, and the refusal names the first repeat. Apart from
  `TooManyLeftOut`, any other request is refused just when there's no way to pay it within those
  limits and rules. What a refusal says is true.
- Given someone's real identifier and terms, `reason` gives the amount that they were paid, their
  exact share and what was really done to it. It's the same at any position.

These are proved wherever a list shares an amount. That's the list in `divide`, the rest with a
smallest payment, the districts and each one's members in `divide_among_districts`, and the members
of a raised or capped district at a national rate.
- The rate is the lowest at which the limited shares add up, and each amount is less than a coin
  from its limited share. Two with identical terms differ by at most one coin.
- The leftover coins go one each to the largest remainders, and a tie goes to the lower identifier.
- The explanation's counts are right, and it names whoever got the last leftover coin.

Each call has some more of its own:
- In `divide`, the list's order doesn't change what anyone gets.
- A smallest payment leaves out just those whose limited share at the first rate is under it.
  They're counted, get exactly their floors and are told that they were left out. Everyone else gets
  at least the smallest payment. `TooManyLeftOut` is given only if the rest can't take what remains,
  and a smallest payment of 0 gives the amounts that `divide` does.
- Among districts, `district_reason` gives the amount that was paid. If it names a limit, the
  district got just that, and it names the members' limit only if that's strictly tighter than the
  district's.
- The national rate, and each district's due and standing, are as described above. A raised or
  capped district gets exactly that limit. In free districts, each member is less than a coin from
  their limited share, and two with identical terms differ by at most one coin. The leftover coins
  there go by one queue, except that a district which got just its floor may go first, and one which
  got its cap may be passed over. With no district limits or weights of 0, everyone gets what
  `divide` gives.

The claims are in apportion.stet and proved.stet. Most of their words are defined in src/rule.stet,
src/national_rule.stet and src/request.stet.

## What's only tested
- It's only tested that a call returns. Overflow and indexes are checked at run time wherever they
  aren't proved, and the loops aren't proved to end. The scripts look for a panic or a hang among
  more than a thousand oddly shaped lists.
- It's only tested that the number of threads changes nothing, since the proofs take it from Stet
  that a parallel loop gives a plain loop's result. The scripts compare 1, 2, 3 and 8 threads, but
  **the tests "on 8 threads" use no more than the machine has cores.**
- The limit of 3 GB is only measured, on rolls of 50 million.
- It's only tested that the order of the request changes no amount in the other three calls.
- If several refusals are true and none is a repeat, it's only tested that the first recipient or
  district at fault is named, and that the calls agree with each other.
- All the wording is only tested, and so is that each rate is in lowest terms.
- It's only tested that an ordinary roll takes the fast path.

## Working on the package
`stet prove` proves the claims. `stet test` compares answers with a model that sorts and uses
unbounded integers, and with `--scripts` it also runs the scripts in test/. Those audit long rolls
with the programs in tests/programs and bench/, and release a program that runs the example above
and relies on the claims. The two scripts in slow/ measure memory on many more rolls, and take about
40 minutes. NOTES.md has the rules that must always hold.

In src/, request.stet refuses what can't be paid, and division.stet divides one list. If the numbers
are small, it packs each recipient into one word and works in vector lanes. Otherwise it uses the
wide code in search.stet and rounding.stet, which gives the same answers. Either way, a search finds
the rate, and selection.stet finds the largest remainders without sorting. Samples and floats are
only used for guesses, which are checked in integers.
