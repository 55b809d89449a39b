# Reviews

## 2027-01-08, at ca24922
Identifiers are 1, 2, 3 and so on, floors are 0 and there's no cap, except where given.

### Bug: a fund that should be refused all goes to someone with a floor of one coin
- **Input.** `divide_with_smallest_payment(1000, recipients, 100)`. Person 1 has weight 1 and a floor
  of 1. Twenty others have weight 50. `divide` gives person 1 one coin, and the others 49 or 50.
- **The right answer** is a refusal, `TooManyLeftOut`. Nobody's share reaches 100, so by the ticket
  21 are left out and the rest can take at most 0. A refusal breaks no floor, so here the ticket and
  SPEC.md don't conflict. Without the floor, the program gives just that refusal.
- **The program** returns 1,000 for person 1, who had the smallest share, and 0 for the other twenty.
  The reason is "1000, from a share of 1000, paid exactly".
- The ticket's case 6 shows it too. Three people of weight 1, a fund of 27 and a smallest payment of
  10 are to be refused. Give person 1 a floor of 1, which changes no share, and they get 27, 0 and 0.

This follows rule 18 of NOTES.md, so no claim is broken. But the open question there only warns that
someone with a floor may get too little, and not that they may get everyone else's money.

### For the owner to decide
These are all deliberate, and could hurt a user.
1. **A floor of one coin turns the smallest payment off for that person** (NOTES.md's open question).
   Weights 2 (floor 1), 99 and 899, a fund of 1,000 and a smallest payment of 100 give 2, 0 and 998.
   So 2 coins are sent while 99 are too few. If all three have that floor, they get 2, 99 and 899.
2. **Only caps limit what the rest gain.** One weight of 100 and ten of 99, a fund of 1,090 and a
   smallest payment of 100 give one person all 1,090. That's the ticket's rule, so a caller has to
   look at `left_out` before paying.
3. **`reason` believes whatever it's given.** Three people of weight 1 share 10 as 4, 3 and 3. Asked
   about person 1 at position 1, and not 0, it says "3 … rounded down". For a stranger of weight 6 it
   says "20 … paid exactly".
4. **A district has a wrong reason within easy reach.** Two districts of weight 1 share 100, and the
   first one's only member has a cap of 10. `district_reason(0)` rightly says 10, but
   `districts.explanation.reason`, given that district's own terms, says "90 … paid exactly".
5. **A negative number panics,** and isn't refused, unless the caller tests it with `Weight.of` or
   `Coins.of`. One weight of -1, read from outside, stopped the calling program.

### What was tried, and found nothing else
- About 497,000 drawn requests, over all four calls, against a new model in exact fractions that
  follows README.md and NOTES.md. Every amount, rate, reason and refusal matched, to the letter. Most
  had up to 33 people, 6,640 up to 2,049 and 291 up to 40,000. They had empty lists and districts,
  ties, weight 0, repeats, limits within a coin of a share or a due, and numbers at 2^20, 2^24 and
  2^63 - 1. They ran on 1, 3 or 8 threads.
- 200 odd lists of 600,011 with a smallest payment, under the project's own audit.
- 30 requests of 50 million through all four calls, for time and memory: identical terms, crowds at a
  limit, a few huge weights, one huge district, odd orders of identifiers and a roll listed twice.
  None panicked or hung, and the highest peak was 2.54 GB. One was run again on 1, 3, 8 and 64
  threads, with the same checksums.
- The slowest call took 5.4 to 6 s on 4 cores, where README.md's worst for a smallest payment is
  2.6 s. Its weights were all near 2^63, and its caps within a coin or two of the shares.
- Each sentence that README.md calls proved, against its claims.

## 2027-01-08, a second review, at 977afb5
**No new bug was found.** The one above is still there. Terms have the same defaults as above, and
weights are 1 unless they're given.

### For the owner to decide
None of these breaks a rule.
1. **The tests "on 8 threads" use only 4 on a machine with 4 cores.** `STET_CORES` is a limit. With
   1, 3, 4, 8 and 64, a caller had 1, 3, 4, 4 and 4 threads. The tickets' cases ask for 8, and
   README.md says that 8 are tested, which takes a larger machine. The same goes for the runs on 8
   and 64 above.
2. **A free district can be half a coin per member from its due,** where README.md says "a coin or
   more". Two districts have a million members each, numbered in order, and share 201,000,000 at a
   national rate. Each is due 100,500,000. The first gets 101,000,000 and the second 100,000,000.
   If identifiers are issued by district, the same districts win every tie.
3. **A fund of a refusal's `most` can be refused too.** Weights are 1, 2 (cap 20) and 7 (cap 70), and
   the smallest payment is 20. A fund of 100 is refused, as "the rest can take at most 90". One of 90
   is refused, with "at most 70". One of 70 gives 0, 0 and 70. Nothing hints that 110 would pay all
   three.
4. **A larger fund can pay someone less.** Weights 6, 6 and 2 share 10 as 4, 4 and 2, but 11 as 5, 5
   and 1. That comes with largest remainders, and README.md doesn't warn of it.
5. **Some words could mislead a district.**
   - `districts.explanation` calls a district a recipient. District 1 has only person 2, district 2
     has only person 1, and the fund is 101. It says that the last coin went "to recipient 1", though
     person 1 got 50 and person 2 got 51.
   - A district with no cap is told of one. An empty district of weight 9, beside one of weight 1
     with a fund of 100, has the reason "0, from a share of 900, held to the cap".

### What was tried
- About a million calls, over all four, checked by the project's audit. The 20,672 lists had sizes
  within 9 of those at which the code changes its method: 600 from 8,192 to 65,536, 60 from 2^18 to
  2^20, 12 at 2^23, and the rest up to 2,048. They included sorted lists, patterns in step with the
  samples, a last weight too wide to pack, and up to as many districts as people. Shuffling a list
  with a smallest payment changed nothing, and nor did reversing districts and members at a national
  rate.
- Some of those again without AVX-512, in a development build and as JavaScript, with the same
  checksums.
- All four calls from concurrent tasks, from a caller's own parallel loop and inside
  `tasks.isolated`, with the same answers.
- 300 lists of 1.2 million with thousands of floors above their caps, where the first is the slowest
  to reach. All four calls named the first.
- The benchmarks of 50 million, against the commits before the last two tickets. The checksums were
  the same, and so were the times of `divide` and the district call, within this machine's noise.
- Different calls in turn on one roll of 50 million, up to 250 in one process. Memory leveled off,
  and the highest peak was 2.53 GB. Rolls of 150 million took about three times the time and memory.
- The slowest smallest payment for 50 million took 7.6 s on 4 cores, where README.md's worst is
  2.6 s. It was a `crowd` from bench/memory.stet, with one in 16 at a limit.
