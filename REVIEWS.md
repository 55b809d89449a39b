# Reviews

## 2027-01-08, at ca24922
Identifiers are 1, 2, 3 and so on, floors are 0 and there's no cap, except where given.

### Bug: a fund that should be refused all goes to someone with a floor of one coin
- **Input.** `divide_with_smallest_payment(1000, recipients, 100)`. Person 1 has weight 1 and a floor
  of 1. Twenty others have weight 50. `divide` gives person 1 one coin, and the others 49 or 50.
- **The right answer** is a refusal, `TooManyLeftOut`. Nobody's share reaches 100, so by the ticket
  21 are left out and the rest can take at most 0. A refusal breaks no floor, so here the ticket and
  SPEC.md don't conflict. Without the floor, the program gives just that refusal.
- **The program** returns 1,000 for person 1, who had the smallest share, and 0 for the other twenty.
  The reason is "1000, from a share of 1000, paid exactly".
- The ticket's case 6 shows it too. Three people of weight 1, a fund of 27 and a smallest payment of
  10 are to be refused. Give person 1 a floor of 1, which changes no share, and they get 27, 0 and 0.

This follows rule 18 of NOTES.md, so no claim is broken. But the open question there only warns that
someone with a floor may get too little, and not that they may get everyone else's money.

### For the owner to decide
These are all deliberate, and could hurt a user.
1. **A floor of one coin turns the smallest payment off for that person** (NOTES.md's open question).
   Weights 2 (floor 1), 99 and 899, a fund of 1,000 and a smallest payment of 100 give 2, 0 and 998.
   So 2 coins are sent while 99 are too few. If all three have that floor, they get 2, 99 and 899.
2. **Only caps limit what the rest gain.** One weight of 100 and ten of 99, a fund of 1,090 and a
   smallest payment of 100 give one person all 1,090. That's the ticket's rule, so a caller has to
   look at `left_out` before paying.
3. **`reason` believes whatever it's given.** Three people of weight 1 share 10 as 4, 3 and 3. Asked
   about person 1 at position 1, and not 0, it says "3 … rounded down". For a stranger of weight 6 it
   says "20 … paid exactly".
4. **A district has a wrong reason within easy reach.** Two districts of weight 1 share 100, and the
   first one's only member has a cap of 10. `district_reason(0)` rightly says 10, but
   `districts.explanation.reason`, given that district's own terms, says "90 … paid exactly".
5. **A negative number panics,** and isn't refused, unless the caller tests it with `Weight.of` or
   `Coins.of`. One weight of -1, read from outside, stopped the calling program.

### What was tried, and found nothing else
- About 497,000 drawn requests, over all four calls, against a new model in exact fractions that
  follows README.md and NOTES.md. Every amount, rate, reason and refusal matched, to the letter. Most
  had up to 33 people, 6,640 up to 2,049 and 291 up to 40,000. They had empty lists and districts,
  ties, weight 0, repeats, limits within a coin of a share or a due, and numbers at 2^20, 2^24 and
  2^63 - 1. They ran on 1, 3 or 8 threads.
- 200 odd lists of 600,011 with a smallest payment, under the project's own audit.
- 30 requests of 50 million through all four calls, for time and memory: identical terms, crowds at a
  limit, a few huge weights, one huge district, odd orders of identifiers and a roll listed twice.
  None panicked or hung, and the highest peak was 2.54 GB. One was run again on 1, 3, 8 and 64
  threads, with the same checksums.
- The slowest call took 5.4 to 6 s on 4 cores, where README.md's worst for a smallest payment is
  2.6 s. Its weights were all near 2^63, and its caps within a coin or two of the shares.
- Each sentence that README.md calls proved, against its claims.
