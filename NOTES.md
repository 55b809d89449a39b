# Notes

## Open questions
- **May `Reason` and `Distribution` each gain a field?** Programs that read or print answers are to need no change. But a district with a cap of 10 and one with a cap of 40, whose members can take 10, must be told different things, and nothing else in their answers differs. So there are `Reason.is_members_limit` and `Distribution.narrowings`. Code that reads fields, matches an `Outcome`, passes a `Reason` on or prints it is unaffected. A pattern that lists every field of either record needs a `..`, and code that builds its own `Distribution` needs the new field. The other way is a type of its own for a district's reason, which would break code that uses one as a `Reason`.

## Rules that must always hold
1. The amounts add up to the fund, to the coin, and a district's members get exactly what the district got.
2. Nobody, and no district, gets less than their floor or more than their cap.
3. A request with no repeat is refused only if no rate can use up the fund within the limits, or if those whom a smallest payment leaves in can't take the fund less the others' floors. Any other refusal comes before that one.
4. Everyone in a district or a list who isn't left out is paid at the same rate: their weight times the rate, held within their limits, and off by less than one coin.
5. Two people with identical terms in one district differ by at most one coin. At a national rate, so do two in any free districts.
6. The leftover coins go to the largest remainders, one each, and a tie goes to the lower identifier. At a national rate, the free districts share one queue. One that rounding down left below its floor first gets what it lacks, and one that has reached its cap is passed over.
7. The number of threads never changes what anyone gets. Nor does the order of the list, or of the districts.
8. A recipient of weight 0 gets only their floor, and a district of weight 0 only the least that it and its members need. A fund that could only be used up by paying them more is refused.
9. A district's weight is the caller's, and needn't be the total of its members' weights. At a national rate, all that matters is whether it's 0.
10. Nobody is paid twice: a request that repeats a person or a district is always refused.
11. A refusal for a repeat names two different entries that really share that identifier, and the same two whatever the number of threads.
12. Dividing a fund among 50 million, as one list with or without a smallest payment, or in 400 districts by either call, takes under 3 GB. That counts the roll, the amounts and the check for repeats.
13. The national rate is the lowest at which the districts' dues, each held within its district's limits, add up to the fund. A due is the exact total of the members' limited shares.
14. A district whose due is below its floor (raised) or above its cap (capped) gets exactly that limit, and its members divide it as one list. Any other is free, and its members are paid at the national rate.
15. If no district has a floor, a cap or weight 0, a national rate gives everyone exactly what one list would.
16. The two calls for districts refuse the same requests, with the same refusals.
17. Every reason gives the amount that was really paid. A person's is the same whatever position is given.
18. With a smallest payment, someone is left out just when their exact limited share at the first rate is less than that payment, and then gets exactly their floor. The fund, less those floors, is divided once among the rest, and nobody comes back in.
19. Anyone whose limited share at the first rate reached the smallest payment gets at least that payment.
20. A district is never told of a limit that it doesn't have. Its reason names its members' limit just when that raised or capped it, and is strictly tighter than its own.

## Other rules
- A due's fraction of a coin is written over the national rate's denominator and isn't reduced, like the share in a member's reason.
- Someone with no cap has one of 2^63 - 1, so that's the most that they add to a capped district's due.
