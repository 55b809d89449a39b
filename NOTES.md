# Notes

## Rules that must always hold
1. The amounts add up to the fund, to the coin, and a district's members get exactly what the district got.
2. Nobody, and no district, gets less than their floor or more than their cap.
3. A recipient of weight 0 gets only their floor, and a district of weight 0 only the least that it and its members need. A district's weight is the caller's, and needn't be the total of its members' weights. At a national rate, all that matters is whether it's 0.
4. Everyone in a district or a list who isn't left out is paid at the same rate: their weight times the rate, held within their limits, and off by less than one coin. Two of them with identical terms differ by at most one coin. At a national rate, so do two in any free districts.
5. The leftover coins go to the largest remainders, one each, and a tie goes to the lower identifier. At a national rate, the free districts share one queue. One that rounding down left below its floor first gets what it lacks, for its earliest members, and one that has reached its cap is passed over.
6. The national rate is the lowest at which the districts' dues, each held within its district's limits, add up to the fund. A due is the exact total of the members' limited shares. A district whose due is below its floor (raised) or above its cap (capped) gets exactly that limit, and its members divide it as one list. Any other is free, and its members are paid at the national rate. If no district has a floor, a cap or weight 0, everyone gets exactly what one list would give them.
7. With a smallest payment, someone is left out just when their exact limited share at the first rate is less than that payment, and then gets exactly their floor. The fund, less those floors, is divided once among the rest, who each get at least that payment. Nobody comes back in.
8. A request is refused just when one of these is so, and for the first that is. The two calls for districts give the same refusals.
   - It repeats a district, or else a person, so nobody is ever paid twice. The refusal names two different entries that really share that identifier.
   - No rate can use up the fund within rules 2 and 3.
   - Those whom a smallest payment leaves in can't take the fund less the others' floors.
9. Every reason gives the amount that was really paid, and a person's is the same whatever position is given. A district is never told of a limit that it doesn't have. Its reason names its members' limit just when that raised or capped it, and is strictly tighter than its own.
10. The number of threads never changes what anyone gets, or which entries a refusal names. Nor does the order of the list, or of the districts, change what anyone gets.
11. Dividing a fund among 50 million, as one list with or without a smallest payment, or in 400 districts by either call, takes under 3 GB. That counts the roll, the amounts and the check for repeats.

## Other rules
- A refusal for a repeat has the identifier and two places. The second is the first entry, in reading order, whose identifier has already appeared, and the first is where it did. Positions count from 0, and a member's place also has their district's identifier.
- With a smallest payment, the explanation's rate, counts and cutoff are those of the division among the rest, but the cutoff's position is in the whole list. The reason of someone who was left out has no outcome, and its share is their weight times the first rate. If they have a floor above 0, it says that they were paid only that.
- A smallest payment of 0 is explained just as `divide` is, and is as fast.
- A district that's held to its members' limit is counted as raised or capped. `Distribution.narrowings` says which of each district's limits are its members'.
- An explanation says that the last leftover coin went "to identifier 1", which among districts is a district's.
- At a national rate, the least that a district of weight 0 needs counts as its cap, and a district whose due equals one of its limits is free. Each district's explanation counts only its own members, and names the last of them to get a coin.
- A due's fraction of a coin is written over the national rate's denominator and isn't reduced, like the share in a member's reason.
- Someone with no cap has one of 2^63 - 1, so that's the most that they add to a capped district's due.
