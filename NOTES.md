# Notes

## Open questions
None.

## Rules that must always hold
1. The amounts add up to the fund, to the coin, and a district's members get exactly what the district got.
2. Nobody, and no district, gets less than their floor or more than their cap.
3. A request with no repeat is refused only if no rate can use up the fund within the limits.
4. Everyone in a district is paid at the same rate: their weight times the rate, held within their limits, and off by less than one coin.
5. Two people with identical terms in one district differ by at most one coin.
6. The leftover coins go to the largest remainders, and a tie goes to the lower identifier.
7. The number of threads never changes what anyone gets. Nor does the order of the list.
8. A recipient of weight 0 gets only their floor, and a district of weight 0 only the least that it and its members need. A fund that could only be used up by paying them more is refused.
9. A district's weight is the caller's, and needn't be the total of its members' weights.
10. Nobody is paid twice: a request that repeats a person or a district is always refused.
11. A refusal for a repeat names two different entries that really share that identifier, and the same two whatever the number of threads.
12. Dividing a fund among 50 million, as one list or in 400 districts, takes under 3 GB. That counts the roll, the amounts and the check for repeats.
