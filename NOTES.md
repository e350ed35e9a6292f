# Notes

## Open questions for the owner
- **Does the month of the real reading share in the catch-up?** Here it does, since nobody knows that month's own usage either. What the meter measured is split evenly over the estimated months and that month. Heating isn't weighted by season.
- **Who pays for a correction after a move?** Bills belong to the apartment, so a correction lands on its next bill, whoever lives there. The office should get a real reading when someone moves out.
- **What if a dead meter has no final reading?** A replacement needs one, so the manager enters the last figure that the office will stand by.

## Rules that must always hold
1. Between two real readings, I'm billed for exactly what my meter measured, even if it rolled over or was replaced.
2. A late reading doesn't push me into a higher tier: catch-up usage is spread over the estimated months first, and each month is priced at its own rates.
3. My reading is never swapped with a neighbor's, or changed in any other way, unless the manager approved that.
4. A reading that looks wrong isn't billed until the manager has decided about it.
5. I get one bill for each month, only once the manager accepts the round, and it never changes afterward.
6. Only my household and the manager can see my bills.
