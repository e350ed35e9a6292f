# Notes

## Open questions for the owner
None.

## Rules that must always hold
These are in a resident's words. The top of src/main.stet says what keeps each one, by its number.

1. Between two real readings that stand, I'm billed for exactly what my meters measured, even if one rolled over or was replaced, or a replacement was retracted.
2. A late reading changes none of my estimates if they were right, and doesn't push me into a higher tier: catch-up usage is spread over the estimated months first, and each month is priced at its own rates. A unit that's left over from rounding the shares can still reach a higher tier.
3. Across a move, I never pay for the other household's days. The two of us together are billed exactly what the meters measured, and the month's base exactly once.
4. My reading is never swapped with a neighbor's, or changed in any other way, unless the manager decided that. Once they've decided about a meter, its round bills it by that decision, or holds it until they decide again or withdraw.
5. A reading that looks wrong isn't billed until the manager has decided about it, and a removed meter's that looks too high isn't recorded until they confirm it.
6. Registering my apartment again never loses an adjustment.
7. I get one bill for each month, only once the manager accepts the round or records my move. No bill ever changes afterward, whether it's a monthly or a closing one.
8. A preview saves nothing, and accepting the same revision bills exactly the totals that it showed.
9. Last year's figure changes nothing that I pay, and is never one that had already been corrected to another when my bill was issued.
10. Only my household and the manager can see my bills. I see none for a month after my last, and across a move I see no bill or correction for the other household's days.

## Other rules

### Rounds
- An apartment that's registered while a round is open is billed in that round.
- Removing an apartment removes its own readings, adjustments, decisions and holds from the open round. If it's then registered again, it starts afresh.

### Estimates and findings
- A retracted reading or replacement counts for nothing in an estimate, or in what's expected.
- No suggestion leads to a water usage of 0 where that would be too low.
- A dial has 3 to 8 digits. It's taken to make less than one full turn between real readings, unless the manager records up to 99.
- A swap is suggested with the rest of the floor and the apartments just above and below, if it makes both readings usual. The manager may swap any two.
- The digit slips that are suggested are two adjacent digits that changed places, one digit too many, and a missing last digit, which is taken as 0. A finding has at most three of those, three rollovers and three swaps.

### Replacements and retractions
- A replaced meter's usage is billed with the new meter's first real reading.
- Only the last real reading can be retracted, and not after a replacement in a later accepted round, even once that's retracted.
- Retracting the second reading after a replacement doesn't make that replacement retractable again.
- A retraction of replacements gets 400 if it would take back one that was accepted before `retract_replacements` existed.

### Charges
- Fractions of a won are dropped from each meter's charge for each month. A bill's total is negative if its refunds are the larger part. Payment is outside this service.
- If a part month's rounding makes several tiers begin at the same usage, the highest of them applies.

### Moves
- A leaver whose last day is the 31st has a part of 31 days in a catch-up, and not a whole month's 30.
- A move takes all of the open round's adjustments for its apartment, since they have no dates. One for the newcomer's days has to be sent after the move.
- A move's preview is refused just as the move would be. If both meters are odd, `odd_reading` names water.
- A manager's move or acceptance gets 400 before any other refusal if its body can't be read or its URL has a query parameter. A bare `?` isn't one.

### Accounts
- The manager chooses a person's first password. If someone forgets theirs, the manager removes the account and adds it again.
- Setting a last month gets 400 if the body leaves `until` out. A residence with no last month is shown without `until`. A leaver can still sign in and see the rates.
- A manager can't remove later managers or themselves. A manager's `role` is 2 or more, and their name can't be used for a manager again.
