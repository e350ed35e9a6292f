# Notes

## Open questions for the owner
None.

## Rules that must always hold
1. Between two real readings that stand, I'm billed for exactly what my meters measured, even if one rolled over or was replaced, or a replacement was retracted.
2. A late reading doesn't push me into a higher tier: catch-up usage is spread over the estimated months first, and each month is priced at its own rates. A unit that's left over from rounding the shares can still reach a higher tier.
3. My reading is never swapped with a neighbor's, or changed in any other way, unless the manager approved that.
4. A reading that looks wrong isn't billed until the manager has decided about it, and a removed meter's that looks too high isn't recorded until they confirm it.
5. I get one bill for each month, only once the manager accepts the round or records my move, and it never changes afterward.
6. Only my household and the manager can see my bills, and I see none for a month after my last.
7. If my estimates were right, a late reading changes none of them.
8. Across a move, I never pay for the other household's days, or see a bill or correction for them.
9. Across a move, the two households together are billed exactly what the meters measured, and the month's base exactly once.
10. My closing bill never changes.
11. Last year's figure is never one that had already been corrected to another when my bill was issued.
12. The comparison with last year changes nothing that I pay.
13. Registering an apartment again never loses an adjustment.
14. Once the manager has decided about a meter, its round bills it by that decision, or holds it until they decide again or withdraw.
15. A preview saves nothing, and accepting the same revision bills exactly the totals that it showed.

## Other rules
- One round is open at a time. After the first, it's for the month after the last accepted one, and never for a month that hasn't begun in Seoul. To pass a month with no readings, upload an empty list and accept it.
- An estimate is the mean of the last three real months, rounded. Heating goes by the same month last year once twelve months are known.
- What's expected since the last real reading is each month's estimate, added up. A retracted reading or replacement counts for nothing in either.
- Usage is reported if it's over twice what's expected plus a slack, or under half of it less that slack. The half is rounded down, and the slack is 5 m³ or 300 kWh.
- A water usage of 0 since the last real reading is also unusual wherever 3 m³ or more is expected. It's `too_low` in a round and `odd_reading` in a move, and no suggestion leads to it. The manager can confirm it for an empty apartment.
- A swap is suggested with the rest of the floor and the apartments just above and below, if it makes both readings usual. The manager may swap any two.
- The digit slips that are suggested are two adjacent digits that changed places, one digit too many, and a missing last digit, which is taken as 0. A finding has at most three of those, three rollovers and three swaps.
- Removing an apartment removes its own readings, adjustments, decisions and holds from the open round. If it's then registered again, it starts afresh.
- A dial has 3 to 8 digits. It's taken to make less than one full turn between real readings, unless the manager records up to 99. A usual reading is reported as `ambiguous` if it would be usual with another turn too.
- A replaced meter's usage is billed with the new meter's first real reading.
- Only the last real reading can be retracted, and not after a replacement in a later accepted round, even once that's retracted.
- A replacement can't be retracted once two readings have been accepted after it, even if the second is then retracted.
- A retraction of replacements gets 400 if it would take back one that was accepted before `retract_replacements` existed.
- Fractions of a won are dropped from each meter's charge for each month. A bill's total is negative if its refunds are the larger part. Payment is outside this service.
- If a part month's rounding makes several tiers begin at the same usage, the highest of them applies.
- A leaver whose last day is the 31st has a part of 31 days in a catch-up, and not a whole month's 30.
- A newcomer's part that has no days gets none of a catch-up, unless it's the only month. If an earlier version gave it a unit, that stands unless the reading is retracted.
- A closing bill's corrections count toward `last_year`, from the monthly bill of the move's month on.
- A resident's `last_year` is null for a month before their `since`, since rules 6 and 8 keep that bill from them. The manager gets the figure.
- A year after a move, `last_year` is the newcomer's part of that month alone, since that's what its monthly bill has.
- A manager's move or acceptance gets 400 before any other refusal if its body can't be read or its URL has a query parameter. A bare `?` isn't one.
- A move's preview is refused just as the move would be. If both meters are odd, `odd_reading` names water.
- A move takes all of the open round's adjustments for its apartment, since they have no dates. One for the newcomer's days has to be sent after the move.
- An apartment that's registered while a round is open is billed in that round.
- Setting a last month gets 400 if the body leaves `until` out. A residence with no last month is shown without `until`. A leaver can still sign in and see the rates.
- The manager chooses a person's first password. If someone forgets theirs, the manager removes the account and adds it again.
- A manager can remove earlier managers, but not later ones or themselves. A manager's `role` is 2 or more, and their name can't be used for a manager again.
