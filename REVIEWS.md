# Reviews

## 2027-01-07, of d48c85e
**No bug found.** The cases under "For the owner to decide" follow README.md or NOTES.md, but could hurt someone.

### What was tried
All of it went through the built server.
- 40 random towers over 30 months, against a separate model: 7,200 bills, 431 moves, about 1,000 replacements and 750 retracted readings, with rollovers, full turns, changing rates and restarts. Net usage, money, `last_year` and what each household sees all agreed. Each of about 7,200 suggestions could be sent back, and gave the usage that it named.
- README.md's two examples, moves on a month's first and last days, malformed numbers, dates and fields, and Korean names and passwords.
- A stranger, a neighbor and a reader on the office's routes, a later manager, and repeated moves racing with acceptances.
- Fourteen kills around an acceptance, which was each time saved whole or not at all. A second server on the same data, and a journal cut in half, both refuse to start.
- 2,000 apartments, up to 99 on a floor, unread for two years and then all misread. No request that was timed took over 0.11 s.

Data from an earlier version wasn't tried, and `retract_replacements` was only read.

### For the owner to decide
Worst first. The rates are those of README.md's first month. Water is registered at 1240 with history [15], and heating at 0 with 1500 and 1250 expected in January and February. Dates are in 2025.

1. **A move silently undoes an approved swap, and the neighbor is billed the wrong reading.** 1203 and 1204 both read 1255 in January. February's upload has 1283 and 1267, which both look usual, but the manager knows that they're swapped and approves a swap. Then 1203 moves on February 10 at 1260. The move's reply doesn't mention the swap, the review has no finding, and the round is accepted. 1204 is billed 12 m³ for its 28, and 1203's newcomer 23 for their 7. Should a meter whose decision has lapsed be held until the manager decides again?
2. **A slip in a closing reading can never be put right.** Heating reads 1500 in January. On February 10 it's 1920, but 2190 is sent. That's in the usual range, so nothing asks, and the leaver pays for 690 kWh and not 420, about 26,000 won too much. The newcomer pays that much less. A retraction gets 400. The preview is the only safeguard.
3. **A move after its month's round is accepted can't be recorded.** With January accepted, a move on January 28 gets 409 `wrong_month`. An office that accepts before the month ends has to date it in February, or leave it out. If it's left out, the newcomer pays the leaver's corrections: with January estimated and February read at 1290, a resident since February is billed 5,800 won for January, and sees that month's usage.
4. **A stay within one month can't be settled.** After a move on February 5, a second on February 20 gets 409 `moved`, so one bill has both later households' days. README.md's advice to hand over the closing bill doesn't cover this, since there's none. Where the short stay's move is the month's only one, the household sees no closing bill and does see the next household's, as README.md says.
5. **A reading that a second has followed can't be refunded.** January reads 1273 and February 1285. February's can be retracted, but January's then gets 400, even though it's again the last that stands.
6. **`last_year` can be a misleading 0.** After a move on February 28, the next February's bill has `last_year` 0 and 0 for the manager, and for a newcomer whose `since` is that February. The apartment used 15 m³ and 1,250 kWh. Nothing on the bill says that the figure is for part of a month. NOTES.md's open question, on a newcomer's null, still stands too.
7. **Rounding can put a part of a few days in a higher tier,** despite rule 2 in NOTES.md. February reads 1270, a move on March 30 reads 1284, March is unread and April reads 1301. The newcomer used 17 m³ in 31 days, but the leftover unit goes to their one day of March, at 790 won and not 580. Likewise, a leaver on March 1 pays 790 for their only m³.

One wording point: NOTES.md reports usage "under half" of what's expected less the slack, and the program rounds that half down. So with 15 m³ expected, 2 isn't reported, and 1 is.
