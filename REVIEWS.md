# Reviews

## 2027-01-07, of a33651b
**One bug found,** which needs an apartment that hasn't had its first bill. This review looked where the one below didn't.

In the cases here, the rates are those of README.md's first month, and dates are in 2025. 1203's water is registered with 4 digits at 1240 and history [15]. Its heating has 5 digits at 0 and history [1500, 1250, 800, 350, 80, 10, 0, 0, 20, 250, 750, 1350].

### Bug
**Registering an apartment again silently erases the replacements and decisions of a meter that it doesn't change, and the bill is then wrong.**

Input, with January as the first round:
1. `POST /rounds/2025-01/adjustments` with `{"apartment": 1203, "utility": "heating", "replacements": [{"old_reading": 600, "new_digits": 5, "new_reading": 0}]}` gets 200.
2. Upload water 1255 and heating 900.
3. Send `PUT /apartments/1203` again, with the very same body. Mending only water's history, to [16], does the same.
4. Fetch the review, and accept it.

The right answer is 1,500 kWh and 149,270 won for heating, which is what's billed without step 3. The two meters measured 600 and 900, and NOTES.md's rule 1 bills exactly that across a replacement. Nothing about the heating meter changed, and neither README.md nor NOTES.md says that registering removes an adjustment. Dropping one is fair where its own meter is registered differently, since it may no longer fit.

The program billed 900 kWh and 91,322 won. The `PUT` got 200 with no warning, the replacement was gone from `GET /rounds/2025-01`, and the review had no finding. February's reading of 2150 didn't bring the 600 kWh back.

A decision is lost in the same way, and that reaches a neighbor. With 1204 registered like 1203, upload water 1268 for 1203 and 1252 for 1204, approve their swap, and repeat 1203's `PUT` unchanged. 1204 should be billed 28 m³, since NOTES.md has a decision lapse if its reading or its meter changes, and neither did. It was billed 12, with no finding.

### What else was tried
All of it went through the built server, and found nothing wrong.
- 60 random towers over 36 months, against a new model: 12,960 bills and 853 moves. About 1,200 requests with `retract_replacements` were taken and 4,700 refused, each as the model said, and so was each `odd_replacement`.
- Data from earlier versions. 40 of those towers went through builds of 2f1c594, d4f8e05, 46b620c and 3d01d81, with 136 upgrades, some with a round open. Old bills stayed as they were and counted toward `last_year`. Ten kills in the first half second of a 2,000-apartment upgrade lost nothing. Two older builds refused the newer data, and left it whole.
- Over 200 accounts, paging while removing them, a succession of managers, `MANAGER_NAME` set to a removed or taken name, and sessions after an upgrade, a new password or a removal.
- A data folder reached through a link, and one replaced while in use, which gets 503 for writes. Repeats with an `Idempotency-Key`, and malformed previews.
- 2,000 apartments for 27 years, the first ten unread. The slowest request that was timed took 0.7 s, and a restart 1.9 s.

### For the owner to decide
These break no rule in README.md or NOTES.md, but could hurt someone. Worst first.

1. **A slip in the rates can never be refunded, and nothing shows it beforehand.** February's heating price is set to 9658 for 96.58, after the manager has fetched the review. A review shows no money, and its revision is still accepted. 1,250 kWh is billed 12,076,900 won. Setting the rates again gets 409 `billed`, and retracting the reading prices February the same. It would hit every apartment. Should a round's bills have a preview, as a move's does?
2. **A stopped water meter in a small household is never reported.** With 11 m³ expected, a usage of 0 is in the usual range. With history [11], the same reading was taken for twelve months with no finding, and December's water was the base alone.
3. **Repeating an adjustment ends the meter's decision, though nothing changed.** Water is replaced at 1247, and the reader's 21 is corrected to 12. The same adjustment is sent again. The round is accepted with no finding, and bills 28 m³ for 19. Item 1 of the review below is the same gap, reached by a move.
4. **`retract_replacements` also takes back an earlier replacement that was right, without saying so.** Heating is replaced at 600 in January, and in February at 1090, which is typed as 1900. Both months are unread. March's retraction gives just the 1090, and the reading is 1860. That bills 2,950 kWh for 3,550, with no finding.
5. **A second adjustment in a round silently drops the first.** January's 1275 is retracted in February. A replacement at 1275 is then sent alone, and the new meter reads 14. The months are billed 35 and 14 m³ and not 25 and 24, which costs 1,050 won more.
6. **`?preview=true` in a move's URL is ignored,** so the final closing bill is issued. A misspelled `preview` in the body gets 400.
7. **An apartment that's registered by mistake can't be taken out once it's billed.** Removing it gets 409 `billed`, and it goes on getting estimated bills.

## 2027-01-07, of d48c85e
**No bug found.** The cases under "For the owner to decide" follow README.md or NOTES.md, but could hurt someone.

### What was tried
All of it went through the built server.
- 40 random towers over 30 months, against a separate model: 7,200 bills, 431 moves, about 1,000 replacements and 750 retracted readings, with rollovers, full turns, changing rates and restarts. Net usage, money, `last_year` and what each household sees all agreed. Each of about 7,200 suggestions could be sent back, and gave the usage that it named.
- README.md's two examples, moves on a month's first and last days, malformed numbers, dates and fields, and Korean names and passwords.
- A stranger, a neighbor and a reader on the office's routes, a later manager, and repeated moves racing with acceptances.
- Fourteen kills around an acceptance, which was each time saved whole or not at all. A second server on the same data, and a journal cut in half, both refuse to start.
- 2,000 apartments, up to 99 on a floor, unread for two years and then all misread. No request that was timed took over 0.11 s.

Data from an earlier version wasn't tried, and `retract_replacements` was only read.

### For the owner to decide
Worst first. The rates are those of README.md's first month. Water is registered at 1240 with history [15], and heating at 0 with 1500 and 1250 expected in January and February. Dates are in 2025.

1. **A move silently undoes an approved swap, and the neighbor is billed the wrong reading.** 1203 and 1204 both read 1255 in January. February's upload has 1283 and 1267, which both look usual, but the manager knows that they're swapped and approves a swap. Then 1203 moves on February 10 at 1260. The move's reply doesn't mention the swap, the review has no finding, and the round is accepted. 1204 is billed 12 m³ for its 28, and 1203's newcomer 23 for their 7. Should a meter whose decision has lapsed be held until the manager decides again?
2. **A slip in a closing reading can never be put right.** Heating reads 1500 in January. On February 10 it's 1920, but 2190 is sent. That's in the usual range, so nothing asks, and the leaver pays for 690 kWh and not 420, about 26,000 won too much. The newcomer pays that much less. A retraction gets 400. The preview is the only safeguard.
3. **A move after its month's round is accepted can't be recorded.** With January accepted, a move on January 28 gets 409 `wrong_month`. An office that accepts before the month ends has to date it in February, or leave it out. If it's left out, the newcomer pays the leaver's corrections: with January estimated and February read at 1290, a resident since February is billed 5,800 won for January, and sees that month's usage.
4. **A stay within one month can't be settled.** After a move on February 5, a second on February 20 gets 409 `moved`, so one bill has both later households' days. README.md's advice to hand over the closing bill doesn't cover this, since there's none. Where the short stay's move is the month's only one, the household sees no closing bill and does see the next household's, as README.md says.
5. **A reading that a second has followed can't be refunded.** January reads 1273 and February 1285. February's can be retracted, but January's then gets 400, even though it's again the last that stands.
6. **`last_year` can be a misleading 0.** After a move on February 28, the next February's bill has `last_year` 0 and 0 for the manager, and for a newcomer whose `since` is that February. The apartment used 15 m³ and 1,250 kWh. Nothing on the bill says that the figure is for part of a month. NOTES.md's open question, on a newcomer's null, still stands too.
7. **Rounding can put a part of a few days in a higher tier,** despite rule 2 in NOTES.md. February reads 1270, a move on March 30 reads 1284, March is unread and April reads 1301. The newcomer used 17 m³ in 31 days, but the leftover unit goes to their one day of March, at 790 won and not 580. Likewise, a leaver on March 1 pays 790 for their only m³.

One wording point: NOTES.md reports usage "under half" of what's expected less the slack, and the program rounds that half down. So with 15 m³ expected, 2 isn't reported, and 1 is.
