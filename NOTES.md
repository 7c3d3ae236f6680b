# Notes

## Rules that must always hold
1. A storm's windows never overlap. None that's offered, tried or newly booked starts before the storm's first loss, which is its earliest loss above zero.
2. No loss counts toward two events. Sending the same loss, batch or SPREAD twice in a row enters nothing more.
3. Just after a SPREAD is accepted, the pieces of its reference add up to exactly its figure, and no loss has that reference itself. A loss is a *piece* of `a` if its reference is `a`, a dot and its own hour, as SPREAD writes it, however it was entered.
4. What I recover and what I retain add up to the losses that I entered, to the cent, and I never recover more than I lost. That includes a figure that I entered with SPREAD.
5. No layer pays more for an event than its event limit, or more than it has left for the year.
6. When the server calls a choice of windows the best, no lawful choice recovers more for that storm. When it calls a plan the best, no lawful windows for the open storms recover more in all.
7. Confirming a storm books exactly the figures that I was shown, once, and takes them from the cover for later storms. A CONFIRM that names a storm never books another.
8. A plan's figures are exactly what trying and confirming its windows, one storm at a time in its order, would give.
9. Trying windows and planning change nothing.
10. Whatever the server has answered OK to is still there after a crash. A batch, a SPREAD or a BOOK is saved whole or not at all, even after a crash or when a colleague confirms at the same moment.
11. Nothing of an unfinished line or batch is carried out.
12. A loss of 0.00 never changes the order of storms that have losses above zero.
13. DROP works whatever plans are held.

## Other rules
- A season is one contract year, and all its storms have the same length of window.
- A ceiling is the top of a layer, so its event limit is its ceiling less its threshold. Each layer also has a yearly limit.
- Layers can't overlap, but may have gaps between them. They can't change once a storm has been confirmed.
- Later storms are those that are confirmed later. So a storm at hour 5000 can use up the cover, for good, before one at hour 100.
- STORMS and PLAN order storms by their first loss, then by name, whether or not they're confirmed. A storm with no loss above zero goes by its earliest loss. The hours that STORMS prints include losses of 0.00.
- Within a storm, earlier events use up a layer's cover first.
- Windows of different storms may overlap, since each loss belongs to one storm.
- EVENT's best windows are the best for that storm alone, and save no cover for later ones. Of choices that tie, the server offers one with no window that adds nothing, and starts each window at a loss unless the next is in the way.
- When the search is cut short, "the best found" and its limit are enough. There's no way to ask for more work.
- A window that's tried has to hold some loss. TRY with no starts retains everything, and can be confirmed too. A TRY with several faults is refused for an overlap first, then for a window with no loss, and only then as `early`.
- A storm with no loss above zero has no lawful start, so EVENT offers no window and SCAN has no rows.
- A storm that was confirmed with an early window, before those were forbidden, stays exactly as it was booked.
- Event mode works on the storm's losses and the cover as they were at EVENT. If either has changed since, CONFIRM is refused as `stale`. Event mode keeps choice 1 and the latest 99 others, until it's left or the connection ends.
- The `stale` line is there exactly when a change since EVENT would have CONFIRM refused. That includes a storm that a colleague has confirmed, a storm whose losses have all been removed and a dropped season, where CONFIRM gets `final` or `missing`. It goes away if the change is undone. A refused TRY doesn't have it.
- A plan never recovers less than storm by storm, which is EVENT and `CONFIRM 1` on each open storm in the order of STORMS. If it recovers no more, it has exactly those windows. Otherwise each of its windows pays something and starts at a loss unless the next is in the way, and a storm has no window only if none would pay anything at its turn. The same losses and cover always give the same plan.
- PLAN takes no more than a few seconds beyond what those EVENTs would, and doesn't hold up other analysts, except behind a DROP when memory is short. An ordinary season, of up to twenty storms with 200 hourly losses each on four layers, almost always gets "the best". Months between a storm's losses don't alone make a plan poorer. When PLAN can't find the best in that time, the time wins, and the reply says that the search was cut short.
- PLAN is refused as `missing` with no season in use, or no open storm. BOOK is refused as `usage` without a season's name, and as `missing` if there's no plan, the plan is for another season, or the season is gone.
- BOOK is refused as `stale` if the length of window, the cover, which storms are open, or the hours and amounts of their losses aren't as they were at PLAN. The losses' references don't matter, and BOOK works again if the change is undone. It's refused as `full` if memory is short, as CONFIRM is. A refused BOOK keeps the plan.
- A plan lasts until it's booked, the connection ends, or that connection sends PLAN, NEW or USE, even one that fails. Event mode and a plan don't end each other, and after BOOK event mode is out of date.
- A mistyped command leaves the season in use, and keeps event mode and any plan. Until the next EVENT, a CONFIRM that names no storm is then refused as `usage`. Outside event mode, CONFIRM is refused as `missing`, typo or not. A refused CONFIRM keeps event mode and its choices.
- Confirming is final. A confirmed storm can't gain or lose a loss, and only DROP removes it.
- A loss's reference is unique in its season. Sending exactly the same loss again is accepted and changes nothing.
- A new loss `a` is refused as `exists` if the season has a piece of `a`, even from an earlier row of its batch. That comes before `final` and `full`.
- A SPREAD of `a` is refused as `exists` if the season has a loss `a`, or a piece of `a` outside its hours. A season that already has both keeps both, and their losses can be sent again, but by rule 3 that SPREAD can't.
- Otherwise a SPREAD is accepted or refused just as a batch of its losses would be, but a refusal names no row. Like LOSS, it's refused as `usage` before the season is looked at. That includes a last hour before the first, and a reference that would be too long at any of its hours.
- A SPREAD's odd cents go one each to its earliest hours, as in 33.34, 33.33 and 33.33.
- A SPREAD enters a loss for every hour, even one of 0.00 when there are fewer cents than hours. The hour in a reference has no leading zeros, however it was typed.
- Names are case-sensitive, and have up to 40 letters, digits, or any of `- _ .`.
- A loss is refused as `exists`, with the existing spelling, if its storm is new to the season and differs only in case from one that the season has, or from an earlier row of its batch. A spelling is free again once its last loss is removed.
- A season that was saved with both spellings, before that was refused, keeps both as separate storms, for as long as each has a loss.
- A NEW or USE that fails leaves no season in use, and an EVENT that fails leaves event mode, so that a script's later lines can't change the wrong one.
- A season that's dropped and started again needs no new USE. Other analysts' later lines go into the new one.
- Anyone who connects may DROP a season, and it can't be undone.
- The connection is closed if its first line isn't a command, if a line is over 64 KB, after an hour of silence, and after `ERR down`, which says whether the change may have been saved.
- A client that stops sending with a line or a batch unfinished gets one `ERR closing` line, which says what wasn't carried out. That includes one that's silent for an hour between a batch's rows, or takes five minutes over a line. Spaces alone aren't an unfinished line.
- QUIT alone on a line in a batch gets that reply at once, in upper or lower case, and even if an earlier row was at fault.
- The quotas are 1,000 seasons, each with up to 16 layers and 50,000 losses. No single amount can be over a trillion.
- The seasons are held in memory, at 4 MB or more for 50,000 losses, so it can run out before those quotas do. A change that would add a season, a loss or a settlement is then refused as `full`, while there's still room to DROP a season. The setting `STET_MEMORY`, as in `STET_MEMORY=8G`, is how much the server may use. Near that limit, a batch can also be refused as `full` because of other batches that are arriving, and may fit once they've ended.
- Plans are held in memory too, at up to 9 MB each, and 20 MB until the reply has been sent. A PLAN that there's no memory for is refused as `full`, and keeps the connection. A full server keeps about 25 MB for plans. What they take beyond that leaves less room for changes, until they end.
- When memory is short, a DROP waits for any PLANs that are being worked out, and batches, SPREADs and other PLANs wait for the DROP.
