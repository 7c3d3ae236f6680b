# Notes

## Rules that must always hold
1. A storm's windows never overlap. None that's offered, tried or newly booked starts before the storm's first loss, which is its earliest loss above zero.
2. No loss counts toward two events. Sending the same loss, batch or SPREAD twice in a row enters nothing more.
3. Just after a SPREAD is accepted, the pieces of its reference add up to exactly its figure, and no loss has that reference itself. A loss is a *piece* of `a` if its reference is `a`, a dot and its own hour, as SPREAD writes it, however it was entered.
4. What I recover and what I retain add up to the losses that I entered, to the cent, and I never recover more than I lost. That includes a figure that I entered with SPREAD.
5. No layer pays more for an event than its event limit, or more than it has left for the year.
6. When the server calls a choice of windows the best, no lawful choice recovers more for that storm. When it calls a plan the best, no lawful windows for the open storms recover more in all.
7. Confirming a storm books exactly the figures that I was shown, once, and takes them from the cover for later storms. A CONFIRM that names a storm never books another.
8. A plan's figures are exactly what trying and confirming its windows, one storm at a time in its order, would give.
9. Trying windows and planning change nothing.
10. Whatever the server has answered OK to is still there after a crash. A batch, a SPREAD or a BOOK is saved whole or not at all, even after a crash or when a colleague confirms at the same moment.
11. Nothing of an unfinished line or batch is carried out.
12. A loss of 0.00 never changes the order of storms that have losses above zero.
13. DROP works whatever plans are held.

## Other rules
These are the rules that neither SPEC.md nor README.md gives.

### Connections and seasons
- The connection is closed if its first line isn't a command, if a line is over 64 KB, after an hour of silence, and after `ERR down`, which says whether the change may have been saved.
- A client also counts as having stopped in a batch or a line if it's silent for an hour between the batch's rows, or takes five minutes over the line. Spaces alone aren't an unfinished line.
- QUIT alone on a line in a batch gets its `ERR closing` at once, in upper or lower case, and even if an earlier row was at fault.
- A mistyped command keeps the season in use, event mode and any plan.
- A NEW or USE that fails leaves no season in use, and an EVENT that fails leaves event mode, so that a script's later lines can't change the wrong one.
- An analyst who drops the season in use is left with none, and leaves event mode. If the season is started again, other analysts need no new USE, and their later lines go into the new one.
- Layers can't overlap, but may have gaps between them.

### Losses
- A loss is refused as `exists`, with the existing spelling, if its storm is new to the season and differs only in case from one that the season has, or from an earlier row of its batch. A spelling is free again once its last loss is removed. Where old data has both spellings, they're separate storms for as long as each has a loss.
- A piece of `a` is in the way of a new loss `a` even if it's an earlier row of the same batch. That refusal comes before `final` and `full`.
- In a season that has both a loss `a` and pieces of it, each of those losses can be sent again, but by rule 3 the SPREAD can't.
- With no season in use, a batch is refused for that at END, even if a row is at fault. Otherwise a batch with no rows is accepted, even if the season has been dropped.
- Like LOSS, a SPREAD is refused as `usage` before the season is looked at. That includes a last hour before the first, and a reference that would be too long at any of its hours.
- A SPREAD enters a loss for every hour, even one of 0.00 when there are fewer cents than hours. The hour in a reference has no leading zeros, however it was typed.
- Storms that tie in the order of STORMS and PLAN go by name, and being confirmed doesn't move one. The hours that STORMS prints include losses of 0.00.

### Event mode
- Windows of different storms may overlap, since each loss belongs to one storm.
- EVENT's best windows are the best for that storm alone, and save no cover for later ones. Of choices that tie, the server offers one with no window that adds nothing, and starts each window at a loss unless the next is in the way.
- When a search is cut short, there's no way to ask for more work.
- A window that's tried has to hold some loss. TRY with no starts retains everything, and can be confirmed too. A TRY with several faults is refused for an overlap first, then for a window with no loss, and only then as `early`.
- A storm with no loss above zero has no lawful start, so EVENT offers no window and SCAN has no rows.
- Event mode keeps choice 1 and the latest 99 others, until it's left or the connection ends. CHOICES lists up to eight of each one's starts.
- The `stale` line also comes for a storm that a colleague has confirmed, a storm whose losses have all been removed and a dropped season, where CONFIRM gets `final` or `missing`. It goes away if the change is undone. A refused TRY doesn't have it.
- After a typo, a CONFIRM that names no storm is refused as `usage`. Outside event mode, CONFIRM is refused as `missing`, typo or not.

### Plans
- In a plan that recovers more than storm by storm, a storm has no window only if none would pay anything at its turn. The same losses and cover always give the same plan.
- PLAN is refused as `missing` with no season in use, or no open storm. BOOK is refused as `usage` without a season's name, and as `missing` if there's no plan, the plan is for another season, or the season is gone.
- Only the hours and amounts of the losses can make BOOK `stale`, and not their references.
- A plan lasts until it's booked, the connection ends, or that connection sends PLAN, NEW or USE, even one that fails. It outlasts a DROP, and BOOK needs no season in use. Event mode and a plan don't end each other, and after BOOK event mode is out of date.

### Memory
- Near the memory limit, a batch or a SPREAD can be refused as `full` because of other batches that are arriving, and may fit once they've ended.
- A plan takes up to 9 MB, and 20 MB until its reply has been sent. A full server keeps about 25 MB for plans. What they take beyond that leaves less room for changes, until they end.
- PLAN doesn't hold up other analysts, except that when memory is short, a DROP waits for any PLANs that are being worked out. Batches, SPREADs and other PLANs then wait for the DROP.
