# Reviews

## 2027-01-09, at 44ff79b (after SPREAD)

**I found no bug.** All of this was tried on the built server:
- About 44,000 small random seasons of LOSS and SPREAD, against a separate model that tries every lawful choice. They had ties, zero losses, odd cents and the season's last hours. LIST, EVENT, SCAN, PLAN, REPORT and the totals after CONFIRM and BOOK all agreed to the cent.
- About 18,000 seasons of up to twenty storms made with SPREAD, whose flat losses tie a lot. One PLAN was cut short, within 0.01% of its limit.
- About 4,700 seasons of long storms, with up to 16 layers, and seasons of up to 12,000 storms. No EVENT or PLAN failed or took over six seconds.
- Odd amounts, bytes that aren't text, a line cut off by a disconnect, and commands sent as a batch's rows.
- Forty kills and stops while four analysts sent the same SPREADs. Each was saved whole and once, or not at all, and none that got OK was lost.
- Filling 320 MB and 1 GB, and then restarting, planning and dropping. A second server on the same folder, and a folder that's linked, cut short or replaced while in use.

### For the owner to decide
These follow the ticket or the notes, or come from the server library, but each could hurt a user. The examples have 72-hour events, `LAYER low 10m 30m 40m` and `LAYER top 30m 60m 30m`.

1. **A SPREAD that's sent again with corrected hours or a corrected storm counts the figure twice.** LOSS refuses a reference that's reused, but a SPREAD's own reference is never checked, only those of its hours. Undoing one takes an UNLOSS for each hour. Should these be refused?
   - After `SPREAD a ida 100 103 20m`, `SPREAD a ida 200 203 20m` gets OK, and EVENT's recovery goes from 10m to 20m. `SPREAD a zoe 300 303 20m` gets OK too.
   - After that first SPREAD alone, `SPREAD a ida 102 105 20m` gets `OK entered 2 losses, and already had 2`. Ida then has 30m, which is neither one figure nor two.
   - After `LOSS flood ida 100 20m`, `SPREAD flood ida 100 103 20m` gets OK and keeps both, so a flood of 20m recovers 30m. An analyst who re-enters an old figure as a SPREAD would meet this.
2. **A loss of 0.00 can change which storm a plan pays.** Ida, zoe and max each lose 30m, at hours 100, 500 and 900. PLAN pays ida and zoe. After `LOSS z max 0 0` it pays max and ida, and zoe gets nothing. The total is the same. A zero loss doesn't begin a storm for its windows, so should it for its turn?
3. **Losses can go into the wrong season with an OK that names none.** That happens after a typo such as `USEE other`, and after a colleague drops the season and starts it again with another length of window. The notes allow both, but one SPREAD can now put 8,784 losses there. Anyone who connects can also DROP a season for good.
4. **Confirming out of order is final, and gives no warning.** With the three storms above, confirming max and then zoe leaves nothing for ida, which struck first.
5. **A saved file that's cut short after a crash loses changes that were answered OK.** I killed the server and cut state.0 in half, as a bad copy might. It started without three SPREADs and a BOOK, and only its log mentioned the torn end. After a clean stop it refuses to start instead. Nothing backs the folder up.
6. **When memory runs out during PLAN, the connection is reset with no ERR.** On a server filled to `STET_MEMORY=320M`, nine analysts each held a plan of 50,000 storms, and the tenth one's PLAN ended that way. Nothing saved was lost, and DROP still worked.
7. **Renaming a loss only sometimes makes CONFIRM stale.** Send `LOSS a ida 5 20m`, `LOSS b ida 5 1m`, `EVENT ida` and `UNLOSS a`. Entering the 20m again as `c` makes CONFIRM `stale`, but as `aa` it doesn't. The figures are right either way. BOOK ignores references, so should CONFIRM?

## 2027-01-09, at 24ffe6c (a second look at the same code)

**I found no bug.** I looked where the review above didn't, on the built server:
- 800,000 random commands from three analysts taking turns, with typos, dropped seasons and twenty kills, against a separate model of NOTES.md. Every OK, reason for refusal, `stale` line and total agreed. The model paid the windows that were offered, and didn't look for better ones.
- 55,000 seasons of up to twenty storms with 200 hourly losses each on four layers, with windows of 1 to 168 hours. Eight PLANs were cut short, all within 0.02% of their limits. So were 15 of 12,000 EVENTs on one such storm, all with 8 or 16 layers and windows of 2 or 3 hours.
- Storms whose losses are months apart, and seasons of 30 to 12,000 storms (point 1 below).
- Twenty-four hard PLANs at once. All gave the same figures, and a colleague never waited a tenth of a second. A stop, and a client that hung up, between PLAN and BOOK.
- Folders that the first build (ac8569c) left after a kill, after a stop and when it was out of memory, with early windows and three spellings of a storm. They read as before, and SPREAD, PLAN, BOOK and DROP worked. On the full one I only tried SEASONS and DROP.
- Loading, booking and dropping the largest seasons again and again at 320 MB, with kills. The folder reached 1.6 GB, and shrank to 112 MB after a restart. A write that failed at a limit on file size got `ERR down`, and saved none of its batch.
- CRLF, tabs, a byte-order mark, a client that closes its sending side, 50,000 LOSS lines sent before reading any reply, and a pause of over five minutes in a batch.

### For the owner to decide
The seven points above are still open. These also follow the notes, but could hurt a user.

1. **One late loss in each storm can cost PLAN all of its gain, even if it's 0.00.** The reply does say that it was cut short, but it misses by over 11% on a season of just 80 losses, and BOOK is final. Is that within "the time wins"?
   - Use 72-hour events, `LAYER low 10m 30m 500m`, `LAYER top 30m 60m 200m`, and four more layers from 60m to 100m, each 10m wide with a yearly limit of 10m. Twenty storms each lose 15m at hour 100, 15m at 150 and 30m at 200. PLAN recovers 700m in 0.03 s, as "the best".
   - Give each storm one more loss at hour 8000, of 1k or of 0. PLAN now takes about 2 s and recovers 620m, "0.00 more than storm by storm". The earlier windows are still lawful, and TRY and CONFIRM book 700m with them. With the yearly limits of low and top scaled to match, the same happens to 30 storms on four layers, or 50 on two.
   - It's milder in ordinary seasons with tight yearly limits. With each storm's last loss moved months later, 20 of 170 PLANs were cut short. With its 200 losses scattered over the year, 36 of 98 were. All were within 0.5% of their limits. Do those count as ordinary?
2. **A script whose last line has no line ending loses that line, with no ERR.** If that's END, as in `printf 'USE g\nSUBMIT\nq ida 1 1\nEND'`, the whole batch is dropped, and the last reply is USE's OK. The same happens if END is forgotten and the script ends with QUIT. README.md only tells a script to watch for ERR. Should the server say that it dropped something?
3. **A season with no layers can be confirmed or booked, and then never gets any.** After `NEW y 72` and `LOSS a ida 100 50m`, EVENT calls a recovery of 0.00 "the best", and `CONFIRM 1` gets OK. Every LAYER is then refused as `final`, so the only way back is to DROP the season and enter it all again. Should CONFIRM and BOOK need a layer?
