# Reviews

## 2027-01-09, at 44ff79b (after SPREAD)

**I found no bug.** All of this was tried on the built server:
- About 44,000 small random seasons of LOSS and SPREAD, against a separate model that tries every lawful choice. They had ties, zero losses, odd cents and the season's last hours. LIST, EVENT, SCAN, PLAN, REPORT and the totals after CONFIRM and BOOK all agreed to the cent.
- About 18,000 seasons of up to twenty storms made with SPREAD, whose flat losses tie a lot. One PLAN was cut short, within 0.01% of its limit.
- About 4,700 seasons of long storms, with up to 16 layers, and seasons of up to 12,000 storms. No EVENT or PLAN failed or took over six seconds.
- Odd amounts, bytes that aren't text, a line cut off by a disconnect, and commands sent as a batch's rows.
- Forty kills and stops while four analysts sent the same SPREADs. Each was saved whole and once, or not at all, and none that got OK was lost.
- Filling 320 MB and 1 GB, and then restarting, planning and dropping. A second server on the same folder, and a folder that's linked, cut short or replaced while in use.

### For the owner to decide
These follow the ticket or the notes, or come from the server library, but each could hurt a user. The examples have 72-hour events, `LAYER low 10m 30m 40m` and `LAYER top 30m 60m 30m`.

1. **A SPREAD that's sent again with corrected hours or a corrected storm counts the figure twice.** LOSS refuses a reference that's reused, but a SPREAD's own reference is never checked, only those of its hours. Undoing one takes an UNLOSS for each hour. Should these be refused?
   - After `SPREAD a ida 100 103 20m`, `SPREAD a ida 200 203 20m` gets OK, and EVENT's recovery goes from 10m to 20m. `SPREAD a zoe 300 303 20m` gets OK too.
   - After that first SPREAD alone, `SPREAD a ida 102 105 20m` gets `OK entered 2 losses, and already had 2`. Ida then has 30m, which is neither one figure nor two.
   - After `LOSS flood ida 100 20m`, `SPREAD flood ida 100 103 20m` gets OK and keeps both, so a flood of 20m recovers 30m. An analyst who re-enters an old figure as a SPREAD would meet this.
2. **A loss of 0.00 can change which storm a plan pays.** Ida, zoe and max each lose 30m, at hours 100, 500 and 900. PLAN pays ida and zoe. After `LOSS z max 0 0` it pays max and ida, and zoe gets nothing. The total is the same. A zero loss doesn't begin a storm for its windows, so should it for its turn?
3. **Losses can go into the wrong season with an OK that names none.** That happens after a typo such as `USEE other`, and after a colleague drops the season and starts it again with another length of window. The notes allow both, but one SPREAD can now put 8,784 losses there. Anyone who connects can also DROP a season for good.
4. **Confirming out of order is final, and gives no warning.** With the three storms above, confirming max and then zoe leaves nothing for ida, which struck first.
5. **A saved file that's cut short after a crash loses changes that were answered OK.** I killed the server and cut state.0 in half, as a bad copy might. It started without three SPREADs and a BOOK, and only its log mentioned the torn end. After a clean stop it refuses to start instead. Nothing backs the folder up.
6. **When memory runs out during PLAN, the connection is reset with no ERR.** On a server filled to `STET_MEMORY=320M`, nine analysts each held a plan of 50,000 storms, and the tenth one's PLAN ended that way. Nothing saved was lost, and DROP still worked.
7. **Renaming a loss only sometimes makes CONFIRM stale.** Send `LOSS a ida 5 20m`, `LOSS b ida 5 1m`, `EVENT ida` and `UNLOSS a`. Entering the 20m again as `c` makes CONFIRM `stale`, but as `aa` it doesn't. The figures are right either way. BOOK ignores references, so should CONFIRM?
