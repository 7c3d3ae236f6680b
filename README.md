# Storm Loss Window Console

This is a console for reinsurance analysts, which you reach over TCP. Reinsurers repay part of an insurer's storm losses, but a contract may count only a fixed run of hours as one event. So how much is repaid depends on when each run of hours starts. You enter the cover and a season's losses, and the console finds the starting times that recover the most. It lets you try others, and books the ones that you choose against the year's cover.

## The words that it uses

- A **season** is one contract year. It has its own cover and its own losses.
- A **loss** is an amount that one storm cost at one hour of the season. You give each loss a name, which is its *reference*.
- A **window** is a run of hours, and all of a season's windows have the same length. A 72-hour window that starts at hour 100 holds hours 100 to 171.
- An **event** is all of one storm's losses in one window, added together. A storm can have several events.
- A **layer** is a band of cover. It pays the part of each event's loss that lies between its *threshold* and its *ceiling*, until its *yearly limit* is used up. So a layer from 10m to 30m pays 5m for an event of 15m. Its *event limit* is the most that it pays for any one event, which here is 20m.
- What the layers pay is **recovered**. The rest is **retained** by the insurer, including any loss that's outside the windows.
- A **choice** is a set of windows for one storm. It's *lawful* if none of them overlap, and none starts before the storm's *first loss*, which is its earliest loss above zero.
- A storm is **open** until you confirm, or *book*, a choice for it. What it recovers is then taken from the cover for good, and its figures are kept as its *settlement*.
- A **plan** is a choice for each of a season's open storms.

## From an empty folder to a booked season

Build the server and start it. It makes the data folder if there isn't one.

    stet build
    tmp/main --port 7000 --data data

In another terminal, connect with any client that sends lines, such as `nc 127.0.0.1 7000`. Then type what follows each `>`. This starts a season with 72-hour windows, adds two layers, and enters the losses of two storms, ida and zoe. It then plans the season and books the plan.

```
> NEW gulf 72
OK using season gulf, with 72-hour events
> LAYER low 10m 30m 40m
OK layer low pays up to 20,000,000.00 an event
> LAYER top 30m 60m 30m
OK layer top pays up to 30,000,000.00 an event
> SUBMIT
> a ida 100 15m
> b ida 150 15m
> c ida 200 30m
> d zoe 900 30m
> END
OK entered 4 losses, and already had 0
> PLAN
  storm       hours             loss            low            top      recovered       retained
  ida         150-221  45,000,000.00  20,000,000.00  15,000,000.00  35,000,000.00  10,000,000.00
  ida         outside  15,000,000.00           0.00           0.00           0.00  15,000,000.00
  zoe         900-971  30,000,000.00  20,000,000.00           0.00  20,000,000.00  10,000,000.00
  zoe         outside           0.00           0.00           0.00           0.00           0.00
  total                90,000,000.00  40,000,000.00  15,000,000.00  55,000,000.00  35,000,000.00
  cover left                                   0.00  15,000,000.00
OK the plan recovers 55,000,000.00 and retains 35,000,000.00, 15,000,000.00 more than storm by storm (the best)
> BOOK gulf
OK booked 2 storms: the plan recovers 55,000,000.00 and retains 35,000,000.00
```

Taken alone, ida would recover 40m from two windows. But that would use up the low layer, and zoe would get nothing. The plan gives ida one window, and so recovers 15m more in all.

## Confirming one storm at a time

EVENT enters *event mode*, in which you compare choices for one storm. Choice 1 is the best that the server finds, SCAN charts what a single window recovers at each start, and TRY adds a choice of your own. In this second season, confirming ida uses up the low layer, so zoe recovers only from the top one.

```
> NEW coast 72
OK using season coast, with 72-hour events
> LAYER low 10m 30m 40m
OK layer low pays up to 20,000,000.00 an event
> LAYER top 30m 60m 30m
OK layer top pays up to 30,000,000.00 an event
> SUBMIT
> a ida 100 15m
> b ida 150 20m
> c ida 200 25m
> d ida 260 8m
> e zoe 900 50m
> END
OK entered 5 losses, and already had 0
> EVENT ida
  hours                loss            low            top      recovered       retained
  100-171     35,000,000.00  20,000,000.00   5,000,000.00  25,000,000.00  10,000,000.00
  200-271     33,000,000.00  20,000,000.00   3,000,000.00  23,000,000.00  10,000,000.00
  outside              0.00           0.00           0.00           0.00           0.00
  total       68,000,000.00  40,000,000.00   8,000,000.00  48,000,000.00  20,000,000.00
  cover left                          0.00  22,000,000.00
OK choice 1 recovers 48,000,000.00 and retains 20,000,000.00 (the best)
> SCAN
  start             loss      recovered
  100      35,000,000.00  25,000,000.00  ######################
  101-128  20,000,000.00  10,000,000.00  #########
  129-150  45,000,000.00  35,000,000.00  ##############################
  151-188  25,000,000.00  15,000,000.00  #############
  189-200  33,000,000.00  23,000,000.00  ####################
  201-260   8,000,000.00           0.00
OK one window alone recovers up to 35,000,000.00
> TRY 150
  hours                loss            low            top      recovered       retained
  150-221     45,000,000.00  20,000,000.00  15,000,000.00  35,000,000.00  10,000,000.00
  outside     23,000,000.00           0.00           0.00           0.00  23,000,000.00
  total       68,000,000.00  20,000,000.00  15,000,000.00  35,000,000.00  33,000,000.00
  cover left                 20,000,000.00  15,000,000.00
OK choice 2 recovers 35,000,000.00 and retains 33,000,000.00 (-13,000,000.00 recovered against choice 1)
> CONFIRM 1 ida
OK confirmed ida: choice 1 recovers 48,000,000.00 and retains 20,000,000.00
> EVENT zoe
  hours                loss   low            top      recovered       retained
  900-971     50,000,000.00  0.00  20,000,000.00  20,000,000.00  30,000,000.00
  outside              0.00  0.00           0.00           0.00           0.00
  total       50,000,000.00  0.00  20,000,000.00  20,000,000.00  30,000,000.00
  cover left                 0.00   2,000,000.00
OK choice 1 recovers 20,000,000.00 and retains 30,000,000.00 (the best)
```

## Before you rely on it

- **Nothing backs up the data folder,** which is where the seasons are saved.
- **There's no sign-in.** The server only listens on this machine, and everyone who connects shares the seasons. Any of them may DROP a season, and that can't be undone.
- **Confirming and booking are final.** A confirmed storm can't gain or lose a loss, and its season's layers can no longer change, so add the layers first. Only DROP removes it.
- **Storms use up the cover in the order in which they're confirmed.** So a storm at hour 5000 can leave nothing for one at hour 100.
- **A script must stop at its first ERR.** The server goes on with any lines that follow, and after a mistyped USE they'd go into the season that was already in use.
- **A figure that's sent again under another reference can't be noticed,** and counts twice. Nor is it noticed when one of a figure's hourly [pieces](#spreading-a-figure-over-hours) is sent by LOSS or in a batch. So `LOSS flood.100 ida 100 20m` is accepted beside a loss `flood`, or beside a SPREAD of flood over other hours.

## Commands

```
NEW season hours                                    start a season whose events last this many hours
USE season                                          go back to a season
SEASONS                                             list the seasons
DROP season                                         delete a season, with all that's in it
LAYER name threshold ceiling yearly-limit           add a layer of cover
UNLAYER name                                        remove a layer
COVER                                               show the layers, and what each has left
LOSS reference storm hour amount                    enter a loss
SUBMIT                                              enter many losses, one to a line, until END
SPREAD reference storm first-hour last-hour amount  enter one figure as a loss for each hour
UNLOSS reference                                    remove a loss
STORMS                                              list the storms, with the season's totals
LIST storm                                          list a storm's losses
EVENT storm                                         enter event mode, and find the storm's best windows
TRY start...                                        in event mode, try windows that start at these hours
SCAN                                                in event mode, chart one window's recovery at each start
CHOICES                                             in event mode, compare the choices so far
CONFIRM choice [storm]                              in event mode, book a choice for good, if it's on this storm
LEAVE                                               leave event mode
PLAN                                                find the windows that recover the most for all the open storms
BOOK season                                         confirm every storm in the plan, for good
REPORT storm                                        show how a confirmed storm was settled
HELP                                                show this list
QUIT                                                close the connection
```

### Lines and replies

A reply ends with a line that starts with `OK`, or with `ERR` and a reason. Any lines before that are indented.

Every line that you send needs its line ending, even the last. If a client stops sending in the middle of a line or a batch, or sends QUIT in a batch, none of that line or batch is carried out. It gets one `ERR closing` line that says so, and the connection is closed.

### Hours, amounts and names

An hour is counted from the start of the season, from 0 to 8783.

An amount is exact to the cent, and is written like `1250.50`, `1,250.50`, `250k`, `2.5m` or `1b`. A comma only marks thousands, so `1,250m` is 1.25 billion, and `0,250m` is refused.

A name has up to 40 letters, digits, or any of `- _ .`. Names are case-sensitive, but a season that has a storm `zoe` refuses a loss for a new storm `Zoe`.

### Entering losses

A loss's reference is unique in its season. Sending exactly the same loss again is accepted, and changes nothing.

The lines between SUBMIT and END are a *batch*, and each is `reference storm hour amount`. There's one reply, at END, and the batch is entered whole or not at all. If one row is why it's refused, the reply says `row N:`, counting from 1 and skipping blank lines.

### Spreading a figure over hours

`SPREAD flood ida 100 102 100` enters the ordinary losses flood.100, flood.101 and flood.102, of 33.34, 33.33 and 33.33. They always add up to the figure, since any odd cents go one each to the earliest hours. It's answered as a batch of those losses would be, but a refusal names no row. It can't be a row of a batch.

Those losses are *pieces* of flood, as is any loss whose reference is `flood`, a dot and its own hour. So that a figure counts once, a new loss `flood` is refused as `exists` while the season has a piece of it. So is a SPREAD of flood, if the season has a loss `flood`, or a piece outside the SPREAD's hours.

To correct a SPREAD, UNLOSS each of its pieces, which `LIST storm` shows, and then send the right one. To spread a figure that was entered by LOSS, UNLOSS that first.

### Event mode

TRY refuses a window that starts before the storm's first loss as `early`.

`CONFIRM 1 ida` is refused as `missing` if event mode is on another storm. After an `ERR unknown` in event mode, CONFIRM has to name its storm, until the next EVENT.

Event mode keeps the figures that it began with. If the storm's losses or the cover have changed since EVENT, CONFIRM is refused as `stale`. Whenever a change means that CONFIRM would be refused, TRY, SCAN and CHOICES add the line `stale: these figures are out of date` before their OK.

### Plans

STORMS lists the storms by their first loss. A storm that has no loss above zero goes by its earliest loss. PLAN pays the open storms in that order, each from what the earlier ones left, and saves nothing. *Storm by storm* is what EVENT and `CONFIRM 1` on each of them would recover. A plan never recovers less than that, and has exactly those windows if it recovers no more.

BOOK is refused as `stale` if the length of window, the cover, the open storms or their losses have changed since PLAN.

## Limits

**EVENT's search can be cut short.** It has a quota of work, which lasts for about a second or two. That can run out on a storm that goes on for weeks, when layers are close to their yearly limits. Then the reply says "the best found", and gives a total that no lawful choice can exceed.

**So can PLAN's.** PLAN takes as long as an EVENT on each storm, and then its own search has a quota of two or three seconds. Twenty storms with 200 hourly losses each on four layers usually take under a tenth of a second. A few such seasons are still cut short, when several layers are close to their yearly limits at once: 5 of 1,500 were, in a trial in which they were made to be hard, and 16 of 100 with each storm's losses scattered over the year. Each of those plans was within 0.2% of the limit that it gave. A lull between a storm's losses uses none of the quota, however long it is.

**There can be 1,000 seasons,** each with up to 16 layers and 50,000 losses. No single amount can be over a trillion.

**Memory can run out before that,** since the seasons are held in it, at 4 MB or more for 50,000 losses. The setting `STET_MEMORY`, as in `STET_MEMORY=8G`, is how much the server may use. Near that limit, a change that would add a season, a loss or a settlement is refused as `full`, while there's still room to DROP a season. A PLAN that there's no memory for is also refused as `full`, and ends any earlier plan as usual. To make room, DROP a season, or have a colleague end a plan with USE or QUIT.

## What's proved

The proofs cover any layers, losses and windows, and compare the code with the contract in src/contract.stet. `stet prove --thorough` checks them. All of them leave out three things:
- They don't cover reading what you type, passing it on to the proved code or printing the answer.
- They take the store's word for what it saves and reads back.
- A command could still panic or run out of memory, which closes its connection with no ERR.

**The figures for a choice of windows**
- A storm's windows never overlap, and no hour is in two of them.
- Each event has exactly the losses in its window, and each loss is counted once, in one event or outside them all.
- The recovered and retained amounts add up exactly to the storm's losses, and no event recovers more than it lost.
- No layer pays more for an event than its event limit, or more for a storm than it had left. Within those limits it pays each event all that it owes, earliest first, and what it has left goes down by exactly what it paid.

**Entering losses**
- A loss that's accepted is saved under its reference. A batch that's accepted has all its losses saved, and changes nothing else.
- A SPREAD has one loss for each of its hours, under its reference, a dot and that hour. Each is less than a cent from an exact share, and they add up exactly to the figure. If it's accepted, one change has saved them all in the season in use.
- Sending exactly the same loss, batch or SPREAD again enters nothing more, as long as none of its losses has been removed.
- Just after a SPREAD is accepted, its own losses are the only pieces of its reference, and no loss has that reference itself. LOSS and a batch never enter a new loss if the season had a piece of it beforehand.

**Event mode**
- It works on all of the storm's saved losses and no others, with the season's length of window and the cover that's left.
- No choice that it lets you try has a window that starts before the storm's first loss.
- If the server finds a choice to be the best, no lawful choice recovers more. If the search is cut short, no lawful choice recovers more than the total that it gives.
- Any lawful choice can be tried, if each of its windows holds some loss. A choice's number never comes to mean other windows, until event mode ends.
- SCAN works out the same loss and recovery for each start as trying that start does, lists no start before the first loss, and leaves out no lawful start that holds a loss.
- Its figures count as `stale` exactly when a change since EVENT would have their booking refused.

**Plans**
- A plan works on each of the season's open storms once, with all of its saved losses, the season's length of window and the cover that's left. Neither a plan nor STORMS puts a storm that has a loss above zero ahead of one whose first loss is earlier.
- Each storm's figures are what the contract gives for its windows, from the cover that the storm before it left, so they're the same as trying and confirming would give. The recovered and retained amounts add up exactly to the open storms' losses.
- If the server finds a plan to be the best, no lawful windows for the open storms recover more in all. If the search is cut short, none recover more than the total that it gives.
- A plan never recovers less than the windows that it's given to improve on, and has exactly those if it recovers no more.

**Confirming and booking**
- CONFIRM books the choice that it names, with the figures that were worked out for it. A booking changes nothing else but the cover. It's only accepted if the storm is still open, and the length of window, the cover and the hours and amounts of the storm's losses are as they were at EVENT. It may also be refused if a loss has been entered again under another reference.
- A CONFIRM that names a storm never books another. A refused CONFIRM keeps event mode and its choices.
- BOOK books the connection's plan, and only if it names that plan's season. One change settles all of the plan's storms with the figures that were worked out for them, or none, and changes nothing else but the cover. It's only accepted if the length of window, the cover, the open storms and their losses are as they were at PLAN. A refused BOOK keeps the plan.

**Saving**
- No command asks the store for a change, except NEW, DROP, LAYER, UNLAYER, LOSS, SPREAD, UNLOSS, CONFIRM, BOOK and the END of a batch. Those only succeed once the store has said that the change is saved.
- A command only comes from a line that the server library has read whole, and no line of a batch but END asks the store for a change.

**Every change, including any command that's added later**
- A new settlement has no window that starts before its storm's first loss. It's what the contract gives, to the cent, for windows of the season's length, the storm's saved losses and the cover that was left. Each layer then has that much less. Storms that are booked together are each paid from what the one before left.
- A season never comes to have two storms that differ only in case, unless it was saved with both.
- A confirmed storm's settlement and losses never change, and nor do the terms of its season's layers or the length of window, short of dropping the season. So a storm is booked only once.

## What's checked at run time

The windows that a search finds are checked to be lawful on every EVENT and every PLAN, so unlawful ones are never shown.

Each change is checked against these rules before it's saved:
- A confirmed storm's settlement, losses and terms never change. That's proved too.
- What each layer has paid moves by exactly its own payouts in the season's confirmed storms, and likewise for all the layers together. So cover can't be used up or given back in any other way.
- A new settlement's recovered and retained amounts add up to its storm's saved losses.

## What's only tested

`stet test --thorough --scripts` runs the tests, which include the two examples above.

**The searches**
- Neither search is proved to find the best windows within its quota, to come close when it doesn't, or to find windows that pass the check for lawfulness.
- EVENT's search is compared with trying every lawful choice on thousands of storms, which go up to 16 layers or 40 losses, and include some at each end of the season and some that last all of it. It also has to finish on year-long storms that have room for five or six windows. Tests check which windows it offers when several tie.
- PLAN's search is compared with trying every lawful choice on thousands of small seasons, and has to do as well with months between a storm's losses as with hours. It also has to finish on 120 seasons of twenty storms, and on the largest ones, and to end in time without holding up a colleague when it's cut short.
- Tests check that the windows that PLAN sets out to improve on are the ones that EVENT would offer, storm by storm. Where it does improve on them, they check that each window pays something and starts at a loss unless the next is in the way, and that no storm is passed over.

**The commands**
- Reading commands and batches, keeping track of the season in use, passing each command's arguments on and printing are only tested. That includes putting each figure in its place, and the words "the best".
- So are what NEW, DROP, LAYER, UNLAYER and UNLOSS do beyond the proved rules, the totals in STORMS, and the order of storms that tie or have no loss above zero.
- Tests check that a valid loss is accepted, that a SPREAD or a loss is refused no more often than the rules say, and which hours get a SPREAD's odd cents. A SPREAD's replies are compared with those to batches of the same losses.
- Tests check that a typo is noticed, after which CONFIRM has to name its storm. They also check when a plan ends, and that BOOK works again once a change is undone.
- A script that's cut short has to get one ERR, and have just its whole commands carried out. One script is cut at every byte.

**Colleagues, failures and old data**
- Analysts act at the same time in some tests, such as two who confirm, book or spread, or one who enters a loss as another confirms.
- Whatever was answered OK has to survive a crash, a power failure or a failing disk, and none of those may leave part of a batch, a SPREAD or a BOOK.
- A storm that was confirmed with an early window, before those were forbidden, has to open exactly as it was booked. A season that was saved with both spellings of a storm has to go on working.
- A server that's short of memory has to say so, even to six analysts who submit at once, and still drop any season. A PLAN that runs out of memory has to be refused, and keep its connection. The tests include a full server on which fifteen analysts ask for the largest plans and stay connected. One on which twelve ask at once is in slow/, and is run by hand.
