# Storm Loss Window Console

A TCP console that groups timed storm losses into contract events and passes them through layers of reinsurance. It finds the windows that recover the most for a storm, lets you try others, and books the one that you confirm against the year's cover.

## Running it

    stet build
    tmp/main --port 7000 --data data

Connect to 127.0.0.1:7000 with any client that sends lines, such as `nc`, and type HELP. Seasons are saved in the data folder. There's no sign-in, so the server only listens on this machine, and everyone who connects shares the seasons.

## A session

You type what follows each `>`. Ida uses up the low layer, so Zoe recovers only from the top one.

```
> NEW gulf 72
OK using season gulf, with 72-hour events
> LAYER low 10m 30m 40m
OK layer low pays up to 20,000,000.00 an event
> LAYER top 30m 60m 30m
OK layer top pays up to 30,000,000.00 an event
> SUBMIT
> a ida 100 15m
> b ida 150 20m
> c ida 200 25m
> d ida 260 8m
> e zoe 900 50m
> END
OK entered 5 losses, and already had 0
> EVENT ida
  hours                loss            low            top      recovered       retained
  100-171     35,000,000.00  20,000,000.00   5,000,000.00  25,000,000.00  10,000,000.00
  200-271     33,000,000.00  20,000,000.00   3,000,000.00  23,000,000.00  10,000,000.00
  outside              0.00           0.00           0.00           0.00           0.00
  total       68,000,000.00  40,000,000.00   8,000,000.00  48,000,000.00  20,000,000.00
  cover left                          0.00  22,000,000.00
OK choice 1 recovers 48,000,000.00 and retains 20,000,000.00 (the best)
> SCAN
  start             loss      recovered
  29-78    15,000,000.00   5,000,000.00  #####
  79-100   35,000,000.00  25,000,000.00  ######################
  101-128  20,000,000.00  10,000,000.00  #########
  129-150  45,000,000.00  35,000,000.00  ##############################
  151-188  25,000,000.00  15,000,000.00  #############
  189-200  33,000,000.00  23,000,000.00  ####################
  201-260   8,000,000.00           0.00
OK one window alone recovers up to 35,000,000.00
> TRY 150
  hours                loss            low            top      recovered       retained
  150-221     45,000,000.00  20,000,000.00  15,000,000.00  35,000,000.00  10,000,000.00
  outside     23,000,000.00           0.00           0.00           0.00  23,000,000.00
  total       68,000,000.00  20,000,000.00  15,000,000.00  35,000,000.00  33,000,000.00
  cover left                 20,000,000.00  15,000,000.00
OK choice 2 recovers 35,000,000.00 and retains 33,000,000.00 (-13,000,000.00 recovered against choice 1)
> CONFIRM 1
OK confirmed ida: choice 1 recovers 48,000,000.00 and retains 20,000,000.00
> EVENT zoe
  hours                loss   low            top      recovered       retained
  900-971     50,000,000.00  0.00  20,000,000.00  20,000,000.00  30,000,000.00
  outside              0.00  0.00           0.00           0.00           0.00
  total       50,000,000.00  0.00  20,000,000.00  20,000,000.00  30,000,000.00
  cover left                 0.00   2,000,000.00
OK choice 1 recovers 20,000,000.00 and retains 30,000,000.00 (the best)
```

## Commands

```
NEW season hours                           start a season whose events last this many hours
USE season                                 go back to a season
SEASONS                                    list the seasons
DROP season                                delete a season, with all that's in it
LAYER name threshold ceiling yearly-limit  add a layer of cover
UNLAYER name                               remove a layer
COVER                                      show the layers, and what each has left
LOSS reference storm hour amount           enter a loss
SUBMIT                                     enter many losses, one to a line, until END
UNLOSS reference                           remove a loss
STORMS                                     list the storms, with the season's totals
LIST storm                                 list a storm's losses
EVENT storm                                enter event mode, and find the storm's best windows
TRY start...                               in event mode, try windows that start at these hours
SCAN                                       in event mode, chart one window's recovery at each start
CHOICES                                    in event mode, compare the choices so far
CONFIRM choice                             in event mode, book a choice for good
LEAVE                                      leave event mode
REPORT storm                               show how a confirmed storm was settled
HELP                                       show this list
QUIT                                       close the connection
```

- A reply ends with a line that starts with `OK`, or with `ERR` and a reason. Any lines before that are indented.
- An hour is counted from the start of the season, from 0 to 8783. A 72-hour window that starts at 100 holds hours 100 to 171.
- An amount is exact to the cent, and is written like `1250.50`, `1,250.50`, `250k`, `2.5m` or `1b`.
- A layer pays the part of an event's loss between its threshold and its ceiling, until its yearly limit is used up.
- Each line after SUBMIT is `reference storm hour amount`. There's one reply, at END, and the batch is entered whole or not at all.
- The search has a quota of a few seconds' work. If it runs out, as it can on a storm of very many windows, the reply says "the best found", and gives a total that no choice can exceed.

## What's proved

These hold for the calculation behind every choice that's shown or confirmed, whatever the layers, losses and windows:
- A storm's windows never overlap, and no hour is in two of them.
- Each event has exactly the losses in its window, and each loss is counted once, in one event or outside them all.
- The recovered and retained amounts add up exactly to the storm's losses, and no event recovers more than it lost.
- No layer pays more for an event than its event limit, or more for a storm than it had left. Within those limits it pays all that it owes, and what it has left goes down by exactly what it paid.

## What's checked at run time

Nothing is saved that would change a confirmed storm's losses or settlement, short of dropping its season, or that would make the layers' total payments differ from the confirmed storms' total recoveries.

## What's only tested

- That the best windows are the best. The search is compared with trying every choice, on thousands of small storms.
- Reading commands, giving the calculation the right storm's losses and the current cover, and printing its figures.
- That a loss that's sent twice counts once, and that out-of-date figures can't be confirmed, even when analysts act at the same time.
- That whatever was answered OK survives a crash, a power failure or a failing disk.
