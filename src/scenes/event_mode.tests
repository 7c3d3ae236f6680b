// Finding, trying and charting one storm's windows.
import server/scenarios
import ../main { one_layer, row_labels, send, storm_that_strikes_twice, two_layers, with_season }

with scenarios

test "event mode begins with the best windows" {
  with_season(storm_that_strikes_twice, () => {
    expect send("ann", "EVENT ida") == """
        hours         loss     low     top  recovered  retained
        100-171     350.00  200.00   50.00     250.00    100.00
        200-271     330.00  200.00   30.00     230.00    100.00
        outside       0.00    0.00    0.00       0.00      0.00
        total       680.00  400.00   80.00     480.00    200.00
        cover left            0.00  220.00
      OK choice 1 recovers 480.00 and retains 200.00 (the best)
      """
    expect send("ann", "LOSS f tiny 0 100\nEVENT tiny")
      .ends_with("OK choice 1 recovers 0.00 and retains 100.00 (the best)")
  })
}

test "an analyst tries windows and compares them, which changes nothing" {
  with_season(storm_that_strikes_twice, () => {
    cover = send("ann", "COVER")
    expect send("ann", "EVENT ida").contains("OK choice 1 recovers 480.00")
    expect send("ann", "TRY 150") == """
        hours         loss     low     top  recovered  retained
        150-221     450.00  200.00  150.00     350.00    100.00
        outside     230.00    0.00    0.00       0.00    230.00
        total       680.00  200.00  150.00     350.00    330.00
        cover left          200.00  150.00
      OK choice 2 recovers 350.00 and retains 330.00 (-130.00 recovered against choice 1)
      """
    expect send("ann", "TRY").contains("OK choice 3 recovers 0.00 and retains 680.00")
    expect send("ann", "CHOICES") == """
        choice  starts   recovered  retained  against 1
        1       100 200     480.00    200.00       0.00
        2       150         350.00    330.00    -130.00
        3       none          0.00    680.00    -480.00
      OK 3 choices for ida
      """
    expect send("ann", "LEAVE") == "OK left ida as it was"
    expect send("ann", "COVER") == cover
  })
}

test "CHOICES lists up to eight of a choice's starts" {
  with_season(two_layers, () => {
    eight = "0 72 144 216 288 360 432 504"
    expect not send("ann", "SPREAD a ida 0 719 720\nEVENT ida\nTRY {eight}\nTRY {eight} 576 648")
      .contains("ERR")
    expect send("ann", "CHOICES") == """
        choice  starts                                   recovered  retained  against 1
        1       none                                          0.00    720.00       0.00
        2       0 72 144 216 288 360 432 504                  0.00    720.00       0.00
        3       0 72 144 216 288 360 432 504 and 2 more       0.00    720.00       0.00
      OK 3 choices for ida
      """
  })
}

test "a scan charts one window's recovery at each start" {
  with_season(storm_that_strikes_twice, () => {
    expect send("ann", "EVENT ida").ends_with("(the best)")
    expect send("ann", "SCAN") == """
        start      loss  recovered
        100      350.00     250.00  ######################
        101-128  200.00     100.00  #########
        129-150  450.00     350.00  ##############################
        151-188  250.00     150.00  #############
        189-200  330.00     230.00  ####################
        201-260   80.00       0.00
      OK one window alone recovers up to 350.00
      """
    expect send("ann", "LOSS f tiny 0 0\nEVENT tiny\nSCAN").ends_with("recovers up to 0.00")
  })
}

test "a scan allows for the cover that has been used" {
  with_season(storm_that_strikes_twice, () => {
    expect send("ann", "EVENT ida\nCONFIRM 1\nEVENT zoe\nSCAN").ends_with("recovers up to 200.00")
  })
}

test "each row of a scan is what TRY gives at both of its ends" {
  with_season(storm_that_strikes_twice, () => {
    expect not send("ann", "EVENT ida\nTRY 150\nCONFIRM 2").contains("ERR")
    expect not send("ann", "LOSS f zoe 0 120\nLOSS g zoe 71 260\nLOSS h zoe 8783 700")
      .contains("ERR")
    expect send("ann", "EVENT zoe").ends_with("(the best)")
    chart = send("ann", "SCAN")
    rows = chart.lines()
    expect rows.size == 8
    for row in rows[1..7] {
      [starts, loss, recovered, ..] = row.words().list() else panic("a row has three figures")
      for start in starts.split('-') {
        reply = send("ann", "TRY {start}")
        if loss == "0.00" {
          expect reply.starts_with("ERR missing") and recovered == "0.00"
        } else {
          expect reply.lines()[1].words().get(1) == loss
          expect reply.contains(" recovers {recovered} and ")
        }
      }
    }
  })
}

test "windows that overlap or hold no loss are refused" {
  with_season(storm_that_strikes_twice, () => {
    expect send("ann", "TRY 100") == "ERR missing: choose a storm first, with EVENT"
    expect send("ann", "EVENT ida\nTRY 171 100")
      .ends_with("ERR overlap: 72-hour windows at 100 and 171 overlap")
    expect send("ann", "TRY 100 900") == "ERR missing: the window at 900 holds no loss from ida"
    expect send("ann", "TRY -1") == "ERR usage: an hour is a whole number from 0 to 8783"
  })
}

test "LEAVE is refused outside event mode" {
  with_season(two_layers, () => {
    expect send("ann", "LEAVE") == "ERR missing: choose a storm first, with EVENT"
  })
}

test "switching season or storm ends event mode, even if the switch fails" {
  with_season(storm_that_strikes_twice, () => {
    switch = each("EVENT nobody", "EVENT", "USE gulf", "NEW coast 24")
    expect send("ann", "EVENT ida\n{switch}\nCHOICES").ends_with("with EVENT")
  })
}

// ## The storm's first loss

test "losses an hour apart can't be split by a window that starts before them" {
  with_season(one_layer, () => {
    expect not send("ann", "LOSS a ida 100 30m\nLOSS b ida 101 30m").contains("ERR")
    best = send("ann", "EVENT ida")
    expect best.ends_with("recovers 20,000,000.00 and retains 40,000,000.00 (the best)")
    expect row_labels(best)[1..] == ["outside", "total", "cover"]
    expect send("ann", "SCAN") == """
        start           loss      recovered
        100    60,000,000.00  20,000,000.00  ##############################
        101    30,000,000.00  20,000,000.00  ##############################
      OK one window alone recovers up to 20,000,000.00
      """

    for line in ["TRY 99", "TRY 29 101", "TRY 101 29"] {
      expect send("ann", line)
        == "ERR early: no window can start before ida's first loss, at hour 100"
    }

    expect send("ann", "TRY 0") == "ERR missing: the window at 0 holds no loss from ida"
    expect send("ann", "TRY 99 900") == "ERR missing: the window at 900 holds no loss from ida"
    expect send("ann", "TRY 99 100") == "ERR overlap: 72-hour windows at 99 and 100 overlap"
    expect send("ann", "TRY 101").contains("OK choice 2 recovers 20,000,000.00 ")
  })
}

test "a loss of nothing doesn't begin a storm" {
  with_season(one_layer, () => {
    rows = "a ida 20 0\nb ida 100 30m\nc ida 150 30m\nd ida 200 30m\ne ida 260 30m"
    expect send("ann", "SUBMIT\n{rows}\nEND\nEVENT ida")
      .ends_with("recovers 60,000,000.00 and retains 60,000,000.00 (the best)")
    expect send("ann", "TRY 100 188 260").contains("OK choice 2 recovers 60,000,000.00 ")
    expect send("ann", "TRY 44 116 188 260")
      == "ERR early: no window can start before ida's first loss, at hour 100"
    expect row_labels(send("ann", "SCAN"))
      == ["100", "101-128", "129-150", "151-188", "189-200", "201-260"]
  })
}

test "a storm with no loss above zero has no start, and can still be confirmed" {
  with_season(one_layer, () => {
    expect send("ann", "LOSS a ida 100 0\nEVENT ida")
      .ends_with("OK choice 1 recovers 0.00 and retains 0.00 (the best)")
    expect send("ann", "SCAN") == """
        start  loss  recovered
      OK one window alone recovers up to 0.00
      """
    expect send("ann", "TRY 100") == "ERR missing: the window at 100 holds no loss from ida"
    expect send("ann", "CONFIRM 1") == "OK confirmed ida: choice 1 recovers 0.00 and retains 0.00"
  })
}
