// These tests run the real main on a simulated network, disk and clock.
import random
import runtime
import tasks
import server/scenarios {
  close, kill, power_loss, set_disk_fault, start, wait, write_bytes, write_file,
}

with scenarios

fn with_server(scenario: fn()) { scenarios.run(main, settings: ["--port", "8090"], scenario) }

// ## Seasons to begin with
// Each of these scripts starts the season gulf, with 72-hour events.

// Ann has sent the script, and so has that season in use.
fn with_season(script: Str, scenario: fn()) {
  with_server(() => {
    expect not send("ann", script).contains("ERR")
    scenario()
  })
}

// These two have no losses.
const one_layer = "NEW gulf 72\nLAYER low 10m 30m 100m"
const two_layers = "NEW gulf 72\nLAYER low 10m 30m 40m\nLAYER top 30m 60m 30m"

// The layer has enough for both storms.
const one_loss_per_storm = "{one_layer}\nLOSS a ida 100 30m\nLOSS b zoe 900 25m"

// One window can take in either of ida's strikes, or the two losses in the middle.
const storm_that_strikes_twice = """
  NEW gulf 72
  LAYER low 100 300 400
  LAYER top 300 600 300
  SUBMIT
  a ida 100 150
  b ida 150 200
  c ida 200 250
  d ida 260 80
  e zoe 900 500
  END
  """

// Storm by storm, ida's two windows use up the low layer, so zoe gets nothing.
const storms_that_compete = """
  {two_layers}
  LOSS a ida 100 15m
  LOSS b ida 150 15m
  LOSS c ida 200 30m
  LOSS d zoe 900 30m
  """

// ## Sending

// Sends lines on the named connection, which stays open, and returns all that comes back.
fn send(client: Str, lines: Str) -> Text {
  write_bytes(client, "{lines}\n", 10s).bytes().utf8_lossy().trim_end()
}

// Each request is a client and its lines. The test is run again for other orders of them.
fn send_at_once(requests: [(Text, Text)]) -> List<Text> {
  simulate(only: [], () => tasks.map(requests, ((client, lines)) => send(client, lines)))
}

fn make_plan(client: Str) {
  expect send(client, "PLAN").contains("\nOK the plan recovers ")
}

// ## Reading replies

const stale_line = "  stale: these figures are out of date"

const no_plan = "ERR missing: make a plan first, with PLAN"

// The words of each of a reply's rows, without its heading.
fn cells(reply: Str) -> List<List<Text>> {
  lines = reply.lines()
  lines[1..lines.size - 1].map(line => line.words().map(word => Text(word)))
}

fn row_labels(reply: Str) -> List<Text> { cells(reply).map(row => row[0]) }

// ## Connections and seasons

test "analysts share the seasons, which survive a power failure" {
  with_server(() => {
    expect send("ann", "NEW gulf 72") == "OK using season gulf, with 72-hour events"
    expect send("bo", "new gulf 96") == "ERR exists: there's already a season gulf"
    expect send("bo", "USE coast") == "ERR missing: there's no season coast"

    power_loss()
    start([])
    expect send("cy", "use gulf") == "OK using season gulf, with 72-hour events"
    expect send("cy", "SEASONS") == """
        season  event hours
        gulf             72
      OK 1 season
      """
  })
}

test "of analysts who start the same season at once, one succeeds" {
  with_server(() => {
    replies = send_at_once(["ann", "bo", "cy"].map(who => (who, "NEW gulf 72")))
    expect replies.count(reply => reply.starts_with("OK")) == 1
  })
}

test "a typo is forgiven, unless it's the first thing sent" {
  with_server(() => {
    stranger = write_bytes("stranger", "\nEHLO there\nNEW gulf 72\n", 1s)
    expect stranger.bytes() == "ERR unknown: HELP lists the commands\n"
    expect stranger.is_closed()

    expect send("ann", "SEASONS").ends_with("OK 0 seasons")
    expect send("ann", "NWE gulf 72") == "ERR unknown: HELP lists the commands"
    expect send("ann", "NEW gulf") == "ERR usage: NEW season hours"
    expect send("ann", "NEW gulf 0") == "ERR usage: an event lasts from 1 to 8784 whole hours"
    expect send("ann", "NEW a/b 72").starts_with("ERR usage: a name is")
    expect send("ann", "HELP").contains("  USE season  ")

    farewell = write_bytes("ann", "QUIT\r\nNEW gulf 72\r\n", 1s)
    expect farewell.bytes() == "OK goodbye\n"
    expect farewell.is_closed()
  })
}

test "a client is told why its connection is closed" {
  with_server(() => {
    expect send("long", "x".repeat(70_000)) == "ERR closing: the line is too long"

    expect send("quiet", "NEW gulf 72").starts_with("OK")
    wait(61m, jumps: 10)
    expect write_bytes("quiet", "", 1s).bytes()
      == "ERR closing: the connection was idle for too long\n"
  })
}

test "a change that can't be saved isn't seen" {
  with_server(() => {
    expect send("ann", "NEW gulf 72").starts_with("OK")
    set_disk_fault(:full)
    expect send("ann", "NEW coast 72") == "ERR down: the change wasn't saved"
    expect send("bo", "SEASONS").ends_with("OK 1 season")
  })
}

// ## Layers

test "layers are stacked by threshold, and can't overlap" {
  with_server(() => {
    expect send("ann", "COVER") == "ERR missing: choose a season first, with NEW or USE"
    expect send("ann", "NEW gulf 72").starts_with("OK")
    expect send("ann", "LAYER top 300 600 300") == "OK layer top pays up to 300.00 an event"
    expect send("ann", "LAYER low 100 300.01 400")
      == "ERR overlap: layer top already covers part of that range"
    expect send("ann", "LAYER top 600 700 1") == "ERR exists: there's already a layer top"
    expect send("ann", "LAYER flat 9 9 1")
      == "ERR usage: a layer's ceiling must be above its threshold"
    expect send("ann", "LAYER low 100 300 1.5k").starts_with("OK")
    expect send("ann", "LAYER spare 0 50 50\nUNLAYER spare").ends_with("OK removed layer spare")
    expect send("ann", "UNLAYER spare") == "ERR missing: there's no layer spare"
    expect send("ann", "COVER") == """
        layer  threshold  ceiling  event limit  yearly limit      left
        low       100.00   300.00       200.00      1,500.00  1,500.00
        top       300.00   600.00       300.00        300.00    300.00
      OK 1,800.00 of cover is left
      """
  })
}

test "after a failed switch of season, later lines don't change the old one" {
  with_server(() => {
    expect send("ann", "NEW gulf 72").starts_with("OK")
    switch = each("USE coast", "USE", "NEW coast never", "NEW gulf 96")
    expect send("ann", "{switch}\nLAYER low 1 2 3").ends_with("with NEW or USE")
  })
}

// ## Losses

test "losses are grouped by storm, and each season has its own" {
  with_server(() => {
    expect send("bo", "NEW gulf-2 72\nLOSS a ida 5 1m").ends_with("OK entered loss a")
    expect send("ann", "NEW gulf 72\nLOSS a ida 90 10.25").ends_with("OK entered loss a")
    expect not send("ann", "LOSS b ida 40 5\nLOSS c zoe 0 7\nLOSS d zoe 8783 1").contains("ERR")
    expect send("ann", "LOSS e zoe 8784 1") == "ERR usage: an hour is a whole number from 0 to 8783"
    expect send("ann", "STORMS") == """
        storm   hours  losses   loss  recovered  retained
        zoe    0-8783       2   8.00       open      open
        ida     40-90       2  15.25       open      open
      OK 0.00 recovered, 0.00 retained and 23.25 open, of 23.25 entered
      """
    expect send("ann", "LIST ida") == """
        reference  hour  amount
        b            40    5.00
        a            90   10.25
      OK 2 losses of 15.25 in all
      """

    expect send("ann", "UNLOSS c\nUNLOSS d") == "OK removed loss c\nOK removed loss d"
    expect send("ann", "UNLOSS d") == "ERR missing: there's no loss d"
    expect send("ann", "LIST zoe") == "ERR missing: there's no loss from a storm zoe"
  })
}

test "a loss can have tabs between its words, and a capital letter after its amount" {
  with_season(two_layers, () => {
    expect send("ann", "LOSS\ta\tida\t100\t25000K") == "OK entered loss a"
    expect send("ann", "LOSS b ida 101 0.005B") == "OK entered loss b"
    expect send("ann", "LIST ida").ends_with("OK 2 losses of 30,000,000.00 in all")
  })
}

test "a loss that's sent twice counts once, and can't be given to two storms" {
  with_server(() => {
    expect send("ann", "NEW gulf 72").starts_with("OK")
    expect send("bo", "USE gulf").starts_with("OK")
    replies = send_at_once(["ann", "bo"].map(who => (who, "LOSS a ida 5 10")))
    expect replies.sorted() == ["OK already had loss a", "OK entered loss a"]

    for other in ["zoe 5 10", "ida 6 10", "ida 5 11"] {
      expect send("ann", "LOSS a {other}") == "ERR exists: there's already a different loss a"
    }

    expect send("ann", "STORMS").ends_with(" of 10.00 entered")
  })
}

test "a batch gets one reply, and can be sent again" {
  with_server(() => {
    expect send("ann", "NEW gulf 72\nLOSS a ida 1 10").ends_with("loss a")
    expect send("ann", "SUBMIT\na ida 1 10\n\nquit ida 2 20") == ""
    expect send("ann", "end") == "OK entered 1 loss, and already had 1"
    expect send("ann", "STORMS").ends_with(" of 30.00 entered")
    expect send("ann", "END") == "ERR unknown: HELP lists the commands"
  })
}

test "a batch with no rows enters nothing, and is accepted even if its season has been dropped" {
  with_season(two_layers, () => {
    expect send("ann", "SUBMIT\nEND") == "OK entered 0 losses, and already had 0"
    expect send("bo", "DROP gulf").starts_with("OK")
    expect send("ann", "SUBMIT\nEND") == "OK entered 0 losses, and already had 0"
  })
}

test "with no season in use, a batch is refused for that at its END, even if a row is at fault" {
  with_season(two_layers, () => {
    expect send("bo", "SUBMIT\n{each("a ida 1 1", "a ida 1")}") == ""
    expect send("bo", "END") == "ERR missing: choose a season first, with NEW or USE"
  })
}

test "a batch with a fault enters nothing" {
  with_server(() => {
    expect send("ann", "NEW gulf 72").starts_with("OK")
    expect send("ann", "SUBMIT\na ida 1 10\nb ida 2\nDROP gulf\nc ida 3 30\nEND")
      == "ERR usage: row 2: reference storm hour amount"
    expect send("ann", "SUBMIT\na ida 1 10\na zoe 1 10\nEND")
      == "ERR exists: row 2: there's already a different loss a"

    expect send("bo", "USE gulf\nSUBMIT\na ida 1 10").starts_with("OK using")
    close("bo")
    expect send("ann", "STORMS").ends_with(" of 0.00 entered")
  })
}

test "QUIT in a batch enters none of it, says so and closes the connection" {
  with_season(one_layer, () => {
    rows = each("", "a ida 1 10\n", "a ida 1\n")
    farewell = write_bytes("ann", "SUBMIT\n{rows}{each("QUIT", " quit \r")}\nEND\nDROP gulf\n", 1s)
    expect farewell.bytes()
      == "ERR closing: the batch had no complete END line, so none of it was entered\n"
    expect farewell.is_closed()
    expect send("bo", "USE gulf\nSTORMS").ends_with(" of 0.00 entered")
  })
}

test "a client that falls silent in a line or a batch is told what wasn't carried out" {
  with_season(one_layer, () => {
    (sent, dropped) = each(
      ("LOSS a ida 1 1", "the last line had no line ending, so it wasn't carried out"),
      ("SUBMIT\na ida 1 1\n", "the batch had no complete END line, so none of it was entered"),
    )
    expect write_bytes("ann", sent, 1s).bytes() == ""
    wait(61m, jumps: 10)
    farewell = write_bytes("ann", "", 1s)
    expect farewell.bytes() == "ERR closing: the connection was idle for too long, and {dropped}\n"
    expect farewell.is_closed()
    expect send("bo", "USE gulf\nSTORMS").ends_with(" of 0.00 entered")
  })
}

test "a batch's refusal names a row just when that row is at fault" {
  with_season(one_layer, () => {
    expect send("ann", "LOSS p zoe 900 30m\nEVENT zoe\nCONFIRM 1").contains("OK confirmed")
    expect send("ann", "SUBMIT\nx max 1 1\ny zoe 1 1\nEND")
      == "ERR final: row 2: storm zoe has been confirmed"

    // A row that the season already has is counted, and a blank line isn't.
    expect send("ann", "SUBMIT\np zoe 900 30m\n\nx max 1 1\np max 1 1\nEND")
      == "ERR exists: row 3: there's already a different loss p"

    expect send("bo", "DROP gulf").starts_with("OK")
    expect send("ann", "SUBMIT\nx max 1 1\nEND") == "ERR missing: there's no season gulf"
  })
}

test "whatever fails, a batch is saved whole or not at all, and a retry counts it once" {
  with_server(() => {
    expect send("ann", "NEW gulf 72").starts_with("OK")
    submit = "SUBMIT\na ida 1 10\nb ida 2 20\nEND"
    reply = simulate(() => send("ann", submit))

    retry = send("bo", "USE gulf\n{submit}")
    was_saved = retry.ends_with("OK entered 0 losses, and already had 2")
    was_dropped = retry.ends_with("OK entered 2 losses, and already had 0")
    expect was_saved or (was_dropped and not reply.starts_with("OK"))
    expect send("bo", "STORMS").ends_with(" of 30.00 entered")
  })
}

// ## A storm's spelling

test "a slip of case can't split a storm, and a spelling is free once its last loss is gone" {
  with_season(one_layer, () => {
    expect send("ann", "LOSS p zoe 900 30m\nLOSS q Zoe 900 30m")
      == "OK entered loss p\nERR exists: there's already a storm zoe, which differs from Zoe only in case"
    expect send("ann", "LOSS P max 5 1m") == "OK entered loss P"
    expect send("ann", "LIST Zoe") == "ERR missing: there's no loss from a storm Zoe"
    expect send("ann", "EVENT Zoe") == "ERR missing: there's no loss from a storm Zoe"
    expect send("bo", "NEW Gulf 72\nLOSS q Zoe 900 30m").ends_with("OK entered loss q")
    expect send("ann", "UNLOSS p\nLOSS q Zoe 900 30m") == "OK removed loss p\nOK entered loss q"

    expect send("ann", "EVENT Zoe\nCONFIRM 1").contains("OK confirmed")
    power_loss()
    start([])
    expect send("cy", "USE gulf\nLOSS p zoe 900 30m")
      .contains("ERR exists: there's already a storm Zoe,")
  })
}

test "two rows of a batch can't spell a storm differently" {
  with_season(one_layer, () => {
    expect send("ann", "SUBMIT\na ida 100 1m\nb max 200 1m\nc IDA 101 1m\nEND")
      == "ERR exists: row 3: there's already a storm ida, which differs from IDA only in case"
    expect send("ann", "STORMS").ends_with(" of 0.00 entered")
  })
}

test "of analysts who spell a new storm differently at once, one succeeds" {
  with_season(one_layer, () => {
    spellings = ["zoe", "Zoe", "ZOE"]
    for storm in spellings { expect send(storm, "USE gulf").starts_with("OK") }

    replies = send_at_once(spellings.map(storm => (storm, "LOSS {storm}-1 {storm} 900 30m")))
    expect replies.count(reply => reply.starts_with("OK")) == 1
    expect replies.count(reply => reply.starts_with("ERR exists")) == 2
  })
}

// ## Event mode

test "event mode begins with the best windows" {
  with_season(storm_that_strikes_twice, () => {
    expect send("ann", "EVENT ida") == """
        hours         loss     low     top  recovered  retained
        100-171     350.00  200.00   50.00     250.00    100.00
        200-271     330.00  200.00   30.00     230.00    100.00
        outside       0.00    0.00    0.00       0.00      0.00
        total       680.00  400.00   80.00     480.00    200.00
        cover left            0.00  220.00
      OK choice 1 recovers 480.00 and retains 200.00 (the best)
      """
    expect send("ann", "LOSS f tiny 0 100\nEVENT tiny")
      .ends_with("OK choice 1 recovers 0.00 and retains 100.00 (the best)")
  })
}

test "an analyst tries windows and compares them, which changes nothing" {
  with_season(storm_that_strikes_twice, () => {
    cover = send("ann", "COVER")
    expect send("ann", "EVENT ida").contains("OK choice 1 recovers 480.00")
    expect send("ann", "TRY 150") == """
        hours         loss     low     top  recovered  retained
        150-221     450.00  200.00  150.00     350.00    100.00
        outside     230.00    0.00    0.00       0.00    230.00
        total       680.00  200.00  150.00     350.00    330.00
        cover left          200.00  150.00
      OK choice 2 recovers 350.00 and retains 330.00 (-130.00 recovered against choice 1)
      """
    expect send("ann", "TRY").contains("OK choice 3 recovers 0.00 and retains 680.00")
    expect send("ann", "CHOICES") == """
        choice  starts   recovered  retained  against 1
        1       100 200     480.00    200.00       0.00
        2       150         350.00    330.00    -130.00
        3       none          0.00    680.00    -480.00
      OK 3 choices for ida
      """
    expect send("ann", "LEAVE") == "OK left ida as it was"
    expect send("ann", "COVER") == cover
  })
}

test "CHOICES lists up to eight of a choice's starts" {
  with_season(two_layers, () => {
    eight = "0 72 144 216 288 360 432 504"
    expect not send("ann", "SPREAD a ida 0 719 720\nEVENT ida\nTRY {eight}\nTRY {eight} 576 648")
      .contains("ERR")
    expect send("ann", "CHOICES") == """
        choice  starts                                   recovered  retained  against 1
        1       none                                          0.00    720.00       0.00
        2       0 72 144 216 288 360 432 504                  0.00    720.00       0.00
        3       0 72 144 216 288 360 432 504 and 2 more       0.00    720.00       0.00
      OK 3 choices for ida
      """
  })
}

test "a scan charts one window's recovery at each start" {
  with_season(storm_that_strikes_twice, () => {
    expect send("ann", "EVENT ida").ends_with("(the best)")
    expect send("ann", "SCAN") == """
        start      loss  recovered
        100      350.00     250.00  ######################
        101-128  200.00     100.00  #########
        129-150  450.00     350.00  ##############################
        151-188  250.00     150.00  #############
        189-200  330.00     230.00  ####################
        201-260   80.00       0.00
      OK one window alone recovers up to 350.00
      """
    expect send("ann", "LOSS f tiny 0 0\nEVENT tiny\nSCAN").ends_with("recovers up to 0.00")
  })
}

test "a scan allows for the cover that has been used" {
  with_season(storm_that_strikes_twice, () => {
    expect send("ann", "EVENT ida\nCONFIRM 1\nEVENT zoe\nSCAN").ends_with("recovers up to 200.00")
  })
}

test "each row of a scan is what TRY gives at both of its ends" {
  with_season(storm_that_strikes_twice, () => {
    expect not send("ann", "EVENT ida\nTRY 150\nCONFIRM 2").contains("ERR")
    expect not send("ann", "LOSS f zoe 0 120\nLOSS g zoe 71 260\nLOSS h zoe 8783 700")
      .contains("ERR")
    expect send("ann", "EVENT zoe").ends_with("(the best)")
    chart = send("ann", "SCAN")
    rows = chart.lines()
    expect rows.size == 8
    for row in rows[1..7] {
      [starts, loss, recovered, ..] = row.words().list() else panic("a row has three figures")
      for start in starts.split('-') {
        reply = send("ann", "TRY {start}")
        if loss == "0.00" {
          expect reply.starts_with("ERR missing") and recovered == "0.00"
        } else {
          expect reply.lines()[1].words().get(1) == loss
          expect reply.contains(" recovers {recovered} and ")
        }
      }
    }
  })
}

test "windows that overlap or hold no loss are refused" {
  with_season(storm_that_strikes_twice, () => {
    expect send("ann", "TRY 100") == "ERR missing: choose a storm first, with EVENT"
    expect send("ann", "EVENT ida\nTRY 171 100")
      .ends_with("ERR overlap: 72-hour windows at 100 and 171 overlap")
    expect send("ann", "TRY 100 900") == "ERR missing: the window at 900 holds no loss from ida"
    expect send("ann", "TRY -1") == "ERR usage: an hour is a whole number from 0 to 8783"
  })
}

test "LEAVE is refused outside event mode" {
  with_season(two_layers, () => {
    expect send("ann", "LEAVE") == "ERR missing: choose a storm first, with EVENT"
  })
}

test "switching season or storm ends event mode, even if the switch fails" {
  with_season(storm_that_strikes_twice, () => {
    switch = each("EVENT nobody", "EVENT", "USE gulf", "NEW coast 24")
    expect send("ann", "EVENT ida\n{switch}\nCHOICES").ends_with("with EVENT")
  })
}

// ## The storm's first loss

test "losses an hour apart can't be split by a window that starts before them" {
  with_season(one_layer, () => {
    expect not send("ann", "LOSS a ida 100 30m\nLOSS b ida 101 30m").contains("ERR")
    best = send("ann", "EVENT ida")
    expect best.ends_with("recovers 20,000,000.00 and retains 40,000,000.00 (the best)")
    expect row_labels(best)[1..] == ["outside", "total", "cover"]
    expect send("ann", "SCAN") == """
        start           loss      recovered
        100    60,000,000.00  20,000,000.00  ##############################
        101    30,000,000.00  20,000,000.00  ##############################
      OK one window alone recovers up to 20,000,000.00
      """

    for line in ["TRY 99", "TRY 29 101", "TRY 101 29"] {
      expect send("ann", line)
        == "ERR early: no window can start before ida's first loss, at hour 100"
    }

    expect send("ann", "TRY 0") == "ERR missing: the window at 0 holds no loss from ida"
    expect send("ann", "TRY 99 900") == "ERR missing: the window at 900 holds no loss from ida"
    expect send("ann", "TRY 99 100") == "ERR overlap: 72-hour windows at 99 and 100 overlap"
    expect send("ann", "TRY 101").contains("OK choice 2 recovers 20,000,000.00 ")
  })
}

test "a loss of nothing doesn't begin a storm" {
  with_season(one_layer, () => {
    rows = "a ida 20 0\nb ida 100 30m\nc ida 150 30m\nd ida 200 30m\ne ida 260 30m"
    expect send("ann", "SUBMIT\n{rows}\nEND\nEVENT ida")
      .ends_with("recovers 60,000,000.00 and retains 60,000,000.00 (the best)")
    expect send("ann", "TRY 100 188 260").contains("OK choice 2 recovers 60,000,000.00 ")
    expect send("ann", "TRY 44 116 188 260")
      == "ERR early: no window can start before ida's first loss, at hour 100"
    expect row_labels(send("ann", "SCAN"))
      == ["100", "101-128", "129-150", "151-188", "189-200", "201-260"]
  })
}

test "a storm with no loss above zero has no start, and can still be confirmed" {
  with_season(one_layer, () => {
    expect send("ann", "LOSS a ida 100 0\nEVENT ida")
      .ends_with("OK choice 1 recovers 0.00 and retains 0.00 (the best)")
    expect send("ann", "SCAN") == """
        start  loss  recovered
      OK one window alone recovers up to 0.00
      """
    expect send("ann", "TRY 100") == "ERR missing: the window at 100 holds no loss from ida"
    expect send("ann", "CONFIRM 1") == "OK confirmed ida: choice 1 recovers 0.00 and retains 0.00"
  })
}

// ## Confirming

test "confirming a storm leaves less cover for the next" {
  with_season(storm_that_strikes_twice, () => {
    expect send("ann", "EVENT zoe").ends_with("recovers 400.00 and retains 100.00 (the best)")
    expect send("ann", "EVENT ida\nCONFIRM 2").ends_with("ERR missing: there's no choice 2")
    expect send("ann", "CONFIRM") == "ERR usage: CONFIRM choice [storm]"
    expect send("ann", "TRY 150\nCONFIRM 2")
      .ends_with("OK confirmed ida: choice 2 recovers 350.00 and retains 330.00")
    expect send("ann", "CONFIRM 2") == "ERR missing: choose a storm first, with EVENT"

    power_loss()
    start([])
    expect send("bo", "USE gulf\nCOVER").ends_with("OK 350.00 of cover is left")
    expect send("bo", "EVENT zoe").ends_with("recovers 350.00 and retains 150.00 (the best)")
    expect send("bo", "CONFIRM 1\nCOVER").ends_with("OK 0.00 of cover is left")
  })
}

test "a typo can't book the storm that a script meant to leave" {
  with_season(one_loss_per_storm, () => {
    expect send("ann", "EVENT ida\nTRY\nEVNT zoe").ends_with("ERR unknown: HELP lists the commands")
    expect send("ann", "CONFIRM 1")
      == "ERR usage: CONFIRM choice storm, since a command was mistyped in event mode on ida"
    expect send("ann", "CONFIRM 1 zoe") == "ERR missing: event mode is on ida, and not on zoe"
    expect send("ann", "CHOICES").ends_with("OK 2 choices for ida")
    expect send("ann", "CONFIRM 1 ida")
      == "OK confirmed ida: choice 1 recovers 20,000,000.00 and retains 10,000,000.00"
    expect send("ann", "EVENT zoe\nCONFIRM 1")
      .ends_with("OK confirmed zoe: choice 1 recovers 15,000,000.00 and retains 10,000,000.00")
  })
}

const script_lines: List<Text> = [
  "EVENT ida", "EVENT zoe", "EVENT nobody", "EVNT zoe", "END", "TRY", "CONFIRM 9 ida", "CONFIRM 9",
  "LEAVE",
]

// How the reply to CONFIRM 1 begins after these lines, written from the rules in NOTES.md.
fn plain_confirm_reply(lines: [Text], named: Str) -> Text {
  var storm = "", has_typo = false
  for line in lines {
    match line[..] {
      "EVENT ida" | "EVENT zoe" => {
        storm = line.trim_prefix("EVENT ")
        has_typo = false
      }
      "EVENT nobody" | "LEAVE" => storm = ""
      "EVNT zoe" | "END" => has_typo = true
      else => {}
    }
  }

  if storm == "" or (named != "" and named != storm) { return "ERR missing:" }
  if named == "" and has_typo { return "ERR usage: CONFIRM choice storm," }
  "OK confirmed {storm}:"
}

test "whatever a script has sent, CONFIRM books only the storm that it means" {
  named = each("", "ida", "zoe", "IDA")
  with_season(one_loss_per_storm, () => {
    var rng = random.new(9)
    for round in 0..150 {
      lines = ["EVENT ida"]
        + List.filled_by(rng.below(5), _ => script_lines[rng.below(script_lines.size)])
      _ = send("ann", "NEW s{round} 72\nLOSS a ida 1 1\nLOSS b zoe 2 2\n{lines.join("\n")}")
      expected = plain_confirm_reply(lines, named)
      expect (lines, send("ann", "CONFIRM 1 {named}").first_bytes(expected.size))
        == (lines, expected)

      for storm in ["ida", "zoe"] {
        is_booked = send("ann", "REPORT {storm}").contains("OK {storm} recovered")
        expect is_booked == (expected == "OK confirmed {storm}:")
      }
    }
  })
}

test "a confirmed storm is final, and so are the layers that paid for it" {
  with_season(storm_that_strikes_twice, () => {
    expect send("ann", "EVENT ida\nCONFIRM 1").contains("OK confirmed")
    for line in ["EVENT ida", "LOSS f ida 1 1", "UNLOSS a", "LAYER new 600 700 1", "UNLAYER top"] {
      expect send("ann", line).starts_with("ERR final")
    }

    expect send("ann", "LOSS a ida 100 150") == "OK already had loss a"
    expect send("ann", "LOSS f zoe 901 1") == "OK entered loss f"
  })
}

test "figures that are out of date can't be confirmed" {
  with_season(storm_that_strikes_twice, () => {
    expect send("ann", "EVENT ida").ends_with("(the best)")
    meanwhile = each("LOSS f ida 101 0.01", "UNLOSS d", "UNLAYER top", "EVENT zoe\nCONFIRM 1")
    expect not send("bo", "USE gulf\n{meanwhile}").contains("ERR")
    expect send("ann", "CONFIRM 1").starts_with("ERR stale")
    expect send("ann", "EVENT ida\nCONFIRM 1").contains("OK confirmed")
  })
}

const looks: List<Text> = ["TRY 100", "SCAN", "CHOICES"]

test "figures that are out of date say so, until the next EVENT" {
  with_season(one_loss_per_storm, () => {
    expect send("ann", "EVENT ida").ends_with("(the best)")
    expect send("bo", "USE gulf\nLOSS c zoe 901 1m").ends_with("OK entered loss c")
    expect not send("ann", "TRY 100").contains("stale")

    expect send("bo", "EVENT zoe\nCONFIRM 1").contains("OK confirmed zoe")
    expect send("ann", "TRY 100") == """
        hours                loss            low      recovered       retained
        100-171     30,000,000.00  20,000,000.00  20,000,000.00  10,000,000.00
        outside              0.00           0.00           0.00           0.00
        total       30,000,000.00  20,000,000.00  20,000,000.00  10,000,000.00
        cover left                 80,000,000.00
        stale: these figures are out of date
      OK choice 3 recovers 20,000,000.00 and retains 10,000,000.00 (0.00 recovered against choice 1)
      """
    expect send("ann", "SCAN")
      .ends_with("\n{stale_line}\nOK one window alone recovers up to 20,000,000.00")
    expect send("ann", "CHOICES").ends_with("\n{stale_line}\nOK 3 choices for ida")
    expect send("ann", "TRY 0") == "ERR missing: the window at 0 holds no loss from ida"
    expect send("ann", "CONFIRM 1").starts_with("ERR stale")

    expect not send("ann", "EVENT ida\n{looks.join("\n")}").contains("stale")
  })
}

// Some of these undo others, and some change nothing that ida's figures rest on.
const changes: List<Text> = [
  "LOSS c ida 101 0",
  "UNLOSS c",
  "UNLOSS a",
  "LOSS a ida 100 30m",
  "LOSS d zoe 901 1m",
  "LAYER top 30m 60m 1m",
  "UNLAYER top",
  "EVENT zoe\nCONFIRM 1",
  "EVENT zoe\nTRY\nCONFIRM 2",
  "EVENT ida\nTRY\nCONFIRM 2",
  "DROP gulf",
  "NEW gulf 72\nLAYER low 10m 30m 100m\nLOSS a ida 100 30m",
  "NEW gulf 96\nLAYER low 10m 30m 100m\nLOSS a ida 100 30m",
]

test "after any two changes, the figures are kept, and marked just when CONFIRM is refused" {
  first = each(0..changes.size)
  with_server(() => {
    for second in changes {
      _ = send("bo", "DROP gulf\nNEW gulf 72\nLAYER low 10m 30m 100m")
      expect not send("bo", "LOSS a ida 100 30m\nLOSS b zoe 900 25m").contains("ERR")
      expect send("ann", "USE gulf\nEVENT ida").ends_with("(the best)")
      before = looks.map(look => send("ann", look))

      expect send("ann", "EVENT ida").ends_with("(the best)")
      _ = send("bo", "{changes[first]}\n{second}")
      after = looks.map(look => send("ann", look))

      warning = if send("ann", "CONFIRM 1 ida").starts_with("OK") { "" } else { "\n{stale_line}" }
      expect (second, after)
        == (second, before.map(reply => reply.replace("\nOK", "{warning}\nOK")))
    }
  })
}

test "another storm's losses don't put figures out of date" {
  with_season(storm_that_strikes_twice, () => {
    expect send("ann", "EVENT ida\nLOSS f zoe 901 1\nCONFIRM 1").contains("OK confirmed")
  })
}

test "analysts who confirm at once can't both use the same cover" {
  with_season(storm_that_strikes_twice, () => {
    storms = [("bo", "ida"), ("cy", "ida"), ("di", "zoe")]
    for (who, storm) in storms {
      expect send(who, "USE gulf\nEVENT {storm}").ends_with("(the best)")
    }

    replies = send_at_once(storms.map(((who, _)) => (who, "CONFIRM 1")))
    expect replies.count(reply => reply.starts_with("OK")) == 1
    left = if replies[2].starts_with("OK") { "300.00" } else { "220.00" }
    expect send("ann", "COVER").ends_with("OK {left} of cover is left")
  })
}

test "whatever fails, a storm is confirmed and paid for together, and only once" {
  with_season(storm_that_strikes_twice, () => {
    expect send("ann", "EVENT ida").ends_with("(the best)")
    reply = simulate(() => send("ann", "CONFIRM 1"))

    retry = send("bo", "USE gulf\nEVENT ida\nCONFIRM 1")
    was_saved = retry.contains("ERR final")
    was_dropped = retry.contains("OK confirmed ida: choice 1 recovers 480.00")
    expect was_saved or (was_dropped and not reply.starts_with("OK"))
    expect send("bo", "COVER").ends_with("OK 220.00 of cover is left")
  })
}

test "the season's totals, and a confirmed storm's report" {
  with_season(storm_that_strikes_twice, () => {
    expect send("ann", "REPORT ida") == "ERR missing: no storm ida has been confirmed"
    expect send("ann", "EVENT ida\nTRY 150\nCONFIRM 2").contains("OK confirmed")
    expect send("ann", "STORMS") == """
        storm    hours  losses    loss  recovered  retained
        ida    100-260       4  680.00     350.00    330.00
        zoe    900-900       1  500.00       open      open
      OK 350.00 recovered, 330.00 retained and 500.00 open, of 1,180.00 entered
      """
    expect send("ann", "REPORT ida") == """
        hours      loss     low     top  recovered  retained
        150-221  450.00  200.00  150.00     350.00    100.00
        outside  230.00    0.00    0.00       0.00    230.00
        total    680.00  200.00  150.00     350.00    330.00
      OK ida recovered 350.00 and retained 330.00
      """
  })
}

// ## Planning a season

test "a plan saves cover for a later storm, and planning changes nothing" {
  with_season(storms_that_compete, () => {
    before = send("ann", "COVER\nSTORMS")
    expect send("ann", "PLAN") == """
        storm       hours             loss            low            top      recovered       retained
        ida         150-221  45,000,000.00  20,000,000.00  15,000,000.00  35,000,000.00  10,000,000.00
        ida         outside  15,000,000.00           0.00           0.00           0.00  15,000,000.00
        zoe         900-971  30,000,000.00  20,000,000.00           0.00  20,000,000.00  10,000,000.00
        zoe         outside           0.00           0.00           0.00           0.00           0.00
        total                90,000,000.00  40,000,000.00  15,000,000.00  55,000,000.00  35,000,000.00
        cover left                                   0.00  15,000,000.00
      OK the plan recovers 55,000,000.00 and retains 35,000,000.00, 15,000,000.00 more than storm by storm (the best)
      """
    expect send("ann", "COVER\nSTORMS") == before
  })
}

test "a plan passes over no storm, though the total would be the same without it" {
  with_season(storms_that_compete, () => {
    expect send("ann", "LOSS e abe 10 12m").starts_with("OK")
    expect send("ann", "PLAN") == """
        storm       hours              loss            low            top      recovered       retained
        abe         10-81     12,000,000.00   2,000,000.00           0.00   2,000,000.00  10,000,000.00
        abe         outside            0.00           0.00           0.00           0.00           0.00
        ida         150-221   45,000,000.00  20,000,000.00  15,000,000.00  35,000,000.00  10,000,000.00
        ida         outside   15,000,000.00           0.00           0.00           0.00  15,000,000.00
        zoe         900-971   30,000,000.00  18,000,000.00           0.00  18,000,000.00  12,000,000.00
        zoe         outside            0.00           0.00           0.00           0.00           0.00
        total                102,000,000.00  40,000,000.00  15,000,000.00  55,000,000.00  47,000,000.00
        cover left                                    0.00  15,000,000.00
      OK the plan recovers 55,000,000.00 and retains 47,000,000.00, 15,000,000.00 more than storm by storm (the best)
      """
  })
}

test "a plan that gains nothing has the windows of storm by storm" {
  with_season(storms_that_compete, () => {
    expect send("ann", "UNLAYER top").starts_with("OK")
    expect send("ann", "PLAN") == """
        storm       hours             loss            low      recovered       retained
        ida         100-171  30,000,000.00  20,000,000.00  20,000,000.00  10,000,000.00
        ida         200-271  30,000,000.00  20,000,000.00  20,000,000.00  10,000,000.00
        ida         outside           0.00           0.00           0.00           0.00
        zoe         outside  30,000,000.00           0.00           0.00  30,000,000.00
        total                90,000,000.00  40,000,000.00  40,000,000.00  50,000,000.00
        cover left                                   0.00
      OK the plan recovers 40,000,000.00 and retains 50,000,000.00, 0.00 more than storm by storm (the best)
      """
    expect send("ann", "BOOK gulf")
      == "OK booked 2 storms: the plan recovers 40,000,000.00 and retains 50,000,000.00"
    expect send("ann", "REPORT zoe").ends_with("OK zoe recovered 0.00 and retained 30,000,000.00")
  })
}

test "a plan lists the storms as STORMS does, and keeps EVENT's windows where others tie" {
  with_server(() => {
    losses = "LOSS a max 100 40m\nLOSS b max 101 40m\nLOSS c eve 100 25m\nLOSS d nil 5 0"
    expect not send("ann", "{two_layers}\n{losses}").contains("ERR")
    expect send("ann", "PLAN") == """
        storm       hours              loss            low            top      recovered       retained
        nil         outside            0.00           0.00           0.00           0.00           0.00
        eve         100-171   25,000,000.00  15,000,000.00           0.00  15,000,000.00  10,000,000.00
        eve         outside            0.00           0.00           0.00           0.00           0.00
        max         100-171   80,000,000.00  20,000,000.00  30,000,000.00  50,000,000.00  30,000,000.00
        max         outside            0.00           0.00           0.00           0.00           0.00
        total                105,000,000.00  35,000,000.00  30,000,000.00  65,000,000.00  40,000,000.00
        cover left                            5,000,000.00           0.00
      OK the plan recovers 65,000,000.00 and retains 40,000,000.00, 0.00 more than storm by storm (the best)
      """
  })
}

test "a loss of nothing doesn't change which storm is paid" {
  with_season(two_layers, () => {
    losses = "LOSS a ida 100 30m\nLOSS b zoe 500 30m\nLOSS c max 900 30m"
    expect not send("ann", "{losses}\nLOSS z max 0 0\nLOSS n nil 300 0").contains("ERR")
    expect cells(send("ann", "STORMS")).map(row => row[..2].join(" "))
      == ["ida 100-100", "nil 300-300", "zoe 500-500", "max 0-900"]
    expect row_labels(send("ann", "PLAN"))
      == ["ida", "ida", "nil", "zoe", "zoe", "max", "total", "cover"]

    expect send("ann", "BOOK gulf").starts_with("OK booked 4 storms: ")
    expect row_labels(send("ann", "STORMS")) == ["ida", "nil", "zoe", "max"]
    for (storm, recovered) in [
      ("ida", "20,000,000.00"),
      ("zoe", "20,000,000.00"),
      ("max", "0.00"),
    ] {
      expect send("ann", "REPORT {storm}").contains("OK {storm} recovered {recovered} ")
    }
  })
}

test "a plan needs a season with an open storm" {
  with_server(() => {
    expect send("ann", "PLAN") == "ERR missing: choose a season first, with NEW or USE"
    expect send("ann", "NEW gulf 72\nPLAN").ends_with("ERR missing: season gulf has no open storm")
    expect send("ann", "LOSS a ida 1 1\nEVENT ida\nCONFIRM 1\nPLAN").ends_with("has no open storm")
    expect send("ann", "PLAN gulf") == "ERR usage: PLAN"
    expect send("bo", "DROP gulf").starts_with("OK")
    expect send("ann", "PLAN") == "ERR missing: there's no season gulf"
    expect send("ann", "HELP").contains("\n  PLAN  ")
  })
}

// ## Booking a plan

const stale_plan = "ERR stale: the cover or the open storms have changed, so begin again with PLAN"

test "a booked plan's storms are confirmed like any others" {
  with_season(storms_that_compete, () => {
    make_plan("ann")
    expect send("ann", "BOOK gulf")
      == "OK booked 2 storms: the plan recovers 55,000,000.00 and retains 35,000,000.00"
    expect send("ann", "BOOK gulf") == no_plan
    expect send("ann", "PLAN") == "ERR missing: season gulf has no open storm"

    kill()
    start([])
    ida = send("bo", "USE gulf\nREPORT ida")
    expect ida.contains("\n  150-221 ") and ida.contains("OK ida recovered 35,000,000.00 ")
    expect send("bo", "REPORT zoe").contains("OK zoe recovered 20,000,000.00 ")
    expect send("bo", "COVER").ends_with("OK 15,000,000.00 of cover is left")
    expect send("bo", "LOSS e zoe 901 1").starts_with("ERR final")
  })
}

// The total in a line such as "OK 5.00 recovered, …" or "…, 5.00 more than …".
fn amount_before(reply: Str, words: Str) -> Int {
  figure = reply.cut_text(words).0.cut_last(' ').1 else panic("there's an amount")
  figure.replace(",", "").replace(".", "").to_int() else panic("it's a number")
}

test "a plan's figures are what confirming one storm at a time gives, and so is storm by storm" {
  set_time_limit(120s)
  with_server(() => {
    var rng = random.new(10), gains = 0
    for _ in 0..200 {
      rows = List.filled_by(16, i => "r{i} s{i % 4} {50 * rng.below(6)} {5 * rng.below(7)}m")
      layers = "LAYER low 10m 30m {40 + 10 * rng.below(8)}m\nLAYER top 30m 60m 200m"
      for who in ["ann", "bo", "cy"] {
        _ = send(who, "DROP {who}\nNEW {who} 72\n{layers}\nSUBMIT\n{rows.join("\n")}\nEND")
      }

      plan = send("ann", "PLAN")
      expect send("ann", "BOOK ann").starts_with("OK booked 4 storms")
      for storm in row_labels(send("bo", "STORMS")) {
        shown = cells(plan).filter(row => row[0] == storm).map(row => copy row[1..])
        starts = shown[..shown.size - 1].map(row => Text(row[0].cut('-').0))
        expect send("bo", "EVENT {storm}").ends_with("(the best)")
        expect cells(send("bo", "TRY {starts.join(" ")}"))[..shown.size] == shown
        expect send("bo", "CONFIRM 2\nREPORT {storm}").ends_with(send("ann", "REPORT {storm}"))
        expect send("cy", "EVENT {storm}\nCONFIRM 1").contains("OK confirmed")
      }

      expect send("ann", "COVER\nSTORMS") == send("bo", "COVER\nSTORMS")
      gain = amount_before(plan, " more than storm by storm")
      totals = ["ann", "cy"].map(who => amount_before(send(who, "STORMS"), " recovered, "))
      expect (amount_before(plan, " and retains "), gain) == (totals[0], totals[0] - totals[1])
      if gain > 0 { gains += 1 }
    }

    expect gains > 10
  })
}

test "BOOK needs a plan for the season that it names, and a refusal keeps the plan" {
  with_season(storms_that_compete, () => {
    expect send("ann", "BOOK gulf") == no_plan
    make_plan("ann")
    expect send("ann", "BOOK") == "ERR usage: BOOK season"
    expect send("ann", "BOOK golf") == "ERR missing: the plan is for gulf, and not for golf"
    expect send("bo", "USE gulf\nBOOK gulf").ends_with(no_plan)
    expect send("ann", "USE gulf\nBOOK gulf").ends_with(no_plan)

    make_plan("ann")
    expect send("ann", "LOSS x ida 160 1m\nBOOK gulf").ends_with(stale_plan)
    expect send("ann", "BOOK\nBOOK golf\nBOKO gulf\nUNLOSS x").ends_with("OK removed loss x")
    expect send("ann", "BOOK gulf").starts_with("OK booked 2 storms: ")
    expect send("ann", "HELP").contains("\n  BOOK season  ")
  })
}

test "PLAN, NEW and USE end a plan, even if they fail" {
  with_season(storms_that_compete, () => {
    make_plan("ann")
    line = each("PLAN now", "NEW gulf 72", "NEW coast 72", "NEW", "USE coast", "USE")
    expect send("ann", "{line}\nBOOK gulf").ends_with(no_plan)
  })
}

test "a plan can't be booked while what it rests on is changed, and can once that's undone" {
  with_season(storms_that_compete, () => {
    make_plan("ann")
    (change, undo, refusal) = each(
      ("LOSS n ned 2000 0", "UNLOSS n", stale_plan),
      ("LOSS n zoe 900 0", "UNLOSS n", stale_plan),
      ("UNLOSS d", "LOSS d zoe 900 30m", stale_plan),
      ("UNLOSS d\nLOSS d zoe 901 30m", "UNLOSS d\nLOSS d zoe 900 30m", stale_plan),
      ("UNLOSS d\nLOSS d zoe 900 31m", "UNLOSS d\nLOSS d zoe 900 30m", stale_plan),
      ("UNLOSS d\nLOSS d Zoe 900 30m", "UNLOSS d\nLOSS d zoe 900 30m", stale_plan),
      ("UNLAYER top", "LAYER top 30m 60m 30m", stale_plan),
      ("DROP gulf", storms_that_compete, "ERR missing: there's no season gulf"),
      (
        "DROP gulf\n{storms_that_compete.replace("72", "73")}",
        "DROP gulf\n{storms_that_compete}",
        stale_plan,
      ),
    )
    expect not send("bo", "USE gulf\n{change}").contains("ERR")
    expect send("ann", "BOOK gulf") == refusal
    expect not send("bo", undo).contains("ERR")
    expect send("ann", "BOOK gulf").starts_with("OK booked 2 storms: ")
  })
}

test "a plan is out of date once a colleague has confirmed a storm, even for nothing" {
  with_season(storms_that_compete, () => {
    make_plan("ann")
    lines = each("EVENT zoe\nTRY\nCONFIRM 2", "PLAN\nBOOK gulf")
    expect not send("bo", "USE gulf\n{lines}").contains("ERR")
    expect send("ann", "BOOK gulf") == stale_plan
  })
}

test "after a colleague's changes, a new plan has just the storms that are still open" {
  with_season(storms_that_compete, () => {
    make_plan("ann")
    expect send("bo", "USE gulf\nLOSS n ned 2000 1m").ends_with("OK entered loss n")
    expect send("ann", "BOOK gulf") == stale_plan
    expect send("bo", "UNLOSS n\nEVENT zoe\nCONFIRM 1").contains("OK confirmed zoe")
    expect send("ann", "BOOK gulf") == stale_plan
    expect send("ann", "REPORT ida") == "ERR missing: no storm ida has been confirmed"

    expect send("ann", "PLAN") == """
        storm       hours             loss            low            top      recovered       retained
        ida         150-221  45,000,000.00  20,000,000.00  15,000,000.00  35,000,000.00  10,000,000.00
        ida         outside  15,000,000.00           0.00           0.00           0.00  15,000,000.00
        total                60,000,000.00  20,000,000.00  15,000,000.00  35,000,000.00  25,000,000.00
        cover left                                   0.00  15,000,000.00
      OK the plan recovers 35,000,000.00 and retains 25,000,000.00, 0.00 more than storm by storm (the best)
      """
    expect send("ann", "BOOK gulf")
      == "OK booked 1 storm: the plan recovers 35,000,000.00 and retains 25,000,000.00"
  })
}

test "a plan doesn't rest on the losses' references" {
  with_season(storms_that_compete, () => {
    expect send("ann", "LOSS e zoe 900 1m").starts_with("OK")
    make_plan("ann")
    expect not send("bo", "USE gulf\nUNLOSS d\nLOSS f zoe 900 30m").contains("ERR")
    expect send("ann", "BOOK gulf").starts_with("OK booked 2 storms: ")
  })
}

test "event mode and a plan don't end each other" {
  with_season(storms_that_compete, () => {
    expect send("ann", "EVENT ida").ends_with("(the best)")
    make_plan("ann")
    tried = send("ann", "TRY 150")
    expect tried.contains("OK choice 2 recovers 35,000,000.00 ") and not tried.contains("stale")

    expect send("ann", "LEAVE\nEVENT zoe\nBOOK gulf").contains("OK booked 2 storms: ")
    expect send("ann", "CHOICES").ends_with("\n{stale_line}\nOK 1 choice for zoe")
    expect send("ann", "CONFIRM 1").starts_with("ERR final")
  })
}

test "of analysts who book and confirm at once, one succeeds, and a plan is booked whole or not at all" {
  with_season(storms_that_compete, () => {
    expect send("bo", "USE gulf\nEVENT zoe").ends_with("(the best)")
    expect send("cy", "USE gulf").starts_with("OK")
    make_plan("ann")
    make_plan("cy")

    replies = send_at_once([("ann", "BOOK gulf"), ("bo", "CONFIRM 1"), ("cy", "BOOK gulf")])
    expect replies.count(reply => reply.starts_with("OK")) == 1
    open = if replies[1].starts_with("OK") { "60,000,000.00" } else { "0.00" }
    expect send("ann", "STORMS").ends_with(" and {open} open, of 90,000,000.00 entered")
  })
}

test "whatever fails, a plan is booked whole or not at all" {
  with_season(storms_that_compete, () => {
    books = "USE gulf\nCOVER\nSTORMS\nREPORT ida\nREPORT zoe"
    expect send("bo", "USE gulf\nPLAN\nBOOK gulf").contains("OK booked")
    booked = send("bo", books)
    expect not send("bo", "DROP gulf\n{storms_that_compete}").contains("ERR")
    open = send("bo", books)

    make_plan("ann")
    reply = simulate(() => send("ann", "BOOK gulf"))
    after = send("cy", books)
    expect after == booked or (after == open and not reply.starts_with("OK"))
  })
}

test "when memory is short, a PLAN is refused until another plan has ended" {
  with_season(storms_that_compete, () => {
    expect send("bo", "USE gulf\nEVENT ida").ends_with("(the best)")
    expect send("cy", "USE gulf").starts_with("OK")
    runtime.simulate_memory_shortage(true)
    for who in ["ann", "ann", "ann", "cy"] { make_plan(who) }

    expect send("bo", "PLAN")
      == "ERR full: the server is short of memory for a plan, so DROP a season or end another plan"
    expect send("bo", "BOOK gulf") == no_plan
    expect send("bo", "CHOICES").ends_with("OK 1 choice for ida")

    if each(true, false) { close("ann") } else { _ = send("ann", "USE gulf") }
    make_plan("bo")
    expect send("bo", "DROP gulf") == "OK dropped season gulf"
  })
}

test "a DROP that races PLANs succeeds, and each of those gets a whole plan or a refusal" {
  with_season(storms_that_compete, () => {
    for who in ["bo", "cy"] { expect send(who, "USE gulf").starts_with("OK") }

    plan = send("ann", "PLAN")
    replies = send_at_once([("ann", "PLAN"), ("bo", "DROP gulf"), ("cy", "PLAN")])
    expect replies[1] == "OK dropped season gulf"
    for i in [0, 2] {
      expect replies[i] == plan or replies[i] == "ERR missing: there's no season gulf"
    }
  })
}

// ## Spreading a figure

test "a spread enters a loss for each hour, and they survive a crash" {
  with_season(two_layers, () => {
    expect send("ann", "HELP").contains("  SPREAD reference storm first-hour last-hour amount  ")
    expect send("ann", "SPREAD a ida 100 103 10m") == "OK entered 4 losses, and already had 0"

    kill()
    start([])
    expect send("bo", "USE gulf").starts_with("OK")
    expect send("bo", "LIST ida") == """
        reference  hour        amount
        a.100       100  2,500,000.00
        a.101       101  2,500,000.00
        a.102       102  2,500,000.00
        a.103       103  2,500,000.00
      OK 4 losses of 10,000,000.00 in all
      """
  })
}

test "a spread figure falls in more than one window" {
  with_season(two_layers, () => {
    expect send("ann", "SPREAD flood ida 100 219 60m") == "OK entered 120 losses, and already had 0"
    expect send("ann", "LIST ida").count(" 500,000.00\n") == 120

    best = send("ann", "EVENT ida")
    expect row_labels(best) == ["100-171", "172-243", "outside", "total", "cover"]
    expect best.ends_with("recovers 40,000,000.00 and retains 20,000,000.00 (the best)")
    expect send("ann", "TRY 100").contains("OK choice 2 recovers 26,000,000.00 ")
  })
}

test "what's recovered and retained adds up to a spread figure that doesn't divide exactly" {
  with_server(() => {
    expect not send("ann", "NEW gulf 72\nLAYER all 0 60 60").contains("ERR")
    expect send("ann", "SPREAD a ida 1 3 100\nEVENT ida")
      .ends_with("recovers 60.00 and retains 40.00 (the best)")
    expect send("ann", "SPREAD b zoe 1 10 0.05\nEVENT zoe")
      .ends_with("recovers 0.05 and retains 0.00 (the best)")
    expect send("ann", "SPREAD b zoe 1 10 0.05") == "OK entered 0 losses, and already had 10"
  })
}

test "a spread that's sent again enters only what's missing" {
  with_season(two_layers, () => {
    spread = "SPREAD a ida 100 103 10m"
    expect send("ann", spread) == "OK entered 4 losses, and already had 0"
    expect send("ann", spread) == "OK entered 0 losses, and already had 4"
    expect send("ann", "spread a ida 0100 0103 10,000k") == "OK entered 0 losses, and already had 4"
    expect send("ann", "UNLOSS a.101") == "OK removed loss a.101"
    expect send("ann", spread) == "OK entered 1 loss, and already had 3"

    before = send("ann", "LIST ida")
    expect send("ann", "SPREAD a ida 100 103 20m")
      == "ERR exists: there's already a different loss a.100"
    expect send("ann", "LIST ida") == before
  })
}

test "a spread that clashes enters nothing, and its refusal names no row" {
  with_season(two_layers, () => {
    expect send("ann", "LOSS b.202 ida 5 1m").starts_with("OK")
    expect send("ann", "SPREAD b ida 200 203 4m")
      == "ERR exists: there's already a different loss b.202"
    expect send("ann", "SPREAD c Ida 300 301 2m")
      == "ERR exists: there's already a storm ida, which differs from Ida only in case"
    expect send("ann", "LIST ida").ends_with("OK 1 loss of 1,000,000.00 in all")
  })
}

test "a spread needs a season, hours in order and references that fit" {
  with_season(two_layers, () => {
    long = "r".repeat(36)
    for (arguments, why) in [
      ("a ida 103 100 10m", "the last hour can't be before the first"),
      ("a ida 8783 8784 2", "an hour is a whole number from 0 to 8783"),
      ("a ida 100 10m", "SPREAD reference storm first-hour last-hour amount"),
      ("{long} ida 999 1000 2m", "a reference is up to 40 characters, with its dot and hour"),
      ("a/b ida 1 2 2m", "a name is up to 40 letters, digits, or any of - _ ."),
    ] {
      expect send("ann", "SPREAD {arguments}") == "ERR usage: {why}"
    }

    // The limit is on the whole figure, though each share would be within it.
    expect send("ann", "SPREAD a ida 1 2 1001b").starts_with("ERR usage: an amount looks like")
    expect send("ann", "STORMS").ends_with(" of 0.00 entered")

    expect send("ann", "SPREAD {long} ida 998 999 2m") == "OK entered 2 losses, and already had 0"
    one = "SPREAD one zoe 7 7 0.01"
    expect send("ann", one) == "OK entered 1 loss, and already had 0"
    expect send("ann", "LIST zoe") == """
        reference  hour  amount
        one.7         7    0.01
      OK 1 loss of 0.01 in all
      """

    expect send("bo", one) == "ERR missing: choose a season first, with NEW or USE"
    expect send("bo", "DROP gulf").starts_with("OK")
    expect send("ann", one) == "ERR missing: there's no season gulf"
  })
}

test "a spread can't be a row of a batch, but a row's reference can still be SPREAD" {
  with_season(two_layers, () => {
    expect send("ann", "SUBMIT\nSPREAD a ida 100 103 10m\nEND")
      == "ERR usage: row 1: reference storm hour amount"
    expect send("ann", "SUBMIT\nSPREAD ida 100 1\nEND") == "OK entered 1 loss, and already had 0"
    expect send("ann", "STORMS").ends_with(" of 1.00 entered")
  })
}

test "a spread puts figures and plans out of date, and can't add to a confirmed storm" {
  with_season(two_layers, () => {
    expect not send("ann", "SPREAD a ida 100 103 40m\nEVENT ida").contains("ERR")
    make_plan("ann")
    expect send("ann", "SPREAD b ida 104 105 2m").starts_with("OK")
    expect send("ann", "CONFIRM 1").starts_with("ERR stale")
    expect send("ann", "BOOK gulf").starts_with("ERR stale")

    expect send("ann", "EVENT ida\nCONFIRM 1")
      .ends_with("OK confirmed ida: choice 1 recovers 32,000,000.00 and retains 10,000,000.00")
    expect send("ann", "SPREAD c ida 300 301 2m") == "ERR final: storm ida has been confirmed"
    expect send("ann", "SPREAD b ida 104 105 2m") == "OK entered 0 losses, and already had 2"
  })
}

// The batch that an analyst would write by hand.
fn by_hand(reference: Str, storm: Str, first: Int, last: Int, cents: Int) -> Text {
  var rows = "", left = cents
  for hour in first..=last {
    share = left.ceil_div(last - hour + 1)
    left -= share
    rows.add("{reference}.{hour} {storm} {hour} {share / 100}.{(share % 100).zero_pad(2)}\n")
  }

  "SUBMIT\n{rows}END"
}

fn without_row(reply: Str) -> Text {
  (reason, rest) = reply.cut_text(" row ")
  if rest?.cut(':').1 is some(message) { "{reason}{message}" } else { reply }
}

// Whether one of ann's storms has a piece of this reference outside these hours.
fn has_stray_piece(reference: Str, first: Int, last: Int) -> Bool {
  send("ann", "LIST ida\nLIST Ida\nLIST zoe").lines().any(line => {
    line.words().list() is [name, digits, _]
      and name == "{reference}.{digits}"
      and digits.to_int() is some(hour)
      and not (first <= hour <= last)
  })
}

test "a spread is accepted or refused just as a batch of its losses is, unless it has other pieces" {
  with_server(() => {
    var rng = random.new(17), outcomes = Set<Text>()
    storms = ["ida", "ida", "Ida", "zoe"]
    others = ["UNLOSS a.9", "LOSS b.10 zoe 10 1", "EVENT zoe\nCONFIRM 1"]
    for round in 0..40 {
      expect send("ann", "NEW spread-{round} 72").starts_with("OK")
      expect send("bo", "NEW batch-{round} 72").starts_with("OK")
      for _ in 0..8 {
        reference = ["a", "b", "c"][rng.below(3)]
        storm = storms[rng.below(storms.size)]
        first = 7 + rng.below(4)
        last = first + rng.below(3)
        whole = 1 + rng.below(2)
        line = "SPREAD {reference} {storm} {first} {last} {whole}"
        is_moved = has_stray_piece(reference, first, last)
        reply = send("ann", line)
        if is_moved {
          expect reply.starts_with("ERR exists: ") and reply.ends_with(" outside those hours")
        } else {
          expect (line, reply)
            == (line, without_row(send("bo", by_hand(reference, storm, first, last, whole * 100))))
        }

        outcomes.add(reply.first_bytes(9))

        look = "{others[rng.below(others.size)]}\nLIST ida\nLIST Ida\nLIST zoe"
        expect send("ann", look) == send("bo", look)
      }
    }

    expect outcomes.keys().sorted() == ["ERR exist", "ERR final", "OK entere"]
  })
}

test "whatever fails, a spread is saved whole or not at all, and a retry counts it once" {
  with_season(two_layers, () => {
    spread = "SPREAD a ida 100 102 100"
    reply = simulate(() => send("ann", spread))

    retry = send("bo", "USE gulf\n{spread}")
    was_saved = retry.ends_with("OK entered 0 losses, and already had 3")
    was_dropped = retry.ends_with("OK entered 3 losses, and already had 0")
    expect was_saved or (was_dropped and not reply.starts_with("OK"))
    expect send("bo", "STORMS").ends_with(" of 100.00 entered")
  })
}

test "of spreads that are sent at once, the same one counts once, and clashing ones don't mix" {
  with_season(two_layers, () => {
    for who in ["bo", "cy"] { expect send(who, "USE gulf").starts_with("OK") }

    same = "SPREAD a ida 100 102 100"
    replies = send_at_once([("ann", same), ("bo", same), ("cy", "SPREAD a ida 99 100 8")])

    if replies[2] == stray_piece("a.101") {
      expect replies[..2].sorted()
        == ["OK entered 0 losses, and already had 3", "OK entered 3 losses, and already had 0"]
      expect send("ann", "LIST ida").ends_with("OK 3 losses of 100.00 in all")
    } else {
      clash = stray_piece("a.99")
      expect replies == [clash, clash, "OK entered 2 losses, and already had 0"]
      expect send("ann", "LIST ida").ends_with("OK 2 losses of 8.00 in all")
    }
  })
}

// ## A figure that's sent again

fn stray_piece(reference: Str) -> Text {
  "ERR exists: there's already a loss {reference}, a piece of a outside those hours"
}

fn expect_in_the_way(line: Str, reference: Str) {
  reply = send("ann", line)
  expect (line, reply.starts_with("ERR exists: "), reply.contains(" loss {reference},"))
    == (line, true, true)
}

test "a spread figure can't be entered again with other hours, another storm or as one loss" {
  with_season(two_layers, () => {
    expect send("ann", "SPREAD a ida 100 103 20m").starts_with("OK")
    expect_in_the_way("SPREAD a ida 200 203 20m", "a.100")
    expect_in_the_way("SPREAD a ida 102 105 20m", "a.100")
    expect_in_the_way("SPREAD a zoe 300 303 20m", "a.100")
    expect_in_the_way("SPREAD a ida 100 101 10m", "a.102")
    expect_in_the_way("LOSS a ida 100 20m", "a.100")
    expect send("ann", "SUBMIT\nb ida 1 1\na ida 100 20m\nEND")
      == "ERR exists: row 2: there's already a loss a.100, which is a piece of a"
    expect send("ann", "STORMS").ends_with(" of 20,000,000.00 entered")
    expect send("ann", "EVENT ida").contains("OK choice 1 recovers 10,000,000.00 ")
  })
}

test "a spread can be repeated, lengthened, or moved once its pieces are removed" {
  with_season(two_layers, () => {
    spread = "SPREAD a ida 100 103 20m"
    expect send("ann", "{spread}\n{spread}").ends_with("OK entered 0 losses, and already had 4")
    expect send("ann", "UNLOSS a.101\n{spread}").ends_with("OK entered 1 loss, and already had 3")
    expect send("ann", "SPREAD a ida 100 107 40m") == "OK entered 4 losses, and already had 4"
    expect send("ann", "LIST ida").ends_with("OK 8 losses of 40,000,000.00 in all")

    for hour in 100..=107 { expect send("ann", "UNLOSS a.{hour}").starts_with("OK") }

    expect send("ann", "SPREAD a ida 200 203 20m") == "OK entered 4 losses, and already had 0"
  })
}

test "a loss can't be spread until it's removed, and only a loss at its own hour is a piece" {
  with_season(two_layers, () => {
    spread = "SPREAD flood ida 100 103 20m"
    expect send("ann", "LOSS flood ida 100 20m").starts_with("OK")
    expect_in_the_way(spread, "flood")
    expect send("ann", "UNLOSS flood\n{spread}").ends_with("OK entered 4 losses, and already had 0")
    expect send("ann", "EVENT ida").contains("OK choice 1 recovers 10,000,000.00 ")

    for reference in ["b.1", "b.x", "b.0500", "c.1"] {
      expect send("ann", "LOSS {reference} ida 500 1").starts_with("OK")
    }

    expect send("ann", "SPREAD b ida 600 601 2") == "OK entered 2 losses, and already had 0"
    expect send("ann", "LOSS c ida 500 1") == "OK entered loss c"
  })
}

test "a loss is refused for a piece in its way before it's refused for a confirmed storm" {
  with_season(two_layers, () => {
    expect not send("ann", "SPREAD a ida 100 103 20m\nEVENT ida\nCONFIRM 1").contains("ERR")
    expect send("ann", "LOSS a ida 100 20m")
      == "ERR exists: there's already a loss a.100, which is a piece of a"
    expect send("ann", "LOSS b ida 100 20m") == "ERR final: storm ida has been confirmed"
  })
}

test "a piece that's sent by LOSS is accepted, and stops a repeat of the spread until it's removed" {
  with_season(two_layers, () => {
    spread = "SPREAD a ida 100 103 20m"
    expect send("ann", spread).starts_with("OK")
    expect send("ann", "LOSS a.200 ida 200 1m") == "OK entered loss a.200"
    expect send("ann", spread) == stray_piece("a.200")
    expect send("ann", "UNLOSS a.200") == "OK removed loss a.200"
    expect send("ann", spread) == "OK entered 0 losses, and already had 4"
  })
}

test "of a loss and a spread that are sent at once with one reference, one is entered" {
  with_season(two_layers, () => {
    expect send("bo", "USE gulf").starts_with("OK")
    replies = send_at_once([("ann", "LOSS a ida 100 20m"), ("bo", "SPREAD a ida 100 103 20m")])
    expect replies.map(reply => reply.first_bytes(10)).sorted() == ["ERR exists", "OK entered"]
    expect send("ann", "STORMS").ends_with(" of 20,000,000.00 entered")
  })
}

test "a season that has both a loss and its pieces keeps both, and takes repeats of each loss" {
  with_season(two_layers, () => {
    both = "SUBMIT\na ida 100 20m\na.100 ida 100 20m\nEND"
    expect send("ann", both) == "OK entered 2 losses, and already had 0"

    kill()
    start([])
    expect send("bo", "USE gulf\n{both}").ends_with("OK entered 0 losses, and already had 2")
    expect send("bo", "LOSS a ida 100 20m") == "OK already had loss a"
    expect send("bo", "SPREAD a ida 100 100 20m")
      == "ERR exists: there's already a loss a, which isn't spread"
    expect send("bo", "STORMS").ends_with(" of 40,000,000.00 entered")
    expect send("bo", "UNLOSS a\nSUBMIT\nb.1 ida 1 1\nb ida 1 1\nEND")
      .ends_with("ERR exists: row 2: there's already a loss b.1, which is a piece of b")
  })
}

// ## Dropping a season

test "a dropped season leaves nothing behind, and takes nothing else with it" {
  with_season(storm_that_strikes_twice, () => {
    expect send("ann", "EVENT ida\nCONFIRM 1\nEVENT zoe").ends_with("(the best)")
    expect send("bo", "NEW gulf-2 72\nLOSS a ida 1 5\nDROP gulf")
      .ends_with("OK dropped season gulf")
    expect send("bo", "STORMS").ends_with(" of 5.00 entered")
    for line in ["DROP gulf", "CONFIRM 1", "LOSS f ida 1 1", "STORMS"] {
      expect send("ann", line) == "ERR missing: there's no season gulf"
    }

    expect send("bo", "NEW gulf 72\nLOSS a ida 1 7\nSTORMS").ends_with("7.00 open, of 7.00 entered")
    expect send("bo", "DROP gulf\nCOVER").ends_with("with NEW or USE")
  })
}

test "DROP ends event mode only if it drops the season in use, and never ends a plan" {
  with_season(two_layers, () => {
    expect send("bo", "NEW coast 72").starts_with("OK")
    expect not send("ann", "LOSS a ida 100 30m\nEVENT ida\nPLAN\nDROP coast").contains("ERR")
    expect send("ann", "CHOICES").ends_with("OK 1 choice for ida")

    expect send("ann", "DROP gulf") == "OK dropped season gulf"
    expect send("ann", "CHOICES") == "ERR missing: choose a storm first, with EVENT"
    expect send("ann", "BOOK gulf") == "ERR missing: there's no season gulf"

    expect not send("bo", "{two_layers}\nLOSS a ida 100 30m").contains("ERR")
    expect send("ann", "BOOK gulf")
      == "OK booked 1 storm: the plan recovers 20,000,000.00 and retains 10,000,000.00"
    expect send("ann", "COVER") == "ERR missing: choose a season first, with NEW or USE"
  })
}

// ## Every kind of change

const whole_season = "SEASONS\nUSE gulf\nCOVER\nSTORMS\nLIST ida\nREPORT ida"

test "each kind of change is still there after a power failure that follows its OK" {
  with_season(storm_that_strikes_twice, () => {
    lines = each(
      "NEW coast 24",
      "LAYER new 600 700 1",
      "UNLAYER top",
      "LOSS f ida 1 1",
      "SUBMIT\nf ida 1 1\nEND",
      "SPREAD f ida 1 3 1",
      "UNLOSS a",
      "EVENT ida\nCONFIRM 1",
      "PLAN\nBOOK gulf",
      "DROP gulf",
    )
    before = send("bo", whole_season)
    expect not send("ann", lines).contains("ERR")
    after = send("bo", whole_season)
    expect after != before

    power_loss()
    start([])
    expect send("cy", whole_season) == after
  })
}

test "a loss that races a confirmation is either refused or stops it" {
  with_season(storm_that_strikes_twice, () => {
    expect send("ann", "EVENT ida").ends_with("(the best)")
    expect send("bo", "USE gulf").starts_with("OK")
    replies = send_at_once([("ann", "CONFIRM 1"), ("bo", each("LOSS f ida 101 1", "UNLOSS d"))])
    if replies[0].starts_with("OK") {
      expect replies[1].starts_with("ERR final")
      expect send("ann", "STORMS")
        .ends_with("OK 480.00 recovered, 200.00 retained and 500.00 open, of 1,180.00 entered")
    } else {
      expect replies[0].starts_with("ERR stale") and replies[1].starts_with("OK")
      expect send("ann", "COVER").ends_with("OK 700.00 of cover is left")
    }
  })
}

// ## Data from an earlier build

// The build that wrote this folder allowed early windows and both spellings of a storm. Each season
// has 72-hour events and LAYER low 10m 30m 100m.
// - In `early`, ida lost 30m at each of hours 100 and 101, and was confirmed with 29 and 101.
// - In `split`, loss p is zoe's 30m and loss q is Zoe's 25m, both at hour 900.
const old_files: [(Str, [u8])] = embed "../test/old_data/"

fn with_old_data(scenario: fn()) {
  with_server(() => {
    kill()
    for (name, bytes) in old_files { write_file("data/{name}", bytes) }
    start([])
    scenario()
  })
}

test "a storm that was confirmed with an early window stays as it was booked" {
  with_old_data(() => {
    expect send("ann", "USE early\nCOVER").ends_with("OK 60,000,000.00 of cover is left")
    expect send("ann", "LOSS c zoe 900 25m\nEVENT zoe\nCONFIRM 1")
      .ends_with("OK confirmed zoe: choice 1 recovers 15,000,000.00 and retains 10,000,000.00")
    expect send("ann", "REPORT ida") == """
        hours             loss            low      recovered       retained
        29-100   30,000,000.00  20,000,000.00  20,000,000.00  10,000,000.00
        101-172  30,000,000.00  20,000,000.00  20,000,000.00  10,000,000.00
        outside           0.00           0.00           0.00           0.00
        total    60,000,000.00  40,000,000.00  40,000,000.00  20,000,000.00
      OK ida recovered 40,000,000.00 and retained 20,000,000.00
      """
    expect send("ann", "DROP early") == "OK dropped season early"
  })
}

test "a season that was saved with both spellings of a storm keeps both" {
  with_old_data(() => {
    expect not send("ann", "USE split\nLOSS r Zoe 901 1m\nSUBMIT\ns zoe 901 2m\nt Zoe 902 1m\nEND")
      .contains("ERR")
    expect send("ann", "LOSS v ZOE 900 1m").starts_with("ERR exists: there's already a storm Zoe,")
    expect send("ann", "LIST zoe").ends_with("OK 2 losses of 32,000,000.00 in all")
    expect send("ann", "EVENT Zoe\nCONFIRM 1")
      .ends_with("OK confirmed Zoe: choice 1 recovers 17,000,000.00 and retains 10,000,000.00")
    expect send("ann", "UNLOSS s\nLOSS u zoe 903 3m").ends_with("OK entered loss u")
    expect send("ann", "EVENT zoe\nCONFIRM 1")
      .ends_with("OK confirmed zoe: choice 1 recovers 20,000,000.00 and retains 13,000,000.00")
  })
}

test "seasons that an earlier build saved can be planned and booked" {
  with_old_data(() => {
    expect send("ann", "USE split\nPLAN\nBOOK split")
      .ends_with("OK booked 2 storms: the plan recovers 35,000,000.00 and retains 20,000,000.00")
    expect send("ann", "REPORT Zoe").contains("OK Zoe recovered 15,000,000.00 ")

    early = send("ann", "USE early\nREPORT ida")
    expect send("ann", "LOSS c zoe 900 25m\nPLAN\nBOOK early")
      .ends_with("OK booked 1 storm: the plan recovers 15,000,000.00 and retains 10,000,000.00")
    expect send("ann", "USE early\nREPORT ida") == early
  })
}
