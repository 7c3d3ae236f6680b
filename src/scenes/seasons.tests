// Starting, choosing and dropping seasons, and their layers.
import server/scenarios { power_loss, start }
import ../main {
  send, send_at_once, storm_that_strikes_twice, two_layers, with_season, with_server,
}

with scenarios

test "analysts share the seasons, which survive a power failure" {
  with_server(() => {
    expect send("ann", "NEW gulf 72") == "OK using season gulf, with 72-hour events"
    expect send("bo", "new gulf 96") == "ERR exists: there's already a season gulf"
    expect send("bo", "USE coast") == "ERR missing: there's no season coast"

    power_loss()
    start([])
    expect send("cy", "use gulf") == "OK using season gulf, with 72-hour events"
    expect send("cy", "SEASONS") == """
        season  event hours
        gulf             72
      OK 1 season
      """
  })
}

test "of analysts who start the same season at once, one succeeds" {
  with_server(() => {
    replies = send_at_once(["ann", "bo", "cy"].map(who => (who, "NEW gulf 72")))
    expect replies.count(reply => reply.starts_with("OK")) == 1
  })
}

test "after a failed switch of season, later lines don't change the old one" {
  with_server(() => {
    expect send("ann", "NEW gulf 72").starts_with("OK")
    switch = each("USE coast", "USE", "NEW coast never", "NEW gulf 96")
    expect send("ann", "{switch}\nLAYER low 1 2 3").ends_with("with NEW or USE")
  })
}

// ## Layers

test "layers are stacked by threshold, and can't overlap" {
  with_server(() => {
    expect send("ann", "COVER") == "ERR missing: choose a season first, with NEW or USE"
    expect send("ann", "NEW gulf 72").starts_with("OK")
    expect send("ann", "LAYER top 300 600 300") == "OK layer top pays up to 300.00 an event"
    expect send("ann", "LAYER low 100 300.01 400")
      == "ERR overlap: layer top already covers part of that range"
    expect send("ann", "LAYER top 600 700 1") == "ERR exists: there's already a layer top"
    expect send("ann", "LAYER flat 9 9 1")
      == "ERR usage: a layer's ceiling must be above its threshold"
    expect send("ann", "LAYER low 100 300 1.5k").starts_with("OK")
    expect send("ann", "LAYER spare 0 50 50\nUNLAYER spare").ends_with("OK removed layer spare")
    expect send("ann", "UNLAYER spare") == "ERR missing: there's no layer spare"
    expect send("ann", "COVER") == """
        layer  threshold  ceiling  event limit  yearly limit      left
        low       100.00   300.00       200.00      1,500.00  1,500.00
        top       300.00   600.00       300.00        300.00    300.00
      OK 1,800.00 of cover is left
      """
  })
}

// ## Dropping a season

test "a dropped season leaves nothing behind, and takes nothing else with it" {
  with_season(storm_that_strikes_twice, () => {
    expect send("ann", "EVENT ida\nCONFIRM 1\nEVENT zoe").ends_with("(the best)")
    expect send("bo", "NEW gulf-2 72\nLOSS a ida 1 5\nDROP gulf")
      .ends_with("OK dropped season gulf")
    expect send("bo", "STORMS").ends_with(" of 5.00 entered")
    for line in ["DROP gulf", "CONFIRM 1", "LOSS f ida 1 1", "STORMS"] {
      expect send("ann", line) == "ERR missing: there's no season gulf"
    }

    expect send("bo", "NEW gulf 72\nLOSS a ida 1 7\nSTORMS").ends_with("7.00 open, of 7.00 entered")
    expect send("bo", "DROP gulf\nCOVER").ends_with("with NEW or USE")
  })
}

test "DROP ends event mode only if it drops the season in use, and never ends a plan" {
  with_season(two_layers, () => {
    expect send("bo", "NEW coast 72").starts_with("OK")
    expect not send("ann", "LOSS a ida 100 30m\nEVENT ida\nPLAN\nDROP coast").contains("ERR")
    expect send("ann", "CHOICES").ends_with("OK 1 choice for ida")

    expect send("ann", "DROP gulf") == "OK dropped season gulf"
    expect send("ann", "CHOICES") == "ERR missing: choose a storm first, with EVENT"
    expect send("ann", "BOOK gulf") == "ERR missing: there's no season gulf"

    expect not send("bo", "{two_layers}\nLOSS a ida 100 30m").contains("ERR")
    expect send("ann", "BOOK gulf")
      == "OK booked 1 storm: the plan recovers 20,000,000.00 and retains 10,000,000.00"
    expect send("ann", "COVER") == "ERR missing: choose a season first, with NEW or USE"
  })
}
