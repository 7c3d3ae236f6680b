// Entering losses, one at a time and in batches.
import server/scenarios { close, power_loss, start }
import ../main { one_layer, send, send_at_once, two_layers, with_season, with_server }

with scenarios

test "losses are grouped by storm, and each season has its own" {
  with_server(() => {
    expect send("bo", "NEW gulf-2 72\nLOSS a ida 5 1m").ends_with("OK entered loss a")
    expect send("ann", "NEW gulf 72\nLOSS a ida 90 10.25").ends_with("OK entered loss a")
    expect not send("ann", "LOSS b ida 40 5\nLOSS c zoe 0 7\nLOSS d zoe 8783 1").contains("ERR")
    expect send("ann", "LOSS e zoe 8784 1") == "ERR usage: an hour is a whole number from 0 to 8783"
    expect send("ann", "STORMS") == """
        storm   hours  losses   loss  recovered  retained
        zoe    0-8783       2   8.00       open      open
        ida     40-90       2  15.25       open      open
      OK 0.00 recovered, 0.00 retained and 23.25 open, of 23.25 entered
      """
    expect send("ann", "LIST ida") == """
        reference  hour  amount
        b            40    5.00
        a            90   10.25
      OK 2 losses of 15.25 in all
      """

    expect send("ann", "UNLOSS c\nUNLOSS d") == "OK removed loss c\nOK removed loss d"
    expect send("ann", "UNLOSS d") == "ERR missing: there's no loss d"
    expect send("ann", "LIST zoe") == "ERR missing: there's no loss from a storm zoe"
  })
}

test "a loss can have tabs between its words, and a capital letter after its amount" {
  with_season(two_layers, () => {
    expect send("ann", "LOSS\ta\tida\t100\t25000K") == "OK entered loss a"
    expect send("ann", "LOSS b ida 101 0.005B") == "OK entered loss b"
    expect send("ann", "LIST ida").ends_with("OK 2 losses of 30,000,000.00 in all")
  })
}

test "a loss that's sent twice counts once, and can't be given to two storms" {
  with_server(() => {
    expect send("ann", "NEW gulf 72").starts_with("OK")
    expect send("bo", "USE gulf").starts_with("OK")
    replies = send_at_once(["ann", "bo"].map(who => (who, "LOSS a ida 5 10")))
    expect replies.sorted() == ["OK already had loss a", "OK entered loss a"]

    for other in ["zoe 5 10", "ida 6 10", "ida 5 11"] {
      expect send("ann", "LOSS a {other}") == "ERR exists: there's already a different loss a"
    }

    expect send("ann", "STORMS").ends_with(" of 10.00 entered")
  })
}

// ## Batches

test "a batch gets one reply, and can be sent again" {
  with_server(() => {
    expect send("ann", "NEW gulf 72\nLOSS a ida 1 10").ends_with("loss a")
    expect send("ann", "SUBMIT\na ida 1 10\n\nquit ida 2 20") == ""
    expect send("ann", "end") == "OK entered 1 loss, and already had 1"
    expect send("ann", "STORMS").ends_with(" of 30.00 entered")
    expect send("ann", "END") == "ERR unknown: HELP lists the commands"
  })
}

test "a batch with no rows enters nothing, and is accepted even if its season has been dropped" {
  with_season(two_layers, () => {
    expect send("ann", "SUBMIT\nEND") == "OK entered 0 losses, and already had 0"
    expect send("bo", "DROP gulf").starts_with("OK")
    expect send("ann", "SUBMIT\nEND") == "OK entered 0 losses, and already had 0"
  })
}

test "with no season in use, a batch is refused for that at its END, even if a row is at fault" {
  with_season(two_layers, () => {
    expect send("bo", "SUBMIT\n{each("a ida 1 1", "a ida 1")}") == ""
    expect send("bo", "END") == "ERR missing: choose a season first, with NEW or USE"
  })
}

test "a batch with a fault enters nothing" {
  with_server(() => {
    expect send("ann", "NEW gulf 72").starts_with("OK")
    expect send("ann", "SUBMIT\na ida 1 10\nb ida 2\nDROP gulf\nc ida 3 30\nEND")
      == "ERR usage: row 2: reference storm hour amount"
    expect send("ann", "SUBMIT\na ida 1 10\na zoe 1 10\nEND")
      == "ERR exists: row 2: there's already a different loss a"

    expect send("bo", "USE gulf\nSUBMIT\na ida 1 10").starts_with("OK using")
    close("bo")
    expect send("ann", "STORMS").ends_with(" of 0.00 entered")
  })
}

test "a batch's refusal names a row just when that row is at fault" {
  with_season(one_layer, () => {
    expect send("ann", "LOSS p zoe 900 30m\nEVENT zoe\nCONFIRM 1").contains("OK confirmed")
    expect send("ann", "SUBMIT\nx max 1 1\ny zoe 1 1\nEND")
      == "ERR final: row 2: storm zoe has been confirmed"

    // A row that the season already has is counted, and a blank line isn't.
    expect send("ann", "SUBMIT\np zoe 900 30m\n\nx max 1 1\np max 1 1\nEND")
      == "ERR exists: row 3: there's already a different loss p"

    expect send("bo", "DROP gulf").starts_with("OK")
    expect send("ann", "SUBMIT\nx max 1 1\nEND") == "ERR missing: there's no season gulf"
  })
}

test "whatever fails, a batch is saved whole or not at all, and a retry counts it once" {
  with_server(() => {
    expect send("ann", "NEW gulf 72").starts_with("OK")
    submit = "SUBMIT\na ida 1 10\nb ida 2 20\nEND"
    reply = simulate(() => send("ann", submit))

    retry = send("bo", "USE gulf\n{submit}")
    was_saved = retry.ends_with("OK entered 0 losses, and already had 2")
    was_dropped = retry.ends_with("OK entered 2 losses, and already had 0")
    expect was_saved or (was_dropped and not reply.starts_with("OK"))
    expect send("bo", "STORMS").ends_with(" of 30.00 entered")
  })
}

// ## A storm's spelling

test "a slip of case can't split a storm, and a spelling is free once its last loss is gone" {
  with_season(one_layer, () => {
    expect send("ann", "LOSS p zoe 900 30m\nLOSS q Zoe 900 30m")
      == "OK entered loss p\nERR exists: there's already a storm zoe, which differs from Zoe only in case"
    expect send("ann", "LOSS P max 5 1m") == "OK entered loss P"
    expect send("ann", "LIST Zoe") == "ERR missing: there's no loss from a storm Zoe"
    expect send("ann", "EVENT Zoe") == "ERR missing: there's no loss from a storm Zoe"
    expect send("bo", "NEW Gulf 72\nLOSS q Zoe 900 30m").ends_with("OK entered loss q")
    expect send("ann", "UNLOSS p\nLOSS q Zoe 900 30m") == "OK removed loss p\nOK entered loss q"

    expect send("ann", "EVENT Zoe\nCONFIRM 1").contains("OK confirmed")
    power_loss()
    start([])
    expect send("cy", "USE gulf\nLOSS p zoe 900 30m")
      .contains("ERR exists: there's already a storm Zoe,")
  })
}

test "two rows of a batch can't spell a storm differently" {
  with_season(one_layer, () => {
    expect send("ann", "SUBMIT\na ida 100 1m\nb max 200 1m\nc IDA 101 1m\nEND")
      == "ERR exists: row 3: there's already a storm ida, which differs from IDA only in case"
    expect send("ann", "STORMS").ends_with(" of 0.00 entered")
  })
}

test "of analysts who spell a new storm differently at once, one succeeds" {
  with_season(one_layer, () => {
    spellings = ["zoe", "Zoe", "ZOE"]
    for storm in spellings { expect send(storm, "USE gulf").starts_with("OK") }

    replies = send_at_once(spellings.map(storm => (storm, "LOSS {storm}-1 {storm} 900 30m")))
    expect replies.count(reply => reply.starts_with("OK")) == 1
    expect replies.count(reply => reply.starts_with("ERR exists")) == 2
  })
}
