// How a connection begins and ends.
import server/scenarios { wait, write_bytes }
import ../main { one_layer, send, with_season, with_server }

with scenarios

test "a typo is forgiven, unless it's the first thing sent" {
  with_server(() => {
    stranger = write_bytes("stranger", "\nEHLO there\nNEW gulf 72\n", 1s)
    expect stranger.bytes() == "ERR unknown: HELP lists the commands\n"
    expect stranger.is_closed()

    expect send("ann", "SEASONS").ends_with("OK 0 seasons")
    expect send("ann", "NWE gulf 72") == "ERR unknown: HELP lists the commands"
    expect send("ann", "NEW gulf") == "ERR usage: NEW season hours"
    expect send("ann", "NEW gulf 0") == "ERR usage: an event lasts from 1 to 8784 whole hours"
    expect send("ann", "NEW a/b 72").starts_with("ERR usage: a name is")
    expect send("ann", "HELP").contains("  USE season  ")

    farewell = write_bytes("ann", "QUIT\r\nNEW gulf 72\r\n", 1s)
    expect farewell.bytes() == "OK goodbye\n"
    expect farewell.is_closed()
  })
}

test "a client is told why its connection is closed" {
  with_server(() => {
    expect send("long", "x".repeat(70_000)) == "ERR closing: the line is too long"

    expect send("quiet", "NEW gulf 72").starts_with("OK")
    wait(61m, jumps: 10)
    expect write_bytes("quiet", "", 1s).bytes()
      == "ERR closing: the connection was idle for too long\n"
  })
}

test "a client that falls silent in a line or a batch is told what wasn't carried out" {
  with_season(one_layer, () => {
    (sent, dropped) = each(
      ("LOSS a ida 1 1", "the last line had no line ending, so it wasn't carried out"),
      ("SUBMIT\na ida 1 1\n", "the batch had no complete END line, so none of it was entered"),
    )
    expect write_bytes("ann", sent, 1s).bytes() == ""
    wait(61m, jumps: 10)
    farewell = write_bytes("ann", "", 1s)
    expect farewell.bytes() == "ERR closing: the connection was idle for too long, and {dropped}\n"
    expect farewell.is_closed()
    expect send("bo", "USE gulf\nSTORMS").ends_with(" of 0.00 entered")
  })
}

test "QUIT in a batch enters none of it, says so and closes the connection" {
  with_season(one_layer, () => {
    rows = each("", "a ida 1 10\n", "a ida 1\n")
    farewell = write_bytes("ann", "SUBMIT\n{rows}{each("QUIT", " quit \r")}\nEND\nDROP gulf\n", 1s)
    expect farewell.bytes()
      == "ERR closing: the batch had no complete END line, so none of it was entered\n"
    expect farewell.is_closed()
    expect send("bo", "USE gulf\nSTORMS").ends_with(" of 0.00 entered")
  })
}
