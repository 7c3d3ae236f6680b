// What the tests in scenes/ share. Those run the real main on a simulated network, disk and clock.
import tasks
import server/scenarios { write_bytes }

pub fn with_server(scenario: fn()) { scenarios.run(main, settings: ["--port", "8090"], scenario) }

// ## Seasons to begin with
// Each of these scripts starts the season gulf, with 72-hour events.

// Ann has sent the script, and so has that season in use.
pub fn with_season(script: Str, scenario: fn()) {
  with_server(() => {
    expect not send("ann", script).contains("ERR")
    scenario()
  })
}

// These two have no losses.
pub const one_layer = "NEW gulf 72\nLAYER low 10m 30m 100m"
pub const two_layers = "NEW gulf 72\nLAYER low 10m 30m 40m\nLAYER top 30m 60m 30m"

// The layer has enough for both storms.
pub const one_loss_per_storm = "{one_layer}\nLOSS a ida 100 30m\nLOSS b zoe 900 25m"

// One window can take in either of ida's strikes, or the two losses in the middle.
pub const storm_that_strikes_twice = """
  NEW gulf 72
  LAYER low 100 300 400
  LAYER top 300 600 300
  SUBMIT
  a ida 100 150
  b ida 150 200
  c ida 200 250
  d ida 260 80
  e zoe 900 500
  END
  """

// Storm by storm, ida's two windows use up the low layer, so zoe gets nothing.
pub const storms_that_compete = """
  {two_layers}
  LOSS a ida 100 15m
  LOSS b ida 150 15m
  LOSS c ida 200 30m
  LOSS d zoe 900 30m
  """

// ## Sending

// Sends lines on the named connection, which stays open, and returns all that comes back.
pub fn send(client: Str, lines: Str) -> Text {
  write_bytes(client, "{lines}\n", 10s).bytes().utf8_lossy().trim_end()
}

// Each request is a client and its lines. The test is run again for other orders of them.
pub fn send_at_once(requests: [(Text, Text)]) -> List<Text> {
  simulate(only: [], () => tasks.map(requests, ((client, lines)) => send(client, lines)))
}

pub fn make_plan(client: Str) {
  expect send(client, "PLAN").contains("\nOK the plan recovers ")
}

// ## Reading replies

pub const stale_line = "  stale: these figures are out of date"

pub const no_plan = "ERR missing: make a plan first, with PLAN"

// The words of each of a reply's rows, without its heading.
pub fn cells(reply: Str) -> List<List<Text>> {
  lines = reply.lines()
  lines[1..lines.size - 1].map(line => line.words().map(word => Text(word)))
}

pub fn row_labels(reply: Str) -> List<Text> { cells(reply).map(row => row[0]) }
