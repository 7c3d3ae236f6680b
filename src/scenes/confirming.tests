// Confirming one storm.
import random
import server/scenarios { power_loss, start }
import ../main {
  one_loss_per_storm, send, send_at_once, stale_line, storm_that_strikes_twice, with_season,
  with_server,
}

with scenarios

test "confirming a storm leaves less cover for the next" {
  with_season(storm_that_strikes_twice, () => {
    expect send("ann", "EVENT zoe").ends_with("recovers 400.00 and retains 100.00 (the best)")
    expect send("ann", "EVENT ida\nCONFIRM 2").ends_with("ERR missing: there's no choice 2")
    expect send("ann", "CONFIRM") == "ERR usage: CONFIRM choice [storm]"
    expect send("ann", "TRY 150\nCONFIRM 2")
      .ends_with("OK confirmed ida: choice 2 recovers 350.00 and retains 330.00")
    expect send("ann", "CONFIRM 2") == "ERR missing: choose a storm first, with EVENT"

    power_loss()
    start([])
    expect send("bo", "USE gulf\nCOVER").ends_with("OK 350.00 of cover is left")
    expect send("bo", "EVENT zoe").ends_with("recovers 350.00 and retains 150.00 (the best)")
    expect send("bo", "CONFIRM 1\nCOVER").ends_with("OK 0.00 of cover is left")
  })
}

test "a confirmed storm is final, and so are the layers that paid for it" {
  with_season(storm_that_strikes_twice, () => {
    expect send("ann", "EVENT ida\nCONFIRM 1").contains("OK confirmed")
    for line in ["EVENT ida", "LOSS f ida 1 1", "UNLOSS a", "LAYER new 600 700 1", "UNLAYER top"] {
      expect send("ann", line).starts_with("ERR final")
    }

    expect send("ann", "LOSS a ida 100 150") == "OK already had loss a"
    expect send("ann", "LOSS f zoe 901 1") == "OK entered loss f"
  })
}

test "the season's totals, and a confirmed storm's report" {
  with_season(storm_that_strikes_twice, () => {
    expect send("ann", "REPORT ida") == "ERR missing: no storm ida has been confirmed"
    expect send("ann", "EVENT ida\nTRY 150\nCONFIRM 2").contains("OK confirmed")
    expect send("ann", "STORMS") == """
        storm    hours  losses    loss  recovered  retained
        ida    100-260       4  680.00     350.00    330.00
        zoe    900-900       1  500.00       open      open
      OK 350.00 recovered, 330.00 retained and 500.00 open, of 1,180.00 entered
      """
    expect send("ann", "REPORT ida") == """
        hours      loss     low     top  recovered  retained
        150-221  450.00  200.00  150.00     350.00    100.00
        outside  230.00    0.00    0.00       0.00    230.00
        total    680.00  200.00  150.00     350.00    330.00
      OK ida recovered 350.00 and retained 330.00
      """
  })
}

// ## Booking the storm that was meant

test "a typo can't book the storm that a script meant to leave" {
  with_season(one_loss_per_storm, () => {
    expect send("ann", "EVENT ida\nTRY\nEVNT zoe").ends_with("ERR unknown: HELP lists the commands")
    expect send("ann", "CONFIRM 1")
      == "ERR usage: CONFIRM choice storm, since a command was mistyped in event mode on ida"
    expect send("ann", "CONFIRM 1 zoe") == "ERR missing: event mode is on ida, and not on zoe"
    expect send("ann", "CHOICES").ends_with("OK 2 choices for ida")
    expect send("ann", "CONFIRM 1 ida")
      == "OK confirmed ida: choice 1 recovers 20,000,000.00 and retains 10,000,000.00"
    expect send("ann", "EVENT zoe\nCONFIRM 1")
      .ends_with("OK confirmed zoe: choice 1 recovers 15,000,000.00 and retains 10,000,000.00")
  })
}

const script_lines: List<Text> = [
  "EVENT ida", "EVENT zoe", "EVENT nobody", "EVNT zoe", "END", "TRY", "CONFIRM 9 ida", "CONFIRM 9",
  "LEAVE",
]

// How the reply to CONFIRM 1 begins after these lines, written from the rules in NOTES.md.
fn plain_confirm_reply(lines: [Text], named: Str) -> Text {
  var storm = "", has_typo = false
  for line in lines {
    match line[..] {
      "EVENT ida" | "EVENT zoe" => {
        storm = line.trim_prefix("EVENT ")
        has_typo = false
      }
      "EVENT nobody" | "LEAVE" => storm = ""
      "EVNT zoe" | "END" => has_typo = true
      else => {}
    }
  }

  if storm == "" or (named != "" and named != storm) { return "ERR missing:" }
  if named == "" and has_typo { return "ERR usage: CONFIRM choice storm," }
  "OK confirmed {storm}:"
}

test "whatever a script has sent, CONFIRM books only the storm that it means" {
  named = each("", "ida", "zoe", "IDA")
  with_season(one_loss_per_storm, () => {
    var rng = random.new(9)
    for round in 0..150 {
      lines = ["EVENT ida"]
        + List.filled_by(rng.below(5), _ => script_lines[rng.below(script_lines.size)])
      _ = send("ann", "NEW s{round} 72\nLOSS a ida 1 1\nLOSS b zoe 2 2\n{lines.join("\n")}")
      expected = plain_confirm_reply(lines, named)
      expect (lines, send("ann", "CONFIRM 1 {named}").first_bytes(expected.size))
        == (lines, expected)

      for storm in ["ida", "zoe"] {
        is_booked = send("ann", "REPORT {storm}").contains("OK {storm} recovered")
        expect is_booked == (expected == "OK confirmed {storm}:")
      }
    }
  })
}

// ## Figures that are out of date

test "figures that are out of date can't be confirmed" {
  with_season(storm_that_strikes_twice, () => {
    expect send("ann", "EVENT ida").ends_with("(the best)")
    meanwhile = each("LOSS f ida 101 0.01", "UNLOSS d", "UNLAYER top", "EVENT zoe\nCONFIRM 1")
    expect not send("bo", "USE gulf\n{meanwhile}").contains("ERR")
    expect send("ann", "CONFIRM 1").starts_with("ERR stale")
    expect send("ann", "EVENT ida\nCONFIRM 1").contains("OK confirmed")
  })
}

const looks: List<Text> = ["TRY 100", "SCAN", "CHOICES"]

test "figures that are out of date say so, until the next EVENT" {
  with_season(one_loss_per_storm, () => {
    expect send("ann", "EVENT ida").ends_with("(the best)")
    expect send("bo", "USE gulf\nLOSS c zoe 901 1m").ends_with("OK entered loss c")
    expect not send("ann", "TRY 100").contains("stale")

    expect send("bo", "EVENT zoe\nCONFIRM 1").contains("OK confirmed zoe")
    expect send("ann", "TRY 100") == """
        hours                loss            low      recovered       retained
        100-171     30,000,000.00  20,000,000.00  20,000,000.00  10,000,000.00
        outside              0.00           0.00           0.00           0.00
        total       30,000,000.00  20,000,000.00  20,000,000.00  10,000,000.00
        cover left                 80,000,000.00
        stale: these figures are out of date
      OK choice 3 recovers 20,000,000.00 and retains 10,000,000.00 (0.00 recovered against choice 1)
      """
    expect send("ann", "SCAN")
      .ends_with("\n{stale_line}\nOK one window alone recovers up to 20,000,000.00")
    expect send("ann", "CHOICES").ends_with("\n{stale_line}\nOK 3 choices for ida")
    expect send("ann", "TRY 0") == "ERR missing: the window at 0 holds no loss from ida"
    expect send("ann", "CONFIRM 1").starts_with("ERR stale")

    expect not send("ann", "EVENT ida\n{looks.join("\n")}").contains("stale")
  })
}

// Some of these undo others, and some change nothing that ida's figures rest on.
const changes: List<Text> = [
  "LOSS c ida 101 0",
  "UNLOSS c",
  "UNLOSS a",
  "LOSS a ida 100 30m",
  "LOSS d zoe 901 1m",
  "LAYER top 30m 60m 1m",
  "UNLAYER top",
  "EVENT zoe\nCONFIRM 1",
  "EVENT zoe\nTRY\nCONFIRM 2",
  "EVENT ida\nTRY\nCONFIRM 2",
  "DROP gulf",
  "NEW gulf 72\nLAYER low 10m 30m 100m\nLOSS a ida 100 30m",
  "NEW gulf 96\nLAYER low 10m 30m 100m\nLOSS a ida 100 30m",
]

test "after any two changes, the figures are kept, and marked just when CONFIRM is refused" {
  first = each(0..changes.size)
  with_server(() => {
    for second in changes {
      _ = send("bo", "DROP gulf\nNEW gulf 72\nLAYER low 10m 30m 100m")
      expect not send("bo", "LOSS a ida 100 30m\nLOSS b zoe 900 25m").contains("ERR")
      expect send("ann", "USE gulf\nEVENT ida").ends_with("(the best)")
      before = looks.map(look => send("ann", look))

      expect send("ann", "EVENT ida").ends_with("(the best)")
      _ = send("bo", "{changes[first]}\n{second}")
      after = looks.map(look => send("ann", look))

      warning = if send("ann", "CONFIRM 1 ida").starts_with("OK") { "" } else { "\n{stale_line}" }
      expect (second, after)
        == (second, before.map(reply => reply.replace("\nOK", "{warning}\nOK")))
    }
  })
}

test "another storm's losses don't put figures out of date" {
  with_season(storm_that_strikes_twice, () => {
    expect send("ann", "EVENT ida\nLOSS f zoe 901 1\nCONFIRM 1").contains("OK confirmed")
  })
}

// ## Races and failures

test "analysts who confirm at once can't both use the same cover" {
  with_season(storm_that_strikes_twice, () => {
    storms = [("bo", "ida"), ("cy", "ida"), ("di", "zoe")]
    for (who, storm) in storms {
      expect send(who, "USE gulf\nEVENT {storm}").ends_with("(the best)")
    }

    replies = send_at_once(storms.map(((who, _)) => (who, "CONFIRM 1")))
    expect replies.count(reply => reply.starts_with("OK")) == 1
    left = if replies[2].starts_with("OK") { "300.00" } else { "220.00" }
    expect send("ann", "COVER").ends_with("OK {left} of cover is left")
  })
}

test "a loss that races a confirmation is either refused or stops it" {
  with_season(storm_that_strikes_twice, () => {
    expect send("ann", "EVENT ida").ends_with("(the best)")
    expect send("bo", "USE gulf").starts_with("OK")
    replies = send_at_once([("ann", "CONFIRM 1"), ("bo", each("LOSS f ida 101 1", "UNLOSS d"))])
    if replies[0].starts_with("OK") {
      expect replies[1].starts_with("ERR final")
      expect send("ann", "STORMS")
        .ends_with("OK 480.00 recovered, 200.00 retained and 500.00 open, of 1,180.00 entered")
    } else {
      expect replies[0].starts_with("ERR stale") and replies[1].starts_with("OK")
      expect send("ann", "COVER").ends_with("OK 700.00 of cover is left")
    }
  })
}

test "whatever fails, a storm is confirmed and paid for together, and only once" {
  with_season(storm_that_strikes_twice, () => {
    expect send("ann", "EVENT ida").ends_with("(the best)")
    reply = simulate(() => send("ann", "CONFIRM 1"))

    retry = send("bo", "USE gulf\nEVENT ida\nCONFIRM 1")
    was_saved = retry.contains("ERR final")
    was_dropped = retry.contains("OK confirmed ida: choice 1 recovers 480.00")
    expect was_saved or (was_dropped and not reply.starts_with("OK"))
    expect send("bo", "COVER").ends_with("OK 220.00 of cover is left")
  })
}
