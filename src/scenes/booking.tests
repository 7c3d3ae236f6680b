// Booking a plan.
import random
import server/scenarios { kill, start }
import ../main {
  cells, make_plan, no_plan, row_labels, send, send_at_once, stale_line, storms_that_compete,
  with_season, with_server,
}

with scenarios

test "a booked plan's storms are confirmed like any others" {
  with_season(storms_that_compete, () => {
    make_plan("ann")
    expect send("ann", "BOOK gulf")
      == "OK booked 2 storms: the plan recovers 55,000,000.00 and retains 35,000,000.00"
    expect send("ann", "BOOK gulf") == no_plan
    expect send("ann", "PLAN") == "ERR missing: season gulf has no open storm"

    kill()
    start([])
    ida = send("bo", "USE gulf\nREPORT ida")
    expect ida.contains("\n  150-221 ") and ida.contains("OK ida recovered 35,000,000.00 ")
    expect send("bo", "REPORT zoe").contains("OK zoe recovered 20,000,000.00 ")
    expect send("bo", "COVER").ends_with("OK 15,000,000.00 of cover is left")
    expect send("bo", "LOSS e zoe 901 1").starts_with("ERR final")
  })
}

// The total in a line such as "OK 5.00 recovered, …" or "…, 5.00 more than …".
fn amount_before(reply: Str, words: Str) -> Int {
  figure = reply.cut_text(words).0.cut_last(' ').1 else panic("there's an amount")
  figure.replace(",", "").replace(".", "").to_int() else panic("it's a number")
}

test "a plan's figures are what confirming one storm at a time gives, and so is storm by storm" {
  set_time_limit(120s)
  with_server(() => {
    var rng = random.new(10), gains = 0
    for _ in 0..200 {
      rows = List.filled_by(16, i => "r{i} s{i % 4} {50 * rng.below(6)} {5 * rng.below(7)}m")
      layers = "LAYER low 10m 30m {40 + 10 * rng.below(8)}m\nLAYER top 30m 60m 200m"
      for who in ["ann", "bo", "cy"] {
        _ = send(who, "DROP {who}\nNEW {who} 72\n{layers}\nSUBMIT\n{rows.join("\n")}\nEND")
      }

      plan = send("ann", "PLAN")
      expect send("ann", "BOOK ann").starts_with("OK booked 4 storms")
      for storm in row_labels(send("bo", "STORMS")) {
        shown = cells(plan).filter(row => row[0] == storm).map(row => copy row[1..])
        starts = shown[..shown.size - 1].map(row => Text(row[0].cut('-').0))
        expect send("bo", "EVENT {storm}").ends_with("(the best)")
        expect cells(send("bo", "TRY {starts.join(" ")}"))[..shown.size] == shown
        expect send("bo", "CONFIRM 2\nREPORT {storm}").ends_with(send("ann", "REPORT {storm}"))
        expect send("cy", "EVENT {storm}\nCONFIRM 1").contains("OK confirmed")
      }

      expect send("ann", "COVER\nSTORMS") == send("bo", "COVER\nSTORMS")
      gain = amount_before(plan, " more than storm by storm")
      totals = ["ann", "cy"].map(who => amount_before(send(who, "STORMS"), " recovered, "))
      expect (amount_before(plan, " and retains "), gain) == (totals[0], totals[0] - totals[1])
      if gain > 0 { gains += 1 }
    }

    expect gains > 10
  })
}

test "BOOK needs a plan for the season that it names, and a refusal keeps the plan" {
  with_season(storms_that_compete, () => {
    expect send("ann", "BOOK gulf") == no_plan
    make_plan("ann")
    expect send("ann", "BOOK") == "ERR usage: BOOK season"
    expect send("ann", "BOOK golf") == "ERR missing: the plan is for gulf, and not for golf"
    expect send("bo", "USE gulf\nBOOK gulf").ends_with(no_plan)
    expect send("ann", "USE gulf\nBOOK gulf").ends_with(no_plan)

    make_plan("ann")
    expect send("ann", "LOSS x ida 160 1m\nBOOK gulf").ends_with(stale_plan)
    expect send("ann", "BOOK\nBOOK golf\nBOKO gulf\nUNLOSS x").ends_with("OK removed loss x")
    expect send("ann", "BOOK gulf").starts_with("OK booked 2 storms: ")
    expect send("ann", "HELP").contains("\n  BOOK season  ")
  })
}

test "PLAN, NEW and USE end a plan, even if they fail" {
  with_season(storms_that_compete, () => {
    make_plan("ann")
    line = each("PLAN now", "NEW gulf 72", "NEW coast 72", "NEW", "USE coast", "USE")
    expect send("ann", "{line}\nBOOK gulf").ends_with(no_plan)
  })
}

test "event mode and a plan don't end each other" {
  with_season(storms_that_compete, () => {
    expect send("ann", "EVENT ida").ends_with("(the best)")
    make_plan("ann")
    tried = send("ann", "TRY 150")
    expect tried.contains("OK choice 2 recovers 35,000,000.00 ") and not tried.contains("stale")

    expect send("ann", "LEAVE\nEVENT zoe\nBOOK gulf").contains("OK booked 2 storms: ")
    expect send("ann", "CHOICES").ends_with("\n{stale_line}\nOK 1 choice for zoe")
    expect send("ann", "CONFIRM 1").starts_with("ERR final")
  })
}

// ## Plans that are out of date

const stale_plan = "ERR stale: the cover or the open storms have changed, so begin again with PLAN"

test "a plan can't be booked while what it rests on is changed, and can once that's undone" {
  with_season(storms_that_compete, () => {
    make_plan("ann")
    (change, undo, refusal) = each(
      ("LOSS n ned 2000 0", "UNLOSS n", stale_plan),
      ("LOSS n zoe 900 0", "UNLOSS n", stale_plan),
      ("UNLOSS d", "LOSS d zoe 900 30m", stale_plan),
      ("UNLOSS d\nLOSS d zoe 901 30m", "UNLOSS d\nLOSS d zoe 900 30m", stale_plan),
      ("UNLOSS d\nLOSS d zoe 900 31m", "UNLOSS d\nLOSS d zoe 900 30m", stale_plan),
      ("UNLOSS d\nLOSS d Zoe 900 30m", "UNLOSS d\nLOSS d zoe 900 30m", stale_plan),
      ("UNLAYER top", "LAYER top 30m 60m 30m", stale_plan),
      ("DROP gulf", storms_that_compete, "ERR missing: there's no season gulf"),
      (
        "DROP gulf\n{storms_that_compete.replace("72", "73")}",
        "DROP gulf\n{storms_that_compete}",
        stale_plan,
      ),
    )
    expect not send("bo", "USE gulf\n{change}").contains("ERR")
    expect send("ann", "BOOK gulf") == refusal
    expect not send("bo", undo).contains("ERR")
    expect send("ann", "BOOK gulf").starts_with("OK booked 2 storms: ")
  })
}

test "a plan is out of date once a colleague has confirmed a storm, even for nothing" {
  with_season(storms_that_compete, () => {
    make_plan("ann")
    lines = each("EVENT zoe\nTRY\nCONFIRM 2", "PLAN\nBOOK gulf")
    expect not send("bo", "USE gulf\n{lines}").contains("ERR")
    expect send("ann", "BOOK gulf") == stale_plan
  })
}

test "after a colleague's changes, a new plan has just the storms that are still open" {
  with_season(storms_that_compete, () => {
    make_plan("ann")
    expect send("bo", "USE gulf\nLOSS n ned 2000 1m").ends_with("OK entered loss n")
    expect send("ann", "BOOK gulf") == stale_plan
    expect send("bo", "UNLOSS n\nEVENT zoe\nCONFIRM 1").contains("OK confirmed zoe")
    expect send("ann", "BOOK gulf") == stale_plan
    expect send("ann", "REPORT ida") == "ERR missing: no storm ida has been confirmed"

    expect send("ann", "PLAN") == """
        storm       hours             loss            low            top      recovered       retained
        ida         150-221  45,000,000.00  20,000,000.00  15,000,000.00  35,000,000.00  10,000,000.00
        ida         outside  15,000,000.00           0.00           0.00           0.00  15,000,000.00
        total                60,000,000.00  20,000,000.00  15,000,000.00  35,000,000.00  25,000,000.00
        cover left                                   0.00  15,000,000.00
      OK the plan recovers 35,000,000.00 and retains 25,000,000.00, 0.00 more than storm by storm (the best)
      """
    expect send("ann", "BOOK gulf")
      == "OK booked 1 storm: the plan recovers 35,000,000.00 and retains 25,000,000.00"
  })
}

test "a plan doesn't rest on the losses' references" {
  with_season(storms_that_compete, () => {
    expect send("ann", "LOSS e zoe 900 1m").starts_with("OK")
    make_plan("ann")
    expect not send("bo", "USE gulf\nUNLOSS d\nLOSS f zoe 900 30m").contains("ERR")
    expect send("ann", "BOOK gulf").starts_with("OK booked 2 storms: ")
  })
}

// ## Races and failures

test "of analysts who book and confirm at once, one succeeds, and a plan is booked whole or not at all" {
  with_season(storms_that_compete, () => {
    expect send("bo", "USE gulf\nEVENT zoe").ends_with("(the best)")
    expect send("cy", "USE gulf").starts_with("OK")
    make_plan("ann")
    make_plan("cy")

    replies = send_at_once([("ann", "BOOK gulf"), ("bo", "CONFIRM 1"), ("cy", "BOOK gulf")])
    expect replies.count(reply => reply.starts_with("OK")) == 1
    open = if replies[1].starts_with("OK") { "60,000,000.00" } else { "0.00" }
    expect send("ann", "STORMS").ends_with(" and {open} open, of 90,000,000.00 entered")
  })
}

test "whatever fails, a plan is booked whole or not at all" {
  with_season(storms_that_compete, () => {
    books = "USE gulf\nCOVER\nSTORMS\nREPORT ida\nREPORT zoe"
    expect send("bo", "USE gulf\nPLAN\nBOOK gulf").contains("OK booked")
    booked = send("bo", books)
    expect not send("bo", "DROP gulf\n{storms_that_compete}").contains("ERR")
    open = send("bo", books)

    make_plan("ann")
    reply = simulate(() => send("ann", "BOOK gulf"))
    after = send("cy", books)
    expect after == booked or (after == open and not reply.starts_with("OK"))
  })
}
