// Spreading a figure over a run of hours.
import random
import server/scenarios { kill, start }
import ../main { make_plan, row_labels, send, send_at_once, two_layers, with_season, with_server }

with scenarios

test "a spread enters a loss for each hour, and they survive a crash" {
  with_season(two_layers, () => {
    expect send("ann", "HELP").contains("  SPREAD reference storm first-hour last-hour amount  ")
    expect send("ann", "SPREAD a ida 100 103 10m") == "OK entered 4 losses, and already had 0"

    kill()
    start([])
    expect send("bo", "USE gulf").starts_with("OK")
    expect send("bo", "LIST ida") == """
        reference  hour        amount
        a.100       100  2,500,000.00
        a.101       101  2,500,000.00
        a.102       102  2,500,000.00
        a.103       103  2,500,000.00
      OK 4 losses of 10,000,000.00 in all
      """
  })
}

test "a spread figure falls in more than one window" {
  with_season(two_layers, () => {
    expect send("ann", "SPREAD flood ida 100 219 60m") == "OK entered 120 losses, and already had 0"
    expect send("ann", "LIST ida").count(" 500,000.00\n") == 120

    best = send("ann", "EVENT ida")
    expect row_labels(best) == ["100-171", "172-243", "outside", "total", "cover"]
    expect best.ends_with("recovers 40,000,000.00 and retains 20,000,000.00 (the best)")
    expect send("ann", "TRY 100").contains("OK choice 2 recovers 26,000,000.00 ")
  })
}

test "what's recovered and retained adds up to a spread figure that doesn't divide exactly" {
  with_server(() => {
    expect not send("ann", "NEW gulf 72\nLAYER all 0 60 60").contains("ERR")
    expect send("ann", "SPREAD a ida 1 3 100\nEVENT ida")
      .ends_with("recovers 60.00 and retains 40.00 (the best)")
    expect send("ann", "SPREAD b zoe 1 10 0.05\nEVENT zoe")
      .ends_with("recovers 0.05 and retains 0.00 (the best)")
    expect send("ann", "SPREAD b zoe 1 10 0.05") == "OK entered 0 losses, and already had 10"
  })
}

test "a spread that's sent again enters only what's missing" {
  with_season(two_layers, () => {
    spread = "SPREAD a ida 100 103 10m"
    expect send("ann", spread) == "OK entered 4 losses, and already had 0"
    expect send("ann", spread) == "OK entered 0 losses, and already had 4"
    expect send("ann", "spread a ida 0100 0103 10,000k") == "OK entered 0 losses, and already had 4"
    expect send("ann", "UNLOSS a.101") == "OK removed loss a.101"
    expect send("ann", spread) == "OK entered 1 loss, and already had 3"

    before = send("ann", "LIST ida")
    expect send("ann", "SPREAD a ida 100 103 20m")
      == "ERR exists: there's already a different loss a.100"
    expect send("ann", "LIST ida") == before
  })
}

test "a spread that clashes enters nothing, and its refusal names no row" {
  with_season(two_layers, () => {
    expect send("ann", "LOSS b.202 ida 5 1m").starts_with("OK")
    expect send("ann", "SPREAD b ida 200 203 4m")
      == "ERR exists: there's already a different loss b.202"
    expect send("ann", "SPREAD c Ida 300 301 2m")
      == "ERR exists: there's already a storm ida, which differs from Ida only in case"
    expect send("ann", "LIST ida").ends_with("OK 1 loss of 1,000,000.00 in all")
  })
}

test "a spread needs a season, hours in order and references that fit" {
  with_season(two_layers, () => {
    long = "r".repeat(36)
    for (arguments, why) in [
      ("a ida 103 100 10m", "the last hour can't be before the first"),
      ("a ida 8783 8784 2", "an hour is a whole number from 0 to 8783"),
      ("a ida 100 10m", "SPREAD reference storm first-hour last-hour amount"),
      ("{long} ida 999 1000 2m", "a reference is up to 40 characters, with its dot and hour"),
      ("a/b ida 1 2 2m", "a name is up to 40 letters, digits, or any of - _ ."),
    ] {
      expect send("ann", "SPREAD {arguments}") == "ERR usage: {why}"
    }

    // The limit is on the whole figure, though each share would be within it.
    expect send("ann", "SPREAD a ida 1 2 1001b").starts_with("ERR usage: an amount looks like")
    expect send("ann", "STORMS").ends_with(" of 0.00 entered")

    expect send("ann", "SPREAD {long} ida 998 999 2m") == "OK entered 2 losses, and already had 0"
    one = "SPREAD one zoe 7 7 0.01"
    expect send("ann", one) == "OK entered 1 loss, and already had 0"
    expect send("ann", "LIST zoe") == """
        reference  hour  amount
        one.7         7    0.01
      OK 1 loss of 0.01 in all
      """

    expect send("bo", one) == "ERR missing: choose a season first, with NEW or USE"
    expect send("bo", "DROP gulf").starts_with("OK")
    expect send("ann", one) == "ERR missing: there's no season gulf"
  })
}

test "a spread can't be a row of a batch, but a row's reference can still be SPREAD" {
  with_season(two_layers, () => {
    expect send("ann", "SUBMIT\nSPREAD a ida 100 103 10m\nEND")
      == "ERR usage: row 1: reference storm hour amount"
    expect send("ann", "SUBMIT\nSPREAD ida 100 1\nEND") == "OK entered 1 loss, and already had 0"
    expect send("ann", "STORMS").ends_with(" of 1.00 entered")
  })
}

test "a spread puts figures and plans out of date, and can't add to a confirmed storm" {
  with_season(two_layers, () => {
    expect not send("ann", "SPREAD a ida 100 103 40m\nEVENT ida").contains("ERR")
    make_plan("ann")
    expect send("ann", "SPREAD b ida 104 105 2m").starts_with("OK")
    expect send("ann", "CONFIRM 1").starts_with("ERR stale")
    expect send("ann", "BOOK gulf").starts_with("ERR stale")

    expect send("ann", "EVENT ida\nCONFIRM 1")
      .ends_with("OK confirmed ida: choice 1 recovers 32,000,000.00 and retains 10,000,000.00")
    expect send("ann", "SPREAD c ida 300 301 2m") == "ERR final: storm ida has been confirmed"
    expect send("ann", "SPREAD b ida 104 105 2m") == "OK entered 0 losses, and already had 2"
  })
}

// The batch that an analyst would write by hand.
fn by_hand(reference: Str, storm: Str, first: Int, last: Int, cents: Int) -> Text {
  var rows = "", left = cents
  for hour in first..=last {
    share = left.ceil_div(last - hour + 1)
    left -= share
    rows.add("{reference}.{hour} {storm} {hour} {share / 100}.{(share % 100).zero_pad(2)}\n")
  }

  "SUBMIT\n{rows}END"
}

fn without_row(reply: Str) -> Text {
  (reason, rest) = reply.cut_text(" row ")
  if rest?.cut(':').1 is some(message) { "{reason}{message}" } else { reply }
}

// Whether one of ann's storms has a piece of this reference outside these hours.
fn has_stray_piece(reference: Str, first: Int, last: Int) -> Bool {
  send("ann", "LIST ida\nLIST Ida\nLIST zoe").lines().any(line => {
    line.words().list() is [name, digits, _]
      and name == "{reference}.{digits}"
      and digits.to_int() is some(hour)
      and not (first <= hour <= last)
  })
}

test "a spread is accepted or refused just as a batch of its losses is, unless it has other pieces" {
  with_server(() => {
    var rng = random.new(17), outcomes = Set<Text>()
    storms = ["ida", "ida", "Ida", "zoe"]
    others = ["UNLOSS a.9", "LOSS b.10 zoe 10 1", "EVENT zoe\nCONFIRM 1"]
    for round in 0..40 {
      expect send("ann", "NEW spread-{round} 72").starts_with("OK")
      expect send("bo", "NEW batch-{round} 72").starts_with("OK")
      for _ in 0..8 {
        reference = ["a", "b", "c"][rng.below(3)]
        storm = storms[rng.below(storms.size)]
        first = 7 + rng.below(4)
        last = first + rng.below(3)
        whole = 1 + rng.below(2)
        line = "SPREAD {reference} {storm} {first} {last} {whole}"
        is_moved = has_stray_piece(reference, first, last)
        reply = send("ann", line)
        if is_moved {
          expect reply.starts_with("ERR exists: ") and reply.ends_with(" outside those hours")
        } else {
          expect (line, reply)
            == (line, without_row(send("bo", by_hand(reference, storm, first, last, whole * 100))))
        }

        outcomes.add(reply.first_bytes(9))

        look = "{others[rng.below(others.size)]}\nLIST ida\nLIST Ida\nLIST zoe"
        expect send("ann", look) == send("bo", look)
      }
    }

    expect outcomes.keys().sorted() == ["ERR exist", "ERR final", "OK entere"]
  })
}

test "whatever fails, a spread is saved whole or not at all, and a retry counts it once" {
  with_season(two_layers, () => {
    spread = "SPREAD a ida 100 102 100"
    reply = simulate(() => send("ann", spread))

    retry = send("bo", "USE gulf\n{spread}")
    was_saved = retry.ends_with("OK entered 0 losses, and already had 3")
    was_dropped = retry.ends_with("OK entered 3 losses, and already had 0")
    expect was_saved or (was_dropped and not reply.starts_with("OK"))
    expect send("bo", "STORMS").ends_with(" of 100.00 entered")
  })
}

// ## A figure that's sent again

fn stray_piece(reference: Str) -> Text {
  "ERR exists: there's already a loss {reference}, a piece of a outside those hours"
}

fn expect_in_the_way(line: Str, reference: Str) {
  reply = send("ann", line)
  expect (line, reply.starts_with("ERR exists: "), reply.contains(" loss {reference},"))
    == (line, true, true)
}

test "a spread figure can't be entered again with other hours, another storm or as one loss" {
  with_season(two_layers, () => {
    expect send("ann", "SPREAD a ida 100 103 20m").starts_with("OK")
    expect_in_the_way("SPREAD a ida 200 203 20m", "a.100")
    expect_in_the_way("SPREAD a ida 102 105 20m", "a.100")
    expect_in_the_way("SPREAD a zoe 300 303 20m", "a.100")
    expect_in_the_way("SPREAD a ida 100 101 10m", "a.102")
    expect_in_the_way("LOSS a ida 100 20m", "a.100")
    expect send("ann", "SUBMIT\nb ida 1 1\na ida 100 20m\nEND")
      == "ERR exists: row 2: there's already a loss a.100, which is a piece of a"
    expect send("ann", "STORMS").ends_with(" of 20,000,000.00 entered")
    expect send("ann", "EVENT ida").contains("OK choice 1 recovers 10,000,000.00 ")
  })
}

test "a spread can be repeated, lengthened, or moved once its pieces are removed" {
  with_season(two_layers, () => {
    spread = "SPREAD a ida 100 103 20m"
    expect send("ann", "{spread}\n{spread}").ends_with("OK entered 0 losses, and already had 4")
    expect send("ann", "UNLOSS a.101\n{spread}").ends_with("OK entered 1 loss, and already had 3")
    expect send("ann", "SPREAD a ida 100 107 40m") == "OK entered 4 losses, and already had 4"
    expect send("ann", "LIST ida").ends_with("OK 8 losses of 40,000,000.00 in all")

    for hour in 100..=107 { expect send("ann", "UNLOSS a.{hour}").starts_with("OK") }

    expect send("ann", "SPREAD a ida 200 203 20m") == "OK entered 4 losses, and already had 0"
  })
}

test "a loss can't be spread until it's removed, and only a loss at its own hour is a piece" {
  with_season(two_layers, () => {
    spread = "SPREAD flood ida 100 103 20m"
    expect send("ann", "LOSS flood ida 100 20m").starts_with("OK")
    expect_in_the_way(spread, "flood")
    expect send("ann", "UNLOSS flood\n{spread}").ends_with("OK entered 4 losses, and already had 0")
    expect send("ann", "EVENT ida").contains("OK choice 1 recovers 10,000,000.00 ")

    for reference in ["b.1", "b.x", "b.0500", "c.1"] {
      expect send("ann", "LOSS {reference} ida 500 1").starts_with("OK")
    }

    expect send("ann", "SPREAD b ida 600 601 2") == "OK entered 2 losses, and already had 0"
    expect send("ann", "LOSS c ida 500 1") == "OK entered loss c"
  })
}

test "a loss is refused for a piece in its way before it's refused for a confirmed storm" {
  with_season(two_layers, () => {
    expect not send("ann", "SPREAD a ida 100 103 20m\nEVENT ida\nCONFIRM 1").contains("ERR")
    expect send("ann", "LOSS a ida 100 20m")
      == "ERR exists: there's already a loss a.100, which is a piece of a"
    expect send("ann", "LOSS b ida 100 20m") == "ERR final: storm ida has been confirmed"
  })
}

test "a piece that's sent by LOSS is accepted, and stops a repeat of the spread until it's removed" {
  with_season(two_layers, () => {
    spread = "SPREAD a ida 100 103 20m"
    expect send("ann", spread).starts_with("OK")
    expect send("ann", "LOSS a.200 ida 200 1m") == "OK entered loss a.200"
    expect send("ann", spread) == stray_piece("a.200")
    expect send("ann", "UNLOSS a.200") == "OK removed loss a.200"
    expect send("ann", spread) == "OK entered 0 losses, and already had 4"
  })
}

test "of a loss and a spread that are sent at once with one reference, one is entered" {
  with_season(two_layers, () => {
    expect send("bo", "USE gulf").starts_with("OK")
    replies = send_at_once([("ann", "LOSS a ida 100 20m"), ("bo", "SPREAD a ida 100 103 20m")])
    expect replies.map(reply => reply.first_bytes(10)).sorted() == ["ERR exists", "OK entered"]
    expect send("ann", "STORMS").ends_with(" of 20,000,000.00 entered")
  })
}

test "a season that has both a loss and its pieces keeps both, and takes repeats of each loss" {
  with_season(two_layers, () => {
    both = "SUBMIT\na ida 100 20m\na.100 ida 100 20m\nEND"
    expect send("ann", both) == "OK entered 2 losses, and already had 0"

    kill()
    start([])
    expect send("bo", "USE gulf\n{both}").ends_with("OK entered 0 losses, and already had 2")
    expect send("bo", "LOSS a ida 100 20m") == "OK already had loss a"
    expect send("bo", "SPREAD a ida 100 100 20m")
      == "ERR exists: there's already a loss a, which isn't spread"
    expect send("bo", "STORMS").ends_with(" of 40,000,000.00 entered")
    expect send("bo", "UNLOSS a\nSUBMIT\nb.1 ida 1 1\nb ida 1 1\nEND")
      .ends_with("ERR exists: row 2: there's already a loss b.1, which is a piece of b")
  })
}

test "of spreads that are sent at once, the same one counts once, and clashing ones don't mix" {
  with_season(two_layers, () => {
    for who in ["bo", "cy"] { expect send(who, "USE gulf").starts_with("OK") }

    same = "SPREAD a ida 100 102 100"
    replies = send_at_once([("ann", same), ("bo", same), ("cy", "SPREAD a ida 99 100 8")])

    if replies[2] == stray_piece("a.101") {
      expect replies[..2].sorted()
        == ["OK entered 0 losses, and already had 3", "OK entered 3 losses, and already had 0"]
      expect send("ann", "LIST ida").ends_with("OK 3 losses of 100.00 in all")
    } else {
      clash = stray_piece("a.99")
      expect replies == [clash, clash, "OK entered 2 losses, and already had 0"]
      expect send("ann", "LIST ida").ends_with("OK 2 losses of 8.00 in all")
    }
  })
}
