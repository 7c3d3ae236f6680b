// Planning all of a season's open storms.
import server/scenarios
import ../main {
  cells, row_labels, send, storms_that_compete, two_layers, with_season, with_server,
}

with scenarios

test "a plan saves cover for a later storm, and planning changes nothing" {
  with_season(storms_that_compete, () => {
    before = send("ann", "COVER\nSTORMS")
    expect send("ann", "PLAN") == """
        storm       hours             loss            low            top      recovered       retained
        ida         150-221  45,000,000.00  20,000,000.00  15,000,000.00  35,000,000.00  10,000,000.00
        ida         outside  15,000,000.00           0.00           0.00           0.00  15,000,000.00
        zoe         900-971  30,000,000.00  20,000,000.00           0.00  20,000,000.00  10,000,000.00
        zoe         outside           0.00           0.00           0.00           0.00           0.00
        total                90,000,000.00  40,000,000.00  15,000,000.00  55,000,000.00  35,000,000.00
        cover left                                   0.00  15,000,000.00
      OK the plan recovers 55,000,000.00 and retains 35,000,000.00, 15,000,000.00 more than storm by storm (the best)
      """
    expect send("ann", "COVER\nSTORMS") == before
  })
}

test "a plan passes over no storm, though the total would be the same without it" {
  with_season(storms_that_compete, () => {
    expect send("ann", "LOSS e abe 10 12m").starts_with("OK")
    expect send("ann", "PLAN") == """
        storm       hours              loss            low            top      recovered       retained
        abe         10-81     12,000,000.00   2,000,000.00           0.00   2,000,000.00  10,000,000.00
        abe         outside            0.00           0.00           0.00           0.00           0.00
        ida         150-221   45,000,000.00  20,000,000.00  15,000,000.00  35,000,000.00  10,000,000.00
        ida         outside   15,000,000.00           0.00           0.00           0.00  15,000,000.00
        zoe         900-971   30,000,000.00  18,000,000.00           0.00  18,000,000.00  12,000,000.00
        zoe         outside            0.00           0.00           0.00           0.00           0.00
        total                102,000,000.00  40,000,000.00  15,000,000.00  55,000,000.00  47,000,000.00
        cover left                                    0.00  15,000,000.00
      OK the plan recovers 55,000,000.00 and retains 47,000,000.00, 15,000,000.00 more than storm by storm (the best)
      """
  })
}

test "a plan that gains nothing has the windows of storm by storm" {
  with_season(storms_that_compete, () => {
    expect send("ann", "UNLAYER top").starts_with("OK")
    expect send("ann", "PLAN") == """
        storm       hours             loss            low      recovered       retained
        ida         100-171  30,000,000.00  20,000,000.00  20,000,000.00  10,000,000.00
        ida         200-271  30,000,000.00  20,000,000.00  20,000,000.00  10,000,000.00
        ida         outside           0.00           0.00           0.00           0.00
        zoe         outside  30,000,000.00           0.00           0.00  30,000,000.00
        total                90,000,000.00  40,000,000.00  40,000,000.00  50,000,000.00
        cover left                                   0.00
      OK the plan recovers 40,000,000.00 and retains 50,000,000.00, 0.00 more than storm by storm (the best)
      """
    expect send("ann", "BOOK gulf")
      == "OK booked 2 storms: the plan recovers 40,000,000.00 and retains 50,000,000.00"
    expect send("ann", "REPORT zoe").ends_with("OK zoe recovered 0.00 and retained 30,000,000.00")
  })
}

test "a plan lists the storms as STORMS does, and keeps EVENT's windows where others tie" {
  with_server(() => {
    losses = "LOSS a max 100 40m\nLOSS b max 101 40m\nLOSS c eve 100 25m\nLOSS d nil 5 0"
    expect not send("ann", "{two_layers}\n{losses}").contains("ERR")
    expect send("ann", "PLAN") == """
        storm       hours              loss            low            top      recovered       retained
        nil         outside            0.00           0.00           0.00           0.00           0.00
        eve         100-171   25,000,000.00  15,000,000.00           0.00  15,000,000.00  10,000,000.00
        eve         outside            0.00           0.00           0.00           0.00           0.00
        max         100-171   80,000,000.00  20,000,000.00  30,000,000.00  50,000,000.00  30,000,000.00
        max         outside            0.00           0.00           0.00           0.00           0.00
        total                105,000,000.00  35,000,000.00  30,000,000.00  65,000,000.00  40,000,000.00
        cover left                            5,000,000.00           0.00
      OK the plan recovers 65,000,000.00 and retains 40,000,000.00, 0.00 more than storm by storm (the best)
      """
  })
}

test "a loss of nothing doesn't change which storm is paid" {
  with_season(two_layers, () => {
    losses = "LOSS a ida 100 30m\nLOSS b zoe 500 30m\nLOSS c max 900 30m"
    expect not send("ann", "{losses}\nLOSS z max 0 0\nLOSS n nil 300 0").contains("ERR")
    expect cells(send("ann", "STORMS")).map(row => row[..2].join(" "))
      == ["ida 100-100", "nil 300-300", "zoe 500-500", "max 0-900"]
    expect row_labels(send("ann", "PLAN"))
      == ["ida", "ida", "nil", "zoe", "zoe", "max", "total", "cover"]

    expect send("ann", "BOOK gulf").starts_with("OK booked 4 storms: ")
    expect row_labels(send("ann", "STORMS")) == ["ida", "nil", "zoe", "max"]
    for (storm, recovered) in [
      ("ida", "20,000,000.00"),
      ("zoe", "20,000,000.00"),
      ("max", "0.00"),
    ] {
      expect send("ann", "REPORT {storm}").contains("OK {storm} recovered {recovered} ")
    }
  })
}

test "a plan needs a season with an open storm" {
  with_server(() => {
    expect send("ann", "PLAN") == "ERR missing: choose a season first, with NEW or USE"
    expect send("ann", "NEW gulf 72\nPLAN").ends_with("ERR missing: season gulf has no open storm")
    expect send("ann", "LOSS a ida 1 1\nEVENT ida\nCONFIRM 1\nPLAN").ends_with("has no open storm")
    expect send("ann", "PLAN gulf") == "ERR usage: PLAN"
    expect send("bo", "DROP gulf").starts_with("OK")
    expect send("ann", "PLAN") == "ERR missing: there's no season gulf"
    expect send("ann", "HELP").contains("\n  PLAN  ")
  })
}
