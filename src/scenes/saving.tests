// What survives a failure, and data that an earlier build saved.
import server/scenarios { kill, power_loss, set_disk_fault, start, write_file }
import ../main { send, storm_that_strikes_twice, with_season, with_server }

with scenarios

test "a change that can't be saved isn't seen" {
  with_server(() => {
    expect send("ann", "NEW gulf 72").starts_with("OK")
    set_disk_fault(:full)
    expect send("ann", "NEW coast 72") == "ERR down: the change wasn't saved"
    expect send("bo", "SEASONS").ends_with("OK 1 season")
  })
}

const whole_season = "SEASONS\nUSE gulf\nCOVER\nSTORMS\nLIST ida\nREPORT ida"

test "each kind of change is still there after a power failure that follows its OK" {
  with_season(storm_that_strikes_twice, () => {
    lines = each(
      "NEW coast 24",
      "LAYER new 600 700 1",
      "UNLAYER top",
      "LOSS f ida 1 1",
      "SUBMIT\nf ida 1 1\nEND",
      "SPREAD f ida 1 3 1",
      "UNLOSS a",
      "EVENT ida\nCONFIRM 1",
      "PLAN\nBOOK gulf",
      "DROP gulf",
    )
    before = send("bo", whole_season)
    expect not send("ann", lines).contains("ERR")
    after = send("bo", whole_season)
    expect after != before

    power_loss()
    start([])
    expect send("cy", whole_season) == after
  })
}

// ## Data from an earlier build

// The build that wrote this folder allowed early windows and both spellings of a storm. Each season
// has 72-hour events and LAYER low 10m 30m 100m.
// - In `early`, ida lost 30m at each of hours 100 and 101, and was confirmed with 29 and 101.
// - In `split`, loss p is zoe's 30m and loss q is Zoe's 25m, both at hour 900.
const old_files: [(Str, [u8])] = embed "../../test/old_data/"

fn with_old_data(scenario: fn()) {
  with_server(() => {
    kill()
    for (name, bytes) in old_files { write_file("data/{name}", bytes) }
    start([])
    scenario()
  })
}

test "a storm that was confirmed with an early window stays as it was booked" {
  with_old_data(() => {
    expect send("ann", "USE early\nCOVER").ends_with("OK 60,000,000.00 of cover is left")
    expect send("ann", "LOSS c zoe 900 25m\nEVENT zoe\nCONFIRM 1")
      .ends_with("OK confirmed zoe: choice 1 recovers 15,000,000.00 and retains 10,000,000.00")
    expect send("ann", "REPORT ida") == """
        hours             loss            low      recovered       retained
        29-100   30,000,000.00  20,000,000.00  20,000,000.00  10,000,000.00
        101-172  30,000,000.00  20,000,000.00  20,000,000.00  10,000,000.00
        outside           0.00           0.00           0.00           0.00
        total    60,000,000.00  40,000,000.00  40,000,000.00  20,000,000.00
      OK ida recovered 40,000,000.00 and retained 20,000,000.00
      """
    expect send("ann", "DROP early") == "OK dropped season early"
  })
}

test "a season that was saved with both spellings of a storm keeps both" {
  with_old_data(() => {
    expect not send("ann", "USE split\nLOSS r Zoe 901 1m\nSUBMIT\ns zoe 901 2m\nt Zoe 902 1m\nEND")
      .contains("ERR")
    expect send("ann", "LOSS v ZOE 900 1m").starts_with("ERR exists: there's already a storm Zoe,")
    expect send("ann", "LIST zoe").ends_with("OK 2 losses of 32,000,000.00 in all")
    expect send("ann", "EVENT Zoe\nCONFIRM 1")
      .ends_with("OK confirmed Zoe: choice 1 recovers 17,000,000.00 and retains 10,000,000.00")
    expect send("ann", "UNLOSS s\nLOSS u zoe 903 3m").ends_with("OK entered loss u")
    expect send("ann", "EVENT zoe\nCONFIRM 1")
      .ends_with("OK confirmed zoe: choice 1 recovers 20,000,000.00 and retains 13,000,000.00")
  })
}

test "seasons that an earlier build saved can be planned and booked" {
  with_old_data(() => {
    expect send("ann", "USE split\nPLAN\nBOOK split")
      .ends_with("OK booked 2 storms: the plan recovers 35,000,000.00 and retains 20,000,000.00")
    expect send("ann", "REPORT Zoe").contains("OK Zoe recovered 15,000,000.00 ")

    early = send("ann", "USE early\nREPORT ida")
    expect send("ann", "LOSS c zoe 900 25m\nPLAN\nBOOK early")
      .ends_with("OK booked 1 storm: the plan recovers 15,000,000.00 and retains 10,000,000.00")
    expect send("ann", "USE early\nREPORT ida") == early
  })
}
