// What waits or is refused for memory's sake. A scene can only pretend to be short of it, so the
// scripts in test/ fill a real server.
import runtime
import server/scenarios { close }
import ../main { make_plan, no_plan, send, send_at_once, storms_that_compete, with_season }

with scenarios

test "when memory is short, a PLAN is refused until another plan has ended" {
  with_season(storms_that_compete, () => {
    expect send("bo", "USE gulf\nEVENT ida").ends_with("(the best)")
    expect send("cy", "USE gulf").starts_with("OK")
    runtime.simulate_memory_shortage(true)
    for who in ["ann", "ann", "ann", "cy"] { make_plan(who) }

    expect send("bo", "PLAN")
      == "ERR full: the server is short of memory for a plan, so DROP a season or end another plan"
    expect send("bo", "BOOK gulf") == no_plan
    expect send("bo", "CHOICES").ends_with("OK 1 choice for ida")

    if each(true, false) { close("ann") } else { _ = send("ann", "USE gulf") }
    make_plan("bo")
    expect send("bo", "DROP gulf") == "OK dropped season gulf"
  })
}

test "a DROP that races PLANs succeeds, and each of those gets a whole plan or a refusal" {
  with_season(storms_that_compete, () => {
    for who in ["bo", "cy"] { expect send(who, "USE gulf").starts_with("OK") }

    plan = send("ann", "PLAN")
    replies = send_at_once([("ann", "PLAN"), ("bo", "DROP gulf"), ("cy", "PLAN")])
    expect replies[1] == "OK dropped season gulf"
    for i in [0, 2] {
      expect replies[i] == plan or replies[i] == "ERR missing: there's no season gulf"
    }
  })
}
