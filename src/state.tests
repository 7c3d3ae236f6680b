fn entry(reference: Name, storm: Name) -> Entry {
  Entry { reference, storm, loss: Loss { hour: 5, amount: 150 } }
}

fn confirm_at_5(edit state: State, storm: Name) {
  state.confirm("gulf", storm, state.basis("gulf", storm), Windows(72, [5]))
}

// Ida has been confirmed, and Zoe hasn't.
fn gulf() -> State {
  var state = State {}
  state.add_season("gulf", 72)
  state.add_layer("gulf", Layer { name: "low", threshold: 100, ceiling: 300, yearly_limit: 400 })
  _ = state.add_losses("gulf", [entry("a", "ida"), entry("b", "zoe")])
  confirm_at_5(edit state, "ida")
  state
}

// ## The rules on every change
// These tests break each rule on purpose, which the commands never do.

fn is_allowed(make_edit: fn(edit State) fails Refusal) -> Bool {
  before = gulf()
  var after = copy before, tx = saved_state.fake_tx("", Moment.epoch())
  make_edit(edit after)
  saved_state.run_rules(before, after, edit tx)
  tx.broken_rule is none
}

test "a confirmed settlement can't be changed" {
  expect not is_allowed(state => {
    _ = state.confirmed.update(("gulf", "ida"), row => { row.settlement.outside = 1 })
  })
}

test "a confirmed storm can't gain or lose a loss" {
  expect is_allowed(state => state.losses.put(("gulf", "c"), entry("c", "zoe")))
  expect not is_allowed(state => state.losses.put(("gulf", "c"), entry("c", "ida")))
  expect not is_allowed(state => state.losses.put(("gulf", "a"), entry("a", "zoe")))
  expect not is_allowed(state => state.losses.remove(("gulf", "a")))
}

test "a storm can't be confirmed without using up cover" {
  expect is_allowed(state => confirm_at_5(edit state, "zoe"))
  expect not is_allowed(state => {
    unspent = state.season("gulf")
    confirm_at_5(edit state, "zoe")
    state.seasons.put("gulf", unspent)
  })
}
