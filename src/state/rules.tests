// These tests break each rule on purpose, which the commands never do.

fn is_allowed(make_edit: fn(edit State) fails Refusal) -> Bool {
  before = gulf()
  var after = copy before, tx = saved_state.fake_tx("", Moment.epoch())
  make_edit(edit after)
  saved_state.run_rules(before, after, edit tx)
  tx.broken_rule is none
}

test "a confirmed settlement can't be changed" {
  expect not is_allowed(state => {
    _ = state.confirmed.update(("gulf", "ida"), row => { row.settlement.outside = 1 })
  })
}

test "a confirmed storm can't gain or lose a loss" {
  expect is_allowed(state => state.losses.put(("gulf", "c"), entry("c", "zoe")))
  expect not is_allowed(state => state.losses.put(("gulf", "c"), entry("c", "ida")))
  expect not is_allowed(state => state.losses.put(("gulf", "a"), entry("a", "zoe")))
  expect not is_allowed(state => state.losses.remove(("gulf", "a")))
}

test "a season's terms can't change once a storm is confirmed" {
  expect not is_allowed(state => {
    _ = state.seasons.update("gulf", season => { season.window_hours = 96 })
  })

  expect not is_allowed(state => {
    var season = state.season("gulf")
    season.cover.add_layer(Layer { name: "new", threshold: 900, ceiling: 999, yearly_limit: 1 })
    state.seasons.put("gulf", season)
  })
}

test "a storm can't be confirmed without using up cover" {
  expect is_allowed(state => confirm_at_5(edit state, "zoe"))
  expect not is_allowed(state => {
    unspent = state.season("gulf")
    confirm_at_5(edit state, "zoe")
    state.seasons.put("gulf", unspent)
  })
}

// Confirms Zoe, whose loss of 150 recovers 50 from the low layer, and then alters what's booked.
fn is_allowed_for_zoe(alter: fn(edit Settlement)) -> Bool {
  is_allowed(state => {
    confirm_at_5(edit state, "zoe")
    _ = state.confirmed.update(("gulf", "zoe"), row => alter(edit row.settlement))
  })
}

test "a payment can't be charged to the wrong layer" {
  expect is_allowed_for_zoe(settled => { settled.events[0].payouts = [50, 0] })
  expect not is_allowed_for_zoe(settled => { settled.events[0].payouts = [0, 50] })
  expect not is_allowed_for_zoe(settled => { settled.events[0].payouts = [49.99, 0.01] })
}

test "a settlement has to add up to its storm's saved losses" {
  expect is_allowed_for_zoe(settled => { settled.events[0].retained = 100 })
  expect not is_allowed_for_zoe(settled => { settled.events[0].retained = 99.99 })
  expect not is_allowed_for_zoe(settled => { settled.outside = 0.01 })
}
