test "there's a quota of seasons, and dropping one makes room" {
  var state = State {}
  for i in 0..max_seasons { state.add_season("s{i}", 72) }

  expect state.add_season("extra", 72) fails Refusal { reason: :full, .. }
  state.drop_season("s0")
  state.add_season("extra", 72)
}
