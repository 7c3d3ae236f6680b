import sim
import tasks

test "windows of another length than the season's can't be booked" {
  hours: WindowHours = each(71, 72, 73)
  if hours != 72 { sim.allow_panics(1) }
  was_booked = tasks.isolated(() => {
    var state = gulf()
    state.confirm("gulf", "zoe", state.basis("gulf", "zoe"), Windows(hours, [5]))
    true
  }) catch tasks.StopReport(_) {
    false
  }

  expect was_booked == (hours == 72)
}
