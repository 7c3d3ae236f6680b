import random
import ../units { Loss }

test "storms go by their first loss above zero, or else their earliest, and then by name" {
  var rng = random.new(4)
  for _ in 0..1_000 {
    var state = State {}
    state.add_season("gulf", 72)
    entries: List<Entry> = List.filled_by(rng.below(12), i => Entry {
      reference: "r{i}",
      storm: storm_names[rng.below(4)],
      loss: Loss { hour: rng.below(6), amount: Money.units(rng.below(2)) },
    })

    _ = state.add_losses("gulf", entries)

    var expected = List<Name>()
    for hour in 0..6 {
      for storm in storm_names {
        losses = entries.filter(each => each.storm == storm).map(each => each.loss)
        is_all_zero = losses.all(loss => loss.amount == 0)
        if losses.any(loss => loss.hour == hour and (loss.amount > 0 or is_all_zero)) {
          expected.push_unique(storm)
        }
      }
    }

    expect state.storms("gulf").map(storm => storm.name) == expected
    expect state.season_basis("gulf").storms.map(storm => storm.name) == expected
  }
}
