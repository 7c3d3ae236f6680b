import random
import ./units { Loss }

fn entry(reference: Name, storm: Name) -> Entry {
  Entry { reference, storm, loss: Loss { hour: 5, amount: 150 } }
}

fn confirm_at_5(edit state: State, storm: Name) {
  state.confirm("gulf", storm, state.basis("gulf", storm), Windows(72, [5]))
}

// Ida has been confirmed, and Zoe hasn't.
fn gulf() -> State {
  var state = State {}
  state.add_season("gulf", 72)
  state.add_layer("gulf", Layer { name: "low", threshold: 100, ceiling: 300, yearly_limit: 400 })
  state.add_layer("gulf", Layer { name: "top", threshold: 300, ceiling: 600, yearly_limit: 300 })
  _ = state.add_losses("gulf", [entry("a", "ida"), entry("b", "zoe")])
  confirm_at_5(edit state, "ida")
  state
}

// ## A whole season

const storm_names: List<Name> = ["ida", "kay", "lee", "zoe"]

// The plain version keeps its own losses and its own account of each layer, in whole dollars.
test "a season's books match a plain version's, whatever is entered, removed and confirmed" {
  var rng = random.new(7), confirmations = 0
  for _ in 0..300 {
    var state = State {}, entered = Map<Name, (Name, Int, Int)>(), recovered = Map<Name, Int>()
    var left = [rng.below(60), rng.below(60)]
    bands = [(5, 20), (20 + rng.below(3), 50)]
    state.add_season("gulf", 4)
    for i, (from, to) in bands {
      state.add_layer("gulf", Layer {
        name: "l{i}",
        threshold: Money(from),
        ceiling: Money(to),
        yearly_limit: Money(left[i]),
      })
    }

    for _ in 0..60 {
      reference: Name = "r{rng.below(30)}"
      storm = storm_names[rng.below(4)]
      step = rng.below(20)
      if step < 16 {
        (hour, amount) = (rng.below(12), rng.below(30))
        _ = state.add_loss("gulf", Entry {
          reference,
          storm,
          loss: Loss { hour, amount: Money(amount) },
        }) catch _ {
          false
        }

        if not entered.has(reference) and not recovered.has(storm) {
          entered[reference] = (storm, hour, amount)
        }
      } else if step < 19 {
        state.remove_loss("gulf", reference) catch _ {}
        if entered.get(reference) is some(loss) and not recovered.has(loss.0) {
          _ = entered.swap_remove(reference)
        }
      } else if not recovered.has(storm) and entered.any((_, loss) => loss.0 == storm) {
        first = rng.below(5)
        drawn: List<Hour> = [first, first + 4 + rng.below(3)]
        starts = drawn.filter(start => {
          entered.any((_, loss) => loss.0 == storm and loss.1 <= start and loss.2 > 0)
        })

        state.confirm("gulf", storm, state.basis("gulf", storm), Windows(4, starts))
        confirmations += 1

        var total = 0
        for start in starts {
          held = entered.values().filter(loss => loss.0 == storm and start <= loss.1 < start + 4)
          for i, (from, to) in bands {
            payout = min(held.sum(loss => loss.2).clamp(from, to) - from, left[i])
            left[i] -= payout
            total += payout
          }
        }

        recovered[storm] = total
      }
    }

    expect state.season("gulf").cover.layers.map(layer => layer.left())
      == [Money(left[0]), Money(left[1])]
    summaries = state.storms("gulf")
    expect summaries.sum(storm => storm.losses) == entered.size
    for storm in summaries {
      lost = entered.values().filter(loss => loss.0 == storm.name).sum(loss => loss.2)
      expect storm.total == Money(lost)
      expect storm.split == recovered.get(storm.name)
        .map(amount => Split { recovered: Money(amount), retained: Money(lost - amount) })
    }
  }

  expect confirmations > 300
}
