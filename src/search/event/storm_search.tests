import random
import ../../cover { Cover, Layer }
import ../../units { Loss, WindowHours, hours_in_season }
import ../../windows { Windows }

// ## A plain version, written from the spec

fn plain_recovery(basis: Basis, starts: [Int]) -> Money {
  basis.cover.layers.sum(layer => {
    owed = starts.sum(start => {
      in_window = basis.losses.filter(loss => start <= loss.hour < start + basis.window_hours)
      loss = in_window.sum(each => each.amount)
      max(min(loss, layer.ceiling) - layer.threshold, 0)
    })

    min(owed, layer.yearly_limit - layer.paid)
  })
}

// No window starts before the storm's earliest loss above zero.
fn may_start(basis: Basis, start: Int) -> Bool {
  basis.losses.any(loss => loss.hour <= start and loss.amount != 0)
}

const small_season = 14

// Tries every lawful way to add windows to `starts`, from the hour `from` on.
fn plain_best(basis: Basis, starts: List<Int>, from: Int) -> Money {
  if from >= small_season { return plain_recovery(basis, starts) }
  if not may_start(basis, from) { return plain_best(basis, starts, from + 1) }
  max(
    plain_best(basis, starts, from + 1),
    plain_best(basis, starts + [from], from + basis.window_hours),
  )
}

// Tries every choice too, for storms that are too long to list them. It goes through the whole
// season, and notes each way in which the layers could have paid, with the earliest hour at which
// another window could then start.
fn best_of_all_payments(basis: Basis) -> Money {
  layers = basis.cover.layers
  var free_from = Map.of_pairs([(List.filled(layers.size, Money(0)), 0)])
  for start in 0..hours_in_season {
    end = start + basis.window_hours
    loss = basis.losses.sum(each => if start <= each.hour < end { each.amount } else { 0 })
    if loss == 0 or not may_start(basis, start) { continue }

    for paid in free_from.keys() {
      if free_from[paid] > start { continue }

      more = List.filled_by(layers.size, i => {
        owed = max(min(loss, layers[i].ceiling) - layers[i].threshold, 0)
        min(paid[i] + owed, layers[i].yearly_limit - layers[i].paid)
      })

      if not free_from.has(more) { free_from[more] = end }
    }
  }

  free_from.keys().map(paid => paid.sum()).max() else panic("no windows is a choice")
}

// ## Storms

// The yearly limits are near the event limits, so that they often decide which windows are best.
fn random_storm(edit rng: random.Rng, hours: Int, losses: Int) -> Basis {
  var layers = Cover(), height = 0
  for i in 0..rng.below(5) {
    threshold = height + rng.below(3) * rng.below(8)
    height = threshold + 1 + rng.below(20)
    paid = rng.below(3)
    layers.add_layer(Layer {
      name: "l{i}",
      threshold: Money.units(threshold),
      ceiling: Money.units(height),
      yearly_limit: Money.units(paid + rng.below(4 * (height - threshold))),
      paid: Money.units(paid),
    })
  }

  Basis {
    window_hours: 2 + rng.below(4) - Int(rng.below(20) == 0),
    cover: layers,
    losses: List.filled_by(losses, _ => {
      Loss { hour: rng.below(hours), amount: Money.units(rng.below(25)) }
    }),
  }
}

// The losses strike in the `hours` from `first` on, and a window lasts for up to `window`.
table Shape    | first: Int | hours: Int | window: Int | losses: Int | layers: Int | rounds: Int {
  long         | 100        | 500        | 24          | 40          | 2           | 150
  many_layers  | 100        | 80         | 24          | 10          | 16          | 600
  season_start | 0          | 100        | 72          | 10          | 5           | 400
  season_end   | 8684       | 100        | 72          | 10          | 5           | 400
  whole_season | 0          | 8784       | 8784        | 5           | 4           | 30
}

// The layers reach as high as a busy window's loss, and each runs out after a share of the windows.
fn shaped_storm(edit rng: random.Rng, shape: Shape) -> Basis {
  window_hours: WindowHours = 1 + rng.below(shape.window)
  windows = min(shape.hours / window_hours + 1, shape.losses)
  band = 1 + 40 * shape.losses / windows / shape.layers
  var layers = Cover(), height = 0
  for i in 0..shape.layers {
    threshold = height + rng.below(2) * rng.below(band)
    height = threshold + 1 + rng.below(band)
    paid = rng.below(3)
    layers.add_layer(Layer {
      name: "l{i}",
      threshold: Money.units(threshold),
      ceiling: Money.units(height),
      yearly_limit: Money.units(paid + rng.below(1 + windows * (height - threshold))),
      paid: Money.units(paid),
    })
  }

  // A third of the losses are in the first or the last hour.
  losses = List.filled_by(shape.losses, _ => {
    hour = (rng.below(shape.hours * 3 / 2) - shape.hours / 4).clamp(0, shape.hours - 1)
    Loss { hour: shape.first + hour, amount: Money.units(rng.below(25)) }
  })

  Basis { window_hours, cover: layers, losses }
}

fn recovery(basis: Basis, found: Found) -> Money {
  expect found.starts.all(start => may_start(basis, start))
  basis.preview(Windows(basis.window_hours, found.starts)).settlement.recovered()
}

// ## Tests

test "the search recovers as much as the best of all choices" {
  var rng = random.new(2027)
  for round in 0..2_000 {
    basis = random_storm(edit rng, small_season, round % 16)
    found = find_best(basis)
    most = plain_best(basis, [], 0)
    expect (recovery(basis, found), found.at_most) == (most, most)
  }
}

test "the two plain versions agree" {
  var rng = random.new(4)
  for round in 0..48 {
    basis = random_storm(edit rng, small_season, round % 16)
    expect best_of_all_payments(basis) == plain_best(basis, [], 0)
  }
}

test "the search finds the best on long storms, with many layers, and at the season's ends" {
  set_time_limit(120s)
  shape = each(Shape.all)
  var rng = random.new(5), cut_short = 0
  for _ in 0..shape.rounds {
    basis = shaped_storm(edit rng, shape)
    most = best_of_all_payments(basis)
    found = find_best(basis)
    expect (recovery(basis, found), found.at_most) == (most, most)

    // With little effort, it may stop at any sweep.
    for effort in [0, 1_000, 4_000, 16_000, 64_000] {
      hurried = find_best(basis, effort)
      expect recovery(basis, hurried) <= most <= hurried.at_most
      if recovery(basis, hurried) < hurried.at_most { cut_short += 1 }
    }
  }

  expect cut_short >= shape.rounds / 2
}

test "a search that's cut short still gives valid windows and a true limit" {
  var rng = random.new(1), cut_short = 0
  for _ in 0..1_000 {
    basis = random_storm(edit rng, small_season, 12)
    found = find_best(basis, effort: rng.below(800))
    expect recovery(basis, found) <= plain_best(basis, [], 0) <= found.at_most
    if recovery(basis, found) < found.at_most { cut_short += 1 }
  }

  expect cut_short > 100
}

test "a used-up layer changes which windows are best" {
  // The small first loss lets a window start early enough to end between the other two.
  losses = [
    Loss { hour: 1, amount: 1 },
    Loss { hour: 10, amount: 100 },
    Loss { hour: 12, amount: 100 },
  ]
  for (paid, windows, recovered) in [(Money(0), 2, Money(200)), (200, 1, 50)] {
    var layers = Cover()
    layers.add_layer(Layer { name: "low", threshold: 0, ceiling: 100, yearly_limit: 200, paid })
    layers.add_layer(Layer { name: "top", threshold: 150, ceiling: 500, yearly_limit: 350 })
    basis = Basis { window_hours: 5, cover: layers, losses }
    found = find_best(basis)
    expect (found.starts.size, recovery(basis, found)) == (windows, recovered)
  }
}

test "a window starts with a loss, unless the next one is in the way" {
  var rng = random.new(2)
  for _ in 0..2_000 {
    basis = random_storm(edit rng, 40, 12)
    starts = find_best(basis).starts
    for start in starts {
      expect basis.losses.any(loss => loss.hour == start)
        or starts.any(next => next == start + basis.window_hours)
    }
  }
}

test "no window is offered that adds nothing" {
  var rng = random.new(3)
  for _ in 0..2_000 {
    basis = random_storm(edit rng, 40, 20)
    starts: List<Int> = find_best(basis).starts.map(start => Int(start))
    for start in starts {
      others = starts.filter(other => other != start)
      expect plain_recovery(basis, others) < plain_recovery(basis, starts)
    }
  }
}
