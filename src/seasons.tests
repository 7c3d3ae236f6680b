// Seasons to plan, and a plain version of planning them that tries every lawful choice.
import random
import ./cover { Cover, Layer }
import ./season_basis { SeasonBasis, Storm }
import ./units { Loss, Money }

const small_season = 10

// Each way in which the layers could have paid, once this storm has had any lawful windows too.
fn payments_after(season: SeasonBasis, storm: Storm, before: Set<List<Money>>) -> Set<List<Money>> {
  layers = season.cover.layers
  var free_from = Map.of(before.keys(), paid => (paid, 0))
  for start in 0..=(storm.losses.map(loss => loss.hour).max() else 0) {
    if not storm.losses.any(loss => loss.hour <= start and loss.amount != 0) { continue }

    end = start + season.window_hours
    loss = storm.losses.sum(each => if start <= each.hour < end { each.amount } else { 0 })
    for paid in free_from.keys() {
      if free_from[paid] > start { continue }

      more = List.filled_by(layers.size, i => {
        owed = max(min(loss, layers[i].ceiling) - layers[i].threshold, 0)
        min(paid[i] + owed, layers[i].yearly_limit - layers[i].paid)
      })

      if not free_from.has(more) { free_from[more] = end }
    }
  }

  Set.of(free_from.keys())
}

pub fn plain_best(season: SeasonBasis) -> Money {
  var payments = Set.of([List.filled(season.cover.layers.size, Money(0))])
  for storm in season.storms { payments = payments_after(season, storm, payments) }

  payments.keys().map(paid => paid.sum()).max() else panic("no windows is a choice")
}

// The low layers run out sooner than the high ones, so that storms often compete for them.
pub fn small_season_of(edit rng: random.Rng, storms: Int, layer_count: Int) -> SeasonBasis {
  var layers = Cover(), height = 0
  for i in 0..layer_count {
    threshold = height + rng.below(3) * rng.below(4)
    height = threshold + 1 + rng.below(60 / layer_count)
    paid = rng.below(3)
    layers.add_layer(Layer {
      name: "l{i}",
      threshold: Money.units(threshold),
      ceiling: Money.units(height),
      yearly_limit: Money.units(paid + rng.below(1 + (2 + i) * storms * (height - threshold))),
      paid: Money.units(paid),
    })
  }

  SeasonBasis {
    window_hours: 1 + rng.below(5),
    cover: layers,
    storms: List.filled_by(storms, i => Storm {
      name: "s{i}",
      losses: List.filled_by(1 + rng.below(6), _ => {
        Loss { hour: rng.below(small_season), amount: Money.units(max(rng.below(28) - 3, 0)) }
      }),
    }),
  }
}

// The same small season, but each storm's losses come in three bursts, with this many hours
// between.
pub fn with_lulls(take season: SeasonBasis, hours: Int) -> SeasonBasis {
  for edit storm in season.storms {
    for i, edit loss in storm.losses { loss.hour += i % 3 * (small_season + hours) }
  }

  season
}
