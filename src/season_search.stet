// Finds how much a season's open storms could recover together.
import ./outlook { PerLayer }
import ./prices { Bound, prices_around }
import ./pricing
import ./season_basis { SeasonBasis }
import ./units { Money }

// The search's quota, in steps that each take about a nanosecond. It isn't a time, so that answers
// repeat.
const usual_effort = 2_500_000_000

// No lawful windows recover more than `at_most`.
pub data Found { at_most: Money }

// `to_beat` is what each layer pays in a plan that's already known.
pub fn find_better(season: SeasonBasis, to_beat: PerLayer, effort: Int = usual_effort) -> Found {
  bound_effort = effort_of_a_bound(season)
  if bound_effort > effort {
    return Found { at_most: season.cover.layers.sum(layer => layer.left()) }
  }

  // This is enough where the plan uses up every layer, or none.
  var at_most = Bound(season, prices_around(season, to_beat)).at_most()
  if at_most > to_beat.sum() {
    for bound in pricing.find_bounds(season, (effort - bound_effort) / 3 / bound_effort) {
      at_most = min(at_most, bound.at_most())
    }
  }

  Found { at_most: Money.units(at_most) }
}

fn effort_of_a_bound(season: SeasonBasis) -> Int {
  layer_count = season.cover.layers.size
  1 + season.storms.sum(storm => {
    hours = storm.losses.map(loss => loss.hour)
    starts = (hours.max() else 0) - (hours.min() else 0) + 1
    500 + 50 * layer_count + 10 * hours.size + starts * (15 + 3 * layer_count)
  })
}
