// The starts that are worth trying for one storm. A season's search goes over each storm thousands
// of times, so it only visits these *stops*, and a lull between losses costs it nothing.
//
// A start is left out if its window pays nothing. It's also left out if the next stop's window
// holds as much, and is in the way of no more stops.
import ../../contract
import ../positions { loss_by_start }
import ../../season_basis { SeasonBasis }
import ../../settlement { Basis }
import ../../units { Money, hours_in_season }

// `position` counts hours from the storm's first loss, as in positions.stet. `later` is how many
// stops are still free after a window here.
pub data Stop { position: Size, loss: Money, later: Size }

pub type Route {
  pub readonly stops: List<Stop>,
  first_start: ProofOnly<Int>,
  stops_from: ProofOnly<List<Size>>,  // how many there are from each position on
}
  claim every at, stop in @stops { at + stop.later < @stops.size }

pub fn Route.new(basis: Basis) -> Route {
  claim result.describes(basis)

  (first_start, window_loss) = loss_by_start(basis)
  size = window_loss.size
  lowest = basis.cover.layers.map(layer => layer.threshold).min()

  // These are found from the last back to the first.
  var found = List<Stop>(), stops_from = List.filled(size + 1, Size(0))
  for position in reverse 0..size {
    invariant stops_from.size == size + 1 and stops_from[position] == found.size
    invariant every one in position..size + 1 {
      every other in one..size + 1 { stops_from[one] >= stops_from[other] }
    }

    // Each later window that pays can give way to the first stop from its start on.
    invariant every done in position..size {
      pays_nothing(basis, window_loss[done].units)
        or (stops_from[done] > 0
          and found[stops_from[done] - 1].loss >= window_loss[done]
          and found[stops_from[done] - 1].later >= stops_from[min(done + basis.window_hours, size)])
    }

    loss = window_loss[position]
    later = stops_from[min(position + basis.window_hours, size)]
    pays = lowest is some(threshold) and loss > threshold
    is_matched = found.last() is some(next) and next.loss >= loss and next.later == later
    if pays and not is_matched { found.push(Stop { position, loss, later }) }
    stops_from[position] = found.size
  }

  Route {
    stops: found.reversed(),
    first_start: proof_only(first_start),
    stops_from: proof_only(stops_from),
  }
}

pub fn routes_of(season: SeasonBasis) -> List<Route> {
  claim are_routes_of(season, result)

  List.filled_by(season.storms.size, turn => Route(season.basis(turn, season.cover)))
}

// ## What a route means

pub spec fn pays_nothing(basis: Basis, loss: Int) -> Bool {
  every layer in basis.cover.layers { contract.owed(layer, loss) == 0 }
}

// The first stop from this hour on.
pub spec fn Route.stop_at(self, hour: Int) -> Int {
  @stops.size - (@stops_from.get(max(0, min(hour - @first_start, @stops_from.size - 1))) else 0)
}

// Whether each lawful window that pays anything can give way to the first stop from its start on.
pub spec fn Route.describes(self, basis: Basis) -> Bool {
  (every hour: Int { 0 <= @stop_at(hour) <= @stops.size })
    and (every one: Int {
      every other: Int {
        if one <= other { @stop_at(one) <= @stop_at(other) }
      }
    })
    and every start in 0..hours_in_season {
      not contract.has_struck_by(basis, start)
        or pays_nothing(basis, contract.loss_from(basis, start))
        or (@stops.get(@stop_at(start)) is some(stop)
          and stop.loss.units >= contract.loss_from(basis, start)
          and @stops.size - stop.later <= @stop_at(start + basis.window_hours))
    }
}

pub spec fn are_routes_of(season: SeasonBasis, routes: [Route]) -> Bool {
  routes.size == season.storms.size and every turn, route in routes {
    route.describes(contract.storm_basis(season, turn, season.cover))
  }
}
