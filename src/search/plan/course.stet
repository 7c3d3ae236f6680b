// What a window at each stop on a storm's route is worth to each layer, in cents. A season's search
// needs no more of a storm than this. It's much larger than the route, so it's made for each use.
part course_proof

import ./amounts { Amounts, amounts, no_amounts }
import ../../contract
import ../../cover { max_layers }
import ../per_layer { PerLayer, left_in, payment_in, share_in, shares_of }
import ./route { Route, pays_nothing }
import ../../settlement { Basis }
import ../../units { Hour }

pub type Course { pub readonly route: Route, pub readonly shares: List<PerLayer> }
  claim @shares.size == @route.stops.size

pub fn Course.new(basis: Basis, route: Route) -> Course {
  claim if route.describes(basis) { result.describes(basis) }

  Course { route, shares: route.stops.map(stop => shares_of(basis, stop.loss)) }
}

pub fn Course.size(self) -> Size { @shares.size }

// Where the next window can start, after one at this stop.
pub fn Course.next(self, at: Size) -> Size {
  claim result == @after(at)

  @size() - @route.stops[at].later
}
