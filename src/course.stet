// What a window at each stop on a storm's route is worth to each layer, in cents. A season's search
// needs no more of a storm than this. It's much larger than the route, so it's made for each use.
part course_proof

import ./amounts { Amounts, amounts, no_amounts }
import ./contract
import ./cover { Cover, max_layers }
import ./outlook { PerLayer, left_in, payment_in, share_in }
import ./route { Route, pays_nothing }
import ./settlement { Basis }
import ./units { Hour, Money }

pub type Course { pub readonly route: Route, pub readonly shares: List<PerLayer> }
  claim @shares.size == @route.stops.size

pub fn Course.new(basis: Basis, route: Route) -> Course {
  claim if route.describes(basis) { result.describes(basis) }

  Course { route, shares: route.stops.map(stop => shares_of(basis, stop.loss)) }
}

pub fn shares_of(basis: Basis, loss: Money) -> PerLayer {
  claim every slot, share in result { share == share_in(basis, slot, loss.units) }

  var shares: PerLayer = [0; max_layers]
  for i, layer in basis.cover.layers { shares[i] = min(layer.share_of(loss), layer.left()).units }

  shares
}

pub fn Course.size(self) -> Size { @shares.size }

// Where the next window can start, after one at this stop.
pub fn Course.next(self, at: Size) -> Size {
  claim result == @after(at)

  @size() - @route.stops[at].later
}

pub fn left_by_layer(cover: Cover) -> PerLayer {
  claim cover.layers.size <= max_layers
  claim every slot, amount in result {
    amount == if cover.layers.get(slot) is some(layer) { contract.left(layer) } else { 0 }
  }

  var left: PerLayer = [0; max_layers]
  for i, layer in cover.layers { left[i] = layer.left().units }

  left
}
