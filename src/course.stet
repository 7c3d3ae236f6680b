// What a window at each of a storm's starts is worth to each layer. As in outlook.stet, amounts are
// in cents, and the useful starts are numbered from 0, as positions. A season's search needs no
// more of a storm than this, which is much quicker to make than an Outlook.
part course_proof

import ./amounts { Amounts, amounts, no_amounts }
import ./contract
import ./cover { Cover, max_layers }
import ./outlook { PerLayer, left_in, loss_by_start, payment_in, share_in }
import ./settlement { Basis }
import ./units { Hour, Money, WindowHours, hours_in_season }

pub data Course { window_hours: WindowHours, first_start: Int, shares: List<PerLayer> }

pub fn Course.new(basis: Basis) -> Course {
  claim result.describes(basis)

  (first_start, window_loss) = loss_by_start(basis)
  shares = window_loss.map(loss => shares_of(basis, loss))
  Course { window_hours: basis.window_hours, first_start, shares }
}

fn shares_of(basis: Basis, loss: Money) -> PerLayer {
  claim every slot, share in result { share == share_in(basis, slot, loss.units) }

  var shares: PerLayer = [0; max_layers]
  for i, layer in basis.cover.layers { shares[i] = min(layer.share_of(loss), layer.left()).units }

  shares
}

pub fn Course.size(self) -> Size { @shares.size }

// Where the next window can start, after one at this position.
pub fn Course.next(self, at: Size) -> Size { min(at + @window_hours, @size()) }

pub fn left_by_layer(cover: Cover) -> PerLayer {
  claim cover.layers.size <= max_layers
  claim every slot, amount in result {
    amount == if cover.layers.get(slot) is some(layer) { contract.left(layer) } else { 0 }
  }

  var left: PerLayer = [0; max_layers]
  for i, layer in cover.layers { left[i] = layer.left().units }

  left
}
