// What a window at each of a storm's starts is worth to each layer. As in outlook.stet, amounts are
// in cents, and the useful starts are numbered from 0, as positions. A season's search needs no
// more of a storm than this, which is much quicker to make than an Outlook.
import ./cover { Cover, max_layers }
import ./outlook { PerLayer, loss_by_start }
import ./settlement { Basis }
import ./units { WindowHours }

pub data Course { window_hours: WindowHours, first_start: Int, shares: List<PerLayer> }

pub fn Course.new(basis: Basis) -> Course {
  (first_start, window_loss) = loss_by_start(basis)
  var shares = List<PerLayer>.filled(window_loss.size, [0; max_layers])
  for i, layer in basis.cover.layers {
    for at, loss in window_loss {
      shares[at][i] = min(layer.share_of(loss), layer.left()).units
    }
  }

  Course { window_hours: basis.window_hours, first_start, shares }
}

pub fn Course.size(self) -> Size { @shares.size }

// Where the next window can start, after one at this position.
pub fn Course.next(self, at: Size) -> Size { min(at + @window_hours, @size()) }

pub fn left_by_layer(cover: Cover) -> PerLayer {
  var left: PerLayer = [0; max_layers]
  for i, layer in cover.layers { left[i] = layer.left().units }

  left
}
