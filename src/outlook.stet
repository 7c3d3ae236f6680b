// What each start would be worth to a storm, and limits on what all the later starts could add.
// The search works in cents, and numbers the useful starts from 0, as positions.
import ./cover { max_layers }
import ./settlement { Basis }
import ./units { Money, WindowHours }

// An amount for each layer. The slots past the last layer hold 0.
pub type PerLayer = [Int; max_layers]

// For each position, the most that the `counted` layers could pay together for the windows from
// there on, if they had no yearly limits.
data Forecast { counted: List<Bool>, most_from: List<Int> }

pub type Outlook {
  pub readonly window_hours: WindowHours,
  pub readonly first_start: Int,          // the hour at position 0
  pub readonly window_loss: List<Money>,  // for each position
  pub readonly shares: List<PerLayer>,    // the same, ignoring the yearly limits
  pub readonly left: PerLayer,
  layer_count: Size,
  alone: List<Forecast> = [],  // one for each layer
  together: List<Forecast> = [],
}

pub fn Outlook.new(basis: Basis) -> Outlook {
  layers = basis.cover.layers
  (first_start, window_loss) = loss_by_start(basis)
  var left: PerLayer = [0; max_layers], shares = List.filled(window_loss.size, left)
  for i, layer in layers {
    left[i] = layer.left().units
    for at, loss in window_loss { shares[at][i] = min(layer.share_of(loss).units, left[i]) }
  }

  var outlook = Outlook {
    window_hours: basis.window_hours,
    first_start,
    window_loss,
    shares,
    left,
    layer_count: layers.size,
  }

  outlook.alone = List.filled_by(layers.size, i => {
    outlook.forecast(List.filled_by(layers.size, other => other == i))
  })

  outlook.consider(List.filled(layers.size, false))
  outlook.consider(List.filled(layers.size, true))
  outlook
}

// Returns the earliest start whose window holds a loss, and the loss in the window at each start
// from there to the last loss.
fn loss_by_start(basis: Basis) -> (Int, List<Money>) {
  hours = basis.losses.map(loss => loss.hour)
  first_loss = hours.min() else return (0, [])
  last_loss = hours.max() else return (0, [])
  first_start = max(first_loss - basis.window_hours + 1, 0)
  starts = last_loss - first_start + 1

  var before = List.filled(starts + 1, Money(0))
  for loss in basis.losses { before[loss.hour - first_start + 1] += loss.amount }
  for at in 1..=starts { before[at] += before[at - 1] }

  (
    first_start,
    List.filled_by(starts, at => before[min(at + basis.window_hours, starts)] - before[at]),
  )
}

pub fn Outlook.size(self) -> Size { @window_loss.size }

fn Outlook.forecast(self, counted: List<Bool>) -> Forecast {
  var most_from = List.filled(@size() + 1, 0)
  for at in reverse 0..@size() {
    var with_window = most_from[min(at + @window_hours, @size())]
    for i, is_counted in counted {
      if is_counted { with_window += @shares[at][i] }
    }

    most_from[at] = max(with_window, most_from[at + 1])
  }

  Forecast { counted, most_from }
}

fn Outlook.consider(edit self, counted: List<Bool>) {
  if not @together.any(known => known.counted == counted) { @together.push(@forecast(counted)) }
}

// Tightens `at_most` around a good plan, by forecasting just the layers that it doesn't exhaust.
pub fn Outlook.learn_from(edit self, paid: PerLayer) {
  @consider(List.filled_by(@layer_count, i => paid[i] < @left[i]))
}

// Returns a total that no plan can exceed, if it has been `paid` so much and its other windows
// start at position `from` or later. Every forecast gives such a limit, since its counted layers
// can't beat it together, and none of the others can beat its own forecast or what it has left.
pub fn Outlook.at_most(self, paid: PerLayer, from: Size) -> Int {
  var least = Int.max_value()
  for forecast in @together {
    var limit = forecast.most_from[from]
    for i, is_counted in forecast.counted {
      limit += if is_counted { paid[i] } else { min(paid[i] + @alone[i].most_from[from], @left[i]) }
    }

    least = min(least, limit)
  }

  least
}
