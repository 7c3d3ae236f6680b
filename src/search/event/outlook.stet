// What each start would be worth to a storm, and limits on what all the later starts could add.
part choice_proof, limit_proof

import ../../contract
import ../../cover { max_layers }
import ./gains { Gains, sooner_is_no_worse }
import ../per_layer {
  PerLayer, left_by_layer, left_in, payment_in, share_in, shares_of, slots_add_up,
}
import ../positions { are_losses_by_start, loss_by_start }
import ../../settlement { Basis }
import ../../units { Hour, Money, WindowHours }

// For each position, the most that the `counted` layers could pay together for the windows from
// there on, if they had no yearly limits.
data Forecast { counted: List<Bool>, most_from: List<Int> }

pub type Outlook {
  pub readonly window_hours: WindowHours,
  pub readonly first_start: Int,          // the hour at position 0
  pub readonly window_loss: List<Money>,  // for each position
  pub readonly shares: List<PerLayer>,    // the same, ignoring the yearly limits
  pub readonly left: PerLayer,
  layer_count: Size,
  alone: List<Forecast>,  // one for each layer
  together: List<Forecast>,
}
  claim @shares.size == @window_loss.size and @gains().is_valid()
  // A window that holds no more loss is worth no more to any layer.
  claim every at in 1..@shares.size {
    if @window_loss[at] <= @window_loss[at - 1] {
      every slot in 0..max_layers { @shares[at][slot] <= @shares[at - 1][slot] }
    }
  }
  claim @layer_count <= max_layers and every slot in @layer_count..max_layers { @left[slot] == 0 }
  claim @alone.size == @layer_count and every i, forecast in @alone {
    forecast.holds_for(@gains(), @layer_count) and forecast.counted[i]
  }
  claim not @together.is_empty()
  claim every forecast in @together { forecast.holds_for(@gains(), @layer_count) }

pub spec fn Outlook.gains(self) -> Gains {
  Gains { shares: @shares, left: @left, window_hours: @window_hours }
}

pub fn Outlook.new(basis: Basis) -> Outlook {
  claim result.describes(basis)

  layers = basis.cover.layers
  (first_start, window_loss) = loss_by_start(basis)
  left = left_by_layer(basis.cover)
  shares = window_loss.map(loss => shares_of(basis, loss))
  window_hours = basis.window_hours
  alone = List.filled_by(layers.size, i => {
    Forecast(shares, window_hours, List.filled_by(layers.size, other => other == i))
  })

  var outlook = Outlook {
    window_hours,
    first_start,
    window_loss,
    left,
    layer_count: layers.size,
    alone,
    together: [Forecast(shares, window_hours, List.filled(layers.size, false))],
    shares,
  }

  outlook.consider(List.filled(layers.size, true))
  outlook
}

pub fn Outlook.size(self) -> Size { @window_loss.size }

fn Forecast.new(shares: [PerLayer], window_hours: WindowHours, counted: List<Bool>) -> Forecast {
  require counted.size <= max_layers
  claim result.counted == counted and is_forecast(shares, window_hours, counted, result.most_from)

  var most_from = List.filled(shares.size + 1, 0)
  for at in reverse 0..shares.size {
    // The forecast is already right for each later position.
    invariant every later in at..shares.size {
      is_forecast_at(shares, window_hours, counted, most_from, later)
    }

    var with_window = most_from[min(at + window_hours, shares.size)]
    for i, is_counted in counted {
      invariant with_window
        == most_from[min(at + window_hours, shares.size)] + counted_total(counted[..i], shares[at])

      if is_counted { with_window += shares[at][i] }
    }

    most_from[at] = max(with_window, most_from[at + 1])
  }

  Forecast { counted, most_from }
}

fn Outlook.consider(edit self, counted: List<Bool>) {
  require counted.size == @layer_count

  if not @together.any(known => known.counted == counted) {
    @together.push(Forecast(@shares, @window_hours, counted))
  }
}

// Tightens `at_most` around a good choice, by forecasting just the layers that it doesn't exhaust.
pub fn Outlook.learn_from(edit self, paid: PerLayer) {
  @consider(List.filled_by(@layer_count, i => paid[i] < @left[i]))
}

// Returns a total that no choice can exceed, if it has been `paid` so much and its other windows
// start at position `from` or later. Every forecast gives such a limit, since its counted layers
// can't beat it together, and none of the others can beat its own forecast or what it has left.
pub fn Outlook.at_most(self, paid: PerLayer, from: Size) -> Int {
  require from <= @size()
  claim if @gains().allows(paid) { result >= @gains().most(paid, from) }

  var least = Int.max_value()
  for done, forecast in @together {
    invariant if @gains().allows(paid) {
      least >= @gains().most(paid, from) or (done == 0 and least == Int.max_value())
    }

    var limit = forecast.most_from[from]
    for i, is_counted in forecast.counted {
      invariant limit == forecast.most_from[from] + @layer_limits(forecast, paid, from, i)

      limit += if is_counted { paid[i] } else { min(paid[i] + @alone[i].most_from[from], @left[i]) }
    }

    prove if @gains().allows(paid) { limit >= @gains().most(paid, from) } by {
      forecast_is_a_limit(self, forecast, paid, from)
    }

    least = min(least, limit)
  }

  least
}

// Whether each position has the contract's figures for the window that starts there.
pub spec fn Outlook.describes(self, basis: Basis) -> Bool {
  @window_hours == basis.window_hours
    and @layer_count == basis.cover.layers.size
    and @layer_count <= max_layers
    and are_losses_by_start(basis, @first_start, @window_loss)
    and @shares.size == @window_loss.size
    and every slot in 0..max_layers {
      @left[slot] == left_in(basis, slot) and every at, loss in @window_loss {
        @shares[at][slot] == share_in(basis, slot, loss.units)
      }
    }
}
