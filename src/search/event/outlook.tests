import ../../cover { Cover, Layer }
import ../../units { Loss }

fn two_strikes(yearly_limit: units.Amount) -> Outlook {
  var layers = Cover()
  layers.add_layer(Layer { name: "only", threshold: 1, ceiling: 100, yearly_limit })
  losses = [Loss { hour: 7, amount: 5 }, Loss { hour: 5, amount: 1 }, Loss { hour: 5, amount: 2 }]
  Outlook(Basis { window_hours: 3, cover: layers, losses })
}

test "there's a position for each start from the first loss to the last" {
  outlook = two_strikes(100)
  expect outlook.first_start == 5
  expect outlook.window_loss == [8, 5, 5]
}

test "a limit allows for windows that don't overlap, and for what's left of the year" {
  nothing: PerLayer = [0; max_layers]
  expect List.filled_by(4, from => two_strikes(100).at_most(nothing, from)) == [700, 400, 400, 0]
  expect two_strikes(6.50).at_most(nothing, 0) == 650
}
