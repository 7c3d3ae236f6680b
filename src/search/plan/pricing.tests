import ../../cover { Cover, Layer }
import ./route { routes_of }
import ../../season_basis { Storm }
import ../../seasons { plain_best, small_season_of }
import ../../units { Loss }

test "no prices give a limit that some lawful windows beat" {
  var rng = random.new(1)
  for round in 0..300 {
    season = small_season_of(edit rng, storms: 1 + round % 4, layer_count: round % 5)
    most = plain_best(season)
    expect find_bounds(season, routes_of(season), 200).0.all(bound => bound.at_most() >= most.units)
  }
}

// A storm's two windows get 20 each from the low layer, or one gets 20 from it and 10 from the top.
// Three storms would use the low layer's 100 best as two of the first and one of the second, for
// 110. Prices of 0 or 1 only show that they get no more than 120.
test "the prices that are found give a lower limit than whole prices do" {
  var layers = Cover()
  layers.add_layer(Layer { name: "low", threshold: 0, ceiling: 20, yearly_limit: 100 })
  layers.add_layer(Layer { name: "top", threshold: 30, ceiling: 50, yearly_limit: 100 })
  losses = [Loss { hour: 0, amount: 1 }, Loss { hour: 2, amount: 20 }, Loss { hour: 4, amount: 20 }]
  storms: List<Storm> = List.filled_by(3, i => Storm { name: "s{i}", losses })
  season = SeasonBasis { window_hours: 3, cover: layers, storms }
  expect (find_bounds(season, routes_of(season), 1_000).0[0].at_most(), plain_best(season))
    == (11_000, 110)
}
