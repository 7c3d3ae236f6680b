import ./search/event/storm_search
import ./settlement { Basis }
import ./units { Loss }

test "windows aren't called the best if the search was cut short" {
  var layers = Cover()
  layers.add_layer(Layer { name: "only", threshold: 0, ceiling: 9, yearly_limit: 9 })
  basis = Basis { window_hours: 3, cover: layers, losses: [Loss { hour: 5, amount: 4 }] }
  expect best(Study("ida", basis, storm_search.Found { starts: [], at_most: 4 }))
    .ends_with("(the best found; the search was cut short, and none can recover over 4.00)\n")
}
