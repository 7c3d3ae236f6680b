type Level = Int where 0 <= it <= 12

test "a layer is accepted exactly when it shares no range with another" (
  ranges: List<(Level, Level)>,
) {
  var cover = Cover(), accepted = List<(Int, Int)>()
  for i, (low, high) in ranges {
    if low >= high { continue }

    layer = Layer { name: "l{i}", threshold: Money(low), ceiling: Money(high), yearly_limit: 9 }
    if accepted.any(((from, to)) => max(from, low) < min(to, high)) {
      expect cover.add_layer(layer) fails Refusal { reason: :overlap, .. }
    } else {
      cover.add_layer(layer)
      accepted.push((low, high))
    }
  }

  expect cover.layers.map(layer => (layer.threshold.units, layer.ceiling.units))
    == accepted.sorted().map(((low, high)) => (low * 100, high * 100))
}
