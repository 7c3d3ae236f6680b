import random

test "a front finds a match just when one of its members is as high in every layer" {
  layer_count = each(0, 1, 2, 4, 16)
  var rng = random.new(1), front = Front(layer_count), matches = 0
  for _ in 0..1_000 {
    var paid: PerLayer = [0; max_layers]
    least = rng.below(10)
    for i in 0..layer_count { paid[i] = least + rng.below(20) }

    has_match = front.members.any(member => every i in 0..max_layers { member[i] >= paid[i] })
    expect front.matches_or_beats(paid) == has_match
    if has_match { matches += 1 } else { front.add(paid) }
  }

  expect matches > 50
}
