test "windows may touch, but not overlap" {
  expect Windows(72, [82, 10]).starts == [10, 82]
  expect Windows(72, [81, 10]) fails Refusal { reason: :overlap, .. }
  expect Windows(1, [5, 9, 5]) fails Refusal { reason: :overlap, .. }
}

test "a window takes in its first hour, and not the hour after its last" {
  losses = [
    Loss { hour: 82, amount: 1_000 },
    Loss { hour: 9, amount: 1 },
    Loss { hour: 10, amount: 10 },
    Loss { hour: 81, amount: 100 },
    Loss { hour: 154, amount: 10_000 },
  ]
  expect Windows(72, [10, 82]).group(losses) == Grouped { inside: [110, 1_000], outside: 10_001 }
  expect Windows(72, []).group(losses) == Grouped { inside: [], outside: 11_111 }
}

test "a window may run past the end of the season" {
  expect Windows(72, [8783]).group([Loss { hour: 8783, amount: 5 }]).inside == [5]
}
