import ./cover { Cover }
import ./units { Loss }

test "a long study keeps its first choice and its latest, and reuses no number" {
  losses = [Loss { hour: 5, amount: 1 }]
  basis = Basis { window_hours: 3, cover: Cover(), losses }
  var study = Study("ida", basis, storm_search.find_best(basis))
  for _ in 1..150 { _ = study.try_starts([5]) }

  expect study.choices.map(choice => choice.number) == [1] + List.filled_by(99, i => 52 + i)
  expect study.choice(51) fails Refusal { reason: :missing, .. }
}
