import random
import ../../seasons { plain_best, small_season_of, with_lulls }
import ../../windows { Windows }

fn recovery(season: SeasonBasis, found: Found) -> Money {
  positions = found.positions else return 0
  choices = List.filled_by(season.storms.size, turn => {
    basis = season.basis(turn, season.cover)
    Windows(season.window_hours, positions[turn].map(at => (basis.first_loss_hour() else 0) + at))
  })

  season.preview(choices).recovered
}

const nothing: PerLayer = [0; max_layers]
const loose_limit: Money = 1_000

test "the search recovers as much as the best of all choices" {
  set_time_limit(120s)
  (storms, layer_count, rounds) =
    each((1, 4, 200), (3, 0, 9), (3, 1, 200), (6, 2, 300), (4, 4, 300), (3, 16, 30))
  var rng = random.new(2027)
  for _ in 0..rounds {
    season = small_season_of(edit rng, storms, layer_count)
    found = find_better(season, nothing, loose_limit)
    most = plain_best(season)
    expect (recovery(season, found), found.at_most) == (most, most)
  }
}

test "a search that's cut short still gives valid windows and a true limit" {
  var rng = random.new(1), cut_short = 0
  for _ in 0..200 {
    season = small_season_of(edit rng, storms: 4, layer_count: 3)
    most = plain_best(season)
    for effort in [0, 10_000, 30_000, 100_000, 300_000, 1_000_000] {
      found = find_better(season, nothing, loose_limit, effort)
      expect recovery(season, found) <= most <= found.at_most
      if recovery(season, found) < found.at_most { cut_short += 1 }
    }
  }

  expect cut_short > 400
}

test "months between a storm's losses make no difference, however little effort there is" {
  set_time_limit(120s)
  var rng = random.new(26)
  for round in 0..60 {
    season = small_season_of(edit rng, storms: 2 + round % 3, layer_count: 1 + round % 4)
    brief = with_lulls(season, 10)
    long = with_lulls(season, 1_000 + rng.below(3_000))
    for effort in [10_000, 100_000, 1_000_000, usual_effort] {
      one = find_better(brief, nothing, loose_limit, effort)
      other = find_better(long, nothing, loose_limit, effort)
      expect (recovery(long, other), other.at_most) == (recovery(brief, one), one.at_most)
      if effort == usual_effort { expect recovery(long, other) == plain_best(brief) }
    }
  }
}
