import random
import ./seasons { plain_best, small_season_of }
import ./settlement { Basis }

fn event_windows(season: SeasonBasis) -> List<Windows> {
  var cover = season.cover, choices = List<Windows>()
  for turn in 0..season.storms.size {
    basis = season.basis(turn, cover)
    choices.push(Windows(basis.window_hours, search.find_best(basis).starts))
    cover = basis.preview(choices[turn]).cover_after
  }

  choices
}

fn expect_tidy(basis: Basis, windows: Windows) {
  for event in basis.preview(windows).settlement.events {
    expect event.payouts.sum() > 0
    expect basis.losses.any(loss => loss.amount > 0 and loss.hour <= event.start)
    expect basis.losses.any(loss => loss.amount > 0 and loss.hour == event.start)
      or windows.starts.any(next => next == event.start + windows.hours)
  }

  if windows.starts.is_empty() {
    for loss in basis.losses {
      expect basis.preview(Windows(windows.hours, [loss.hour])).settlement.recovered() == 0
    }
  }
}

test "a plan is the best, and has either EVENT's windows or tidy ones that recover more" {
  set_time_limit(120s)
  var rng = random.new(14), gains = 0
  for round in 0..6_000 {
    season = small_season_of(edit rng, storms: 2 + round % 4, layer_count: 2 + round % 3)
    one_by_one = event_windows(season)
    plan = Plan("gulf", season, one_by_one)
    expect plan.choice.recovered == plain_best(season) and plan.is_best()
    if plan.choice.recovered == plan.storm_by_storm {
      expect plan.choice.windows == one_by_one
      continue
    }

    gains += 1
    var cover = season.cover
    for turn, windows in plan.choice.windows {
      basis = season.basis(turn, cover)
      expect_tidy(basis, windows)
      cover = basis.preview(windows).cover_after
    }
  }

  expect gains > 200
}
