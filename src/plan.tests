import random
import ./seasons { plain_best, small_season_of }

fn expect_tidy(basis: Basis, windows: Windows) {
  for event in basis.preview(windows).settlement.events {
    expect event.payouts.sum() > 0
    expect basis.losses.any(loss => loss.amount > 0 and loss.hour <= event.start)
    expect basis.losses.any(loss => loss.amount > 0 and loss.hour == event.start)
      or windows.starts.any(next => next == event.start + windows.hours)
  }

  if windows.starts.is_empty() {
    for loss in basis.losses {
      expect basis.preview(Windows(windows.hours, [loss.hour])).settlement.recovered() == 0
    }
  }
}

test "a plan is the best, and has either EVENT's windows or tidy ones that recover more" {
  set_time_limit(120s)
  var rng = random.new(14), gains = 0
  for round in 0..9_000 {
    season = small_season_of(edit rng, storms: 1 + round % 5, layer_count: 2 + round % 3)
    one_by_one = storm_by_storm.work_out(season) else panic("nothing cancels it")
    plan = Plan("gulf", one_by_one)
    expect plan.choice.recovered == plain_best(season) and plan.is_best()
    if plan.choice.recovered == plan.storm_by_storm {
      expect plan.choice.windows == one_by_one.windows
      continue
    }

    gains += 1
    var cover = season.cover
    for turn, windows in plan.choice.windows {
      basis = season.basis(turn, cover)
      expect_tidy(basis, windows)
      cover = basis.preview(windows).cover_after
    }
  }

  expect gains > 200
}
