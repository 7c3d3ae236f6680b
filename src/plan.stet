// Windows for all of a season's open storms. Nothing here is saved.
import ./contract
import ./search/per_layer { PerLayer, left_by_layer }
import ./search/positions { loss_by_start, tidy_starts }
import ./season_basis { SeasonBasis, starts_of }
import ./search/plan/season_search
import ./settlement { Basis }
import ./storm_by_storm { StormByStorm }
import ./units { Money, Name }
import ./windows { Windows }

// Windows for each storm, and what they come to.
pub data SeasonChoice { windows: List<Windows>, recovered: Money, retained: Money }

// Whether the windows are lawful, and the totals are what the contract gives for them.
pub spec fn SeasonChoice.is_right_for(self, basis: SeasonBasis) -> Bool {
  contract.are_all_lawful(basis, starts_of(@windows))
    and @recovered.units == contract.season_recovery(basis, starts_of(@windows))
    and @recovered.units + @retained.units == contract.season_loss(basis)
}

fn SeasonChoice.new(basis: SeasonBasis, take windows: List<Windows>) -> SeasonChoice {
  require windows.size == basis.storms.size
  claim result.is_right_for(basis) and result.windows == old windows

  for turn, each in windows {
    if not is_lawful(basis.basis(turn, basis.cover), each) {
      panic("a search gave unlawful windows")
    }
  }

  preview = basis.preview(windows)
  SeasonChoice { windows, recovered: preview.recovered, retained: preview.retained }
}

fn is_lawful(basis: Basis, windows: Windows) -> Bool {
  claim if result { contract.are_lawful(basis, windows.starts) }

  start = windows.starts.first() else return true
  windows.hours == basis.window_hours and basis.first_loss_hour() is some(first) and first <= start
}

pub type Plan {
  pub readonly season: Name,
  pub readonly basis: SeasonBasis,
  pub readonly choice: SeasonChoice,
  pub readonly storm_by_storm: Money,  // what confirming each storm's own best would recover
  pub readonly at_most: Money,         // No lawful windows recover more.
}
  claim @choice.is_right_for(@basis) and @choice.recovered >= @storm_by_storm
  claim contract.no_plan_recovers_over(@basis, @at_most.units)

pub fn Plan.new(season: Name, one_by_one: StormByStorm) -> Plan {
  claim if succeeds { result.season == season and result.basis == one_by_one.basis }
  claim if succeeds {
    result.storm_by_storm.units
      == contract.season_recovery(one_by_one.basis, starts_of(one_by_one.windows))
  }

  // A plan that gains nothing has EVENT's windows.
  claim if succeeds and result.choice.recovered == result.storm_by_storm {
    result.choice.windows == one_by_one.windows
  }

  basis = one_by_one.basis
  var choice = SeasonChoice(basis, one_by_one.windows)
  to_beat = choice.recovered
  found = season_search.find_better(basis, payments(basis, choice.windows), one_by_one.at_most)
  if found.positions is some(positions) {
    better = SeasonChoice(basis, tidy_windows(basis, positions))
    if better.recovered > to_beat { choice = better }
  }

  Plan { season, basis, choice, storm_by_storm: to_beat, at_most: found.at_most }
}

fn payments(basis: SeasonBasis, windows: [Windows]) -> PerLayer {
  var paid = left_by_layer(basis.cover)
  for i, layer in basis.preview(windows).cover_after.layers { paid[i] -= layer.left().units }

  paid
}

// The search only minds the total, so it may keep a window that pays nothing at its turn, or pass a
// storm over. Mending those never lowers what a layer has paid by any turn.
fn tidy_windows(season: SeasonBasis, positions: [List<Size>]) -> List<Windows> {
  var cover = season.cover, choices = List<Windows>()
  for turn, found in positions {
    basis = season.basis(turn, cover)
    (first_start, window_loss) = loss_by_start(basis)
    var starts = tidy_starts(basis, first_start, window_loss, found)
    if starts.is_empty() and window_loss.find_max_by(loss => loss) is some(richest) {
      starts = tidy_starts(basis, first_start, window_loss, [richest])
    }

    windows = Windows(basis.window_hours, starts)
    cover = basis.preview(windows).cover_after
    choices.push(windows)
  }

  choices
}

pub fn Plan.is_best(self) -> Bool {
  claim if result {
    contract.no_plan_recovers_over(@basis, @choice.recovered.units)
  }

  @choice.recovered == @at_most
}
