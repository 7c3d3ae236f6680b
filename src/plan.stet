// Windows for all of a season's open storms. Nothing here is saved.
import ./course { left_by_layer }
import ./outlook { Outlook, PerLayer }
import ./search
import ./season_basis { SeasonBasis }
import ./season_search
import ./units { Money, Name }
import ./windows { Windows }

// Windows for each storm, and what they come to.
pub data SeasonChoice { windows: List<Windows>, recovered: Money, retained: Money }

fn SeasonChoice.new(basis: SeasonBasis, take windows: List<Windows>) -> SeasonChoice {
  settlements = basis.preview(windows).settlements
  SeasonChoice {
    windows,
    recovered: settlements.sum(settled => settled.recovered()),
    retained: settlements.sum(settled => settled.retained()),
  }
}

pub type Plan {
  pub readonly season: Name,
  pub readonly basis: SeasonBasis,
  pub readonly choice: SeasonChoice,
  pub readonly storm_by_storm: Money,  // what confirming each storm's own best would recover
  pub readonly at_most: Money,         // No lawful windows recover more.
}

// `one_by_one` has what EVENT would find for each storm at its turn.
pub fn Plan.new(season: Name, basis: SeasonBasis, one_by_one: [search.Found]) -> Plan {
  var choice = SeasonChoice(basis, one_by_one.map(each => Windows(basis.window_hours, each.starts)))
  storm_by_storm = choice.recovered

  // EVENT's search is the better one for a lone storm, and a plan shouldn't know less than it does.
  limit = if one_by_one is [only] {
    only.at_most
  } else {
    basis.cover.layers.sum(layer => layer.left())
  }

  found = season_search.find_better(basis, payments(basis, choice.windows), limit)
  if found.positions is some(positions) {
    better = SeasonChoice(basis, tidy_windows(basis, positions))
    if better.recovered > storm_by_storm { choice = better }
  }

  Plan { season, basis, choice, storm_by_storm, at_most: found.at_most }
}

fn payments(basis: SeasonBasis, windows: [Windows]) -> PerLayer {
  var paid = left_by_layer(basis.cover)
  for i, layer in basis.preview(windows).cover_after.layers { paid[i] -= layer.left().units }

  paid
}

// The search only minds the total, so it may keep a window that pays nothing at its turn, or pass a
// storm over. Mending those never lowers what a layer has paid by any turn.
fn tidy_windows(season: SeasonBasis, positions: [List<Size>]) -> List<Windows> {
  var cover = season.cover, choices = List<Windows>()
  for turn, found in positions {
    basis = season.basis(turn, cover)
    outlook = Outlook(basis)
    var starts = search.tidy_starts(outlook, found)
    if starts.is_empty() and outlook.window_loss.find_max_by(loss => loss) is some(richest) {
      starts = search.tidy_starts(outlook, [richest])
    }

    windows = Windows(basis.window_hours, starts)
    cover = basis.preview(windows).cover_after
    choices.push(windows)
  }

  choices
}

pub fn Plan.is_best(self) -> Bool { @choice.recovered == @at_most }
