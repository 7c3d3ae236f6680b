// Windows for all of a season's open storms. Nothing here is saved.
import ./course { left_by_layer }
import ./outlook { PerLayer }
import ./season_basis { SeasonBasis }
import ./season_search
import ./units { Money, Name }
import ./windows { Windows }

// Windows for each storm, and what they come to.
pub data SeasonChoice { windows: List<Windows>, recovered: Money, retained: Money }

fn SeasonChoice.new(basis: SeasonBasis, take windows: List<Windows>) -> SeasonChoice {
  settlements = basis.preview(windows).settlements
  SeasonChoice {
    windows,
    recovered: settlements.sum(settled => settled.recovered()),
    retained: settlements.sum(settled => settled.retained()),
  }
}

pub type Plan {
  pub readonly season: Name,
  pub readonly basis: SeasonBasis,
  pub readonly choice: SeasonChoice,
  pub readonly storm_by_storm: Money,  // what confirming each storm's own best would recover
  pub readonly at_most: Money,         // No lawful windows recover more.
}

// `one_by_one` has the windows that EVENT would offer for each storm at its turn.
pub fn Plan.new(season: Name, basis: SeasonBasis, one_by_one: List<Windows>) -> Plan {
  choice = SeasonChoice(basis, one_by_one)
  found = season_search.find_better(basis, payments(basis, one_by_one))
  Plan { season, basis, storm_by_storm: choice.recovered, choice, at_most: found.at_most }
}

fn payments(basis: SeasonBasis, windows: [Windows]) -> PerLayer {
  var paid = left_by_layer(basis.cover)
  for i, layer in basis.preview(windows).cover_after.layers { paid[i] -= layer.left().units }

  paid
}

pub fn Plan.is_best(self) -> Bool { @choice.recovered == @at_most }
