// The windows that EVENT would offer for each open storm, once the earlier ones had been confirmed.
import cores
import ./contract
import ./search/event/storm_search
import ./season_basis { SeasonBasis }
import ./settlement { Basis }
import ./units { Money }
import ./windows { Windows }

pub type StormByStorm {
  pub readonly basis: SeasonBasis,
  pub readonly windows: List<Windows>,
  pub readonly at_most: Money,  // No lawful windows recover more.
}
  claim contract.no_plan_recovers_over(@basis, @at_most.units)

// Each search is a job of its own, so that other analysts' searches get their turns in between.
// Returns none if one couldn't run.
pub fn work_out(season: SeasonBasis) -> StormByStorm? {
  claim if succeeds and result is some(found) { found.basis == season }

  var cover = season.cover, windows = List<Windows>()
  var at_most = season.cover.layers.sum(layer => layer.left())
  for turn in 0..season.storms.size {
    invariant turn > 0 or cover == season.cover

    basis = season.basis(turn, cover)
    found = try find_best(basis)
    windows.push(Windows(basis.window_hours, found.starts))
    cover = basis.preview(windows[turn]).cover_after

    // EVENT's search is the better one for a lone storm, and PLAN shouldn't know less than it does.
    if season.storms.size == 1 {
      proof none_beats_a_lone_storm(season, found.at_most.units)
      at_most = found.at_most
    }
  }

  StormByStorm { basis: season, windows, at_most }
}

fn find_best(basis: Basis) -> storm_search.Found? {
  claim if result is some(found) { contract.none_recovers_over(basis, found.at_most.units) }

  cores.compute(() => storm_search.find_best(basis))
}

proof fn none_beats_a_lone_storm(season: SeasonBasis, total: Int) {
  require season.storms.size == 1
  require contract.none_recovers_over(contract.storm_basis(season, 0, season.cover), total)
  claim contract.no_plan_recovers_over(season, total)
}
