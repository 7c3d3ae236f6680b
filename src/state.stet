// The saved seasons. A method that fails may have made some of its edits, so each one runs on a
// draft, which the store then discards.
import server/saved_state
import server/store
import ./cover { Cover, Layer }
import ./refusal { Refusal }
import ./units { Name, WindowHours }

const max_seasons = 1_000

// One contract year.
pub data Season { window_hours: WindowHours, cover: Cover }

pub type State { pub readonly seasons: store.Table<Name, Season> = store.Table() }

pub State is store.Tables

pub const database = saved_state.Database<State>.new()

pub State is saved_state.Stored {
  fn rules(_before: State, _after: State, edit _tx: saved_state.Tx) {}
}

// ## Seasons

pub fn State.season(self, name: Name) -> Season {
  @seasons.get(name) else fail Refusal(:missing, "there's no season {name}")
}

pub fn State.add_season(edit self, name: Name, window_hours: WindowHours) {
  if @seasons.has(name) { fail Refusal(:exists, "there's already a season {name}") }
  if @seasons.size() >= max_seasons { fail Refusal(:full, "there can be {max_seasons} seasons") }
  @seasons.insert(name, Season { window_hours, cover: Cover() })
}

// ## Layers

pub fn State.add_layer(edit self, season_name: Name, layer: Layer) {
  var season = @season(season_name)
  season.cover.add_layer(layer)
  @seasons.put(season_name, season)
}

pub fn State.remove_layer(edit self, season_name: Name, name: Name) {
  var season = @season(season_name)
  season.cover.remove_layer(name)
  @seasons.put(season_name, season)
}
