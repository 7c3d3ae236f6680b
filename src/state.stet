// The saved seasons. A method that fails may have made some of its edits, so each one runs on a
// draft, which the store then discards.
import server/saved_state
import server/store
import ./cover { Cover, Layer }
import ./refusal { Refusal }
import ./settlement { Basis }
import ./units { Loss, Money, Name, WindowHours }

const max_seasons = 1_000

// This many losses of the largest amount still add up to a Money.
pub const max_losses_per_season = 50_000

// One contract year.
pub data Season { window_hours: WindowHours, cover: Cover }

// A loss as the analyst entered it.
pub data Entry { reference: Name, storm: Name, loss: Loss }

type LossKey = (Name, Name)  // the season and the reference

data LossIndexes { storm: store.Index<(Name, Name)> }

LossIndexes is store.Indexes<LossKey, Entry> {
  fn add_keys(edit self, key: LossKey, entry: Entry) { @storm.add((key.0, entry.storm)) }
}

pub type State {
  pub readonly seasons: store.Table<Name, Season> = store.Table(),
  losses: store.Table<LossKey, Entry, store.InMemory, LossIndexes> = store.Table(),
}

pub State is store.Tables

pub const database = saved_state.Database<State>.new()

pub State is saved_state.Stored {
  fn rules(_before: State, _after: State, edit _tx: saved_state.Tx) {}
}

// ## Seasons

pub fn State.season(self, name: Name) -> Season {
  @seasons.get(name) else fail Refusal(:missing, "there's no season {name}")
}

fn State.check_season_exists(self, name: Name) { _ = @season(name) }

pub fn State.add_season(edit self, name: Name, window_hours: WindowHours) {
  if @seasons.has(name) { fail Refusal(:exists, "there's already a season {name}") }
  if @seasons.size() >= max_seasons { fail Refusal(:full, "there can be {max_seasons} seasons") }
  @seasons.insert(name, Season { window_hours, cover: Cover() })
}

// ## Layers

pub fn State.add_layer(edit self, season_name: Name, layer: Layer) {
  var season = @season(season_name)
  season.cover.add_layer(layer)
  @seasons.put(season_name, season)
}

pub fn State.remove_layer(edit self, season_name: Name, name: Name) {
  var season = @season(season_name)
  season.cover.remove_layer(name)
  @seasons.put(season_name, season)
}

// ## Losses

// Returns false if exactly this loss was there already, so that it's safe to send one again.
pub fn State.add_loss(edit self, season: Name, entry: Entry) -> Bool {
  @check_season_exists(season)
  if @losses.get((season, entry.reference)) is some(earlier) {
    if earlier == entry { return false }
    fail Refusal(:exists, "there's already a different loss {entry.reference}")
  }

  if @losses.count_under(season) >= max_losses_per_season {
    fail Refusal(:full, "a season can have {max_losses_per_season} losses")
  }

  @losses.insert((season, entry.reference), entry)
  true
}

// Returns how many of them were new.
pub fn State.add_losses(edit self, season: Name, entries: [Entry]) -> Int {
  var added = 0
  for entry in entries {
    if @add_loss(season, entry) { added += 1 }
  }

  added
}

pub fn State.remove_loss(edit self, season: Name, reference: Name) {
  if not @losses.has((season, reference)) { fail Refusal(:missing, "there's no loss {reference}") }
  @losses.remove((season, reference))
}

// ## Storms
// A storm exists for as long as a loss names it.

// Returns the storm's losses, earliest first.
pub fn State.entries(self, season: Name, storm: Name) -> List<Entry> {
  var found = @losses.all_with_key(it => it.storm, (season, storm)).values()
  if found.is_empty() {
    fail Refusal(:missing, "there's no loss from a storm {storm}")
  }

  found.sort_by_int(entry => entry.loss.hour)
  found
}

pub fn State.basis(self, season: Name, storm: Name) -> Basis {
  Season { window_hours, cover } = @season(season)
  Basis { window_hours, cover, losses: @entries(season, storm).map(entry => entry.loss) }
}

pub data StormSummary { name: Name, losses: Int = 0, first: Int, last: Int, total: Money = 0 }

// Returns the season's storms, in the order in which they strike.
pub fn State.storms(self, season: Name) -> List<StormSummary> {
  @check_season_exists(season)
  var storms = Map<Name, StormSummary>()
  for row in @losses.all().under(season) {
    Entry { storm: name, loss, .. } = row.value()
    edit storm =
      storms.get_or_insert(name, StormSummary { name, first: loss.hour, last: loss.hour })
    storm.losses += 1
    storm.first = min(storm.first, loss.hour)
    storm.last = max(storm.last, loss.hour)
    storm.total += loss.amount
  }

  storms.values().sorted_by(storm => (storm.first, storm.name[..]))
}
