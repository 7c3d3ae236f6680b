// The tables of saved seasons. Each job on them has a file in state/. A method that fails may have
// made some of its edits, so each one runs on a draft, which the store then discards.
part state/rules, state/seasons, state/losses, state/pieces, state/spellings
part state/storms, state/summaries, state/confirming, state/booking, state/booking_meaning

import server/saved_state
import server/store
import ./contract
import ./cover { Cover, Layer, max_layers }
import ./plan { Plan }
import ./refusal { Refusal }
import ./season_basis { SeasonBasis, SeasonPreview, Storm, starts_of }
import ./settlement { Basis, Preview, Settlement }
import ./spread { Spread }
import ./units { Entry, Hour, Money, Name, WindowHours, hours_in_season }
import ./windows { Windows }

const max_seasons = 1_000

// This many losses of the largest amount still add up to a Money.
pub const max_losses_per_season = 50_000

// One contract year.
pub data Season { window_hours: WindowHours, cover: Cover }

type LossKey = (Name, Name)  // the season and the reference

// A storm's losses are indexed without regard to case. Old data may have two spellings under one
// key, but a longer key or a second index would leave a full server too little memory to start.
fn storm_key(season: Name, storm: Name) -> (Name, Text) { (season, storm.lower_ascii()) }

data LossIndexes { storm: store.Index<(Name, Text)> }

LossIndexes is store.Indexes<LossKey, Entry> {
  fn add_keys(edit self, key: LossKey, entry: Entry) { @storm.add(storm_key(key.0, entry.storm)) }
}

// The season is repeated from the key for State.rules, whose totals only see a row.
data Confirmed { season: Name, settlement: Settlement }

pub type State {
  pub readonly seasons: store.Table<Name, Season> = store.Table(),
  losses: store.Table<LossKey, Entry, store.InMemory, LossIndexes> = store.Table(),
  confirmed: store.Table<(Name, Name), Confirmed> = store.Table(),  // by season and storm
}

pub State is store.Tables

pub const database = saved_state.Database<State>.new()

pub fn State.row_count(self) -> Int { @seasons.size() + @losses.size() + @confirmed.size() }

pub fn State.total_loss_count(self) -> Int { @losses.size() }

pub fn State.loss_count(self, season: Name) -> Int { @losses.count_under(season) }
