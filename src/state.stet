// The saved seasons. A method that fails may have made some of its edits, so each one runs on a
// draft, which the store then discards.
import server/saved_state
import server/store
import ./contract
import ./cover { Cover, Layer, max_layers }
import ./plan { Plan }
import ./refusal { Refusal }
import ./season_basis { SeasonBasis, SeasonPreview, Storm, starts_of }
import ./settlement { Basis, Preview, Settlement }
import ./spread { Spread }
import ./units { Entry, Hour, Loss, Money, Name, WindowHours, hours_in_season }
import ./windows { Windows }

const max_seasons = 1_000

// This many losses of the largest amount still add up to a Money.
pub const max_losses_per_season = 50_000

// One contract year.
pub data Season { window_hours: WindowHours, cover: Cover }

fn Season.has_terms_of(self, other: Season) -> Bool {
  @window_hours == other.window_hours and @cover.has_terms_of(other.cover)
}

type LossKey = (Name, Name)  // the season and the reference

// A storm's losses are indexed without regard to case. Old data may have two spellings under one
// key, but a longer key or a second index would leave a full server too little memory to start.
fn storm_key(season: Name, storm: Name) -> (Name, Text) { (season, storm.lower_ascii()) }

data LossIndexes { storm: store.Index<(Name, Text)> }

LossIndexes is store.Indexes<LossKey, Entry> {
  fn add_keys(edit self, key: LossKey, entry: Entry) { @storm.add(storm_key(key.0, entry.storm)) }
}

// The season is repeated from the key for State.rules, whose totals only see a row.
data Confirmed { season: Name, settlement: Settlement }

pub type State {
  pub readonly seasons: store.Table<Name, Season> = store.Table(),
  losses: store.Table<LossKey, Entry, store.InMemory, LossIndexes> = store.Table(),
  confirmed: store.Table<(Name, Name), Confirmed> = store.Table(),  // by season and storm
}

pub State is store.Tables

pub const database = saved_state.Database<State>.new()

pub State is saved_state.Stored {
  // This runs after every change, and nothing is saved if a rule is broken.
  fn rules(before: State, after: State, edit tx: saved_state.Tx) {
    settlements_are_fixed = after.confirmed.all_changes(before.confirmed, (key, old_row, _) => {
      old_row is none or not after.seasons.has(key.0)
    })

    kept_settlements = tx.keeps_rule(
      "a settlement never changes, until its season is dropped",
      settlements_are_fixed,
    )
    proved require kept_settlements

    losses_are_fixed = after.losses.all_changes(before.losses, (key, old_entry, new_entry) => {
      not (old_entry is some(entry) and after.is_confirmed(key.0, entry.storm))
        and not (new_entry is some(entry) and after.is_confirmed(key.0, entry.storm))
    })

    kept_losses = tx.keeps_rule("a confirmed storm's losses never change", losses_are_fixed)
    proved require kept_losses

    terms_are_fixed = after.seasons.all_changes(before.seasons, (name, old_season, new_season) => {
      match (old_season, new_season) {
        (some(was), some(now)) => before.confirmed.count_under(name) == 0 or now.has_terms_of(was)
        else => true
      }
    })

    kept_terms =
      tx.keeps_rule("a season's terms never change once a storm is confirmed", terms_are_fixed)
    proved require kept_terms

    payments_match = after.confirmed.totals_match(
      before.confirmed,
      key: row => row.season,
      amount: row => row.settlement.recovered().units,
      totals: after.seasons,
      totals_before: before.seasons,
      total: season => season.cover.layers.sum(layer => layer.paid.units),
    )
    tx.guard_rule("the layers have paid what the confirmed storms recovered", payments_match)

    each_layer_matches = every i in 0..max_layers {
      after.confirmed.totals_match(
        before.confirmed,
        key: row => row.season,
        amount: row => row.settlement.events.sum(event => event.payouts.get(i) else 0).units,
        totals: after.seasons,
        totals_before: before.seasons,
        total: season => (season.cover.layers.get(i)?.paid else 0).units,
      )
    }

    tx.guard_rule("each layer has paid its own payouts", each_layer_matches)

    settlements_add_up = after.confirmed.all_changes(before.confirmed, (key, _, new_row) => {
      row = new_row else return true
      alike = after.losses.all_with_key(it => it.storm, storm_key(key.0, key.1)).values()
      lost = alike.sum(entry => if entry.storm == key.1 { entry.loss.amount } else { 0 })
      row.season == key.0 and row.settlement.recovered() + row.settlement.retained() == lost
    })

    tx.guard_rule("a settlement adds up to its storm's saved losses", settlements_add_up)

    // Working each figure out again would be slow, so these are only proved.
    if not tx.skips_proof {
      proved require every season: Name {
        every storm: Name {
          if is_booked(before, after, season, storm) {
            is_right_booking(before, after, season, storm)
              or is_right_plan_booking(before, after, season)
          }
        }
      }

      proved require splits_no_storm(before, after)
    }
  }
}

spec fn is_booked(before: State, after: State, season: Name, storm: Name) -> Bool {
  before.confirmed.row((season, storm)) is none and after.confirmed.row((season, storm)) is not none
}

// A new settlement has lawful windows, and is what the contract gives for the storm's saved losses
// and the cover that was left. Each layer has that much less afterward, and no other storm is paid
// from the same cover.
spec fn is_right_booking(before: State, after: State, season: Name, storm: Name) -> Bool {
  booked = after.confirmed.row((season, storm)) else return false
  saved = after.seasons.row(season) else return false
  starts = booked.settlement.events.map(event => event.start)
  after.confirmed.differs_only_at(before.confirmed, (season, storm)) and any basis: Basis {
    before.has_basis(season, storm, basis)
      and saved.window_hours == basis.window_hours
      and contract.are_lawful(basis, starts)
      and contract.is_settlement(basis, starts, booked.settlement)
      and contract.is_cover_after(basis, starts, saved.cover)
  }
}

spec data PlanBooking {
  basis: SeasonBasis,
  choices: List<List<Hour>>,
  settlements: List<Settlement>,
  covers: List<Cover>,
}

// The same, for all of a season's open storms at once. Each is paid from what the one before it
// left.
spec fn is_right_plan_booking(before: State, after: State, season: Name) -> Bool {
  any booking: PlanBooking { booking.leads(before, after, season) }
}

spec fn PlanBooking.leads(self, before: State, after: State, season: Name) -> Bool {
  saved = after.seasons.row(season) else return false
  before.has_season_basis(season, @basis)
    and contract.are_all_lawful(@basis, @choices)
    and contract.are_settled_in_turn(@basis, @choices, @settlements, @covers)
    and saved.window_hours == @basis.window_hours
    and saved.cover == @covers[@settlements.size]
    and adds_settlements(before, after, season, @basis.storms, @settlements)
}

// Whether these storms have these settlements, and no other storm's has changed.
spec fn adds_settlements(
  before: State,
  after: State,
  season: Name,
  storms: [Storm],
  settlements: [Settlement],
) -> Bool {
  settlements.size == storms.size
    and (every turn, storm in storms {
      after.confirmed.row((season, storm.name)) is some(booked)
        and booked.settlement == settlements[turn]
    })
    and every key: (Name, Name) {
      after.confirmed.row(key) == before.confirmed.row(key)
        or (key.0 == season and any storm in storms { storm.name == key.1 })
    }
}

// Two storms of a season differ only in case just if it already had both, as old data may.
spec fn splits_no_storm(before: State, after: State) -> Bool {
  every key: LossKey {
    every other_key: LossKey {
      if key.0 == other_key.0
          and after.losses.row(key) is some(entry)
          and after.losses.row(other_key) is some(other)
          and are_two_spellings(entry.storm, other.storm) {
        before.has_storm(key.0, entry.storm)
      }
    }
  }
}

spec fn are_two_spellings(one: Name, other: Name) -> Bool {
  one != other and one.lower_ascii() == other.lower_ascii()
}

// ## Sizes

pub fn State.row_count(self) -> Int { @seasons.size() + @losses.size() + @confirmed.size() }

pub fn State.total_loss_count(self) -> Int { @losses.size() }

pub fn State.loss_count(self, season: Name) -> Int { @losses.count_under(season) }

// ## Seasons

pub fn State.season(self, name: Name) -> Season {
  @seasons.get(name) else fail Refusal(:missing, "there's no season {name}")
}

fn State.check_season_exists(self, name: Name) { _ = @season(name) }

pub fn State.add_season(edit self, name: Name, window_hours: WindowHours) {
  if @seasons.has(name) { fail Refusal(:exists, "there's already a season {name}") }
  if @seasons.size() >= max_seasons { fail Refusal(:full, "there can be {max_seasons} seasons") }
  @seasons.insert(name, Season { window_hours, cover: Cover() })
}

pub fn State.drop_season(edit self, name: Name) {
  @check_season_exists(name)
  @seasons.remove(name)
  _ = @losses.remove_range(:under(name))
  _ = @confirmed.remove_range(:under(name))
}

// ## Layers

fn State.check_layers_can_change(self, season: Name) {
  if @confirmed.count_under(season) > 0 {
    fail Refusal(:final, "the layers can't change once a storm has been confirmed")
  }
}

pub fn State.add_layer(edit self, season_name: Name, layer: Layer) {
  var season = @season(season_name)
  @check_layers_can_change(season_name)
  season.cover.add_layer(layer)
  @seasons.put(season_name, season)
}

pub fn State.remove_layer(edit self, season_name: Name, name: Name) {
  var season = @season(season_name)
  @check_layers_can_change(season_name)
  season.cover.remove_layer(name)
  @seasons.put(season_name, season)
}

// ## Losses

// Returns false if exactly this loss was there already, so that it's safe to send one again.
pub fn State.add_loss(edit self, season: Name, entry: Entry, is_known_storm: Bool = false) -> Bool {
  proved require if is_known_storm { @has_storm(season, entry.storm) }

  // The loss is saved under its reference, where there was nothing or just the same loss.
  spec key = (season, entry.reference)
  claim if succeeds {
    @losses.row(key) == some(entry)
      and (old @losses).row(key) == if result { none } else { some(entry) }
  }

  claim if succeeds and result { @confirmed.row((season, entry.storm)) is none }

  // A figure that has been spread isn't counted again as one loss.
  claim if succeeds and result { not (old self).has_piece(season, entry.reference) }

  claim splits_no_storm(old self, self)
  claim @losses.differs_only_at(old @losses, key)
  claim identical(@seasons, old @seasons) and identical(@confirmed, old @confirmed)

  @check_season_exists(season)
  if not is_known_storm { @check_spelling(season, entry.storm) }
  if @losses.get((season, entry.reference)) is some(earlier) {
    if earlier == entry { return false }
    fail Refusal(:exists, "there's already a different loss {entry.reference}")
  }

  if @find_piece(season, entry.reference, _ => true) is some(piece) {
    fail Refusal(:exists, "there's already a loss {piece}, which is a piece of {entry.reference}")
  }

  @check_unconfirmed(season, entry.storm)
  if @losses.count_under(season) >= max_losses_per_season {
    fail Refusal(:full, "a season can have {max_losses_per_season} losses")
  }

  @losses.insert((season, entry.reference), entry)
  true
}

// Returns how many of them were new. If the analyst sent them as rows, a refusal says which.
pub fn State.add_losses(edit self, season: Name, entries: [Entry], are_rows: Bool = true) -> Int {
  claim if succeeds {
    every entry in entries { @losses.row((season, entry.reference)) == some(entry) }
  }

  // Sending the same losses again enters nothing more.
  claim if every entry in entries { (old @losses).row((season, entry.reference)) == some(entry) } {
    every key: LossKey { @losses.row(key) == (old @losses).row(key) }
  }

  // No loss is changed or removed, and none is added but these.
  claim every key: LossKey {
    @losses.row(key) == (old @losses).row(key)
      or ((old @losses).row(key) is none
        and any entry in entries { key == (season, entry.reference) })
  }

  // None of the new ones had already been spread.
  claim every key: LossKey {
    if @losses.row(key) != (old @losses).row(key) { not (old self).has_piece(key.0, key.1) }
  }

  claim identical(@seasons, old @seasons) and identical(@confirmed, old @confirmed)

  // Each storm's spelling is checked just once, since that's slow where old data has two.
  var added = 0, known_storms = Set<Name>()
  for at, entry in entries {
    invariant every storm in known_storms { @has_storm(season, storm) }
    invariant every key: LossKey {
      @losses.row(key) == (old @losses).row(key)
        or ((old @losses).row(key) is none
          and @losses.row(key) is some(new_entry)
          and @confirmed.row((key.0, new_entry.storm)) is none
          and not (old self).has_piece(key.0, key.1))
    }

    is_known_storm = not known_storms.add(entry.storm)
    is_new = @add_loss(season, entry, is_known_storm) catch refusal {
      // A season that has been dropped is no fault of the row's.
      fail if are_rows and @seasons.has(season) { refusal.in_row(at + 1) } else { refusal }
    }

    if is_new { added += 1 }
  }

  added
}

pub fn State.remove_loss(edit self, season: Name, reference: Name) {
  entry =
    @losses.get((season, reference)) else fail Refusal(:missing, "there's no loss {reference}")
  @check_unconfirmed(season, entry.storm)
  @losses.remove((season, reference))
}

// ## Spreads
// A loss is a *piece* of `a` if its reference is `a`, a dot and its own hour, however it was
// entered.

// The piece of `whole` that's saved under this key, if there is one.
spec fn State.piece_at(self, key: LossKey, season: Name, whole: Name) -> Entry? {
  entry = try @losses.row(key)
  if key.0 == season and key.1 == "{whole}.{entry.loss.hour}" { entry } else { none }
}

spec fn State.has_piece(self, season: Name, whole: Name) -> Bool {
  any key: LossKey { @piece_at(key, season, whole) is not none }
}

// Returns the reference of a piece of `whole` that's at one of the wanted hours.
fn State.find_piece(self, season: Name, whole: Name, is_wanted: pure fn(Hour) -> Bool) -> Name? {
  claim (result is none) == every key: LossKey {
    if @piece_at(key, season, whole) is some(piece) { not is_wanted(piece.loss.hour) }
  }

  stem = try Name.of("{whole}.")
  for row in @losses.all().under(season).with_prefix((season, stem)) {
    invariant every key: LossKey {
      if @piece_at(key, season, whole) is some(piece) and is_wanted(piece.loss.hour) {
        _rest.rows_left().has(key)
      }
    }

    reference = row.key().1
    hour = row.value().loss.hour
    if is_wanted(hour) and reference == "{whole}.{hour}" {
      prove @piece_at(row.key(), season, whole) == some(row.value())
      return reference
    }
  }

  none
}

// Returns how many of its losses were new.
pub fn State.add_spread(edit self, season: Name, spread: Spread) -> Int {
  spec entries = spread.entries()
  claim if succeeds {
    every entry in entries { @losses.row((season, entry.reference)) == some(entry) }
  }

  // The figure counts once: it has no pieces but those, and isn't also there as one loss.
  claim if succeeds {
    every key: LossKey {
      if @piece_at(key, season, spread.reference) is some(piece) { entries.has(piece) }
    }
  }

  claim if succeeds { @losses.row((season, spread.reference)) is none }

  whole = spread.reference
  if @losses.has((season, whole)) {
    fail Refusal(:exists, "there's already a loss {whole}, which isn't spread")
  }

  if @find_piece(season, whole, hour => hour < spread.first or hour > spread.last) is some(piece) {
    fail Refusal(:exists, "there's already a loss {piece}, a piece of {whole} outside those hours")
  }

  @add_losses(season, spread.entries(), are_rows: false)
}

// ## Storms
// A storm exists for as long as a loss names it.

spec fn State.has_storm(self, season: Name, storm: Name) -> Bool {
  any key: LossKey {
    key.0 == season and @losses.row(key) is some(entry) and entry.storm == storm
  }
}

spec fn State.has_other_spelling(self, season: Name, storm: Name) -> Bool {
  any key: LossKey {
    key.0 == season and @losses.row(key) is some(entry) and are_two_spellings(entry.storm, storm)
  }
}

// The storm's saved losses, found without the index.
pub spec fn State.saved_entries(self, season: Name, storm: Name) -> [Entry] {
  @losses.entries().filter(row => row.0.0 == season and row.1.storm == storm).map(row => row.1)
}

// Returns the storm's losses, earliest first.
pub fn State.entries(self, season: Name, storm: Name) -> List<Entry> {
  claim if succeeds { is_permutation(result, @saved_entries(season, storm)) }
  claim fails == @saved_entries(season, storm).is_empty()

  var rows = @losses.all_with_key(it => it.storm, storm_key(season, storm)).to_list()
  rows.retain(row => row.1.storm == storm)

  // The index gives the same rows as a filter of the table, and both are in the order of their
  // keys.
  spec wanted = @losses.entries().filter(row => row.0.0 == season and row.1.storm == storm)
  prove every row in rows { @losses.row(row.0) == some(row.1) }
  prove every row in rows { row.0.0 == season and row.1.storm == storm }
  prove every row in wanted { rows.has(row) }
  prove rows.strictly_sorted((a, b) => a.0 < b.0)
  prove @losses.entries().strictly_sorted((a, b) => a.0 < b.0)
  prove wanted.strictly_sorted((a, b) => a.0 < b.0)
  proof same_members_sorted(rows, wanted, (a, b) => a.0 < b.0)

  var found = rows.map(row => row.1)
  if found.is_empty() {
    fail Refusal(:missing, "there's no loss from a storm {storm}")
  }

  found.sort_by_int(entry => entry.loss.hour)
  found
}

// A storm that's new to the season mustn't differ only in case from one that it has.
fn State.check_spelling(self, season: Name, storm: Name) {
  claim fails == (not @has_storm(season, storm) and @has_other_spelling(season, storm))

  var other: Name? = none
  for row in @losses.all_with_key(it => it.storm, storm_key(season, storm)) {
    invariant other is not none or every key: LossKey {
      if key.0 == season
          and @losses.row(key) is some(entry)
          and are_two_spellings(entry.storm, storm) {
        _rest.rows_left().has(key)
      }
    }

    spelling = row.value().storm
    if spelling == storm { return }
    other = spelling
  }

  if other is some(existing) {
    fail Refusal(
      :exists,
      "there's already a storm {existing}, which differs from {storm} only in case",
    )
  }
}

fn State.is_confirmed(self, season: Name, storm: Name) -> Bool { @confirmed.has((season, storm)) }

fn State.check_unconfirmed(self, season: Name, storm: Name) {
  if @is_confirmed(season, storm) { fail Refusal(:final, "storm {storm} has been confirmed") }
}

// Whether this has the season's length of window, the cover that's left, and the storm's losses.
pub spec fn State.has_basis(self, season: Name, storm: Name, basis: Basis) -> Bool {
  @seasons.row(season) is some(saved)
    and basis.window_hours == saved.window_hours
    and basis.cover == saved.cover
    and is_permutation(basis.losses, @saved_entries(season, storm).map(entry => entry.loss))
}

pub fn State.basis(self, season: Name, storm: Name) -> Basis {
  claim if succeeds { @has_basis(season, storm, result) }
  claim succeeds
    == (@seasons.row(season) is not none
      and @confirmed.row((season, storm)) is none
      and not @saved_entries(season, storm).is_empty())

  @check_unconfirmed(season, storm)
  Season { window_hours, cover } = @season(season)
  Basis { window_hours, cover, losses: @entries(season, storm).map(entry => entry.loss) }
}

// Whether the storm can no longer be confirmed on the basis that an analyst was shown. That
// includes a storm that has been confirmed since, or is gone.
pub fn State.is_stale(self, season: Name, storm: Name, shown: Basis) -> Bool {
  claim if not result {
    @confirmed.row((season, storm)) is none and @has_basis(season, storm, shown)
  }

  current = @basis(season, storm) catch _ { return true }
  current != shown
}

// Books a choice of windows, as long as the storm still has the basis that the analyst was shown.
pub fn State.confirm(edit self, season: Name, storm: Name, shown: Basis, windows: Windows) {
  require windows.hours == shown.window_hours
  proved require contract.are_lawful(shown, windows.starts)
  claim succeeds == ((old self).basis(season, storm) returns current and current == shown)
  claim fails == (old self).is_stale(season, storm, shown)
  claim if fails { identical(self, old self) }

  // A storm is booked only once, for its saved losses and the cover that was left.
  claim if succeeds {
    (old @confirmed).row((season, storm)) is none and (old self).has_basis(season, storm, shown)
  }

  // What's booked is what was shown, and what the contract gives.
  claim if succeeds {
    @confirmed.row((season, storm)) is some(booked)
      and booked.settlement == shown.preview(windows).settlement
      and contract.is_settlement(shown, windows.starts, booked.settlement)
  }

  claim if succeeds {
    @seasons.row(season) is some(after)
      and after.window_hours == shown.window_hours
      and contract.is_cover_after(shown, windows.starts, after.cover)
  }

  // Nothing else changes.
  claim identical(@losses, old @losses)
  claim if succeeds {
    @seasons.differs_only_at(old @seasons, season)
      and @confirmed.differs_only_at(old @confirmed, (season, storm))
  }

  if @basis(season, storm) != shown {
    fail Refusal(:stale, "the cover or the losses have changed, so begin again with EVENT {storm}")
  }

  Preview { settlement, cover_after } = shown.preview(windows)
  @seasons.put(season, Season { ..@season(season), cover: cover_after })
  @confirmed.insert((season, storm), Confirmed { season, settlement })
}

pub fn State.settlement(self, season: Name, storm: Name) -> Settlement {
  row = @confirmed.get((season, storm))
    else fail Refusal(:missing, "no storm {storm} has been confirmed")
  row.settlement
}

pub data Split { recovered: Money, retained: Money }

pub data StormSummary {
  name: Name,
  losses: Int = 0,
  first: Int,
  last: Int,
  struck: Hour? = none,  // at its first loss above zero
  total: Money = 0,
  split: Split? = none,  // once it's confirmed
}

spec fn State.has_struck_by(self, season: Name, storm: Name, hour: Int) -> Bool {
  any key: LossKey {
    key.0 == season
      and @losses.row(key) is some(entry)
      and entry.storm == storm
      and entry.loss.amount > 0
      and entry.loss.hour <= hour
  }
}

// Whether `other` has a loss above zero before the first that `one` has.
spec fn State.strikes_after(self, season: Name, one: Name, other: Name) -> Bool {
  @has_struck_by(season, one, hours_in_season) and any hour: Int {
    @has_struck_by(season, other, hour) and not @has_struck_by(season, one, hour)
  }
}

// Returns the season's storms, in the order in which they strike. One that has no loss above zero
// goes by its earliest loss.
pub fn State.storms(self, season: Name) -> List<StormSummary> {
  // Each is listed once, and never ahead of one that struck before it.
  claim if succeeds {
    every name: Name {
      @has_storm(season, name) == any storm in result { storm.name == name }
    }
  }

  claim if succeeds {
    every later in 0..result.size {
      every earlier in 0..later {
        result[earlier].name != result[later].name
          and not @strikes_after(season, result[earlier].name, result[later].name)
      }
    }
  }

  @check_season_exists(season)
  var storms = Map<Name, StormSummary>()
  for row in @losses.all().under(season) {
    invariant every name, storm in storms { storm.name == name and @has_storm(season, name) }
    invariant every name, storm in storms {
      if storm.struck is some(hour) { @has_struck_by(season, name, hour) }
    }

    invariant every key: LossKey {
      if key.0 == season and @losses.row(key) is some(entry) {
        _rest.rows_left().has(key)
          or (storms.get(entry.storm) is some(storm)
            and (entry.loss.amount == 0
              or (storm.struck is some(hour) and hour <= entry.loss.hour)))
      }
    }

    Entry { storm: name, loss, .. } = row.value()
    edit storm =
      storms.get_or_insert(name, StormSummary { name, first: loss.hour, last: loss.hour })
    storm.losses += 1
    storm.first = min(storm.first, loss.hour)
    storm.last = max(storm.last, loss.hour)
    if loss.amount > 0 { storm.struck = min(storm.struck else loss.hour, loss.hour) }
    storm.total += loss.amount
  }

  for row in @confirmed.all().under(season) {
    edit storm = storms.get(row.key().1) else panic("a confirmed storm keeps its losses")
    settled = row.value().settlement
    storm.split = Split { recovered: settled.recovered(), retained: settled.retained() }
  }

  storms.values().sorted_by(storm => (storm.struck else storm.first, storm.name[..]))
}

// ## Plans

// Whether this has the season's length of window, the cover that's left, and each open storm once,
// with its saved losses.
pub spec fn State.has_season_basis(self, season: Name, basis: SeasonBasis) -> Bool {
  @seasons.row(season) is some(saved)
    and basis.window_hours == saved.window_hours
    and basis.cover == saved.cover
    and (every storm in basis.storms { @has_open_storm(season, storm) })
    and (every later in 0..basis.storms.size {
      every earlier in 0..later { basis.storms[earlier].name != basis.storms[later].name }
    })
    and every name: Name {
      if @has_storm(season, name) and @confirmed.row((season, name)) is none {
        any storm in basis.storms { storm.name == name }
      }
    }
}

spec fn State.has_open_storm(self, season: Name, storm: Storm) -> Bool {
  @confirmed.row((season, storm.name)) is none
    and not storm.losses.is_empty()
    and is_permutation(storm.losses, @saved_entries(season, storm.name).map(entry => entry.loss))
}

// The open storms are in the order in which they strike. Their losses are sorted by amount as well
// as by hour, so that the basis doesn't depend on the losses' references.
pub fn State.season_basis(self, season: Name) -> SeasonBasis {
  claim if succeeds { @has_season_basis(season, result) }
  claim if succeeds {
    every later, storm in result.storms {
      every earlier in 0..later {
        not @strikes_after(season, result.storms[earlier].name, storm.name)
      }
    }
  }

  Season { window_hours, cover } = @season(season)
  var storms = List<Storm>()
  summaries = @storms(season)
  for done, summary in summaries {
    invariant every storm in storms {
      @has_open_storm(season, storm) and any i in 0..done { summaries[i].name == storm.name }
    }

    invariant every later in 0..storms.size {
      every earlier in 0..later {
        storms[earlier].name != storms[later].name
          and not @strikes_after(season, storms[earlier].name, storms[later].name)
      }
    }

    invariant every i in 0..done {
      @confirmed.row((season, summaries[i].name)) is not none
        or any storm in storms { storm.name == summaries[i].name }
    }

    if @is_confirmed(season, summary.name) { continue }

    var losses = @entries(season, summary.name).map(entry => entry.loss)
    losses.sort_by(loss => (loss.hour, loss.amount))
    storms.push(Storm { name: summary.name, losses })
  }

  SeasonBasis { window_hours, cover, storms }
}

// Books a plan, as long as its season still has the basis that the analyst was shown.
pub fn State.book(edit self, made: Plan) {
  claim succeeds == ((old self).season_basis(made.season) returns current and current == made.basis)

  // It books all of the storms or none, with the figures that were shown.
  claim if fails { identical(self, old self) }
  claim if succeeds {
    (old self).has_season_basis(made.season, made.basis)
      and adds_settlements(
        old self,
        self,
        made.season,
        made.basis.storms,
        made.basis.preview(made.choice.windows).settlements,
      )
      and is_right_plan_booking(old self, self, made.season)
  }

  claim if succeeds {
    @seasons.row(made.season) is some(after)
      and after.window_hours == made.basis.window_hours
      and after.cover.has_terms_of(made.basis.cover)
  }

  // Nothing else changes.
  claim identical(@losses, old @losses) and @seasons.differs_only_at(old @seasons, made.season)

  season = made.season
  shown = made.basis
  choices = made.choice.windows
  if @season_basis(season) != shown {
    fail Refusal(:stale, "the cover or the open storms have changed, so begin again with PLAN")
  }

  SeasonPreview { settlements, cover_after, covers, .. } = shown.preview(choices)
  @seasons.put(season, Season { ..@season(season), cover: cover_after })
  for turn, settlement in settlements {
    invariant adds_settlements(old self, self, season, shown.storms[..turn], settlements[..turn])

    @confirmed.insert((season, shown.storms[turn].name), Confirmed { season, settlement })
  }

  spec booking = PlanBooking { basis: shown, choices: starts_of(choices), settlements, covers }
  prove booking.leads(old self, self, season)
}
