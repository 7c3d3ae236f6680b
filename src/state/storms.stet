// Looking a storm up. It exists for as long as a loss names it.
part of state

spec fn State.has_storm(self, season: Name, storm: Name) -> Bool {
  any key: LossKey {
    key.0 == season and @losses.row(key) is some(entry) and entry.storm == storm
  }
}

// The storm's saved losses, found without the index.
pub spec fn State.saved_entries(self, season: Name, storm: Name) -> [Entry] {
  @losses.entries().filter(row => row.0.0 == season and row.1.storm == storm).map(row => row.1)
}

// Returns the storm's losses, earliest first.
pub fn State.entries(self, season: Name, storm: Name) -> List<Entry> {
  claim if succeeds { is_permutation(result, @saved_entries(season, storm)) }
  claim fails == @saved_entries(season, storm).is_empty()

  var rows = @losses.all_with_key(it => it.storm, storm_key(season, storm)).to_list()
  rows.retain(row => row.1.storm == storm)

  // The index gives the same rows as a filter of the table, and both are in the order of their
  // keys.
  spec wanted = @losses.entries().filter(row => row.0.0 == season and row.1.storm == storm)
  prove every row in rows { @losses.row(row.0) == some(row.1) }
  prove every row in rows { row.0.0 == season and row.1.storm == storm }
  prove every row in wanted { rows.has(row) }
  prove rows.strictly_sorted((a, b) => a.0 < b.0)
  prove @losses.entries().strictly_sorted((a, b) => a.0 < b.0)
  prove wanted.strictly_sorted((a, b) => a.0 < b.0)
  proof same_members_sorted(rows, wanted, (a, b) => a.0 < b.0)

  var found = rows.map(row => row.1)
  if found.is_empty() {
    fail Refusal(:missing, "there's no loss from a storm {storm}")
  }

  found.sort_by_int(entry => entry.loss.hour)
  found
}

fn State.is_confirmed(self, season: Name, storm: Name) -> Bool { @confirmed.has((season, storm)) }

fn State.check_unconfirmed(self, season: Name, storm: Name) {
  if @is_confirmed(season, storm) { fail Refusal(:final, "storm {storm} has been confirmed") }
}
