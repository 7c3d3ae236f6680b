// Keeps a slip of case from splitting a storm in two.
part of state

// A storm that's new to the season mustn't differ only in case from one that it has.
fn State.check_spelling(self, season: Name, storm: Name) {
  claim fails == (not @has_storm(season, storm) and @has_other_spelling(season, storm))

  var other: Name? = none
  for row in @losses.all_with_key(it => it.storm, storm_key(season, storm)) {
    invariant other is not none or every key: LossKey {
      if key.0 == season
          and @losses.row(key) is some(entry)
          and are_two_spellings(entry.storm, storm) {
        _rest.rows_left().has(key)
      }
    }

    spelling = row.value().storm
    if spelling == storm { return }
    other = spelling
  }

  if other is some(existing) {
    fail Refusal(
      :exists,
      "there's already a storm {existing}, which differs from {storm} only in case",
    )
  }
}

spec fn State.has_other_spelling(self, season: Name, storm: Name) -> Bool {
  any key: LossKey {
    key.0 == season and @losses.row(key) is some(entry) and are_two_spellings(entry.storm, storm)
  }
}

spec fn are_two_spellings(one: Name, other: Name) -> Bool {
  one != other and one.lower_ascii() == other.lower_ascii()
}
