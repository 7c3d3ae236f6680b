// The rules on every change, including any command that's added later. Each has a function below.
part of state

pub State is saved_state.Stored {
  // This runs after every change, and nothing is saved if a rule is broken.
  fn rules(before: State, after: State, edit tx: saved_state.Tx) {
    // These three are both checked and proved.
    kept_settlements = tx.keeps_rule(
      "a settlement never changes, until its season is dropped",
      settlements_are_fixed(before, after),
    )
    proved require kept_settlements

    kept_losses =
      tx.keeps_rule("a confirmed storm's losses never change", losses_are_fixed(before, after))
    proved require kept_losses

    kept_terms = tx.keeps_rule(
      "a season's terms never change once a storm is confirmed",
      terms_are_fixed(before, after),
    )
    proved require kept_terms

    // These three are only checked.
    tx.guard_rule(
      "the layers have paid what the confirmed storms recovered",
      payments_match(before, after),
    )
    tx.guard_rule("each layer has paid its own payouts", each_layer_matches(before, after))
    tx.guard_rule(
      "a settlement adds up to its storm's saved losses",
      settlements_add_up(before, after),
    )

    // Working each figure out again would be slow, so these two are only proved.
    if not tx.skips_proof {
      proved require bookings_are_right(before, after)
      proved require splits_no_storm(before, after)
    }
  }
}

fn settlements_are_fixed(before: State, after: State) -> Bool {
  after.confirmed.all_changes(before.confirmed, (key, old_row, _) => {
    old_row is none or not after.seasons.has(key.0)
  })
}

fn losses_are_fixed(before: State, after: State) -> Bool {
  after.losses.all_changes(before.losses, (key, old_entry, new_entry) => {
    not (old_entry is some(entry) and after.is_confirmed(key.0, entry.storm))
      and not (new_entry is some(entry) and after.is_confirmed(key.0, entry.storm))
  })
}

fn terms_are_fixed(before: State, after: State) -> Bool {
  after.seasons.all_changes(before.seasons, (name, old_season, new_season) => {
    match (old_season, new_season) {
      (some(was), some(now)) => before.confirmed.count_under(name) == 0 or now.has_terms_of(was)
      else => true
    }
  })
}

fn Season.has_terms_of(self, other: Season) -> Bool {
  @window_hours == other.window_hours and @cover.has_terms_of(other.cover)
}

fn payments_match(before: State, after: State) -> Bool {
  after.confirmed.totals_match(
    before.confirmed,
    key: row => row.season,
    amount: row => row.settlement.recovered().units,
    totals: after.seasons,
    totals_before: before.seasons,
    total: season => season.cover.layers.sum(layer => layer.paid.units),
  )
}

fn each_layer_matches(before: State, after: State) -> Bool {
  every i in 0..max_layers {
    after.confirmed.totals_match(
      before.confirmed,
      key: row => row.season,
      amount: row => row.settlement.events.sum(event => event.payouts.get(i) else 0).units,
      totals: after.seasons,
      totals_before: before.seasons,
      total: season => (season.cover.layers.get(i)?.paid else 0).units,
    )
  }
}

fn settlements_add_up(before: State, after: State) -> Bool {
  after.confirmed.all_changes(before.confirmed, (key, _, new_row) => {
    row = new_row else return true
    alike = after.losses.all_with_key(it => it.storm, storm_key(key.0, key.1)).values()
    lost = alike.sum(entry => if entry.storm == key.1 { entry.loss.amount } else { 0 })
    row.season == key.0 and row.settlement.recovered() + row.settlement.retained() == lost
  })
}

spec fn bookings_are_right(before: State, after: State) -> Bool {
  every season: Name {
    every storm: Name {
      if is_booked(before, after, season, storm) {
        is_right_booking(before, after, season, storm)
          or is_right_plan_booking(before, after, season)
      }
    }
  }
}

// Two storms of a season differ only in case just if it already had both, as old data may.
spec fn splits_no_storm(before: State, after: State) -> Bool {
  every key: LossKey {
    every other_key: LossKey {
      if key.0 == other_key.0
          and after.losses.row(key) is some(entry)
          and after.losses.row(other_key) is some(other)
          and are_two_spellings(entry.storm, other.storm) {
        before.has_storm(key.0, entry.storm)
      }
    }
  }
}
