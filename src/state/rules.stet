// The rules on every change, including any command that's added later.
part of state

pub State is saved_state.Stored {
  // This runs after every change, and nothing is saved if a rule is broken.
  fn rules(before: State, after: State, edit tx: saved_state.Tx) {
    settlements_are_fixed = after.confirmed.all_changes(before.confirmed, (key, old_row, _) => {
      old_row is none or not after.seasons.has(key.0)
    })

    kept_settlements = tx.keeps_rule(
      "a settlement never changes, until its season is dropped",
      settlements_are_fixed,
    )
    proved require kept_settlements

    losses_are_fixed = after.losses.all_changes(before.losses, (key, old_entry, new_entry) => {
      not (old_entry is some(entry) and after.is_confirmed(key.0, entry.storm))
        and not (new_entry is some(entry) and after.is_confirmed(key.0, entry.storm))
    })

    kept_losses = tx.keeps_rule("a confirmed storm's losses never change", losses_are_fixed)
    proved require kept_losses

    terms_are_fixed = after.seasons.all_changes(before.seasons, (name, old_season, new_season) => {
      match (old_season, new_season) {
        (some(was), some(now)) => before.confirmed.count_under(name) == 0 or now.has_terms_of(was)
        else => true
      }
    })

    kept_terms =
      tx.keeps_rule("a season's terms never change once a storm is confirmed", terms_are_fixed)
    proved require kept_terms

    payments_match = after.confirmed.totals_match(
      before.confirmed,
      key: row => row.season,
      amount: row => row.settlement.recovered().units,
      totals: after.seasons,
      totals_before: before.seasons,
      total: season => season.cover.layers.sum(layer => layer.paid.units),
    )
    tx.guard_rule("the layers have paid what the confirmed storms recovered", payments_match)

    each_layer_matches = every i in 0..max_layers {
      after.confirmed.totals_match(
        before.confirmed,
        key: row => row.season,
        amount: row => row.settlement.events.sum(event => event.payouts.get(i) else 0).units,
        totals: after.seasons,
        totals_before: before.seasons,
        total: season => (season.cover.layers.get(i)?.paid else 0).units,
      )
    }

    tx.guard_rule("each layer has paid its own payouts", each_layer_matches)

    settlements_add_up = after.confirmed.all_changes(before.confirmed, (key, _, new_row) => {
      row = new_row else return true
      alike = after.losses.all_with_key(it => it.storm, storm_key(key.0, key.1)).values()
      lost = alike.sum(entry => if entry.storm == key.1 { entry.loss.amount } else { 0 })
      row.season == key.0 and row.settlement.recovered() + row.settlement.retained() == lost
    })

    tx.guard_rule("a settlement adds up to its storm's saved losses", settlements_add_up)

    // Working each figure out again would be slow, so these are only proved.
    if not tx.skips_proof {
      proved require every season: Name {
        every storm: Name {
          if is_booked(before, after, season, storm) {
            is_right_booking(before, after, season, storm)
              or is_right_plan_booking(before, after, season)
          }
        }
      }

      proved require splits_no_storm(before, after)
    }
  }
}
