// What STORMS lists, in the order that PLAN also follows.
part of state

pub data Split { recovered: Money, retained: Money }

pub data StormSummary {
  name: Name,
  losses: Int = 0,
  // These two count losses of 0.00, and are the hours that STORMS prints.
  earliest_hour: Int,
  latest_hour: Int,
  first_loss_hour: Hour? = none,  // of its earliest loss above zero
  total: Money = 0,
  split: Split? = none,  // once it's confirmed
}

spec fn State.has_struck_by(self, season: Name, storm: Name, hour: Int) -> Bool {
  any key: LossKey {
    key.0 == season
      and @losses.row(key) is some(entry)
      and entry.storm == storm
      and entry.loss.amount > 0
      and entry.loss.hour <= hour
  }
}

// Whether `other` has a loss above zero before the first that `one` has.
spec fn State.strikes_after(self, season: Name, one: Name, other: Name) -> Bool {
  @has_struck_by(season, one, hours_in_season) and any hour: Int {
    @has_struck_by(season, other, hour) and not @has_struck_by(season, one, hour)
  }
}

// Returns the season's storms, in the order in which they strike. One that has no loss above zero
// goes by its earliest loss.
pub fn State.storms(self, season: Name) -> List<StormSummary> {
  // Each is listed once, and never ahead of one that struck before it.
  claim if succeeds {
    every name: Name {
      @has_storm(season, name) == any storm in result { storm.name == name }
    }
  }

  claim if succeeds {
    every later in 0..result.size {
      every earlier in 0..later {
        result[earlier].name != result[later].name
          and not @strikes_after(season, result[earlier].name, result[later].name)
      }
    }
  }

  @check_season_exists(season)
  var storms = Map<Name, StormSummary>()
  for row in @losses.all().under(season) {
    invariant every name, storm in storms { storm.name == name and @has_storm(season, name) }
    invariant every name, storm in storms {
      if storm.first_loss_hour is some(hour) { @has_struck_by(season, name, hour) }
    }

    invariant every key: LossKey {
      if key.0 == season and @losses.row(key) is some(entry) {
        _rest.rows_left().has(key)
          or (storms.get(entry.storm) is some(storm)
            and (entry.loss.amount == 0
              or (storm.first_loss_hour is some(hour) and hour <= entry.loss.hour)))
      }
    }

    Entry { storm: name, loss, .. } = row.value()
    edit storm = storms.get_or_insert(name, StormSummary {
      name,
      earliest_hour: loss.hour,
      latest_hour: loss.hour,
    })

    storm.losses += 1
    storm.earliest_hour = min(storm.earliest_hour, loss.hour)
    storm.latest_hour = max(storm.latest_hour, loss.hour)
    if loss.amount > 0 {
      storm.first_loss_hour = min(storm.first_loss_hour else loss.hour, loss.hour)
    }

    storm.total += loss.amount
  }

  for row in @confirmed.all().under(season) {
    edit storm = storms.get(row.key().1) else panic("a confirmed storm keeps its losses")
    settled = row.value().settlement
    storm.split = Split { recovered: settled.recovered(), retained: settled.retained() }
  }

  storms.values()
    .sorted_by(storm => (storm.first_loss_hour else storm.earliest_hour, storm.name[..]))
}
