// What a plan works on, and how BOOK books all of its storms.
part of state

// Whether this has the season's length of window, the cover that's left, and each open storm once,
// with its saved losses.
pub spec fn State.has_season_basis(self, season: Name, basis: SeasonBasis) -> Bool {
  @seasons.row(season) is some(saved)
    and basis.window_hours == saved.window_hours
    and basis.cover == saved.cover
    and (every storm in basis.storms { @has_open_storm(season, storm) })
    and (every later in 0..basis.storms.size {
      every earlier in 0..later { basis.storms[earlier].name != basis.storms[later].name }
    })
    and every name: Name {
      if @has_storm(season, name) and @confirmed.row((season, name)) is none {
        any storm in basis.storms { storm.name == name }
      }
    }
}

spec fn State.has_open_storm(self, season: Name, storm: Storm) -> Bool {
  @confirmed.row((season, storm.name)) is none
    and not storm.losses.is_empty()
    and is_permutation(storm.losses, @saved_entries(season, storm.name).map(entry => entry.loss))
}

// The open storms are in the order in which they strike. Their losses are sorted by amount as well
// as by hour, so that the basis doesn't depend on the losses' references.
pub fn State.season_basis(self, season: Name) -> SeasonBasis {
  claim if succeeds { @has_season_basis(season, result) }
  claim if succeeds {
    every later, storm in result.storms {
      every earlier in 0..later {
        not @strikes_after(season, result.storms[earlier].name, storm.name)
      }
    }
  }

  Season { window_hours, cover } = @season(season)
  var storms = List<Storm>()
  summaries = @storms(season)
  for done, summary in summaries {
    invariant every storm in storms {
      @has_open_storm(season, storm) and any i in 0..done { summaries[i].name == storm.name }
    }

    invariant every later in 0..storms.size {
      every earlier in 0..later {
        storms[earlier].name != storms[later].name
          and not @strikes_after(season, storms[earlier].name, storms[later].name)
      }
    }

    invariant every i in 0..done {
      @confirmed.row((season, summaries[i].name)) is not none
        or any storm in storms { storm.name == summaries[i].name }
    }

    if @is_confirmed(season, summary.name) { continue }

    var losses = @entries(season, summary.name).map(entry => entry.loss)
    losses.sort_by(loss => (loss.hour, loss.amount))
    storms.push(Storm { name: summary.name, losses })
  }

  SeasonBasis { window_hours, cover, storms }
}

// Books a plan, as long as its season still has the basis that the analyst was shown.
pub fn State.book(edit self, made: Plan) {
  claim succeeds == ((old self).season_basis(made.season) returns current and current == made.basis)

  // It books all of the storms or none, with the figures that were shown.
  claim if fails { identical(self, old self) }
  claim if succeeds {
    (old self).has_season_basis(made.season, made.basis)
      and adds_settlements(
        old self,
        self,
        made.season,
        made.basis.storms,
        made.basis.preview(made.choice.windows).settlements,
      )
      and is_right_plan_booking(old self, self, made.season)
  }

  claim if succeeds {
    @seasons.row(made.season) is some(after)
      and after.window_hours == made.basis.window_hours
      and after.cover.has_terms_of(made.basis.cover)
  }

  // Nothing else changes.
  claim identical(@losses, old @losses) and @seasons.differs_only_at(old @seasons, made.season)

  season = made.season
  shown = made.basis
  choices = made.choice.windows
  if @season_basis(season) != shown {
    fail Refusal(:stale, "the cover or the open storms have changed, so begin again with PLAN")
  }

  SeasonPreview { settlements, cover_after, covers, .. } = shown.preview(choices)
  @seasons.put(season, Season { ..@season(season), cover: cover_after })
  for turn, settlement in settlements {
    invariant adds_settlements(old self, self, season, shown.storms[..turn], settlements[..turn])

    @confirmed.insert((season, shown.storms[turn].name), Confirmed { season, settlement })
  }

  spec booking = PlanBooking { basis: shown, choices: starts_of(choices), settlements, covers }
  prove booking.leads(old self, self, season)
}
