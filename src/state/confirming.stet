// What event mode works on, and how CONFIRM books one storm.
part of state

// Whether this has the season's length of window, the cover that's left, and the storm's losses.
pub spec fn State.has_basis(self, season: Name, storm: Name, basis: Basis) -> Bool {
  @seasons.row(season) is some(saved)
    and basis.window_hours == saved.window_hours
    and basis.cover == saved.cover
    and is_permutation(basis.losses, @saved_entries(season, storm).map(entry => entry.loss))
}

pub fn State.basis(self, season: Name, storm: Name) -> Basis {
  claim if succeeds { @has_basis(season, storm, result) }
  claim succeeds
    == (@seasons.row(season) is not none
      and @confirmed.row((season, storm)) is none
      and not @saved_entries(season, storm).is_empty())

  @check_unconfirmed(season, storm)
  Season { window_hours, cover } = @season(season)
  Basis { window_hours, cover, losses: @entries(season, storm).map(entry => entry.loss) }
}

// Whether the storm can no longer be confirmed on the basis that an analyst was shown. That
// includes a storm that has been confirmed since, or is gone.
pub fn State.is_stale(self, season: Name, storm: Name, shown: Basis) -> Bool {
  claim if not result {
    @confirmed.row((season, storm)) is none and @has_basis(season, storm, shown)
  }

  current = @basis(season, storm) catch _ { return true }
  current != shown
}

// Books a choice of windows, as long as the storm still has the basis that the analyst was shown.
pub fn State.confirm(edit self, season: Name, storm: Name, shown: Basis, windows: Windows) {
  require windows.hours == shown.window_hours
  proved require contract.are_lawful(shown, windows.starts)
  claim succeeds == ((old self).basis(season, storm) returns current and current == shown)
  claim fails == (old self).is_stale(season, storm, shown)
  claim if fails { identical(self, old self) }

  // A storm is booked only once, for its saved losses and the cover that was left.
  claim if succeeds {
    (old @confirmed).row((season, storm)) is none and (old self).has_basis(season, storm, shown)
  }

  // What's booked is what was shown, and what the contract gives.
  claim if succeeds {
    @confirmed.row((season, storm)) is some(booked)
      and booked.settlement == shown.preview(windows).settlement
      and contract.is_settlement(shown, windows.starts, booked.settlement)
  }

  claim if succeeds {
    @seasons.row(season) is some(after)
      and after.window_hours == shown.window_hours
      and contract.is_cover_after(shown, windows.starts, after.cover)
  }

  // Nothing else changes.
  claim identical(@losses, old @losses)
  claim if succeeds {
    @seasons.differs_only_at(old @seasons, season)
      and @confirmed.differs_only_at(old @confirmed, (season, storm))
  }

  if @basis(season, storm) != shown {
    fail Refusal(:stale, "the cover or the losses have changed, so begin again with EVENT {storm}")
  }

  Preview { settlement, cover_after } = shown.preview(windows)
  @seasons.put(season, Season { ..@season(season), cover: cover_after })
  @confirmed.insert((season, storm), Confirmed { season, settlement })
}

pub fn State.settlement(self, season: Name, storm: Name) -> Settlement {
  row = @confirmed.get((season, storm))
    else fail Refusal(:missing, "no storm {storm} has been confirmed")
  row.settlement
}
