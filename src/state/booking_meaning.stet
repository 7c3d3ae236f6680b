// What a right booking is, by CONFIRM or by BOOK. Only claims use this.
part of state

spec fn is_booked(before: State, after: State, season: Name, storm: Name) -> Bool {
  before.confirmed.row((season, storm)) is none and after.confirmed.row((season, storm)) is not none
}

// A new settlement has lawful windows, and is what the contract gives for the storm's saved losses
// and the cover that was left. Each layer has that much less afterward, and no other storm is paid
// from the same cover.
spec fn is_right_booking(before: State, after: State, season: Name, storm: Name) -> Bool {
  booked = after.confirmed.row((season, storm)) else return false
  saved = after.seasons.row(season) else return false
  starts = booked.settlement.events.map(event => event.start)
  after.confirmed.differs_only_at(before.confirmed, (season, storm)) and any basis: Basis {
    before.has_basis(season, storm, basis)
      and saved.window_hours == basis.window_hours
      and contract.are_lawful(basis, starts)
      and contract.is_settlement(basis, starts, booked.settlement)
      and contract.is_cover_after(basis, starts, saved.cover)
  }
}

spec data PlanBooking {
  basis: SeasonBasis,
  choices: List<List<Hour>>,
  settlements: List<Settlement>,
  covers: List<Cover>,
}

// The same, for all of a season's open storms at once. Each is paid from what the one before it
// left.
spec fn is_right_plan_booking(before: State, after: State, season: Name) -> Bool {
  any booking: PlanBooking { booking.leads(before, after, season) }
}

spec fn PlanBooking.leads(self, before: State, after: State, season: Name) -> Bool {
  saved = after.seasons.row(season) else return false
  before.has_season_basis(season, @basis)
    and contract.are_all_lawful(@basis, @choices)
    and contract.are_settled_in_turn(@basis, @choices, @settlements, @covers)
    and saved.window_hours == @basis.window_hours
    and saved.cover == @covers[@settlements.size]
    and adds_settlements(before, after, season, @basis.storms, @settlements)
}

// Whether these storms have these settlements, and no other storm's has changed.
spec fn adds_settlements(
  before: State,
  after: State,
  season: Name,
  storms: [Storm],
  settlements: [Settlement],
) -> Bool {
  settlements.size == storms.size
    and (every turn, storm in storms {
      after.confirmed.row((season, storm.name)) is some(booked)
        and booked.settlement == settlements[turn]
    })
    and every key: (Name, Name) {
      after.confirmed.row(key) == before.confirmed.row(key)
        or (key.0 == season and any storm in storms { storm.name == key.1 })
    }
}
