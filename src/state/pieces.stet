// Entering a SPREAD, so that its figure counts once. A loss is a *piece* of `a` if its reference is
// `a`, a dot and its own hour, however it was entered.
part of state

// The piece of `whole` that's saved under this key, if there is one.
spec fn State.piece_at(self, key: LossKey, season: Name, whole: Name) -> Entry? {
  entry = try @losses.row(key)
  if key.0 == season and key.1 == "{whole}.{entry.loss.hour}" { entry } else { none }
}

spec fn State.has_piece(self, season: Name, whole: Name) -> Bool {
  any key: LossKey { @piece_at(key, season, whole) is not none }
}

// Returns the reference of a piece of `whole` that's at one of the wanted hours.
fn State.find_piece(self, season: Name, whole: Name, is_wanted: pure fn(Hour) -> Bool) -> Name? {
  claim (result is none) == every key: LossKey {
    if @piece_at(key, season, whole) is some(piece) { not is_wanted(piece.loss.hour) }
  }

  stem = try Name.of("{whole}.")
  for row in @losses.all().under(season).with_prefix((season, stem)) {
    invariant every key: LossKey {
      if @piece_at(key, season, whole) is some(piece) and is_wanted(piece.loss.hour) {
        _rest.rows_left().has(key)
      }
    }

    reference = row.key().1
    hour = row.value().loss.hour
    if is_wanted(hour) and reference == "{whole}.{hour}" {
      prove @piece_at(row.key(), season, whole) == some(row.value())
      return reference
    }
  }

  none
}

// Returns how many of its losses were new.
pub fn State.add_spread(edit self, season: Name, spread: Spread) -> Int {
  spec entries = spread.entries()
  claim if succeeds {
    every entry in entries { @losses.row((season, entry.reference)) == some(entry) }
  }

  // The figure counts once: it has no pieces but those, and isn't also there as one loss.
  claim if succeeds {
    every key: LossKey {
      if @piece_at(key, season, spread.reference) is some(piece) { entries.has(piece) }
    }
  }

  claim if succeeds { @losses.row((season, spread.reference)) is none }

  whole = spread.reference
  if @losses.has((season, whole)) {
    fail Refusal(:exists, "there's already a loss {whole}, which isn't spread")
  }

  if @find_piece(season, whole, hour => hour < spread.first or hour > spread.last) is some(piece) {
    fail Refusal(:exists, "there's already a loss {piece}, a piece of {whole} outside those hours")
  }

  @add_losses(season, spread.entries()) catch RefusedLoss(refused) { fail refused.refusal }
}
