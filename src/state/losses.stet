// Entering and removing losses.
part of state

// Returns false if exactly this loss was there already, so that it's safe to send one again.
pub fn State.add_loss(edit self, season: Name, entry: Entry) -> Bool {
  // The loss is saved under its reference, where there was nothing or just the same loss.
  spec key = (season, entry.reference)
  claim if succeeds {
    @losses.row(key) == some(entry)
      and (old @losses).row(key) == if result { none } else { some(entry) }
  }

  claim if succeeds and result { @confirmed.row((season, entry.storm)) is none }

  // A figure that has been spread isn't counted again as one loss.
  claim if succeeds and result { not (old self).has_piece(season, entry.reference) }

  claim splits_no_storm(old self, self)
  claim @losses.differs_only_at(old @losses, key)
  claim identical(@seasons, old @seasons) and identical(@confirmed, old @confirmed)

  @check_season_exists(season)
  @check_spelling(season, entry.storm)
  @add_well_spelled_loss(season, entry)
}

// The rest of `add_loss`, once the season and the storm's spelling have been checked.
fn State.add_well_spelled_loss(edit self, season: Name, entry: Entry) -> Bool {
  proved require @has_storm(season, entry.storm) or not @has_other_spelling(season, entry.storm)

  if @losses.get((season, entry.reference)) is some(earlier) {
    if earlier == entry { return false }
    fail Refusal(:exists, "there's already a different loss {entry.reference}")
  }

  if @find_piece(season, entry.reference, _ => true) is some(piece) {
    fail Refusal(:exists, "there's already a loss {piece}, which is a piece of {entry.reference}")
  }

  @check_unconfirmed(season, entry.storm)
  if @losses.count_under(season) >= max_losses_per_season {
    fail Refusal(:full, "a season can have {max_losses_per_season} losses")
  }

  @losses.insert((season, entry.reference), entry)
  true
}

// Why one of several losses was refused, and its index among them.
pub data RefusedLoss { index: Size, refusal: Refusal }

// Returns how many of them were new. If one of them is at fault, it fails with a RefusedLoss.
pub fn State.add_losses(edit self, season: Name, entries: [Entry]) -> Int {
  claim if succeeds {
    every entry in entries { @losses.row((season, entry.reference)) == some(entry) }
  }

  // Sending the same losses again enters nothing more.
  claim if every entry in entries { (old @losses).row((season, entry.reference)) == some(entry) } {
    every key: LossKey { @losses.row(key) == (old @losses).row(key) }
  }

  // No loss is changed or removed, and none is added but these.
  claim every key: LossKey {
    @losses.row(key) == (old @losses).row(key)
      or ((old @losses).row(key) is none
        and any entry in entries { key == (season, entry.reference) })
  }

  // None of the new ones had already been spread.
  claim every key: LossKey {
    if @losses.row(key) != (old @losses).row(key) { not (old self).has_piece(key.0, key.1) }
  }

  claim identical(@seasons, old @seasons) and identical(@confirmed, old @confirmed)

  // A batch with no rows is accepted even if its season has been dropped.
  if not entries.is_empty() { @check_season_exists(season) }

  // Each storm's spelling is checked just once, since that's slow where old data has two.
  var added = 0, known_storms = Set<Name>()
  for index, entry in entries {
    invariant every storm in known_storms { @has_storm(season, storm) }
    invariant every key: LossKey {
      @losses.row(key) == (old @losses).row(key)
        or ((old @losses).row(key) is none
          and @losses.row(key) is some(new_entry)
          and @confirmed.row((key.0, new_entry.storm)) is none
          and not (old self).has_piece(key.0, key.1))
    }

    is_new = {
      if known_storms.add(entry.storm) { @check_spelling(season, entry.storm) }
      @add_well_spelled_loss(season, entry)
    } catch refusal {
      fail RefusedLoss { index, refusal }
    }

    if is_new { added += 1 }
  }

  added
}

pub fn State.remove_loss(edit self, season: Name, reference: Name) {
  entry =
    @losses.get((season, reference)) else fail Refusal(:missing, "there's no loss {reference}")
  @check_unconfirmed(season, entry.storm)
  @losses.remove((season, reference))
}
