import random
import ../units { Loss }

// Some of these begin as others do, or could be a piece of another.
const references: List<Name> = ["a", "a.", "a.1", "a.2", "a.01", "a.1.1", "a.10", "a1", "A", "b"]

fn pieces_of(saved: [Entry], whole: Name) -> List<Entry> {
  saved.filter(entry => entry.reference == "{whole}.{entry.loss.hour}")
}

fn has_room_for(saved: [Entry], entry: Entry) -> Bool {
  earlier = saved.first_where(other => other.reference == entry.reference)
    else return pieces_of(saved, entry.reference).is_empty()
  earlier == entry
}

test "a loss or a spread is refused just when its figure would count twice" {
  var rng = random.new(26), state = State {}, outcomes = Map<(Bool, Bool), Int>()
  seasons: List<Name> = ["gulf", "gulf2"]
  for season in seasons { state.add_season(season, 72) }

  for _ in 0..10_000 {
    season = seasons[rng.below(2)]
    saved = state.losses.all().under(season).values()
    if rng.below(12) < saved.size {
      state.remove_loss(season, saved[rng.below(saved.size)].reference)
      continue
    }

    reference = references[rng.below(references.size)]
    first: Hour = [0, 1, 2, 9][rng.below(4)]
    var draft = copy state, was_accepted = true
    is_spread = rng.below(2) == 0
    if is_spread {
      last: Hour = first + rng.below(3)
      spread = Spread(reference, "ida", first, last, Money(last - first + 1))
      _ = draft.add_spread(season, spread) catch Refusal { reason: :exists, .. } {
        was_accepted = false
      }

      is_clear = not saved.any(entry => entry.reference == reference)
        and pieces_of(saved, reference).all(piece => first <= piece.loss.hour <= last)
      expect was_accepted == (is_clear and spread.entries().all(each => has_room_for(saved, each)))
      if was_accepted {
        pieces = pieces_of(draft.losses.all().under(season).values(), reference)
        expect pieces.sum(piece => piece.loss.amount) == spread.amount
      }
    } else {
      one = Entry { reference, storm: "ida", loss: Loss { hour: first, amount: 1 } }
      _ = draft.add_loss(season, one) catch Refusal { reason: :exists, .. } { was_accepted = false }
      expect was_accepted == has_room_for(saved, one)
    }

    outcomes.increment((is_spread, was_accepted))
    if was_accepted { state = draft }
  }

  expect outcomes.size == 4 and outcomes.all((_, count) => count > 500)
}
