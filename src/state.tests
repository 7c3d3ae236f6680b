import random
import sim
import tasks
import ./units { Hour }

fn entry(reference: Name, storm: Name) -> Entry {
  Entry { reference, storm, loss: Loss { hour: 5, amount: 150 } }
}

fn confirm_at_5(edit state: State, storm: Name) {
  state.confirm("gulf", storm, state.basis("gulf", storm), Windows(72, [5]))
}

// Ida has been confirmed, and Zoe hasn't.
fn gulf() -> State {
  var state = State {}
  state.add_season("gulf", 72)
  state.add_layer("gulf", Layer { name: "low", threshold: 100, ceiling: 300, yearly_limit: 400 })
  state.add_layer("gulf", Layer { name: "top", threshold: 300, ceiling: 600, yearly_limit: 300 })
  _ = state.add_losses("gulf", [entry("a", "ida"), entry("b", "zoe")])
  confirm_at_5(edit state, "ida")
  state
}

test "windows of another length than the season's can't be booked" {
  hours: WindowHours = each(71, 72, 73)
  if hours != 72 { sim.allow_panics(1) }
  was_booked = tasks.isolated(() => {
    var state = gulf()
    state.confirm("gulf", "zoe", state.basis("gulf", "zoe"), Windows(hours, [5]))
    true
  }) catch tasks.StopReport(_) {
    false
  }

  expect was_booked == (hours == 72)
}

// ## The rules on every change
// These tests break each rule on purpose, which the commands never do.

fn is_allowed(make_edit: fn(edit State) fails Refusal) -> Bool {
  before = gulf()
  var after = copy before, tx = saved_state.fake_tx("", Moment.epoch())
  make_edit(edit after)
  saved_state.run_rules(before, after, edit tx)
  tx.broken_rule is none
}

test "a confirmed settlement can't be changed" {
  expect not is_allowed(state => {
    _ = state.confirmed.update(("gulf", "ida"), row => { row.settlement.outside = 1 })
  })
}

test "a confirmed storm can't gain or lose a loss" {
  expect is_allowed(state => state.losses.put(("gulf", "c"), entry("c", "zoe")))
  expect not is_allowed(state => state.losses.put(("gulf", "c"), entry("c", "ida")))
  expect not is_allowed(state => state.losses.put(("gulf", "a"), entry("a", "zoe")))
  expect not is_allowed(state => state.losses.remove(("gulf", "a")))
}

test "a season's terms can't change once a storm is confirmed" {
  expect not is_allowed(state => {
    _ = state.seasons.update("gulf", season => { season.window_hours = 96 })
  })

  expect not is_allowed(state => {
    var season = state.season("gulf")
    season.cover.add_layer(Layer { name: "new", threshold: 900, ceiling: 999, yearly_limit: 1 })
    state.seasons.put("gulf", season)
  })
}

test "a storm can't be confirmed without using up cover" {
  expect is_allowed(state => confirm_at_5(edit state, "zoe"))
  expect not is_allowed(state => {
    unspent = state.season("gulf")
    confirm_at_5(edit state, "zoe")
    state.seasons.put("gulf", unspent)
  })
}

// Confirms Zoe, whose loss of 150 recovers 50 from the low layer, and then alters what's booked.
fn is_allowed_for_zoe(alter: fn(edit Settlement)) -> Bool {
  is_allowed(state => {
    confirm_at_5(edit state, "zoe")
    _ = state.confirmed.update(("gulf", "zoe"), row => alter(edit row.settlement))
  })
}

test "a payment can't be charged to the wrong layer" {
  expect is_allowed_for_zoe(settled => { settled.events[0].payouts = [50, 0] })
  expect not is_allowed_for_zoe(settled => { settled.events[0].payouts = [0, 50] })
  expect not is_allowed_for_zoe(settled => { settled.events[0].payouts = [49.99, 0.01] })
}

test "a settlement has to add up to its storm's saved losses" {
  expect is_allowed_for_zoe(settled => { settled.events[0].retained = 100 })
  expect not is_allowed_for_zoe(settled => { settled.events[0].retained = 99.99 })
  expect not is_allowed_for_zoe(settled => { settled.outside = 0.01 })
}

// ## A whole season

const storm_names: List<Name> = ["ida", "kay", "lee", "zoe"]

// The plain version keeps its own losses and its own account of each layer, in whole dollars.
test "a season's books match a plain version's, whatever is entered, removed and confirmed" {
  var rng = random.new(7), confirmations = 0
  for _ in 0..300 {
    var state = State {}, entered = Map<Name, (Name, Int, Int)>(), recovered = Map<Name, Int>()
    var left = [rng.below(60), rng.below(60)]
    bands = [(5, 20), (20 + rng.below(3), 50)]
    state.add_season("gulf", 4)
    for i, (from, to) in bands {
      state.add_layer("gulf", Layer {
        name: "l{i}",
        threshold: Money(from),
        ceiling: Money(to),
        yearly_limit: Money(left[i]),
      })
    }

    for _ in 0..60 {
      reference: Name = "r{rng.below(30)}"
      storm = storm_names[rng.below(4)]
      step = rng.below(20)
      if step < 16 {
        (hour, amount) = (rng.below(12), rng.below(30))
        _ = state.add_loss("gulf", Entry {
          reference,
          storm,
          loss: Loss { hour, amount: Money(amount) },
        }) catch _ {
          false
        }

        if not entered.has(reference) and not recovered.has(storm) {
          entered[reference] = (storm, hour, amount)
        }
      } else if step < 19 {
        state.remove_loss("gulf", reference) catch _ {}
        if entered.get(reference) is some(loss) and not recovered.has(loss.0) {
          _ = entered.swap_remove(reference)
        }
      } else if not recovered.has(storm) and entered.any((_, loss) => loss.0 == storm) {
        first = rng.below(5)
        drawn: List<Hour> = [first, first + 4 + rng.below(3)]
        starts = drawn.filter(start => {
          entered.any((_, loss) => loss.0 == storm and loss.1 <= start and loss.2 > 0)
        })

        state.confirm("gulf", storm, state.basis("gulf", storm), Windows(4, starts))
        confirmations += 1

        var total = 0
        for start in starts {
          held = entered.values().filter(loss => loss.0 == storm and start <= loss.1 < start + 4)
          for i, (from, to) in bands {
            payout = min(held.sum(loss => loss.2).clamp(from, to) - from, left[i])
            left[i] -= payout
            total += payout
          }
        }

        recovered[storm] = total
      }
    }

    expect state.season("gulf").cover.layers.map(layer => layer.left())
      == [Money(left[0]), Money(left[1])]
    summaries = state.storms("gulf")
    expect summaries.sum(storm => storm.losses) == entered.size
    for storm in summaries {
      lost = entered.values().filter(loss => loss.0 == storm.name).sum(loss => loss.2)
      expect storm.total == Money(lost)
      expect storm.split == recovered.get(storm.name)
        .map(amount => Split { recovered: Money(amount), retained: Money(lost - amount) })
    }
  }

  expect confirmations > 300
}

test "storms go by their first loss above zero, or else their earliest, and then by name" {
  var rng = random.new(4)
  for _ in 0..1_000 {
    var state = State {}
    state.add_season("gulf", 72)
    entries: List<Entry> = List.filled_by(rng.below(12), i => Entry {
      reference: "r{i}",
      storm: storm_names[rng.below(4)],
      loss: Loss { hour: rng.below(6), amount: Money.units(rng.below(2)) },
    })

    _ = state.add_losses("gulf", entries)

    var expected = List<Name>()
    for hour in 0..6 {
      for storm in storm_names {
        losses = entries.filter(each => each.storm == storm).map(each => each.loss)
        is_all_zero = losses.all(loss => loss.amount == 0)
        if losses.any(loss => loss.hour == hour and (loss.amount > 0 or is_all_zero)) {
          expected.push_unique(storm)
        }
      }
    }

    expect state.storms("gulf").map(storm => storm.name) == expected
    expect state.season_basis("gulf").storms.map(storm => storm.name) == expected
  }
}

// Some of these begin as others do, so that they're neighbors in any index.
const spellings: List<Name> = ["zoe", "Zoe", "ZOE", "zo", "Zo", "zoe2", "zoE2", "zoe-", "zoe_", "7"]

test "a loss is refused just when its season spells its storm another way" {
  var rng = random.new(8), refusals = 0
  seasons: List<Name> = ["gulf", "Gulf", "gulf2"]
  var state = State {}, entered = Map<(Name, Name), Name>()
  for season in seasons { state.add_season(season, 72) }

  for _ in 0..5_000 {
    season = seasons[rng.below(seasons.size)]
    reference: Name = "r{rng.below(12)}"
    if entered.swap_remove((season, reference)) is not none {
      state.remove_loss(season, reference)
      continue
    }

    storm = spellings[rng.below(spellings.size)]
    others = entered.filter_map((key, name) => {
      if key.0 == season and name != storm and name.equals_no_case_ascii(storm) {
        name
      } else {
        none
      }
    })

    if others.first() is some(existing) {
      message = "there's already a storm {existing}, which differs from {storm} only in case"
      expect state.add_loss(season, entry(reference, storm)) fails Refusal(:exists, message)
      refusals += 1
    } else {
      expect state.add_loss(season, entry(reference, storm))
      entered[(season, reference)] = storm
    }
  }

  expect refusals > 500
}

// This would run out of time if each row looked through all of the other spelling's losses.
test "old data with two spellings of a storm takes a large batch for the second" {
  var state = State {}
  state.add_season("gulf", 72)
  _ = state.add_losses("gulf", List.filled_by(20_000, i => entry("a{i}", "zoe")))
  state.losses.put(("gulf", "b"), entry("b", "Zoe"))
  expect state.add_losses("gulf", List.filled_by(20_000, i => entry("c{i}", "Zoe"))) == 20_000
  expect (state.entries("gulf", "zoe").size, state.entries("gulf", "Zoe").size) == (20_000, 20_001)
}

test "there's a quota of seasons, and dropping one makes room" {
  var state = State {}
  for i in 0..max_seasons { state.add_season("s{i}", 72) }

  expect state.add_season("extra", 72) fails Refusal { reason: :full, .. }
  state.drop_season("s0")
  state.add_season("extra", 72)
}

// Some of these begin as others do, or could be a piece of another.
const references: List<Name> = ["a", "a.", "a.1", "a.2", "a.01", "a.1.1", "a.10", "a1", "A", "b"]

fn pieces_of(saved: [Entry], whole: Name) -> List<Entry> {
  saved.filter(entry => entry.reference == "{whole}.{entry.loss.hour}")
}

fn has_room_for(saved: [Entry], entry: Entry) -> Bool {
  earlier = saved.first_where(other => other.reference == entry.reference)
    else return pieces_of(saved, entry.reference).is_empty()
  earlier == entry
}

test "a loss or a spread is refused just when its figure would count twice" {
  var rng = random.new(26), state = State {}, outcomes = Map<(Bool, Bool), Int>()
  seasons: List<Name> = ["gulf", "gulf2"]
  for season in seasons { state.add_season(season, 72) }

  for _ in 0..10_000 {
    season = seasons[rng.below(2)]
    saved = state.losses.all().under(season).values()
    if rng.below(12) < saved.size {
      state.remove_loss(season, saved[rng.below(saved.size)].reference)
      continue
    }

    reference = references[rng.below(references.size)]
    first: Hour = [0, 1, 2, 9][rng.below(4)]
    var draft = copy state, was_accepted = true
    is_spread = rng.below(2) == 0
    if is_spread {
      last: Hour = first + rng.below(3)
      spread = Spread(reference, "ida", first, last, Money(last - first + 1))
      _ = draft.add_spread(season, spread) catch Refusal { reason: :exists, .. } {
        was_accepted = false
      }

      is_clear = not saved.any(entry => entry.reference == reference)
        and pieces_of(saved, reference).all(piece => first <= piece.loss.hour <= last)
      expect was_accepted == (is_clear and spread.entries().all(each => has_room_for(saved, each)))
      if was_accepted {
        pieces = pieces_of(draft.losses.all().under(season).values(), reference)
        expect pieces.sum(piece => piece.loss.amount) == spread.amount
      }
    } else {
      one = Entry { reference, storm: "ida", loss: Loss { hour: first, amount: 1 } }
      _ = draft.add_loss(season, one) catch Refusal { reason: :exists, .. } { was_accepted = false }
      expect was_accepted == has_room_for(saved, one)
    }

    outcomes.increment((is_spread, was_accepted))
    if was_accepted { state = draft }
  }

  expect outcomes.size == 4 and outcomes.all((_, count) => count > 500)
}
