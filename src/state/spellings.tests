import random

// Some of these begin as others do, so that they're neighbors in any index.
const spellings: List<Name> = ["zoe", "Zoe", "ZOE", "zo", "Zo", "zoe2", "zoE2", "zoe-", "zoe_", "7"]

test "a loss is refused just when its season spells its storm another way" {
  var rng = random.new(8), refusals = 0
  seasons: List<Name> = ["gulf", "Gulf", "gulf2"]
  var state = State {}, entered = Map<(Name, Name), Name>()
  for season in seasons { state.add_season(season, 72) }

  for _ in 0..5_000 {
    season = seasons[rng.below(seasons.size)]
    reference: Name = "r{rng.below(12)}"
    if entered.swap_remove((season, reference)) is not none {
      state.remove_loss(season, reference)
      continue
    }

    storm = spellings[rng.below(spellings.size)]
    others = entered.filter_map((key, name) => {
      if key.0 == season and name != storm and name.equals_no_case_ascii(storm) {
        name
      } else {
        none
      }
    })

    if others.first() is some(existing) {
      message = "there's already a storm {existing}, which differs from {storm} only in case"
      expect state.add_loss(season, entry(reference, storm)) fails Refusal(:exists, message)
      refusals += 1
    } else {
      expect state.add_loss(season, entry(reference, storm))
      entered[(season, reference)] = storm
    }
  }

  expect refusals > 500
}

// This would run out of time if each row looked through all of the other spelling's losses.
test "old data with two spellings of a storm takes a large batch for the second" {
  var state = State {}
  state.add_season("gulf", 72)
  _ = state.add_losses("gulf", List.filled_by(20_000, i => entry("a{i}", "zoe")))
  state.losses.put(("gulf", "b"), entry("b", "Zoe"))
  expect state.add_losses("gulf", List.filled_by(20_000, i => entry("c{i}", "Zoe"))) == 20_000
  expect (state.entries("gulf", "zoe").size, state.entries("gulf", "Zoe").size) == (20_000, 20_001)
}
