// What the contract gives a storm or a season, in cents, said as plainly as it can be. Only claims
// use this. It calls none of the code that it judges, so that a slip there can't change both.
import ./cover { Cover, Layer }
import ./season_basis { SeasonBasis }
import ./settlement { Basis, Settlement, total_payout }
import ./units { Hour }

// The starts are in order, and each window has ended by the time that the next begins.
pub spec fn are_apart(basis: Basis, starts: [Hour]) -> Bool {
  every i in 1..starts.size { starts[i - 1] + basis.window_hours <= starts[i] }
}

// Whether the storm has had a loss above zero by this hour, so that a window may start there.
pub spec fn has_struck_by(basis: Basis, hour: Int) -> Bool {
  any loss in basis.losses { loss.amount > 0 and loss.hour <= hour }
}

pub spec fn are_lawful(basis: Basis, starts: [Hour]) -> Bool {
  are_apart(basis, starts) and every start in starts { has_struck_by(basis, start) }
}

pub spec fn total_loss(basis: Basis) -> Int { basis.losses.sum(loss => loss.amount.units) }

// The loss in the window that starts at this hour.
pub spec fn loss_from(basis: Basis, start: Int) -> Int {
  basis.losses.sum(loss => {
    if start <= loss.hour < start + basis.window_hours { loss.amount.units } else { 0 }
  })
}

// What a layer owes for one event.
pub spec fn owed(layer: Layer, loss: Int) -> Int {
  max(0, min(loss, layer.ceiling.units) - layer.threshold.units)
}

pub spec fn left(layer: Layer) -> Int { layer.yearly_limit.units - layer.paid.units }

// What a layer pays for all these windows together.
pub spec fn payment(basis: Basis, layer: Layer, starts: [Hour]) -> Int {
  min(starts.sum(start => owed(layer, loss_from(basis, start))), left(layer))
}

pub spec fn recovery(basis: Basis, starts: [Hour]) -> Int {
  basis.cover.layers.sum(layer => payment(basis, layer, starts))
}

// Only lawful choices count.
pub spec fn none_recovers_over(basis: Basis, total: Int) -> Bool {
  every starts: List<Hour> {
    if are_lawful(basis, starts) { recovery(basis, starts) <= total }
  }
}

// Whether this is the storm's settlement for these windows. It fixes every figure.
pub spec fn is_settlement(basis: Basis, starts: [Hour], settled: Settlement) -> Bool {
  events = settled.events
  are_apart(basis, starts)
    and events.size == starts.size
    and (every at, event in events {
      event.start == starts[at]
        and event.loss.units == loss_from(basis, starts[at])
        and event.payouts.size == basis.cover.layers.size
        and event.payouts.sum() + event.retained == event.loss
    })
    and (every i, layer in basis.cover.layers {
      every at, event in events {
        event.payouts[i].units
          == min(owed(layer, event.loss.units), left(layer) - total_payout(events[..at], i).units)
      }
    })
    and events.sum(event => event.loss.units) + settled.outside.units == total_loss(basis)
}

// Whether this is the cover once these windows have been paid for.
pub spec fn is_cover_after(basis: Basis, starts: [Hour], after: Cover) -> Bool {
  after.has_terms_of(basis.cover) and every i, layer in basis.cover.layers {
    after.layers[i].paid.units == layer.paid.units + payment(basis, layer, starts)
  }
}

pub proof fn payments_add_up(basis: Basis, starts: [Hour], after: Cover) {
  require is_cover_after(basis, starts, after)
  claim after.total_paid().units == basis.cover.total_paid().units + recovery(basis, starts)
}

pub proof fn same_loss_recovers_the_same(basis: Basis, one: Hour, other: Hour) {
  require loss_from(basis, one) == loss_from(basis, other)
  claim recovery(basis, [one]) == recovery(basis, [other])
}

// ## A season
// A season's `choices` are the starts for each of its open storms.

// The storm with this turn, if it's paid from this cover.
pub spec fn storm_basis(season: SeasonBasis, turn: Int, cover: Cover) -> Basis {
  losses = season.storms.get(turn)?.losses else []
  Basis { window_hours: season.window_hours, cover, losses }
}

pub spec fn are_all_lawful(season: SeasonBasis, choices: [List<Hour>]) -> Bool {
  choices.size == season.storms.size and every turn, starts in choices {
    are_lawful(storm_basis(season, turn, season.cover), starts)
  }
}

// What a layer would pay the storm with this turn, if it paid no other.
pub spec fn lone_payment(
  season: SeasonBasis,
  layer: Layer,
  choices: [List<Hour>],
  turn: Int,
) -> Int {
  payment(storm_basis(season, turn, season.cover), layer, choices.get(turn) else [])
}

// What a layer pays the first `count` storms together.
pub spec fn season_payment(
  season: SeasonBasis,
  layer: Layer,
  choices: [List<Hour>],
  count: Int,
) -> Int {
  min(range_list(0, count).sum(turn => lone_payment(season, layer, choices, turn)), left(layer))
}

pub spec fn season_recovery(season: SeasonBasis, choices: [List<Hour>]) -> Int {
  season.cover.layers.sum(layer => season_payment(season, layer, choices, season.storms.size))
}

pub spec fn season_loss(season: SeasonBasis) -> Int {
  season.storms.sum(storm => storm.losses.sum(loss => loss.amount.units))
}

// Only lawful choices count.
pub spec fn no_plan_recovers_over(season: SeasonBasis, total: Int) -> Bool {
  every choices: List<List<Hour>> {
    if are_all_lawful(season, choices) { season_recovery(season, choices) <= total }
  }
}

// Whether each storm is settled as it would be alone, from the cover that the one before it left.
// `covers` has the cover at each turn, and at the end.
pub spec fn are_settled_in_turn(
  season: SeasonBasis,
  choices: [List<Hour>],
  settlements: [Settlement],
  covers: [Cover],
) -> Bool {
  covers.size == settlements.size + 1
    and settlements.size <= choices.size
    and covers[0] == season.cover
    and every turn, settled in settlements {
      is_settlement(storm_basis(season, turn, covers[turn]), choices[turn], settled)
        and is_cover_after(storm_basis(season, turn, covers[turn]), choices[turn], covers[turn + 1])
    }
}
