// What the contract gives a storm, in cents, said as plainly as it can be. Only claims use this.
// It calls none of the code that it judges, so that a slip there can't change both.
import ./cover { Cover, Layer }
import ./settlement { Basis, Settlement, total_payout }
import ./units { Hour }

// The starts are in order, and each window has ended by the time that the next begins.
pub spec fn are_apart(basis: Basis, starts: [Hour]) -> Bool {
  every i in 1..starts.size { starts[i - 1] + basis.window_hours <= starts[i] }
}

// Whether the storm has had a loss above zero by this hour, so that a window may start there.
pub spec fn has_struck_by(basis: Basis, hour: Int) -> Bool {
  any loss in basis.losses { loss.amount > 0 and loss.hour <= hour }
}

pub spec fn are_lawful(basis: Basis, starts: [Hour]) -> Bool {
  are_apart(basis, starts) and every start in starts { has_struck_by(basis, start) }
}

pub spec fn total_loss(basis: Basis) -> Int { basis.losses.sum(loss => loss.amount.units) }

// The loss in the window that starts at this hour.
pub spec fn loss_from(basis: Basis, start: Int) -> Int {
  basis.losses.sum(loss => {
    if start <= loss.hour < start + basis.window_hours { loss.amount.units } else { 0 }
  })
}

// What a layer owes for one event.
pub spec fn owed(layer: Layer, loss: Int) -> Int {
  max(0, min(loss, layer.ceiling.units) - layer.threshold.units)
}

pub spec fn left(layer: Layer) -> Int { layer.yearly_limit.units - layer.paid.units }

// What a layer pays for all these windows together.
pub spec fn payment(basis: Basis, layer: Layer, starts: [Hour]) -> Int {
  min(starts.sum(start => owed(layer, loss_from(basis, start))), left(layer))
}

pub spec fn recovery(basis: Basis, starts: [Hour]) -> Int {
  basis.cover.layers.sum(layer => payment(basis, layer, starts))
}

// Only lawful choices count.
pub spec fn none_recovers_over(basis: Basis, total: Int) -> Bool {
  every starts: List<Hour> {
    if are_lawful(basis, starts) { recovery(basis, starts) <= total }
  }
}

// Whether this is the storm's settlement for these windows. It fixes every figure.
pub spec fn is_settlement(basis: Basis, starts: [Hour], settled: Settlement) -> Bool {
  events = settled.events
  are_apart(basis, starts)
    and events.size == starts.size
    and (every at, event in events {
      event.start == starts[at]
        and event.loss.units == loss_from(basis, starts[at])
        and event.payouts.size == basis.cover.layers.size
        and event.payouts.sum() + event.retained == event.loss
    })
    and (every i, layer in basis.cover.layers {
      every at, event in events {
        event.payouts[i].units
          == min(owed(layer, event.loss.units), left(layer) - total_payout(events[..at], i).units)
      }
    })
    and events.sum(event => event.loss.units) + settled.outside.units == total_loss(basis)
}

// Whether this is the cover once these windows have been paid for.
pub spec fn is_cover_after(basis: Basis, starts: [Hour], after: Cover) -> Bool {
  after.has_terms_of(basis.cover) and every i, layer in basis.cover.layers {
    after.layers[i].paid.units == layer.paid.units + payment(basis, layer, starts)
  }
}

pub proof fn payments_add_up(basis: Basis, starts: [Hour], after: Cover) {
  require is_cover_after(basis, starts, after)
  claim after.total_paid().units == basis.cover.total_paid().units + recovery(basis, starts)
}

pub proof fn same_loss_recovers_the_same(basis: Basis, one: Hour, other: Hour) {
  require loss_from(basis, one) == loss_from(basis, other)
  claim recovery(basis, [one]) == recovery(basis, [other])
}
