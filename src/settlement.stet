// Passes a storm's losses through the layers, for one choice of windows.
import ./contract
import ./cover { Cover }
import ./units { Hour, Loss, Money, WindowHours }
import ./windows { Windows }

// The losses in one window. There's a payout for each layer, from the lowest up.
pub data Event { start: Hour, loss: Money, payouts: List<Money>, retained: Money }

// `outside` is the loss that's in no window, all of which is retained.
pub data Settlement { events: List<Event>, outside: Money }

pub fn Settlement.recovered(self) -> Money { @events.sum(event => event.payouts.sum()) }

pub fn Settlement.retained(self) -> Money { @events.sum(event => event.retained) + @outside }

pub spec fn total_payout(events: [Event], layer: Int) -> Money {
  events.sum(event => event.payouts.get(layer) else 0)
}

// Pays the events in the order in which they happen, and takes the payouts from the cover.
pub fn settle(edit cover: Cover, windows: Windows, losses: [Loss]) -> Settlement {
  // There's an event for each window, with just the losses that fall in it.
  claim result.events.size == windows.starts.size
  claim every i, event in result.events {
    event.start == windows.starts[i] and event.loss.units == windows.loss_in(i, losses)
  }

  // Every cent is either recovered or retained.
  claim result.recovered() + result.retained() == losses.sum(loss => loss.amount)
  claim result.events.sum(event => event.loss) + result.outside == losses.sum(loss => loss.amount)
  claim result.outside >= 0
  claim every event in result.events {
    event.retained >= 0 and event.payouts.sum() + event.retained == event.loss
  }

  // No layer pays beyond its event limit, or what it had left, and it has that much less afterward.
  claim cover.has_terms_of(old cover)
  claim every event in result.events { event.payouts.size == cover.layers.size }
  claim every i, layer in (old cover).layers {
    every event in result.events { 0 <= event.payouts[i] <= layer.ceiling - layer.threshold }
  }

  claim every i, layer in (old cover).layers {
    total_payout(result.events, i) <= layer.yearly_limit - layer.paid
      and cover.layers[i].paid == layer.paid + total_payout(result.events, i)
  }

  claim cover.total_paid() == (old cover).total_paid() + result.recovered()

  // And none pays less than it owes.
  claim every i, layer in (old cover).layers {
    total_payout(result.events, i) == min(
      result.events.sum(event => layer.share_of(event.loss)),
      layer.yearly_limit - layer.paid,
    )
  }

  // Earlier events use up the cover first. Each gets what it's owed, out of what those left.
  claim every i, layer in (old cover).layers {
    every at, event in result.events {
      event.payouts[i]
        == min(layer.share_of(event.loss), layer.left() - total_payout(result.events[..at], i))
    }
  }

  grouped = windows.group(losses)
  var events = List<Event>()
  for i, loss in grouped.inside {
    invariant events.size == i and cover.has_terms_of(old cover)
    invariant every event in events { event.payouts.size == cover.layers.size }
    invariant every at, layer in (old cover).layers {
      every event in events { 0 <= event.payouts[at] <= layer.ceiling - layer.threshold }
    }

    invariant events.sum(event => event.payouts.sum()) + events.sum(event => event.retained)
      == grouped.inside[..i].sum()
    invariant events.sum(event => event.loss) == grouped.inside[..i].sum()
    invariant cover.total_paid()
      == (old cover).total_paid() + events.sum(event => event.payouts.sum())
    invariant every at, layer in (old cover).layers {
      cover.layers[at].paid == layer.paid + total_payout(events, at)
    }

    invariant every at, layer in (old cover).layers {
      cover.layers[at].paid
        == min(layer.paid + events.sum(event => layer.share_of(event.loss)), layer.yearly_limit)
    }

    invariant every at, layer in (old cover).layers {
      every done, event in events {
        event.payouts[at]
          == min(layer.share_of(event.loss), layer.left() - total_payout(events[..done], at))
      }
    }

    payouts = cover.pay(loss)
    events.push(Event { start: windows.starts[i], loss, retained: loss - payouts.sum(), payouts })
  }

  Settlement { events, outside: grouped.outside }
}

// All that a storm's settlement depends on, apart from its windows.
pub data Basis { window_hours: WindowHours, cover: Cover, losses: List<Loss> }

// The hour of the storm's earliest loss above zero. No window may start before it.
pub fn Basis.first_loss_hour(self) -> Hour? {
  claim every hour: Int {
    contract.has_struck_by(self, hour) == (result is some(first) and first <= hour)
  }

  @losses.filter(loss => loss.amount > 0).map(loss => loss.hour).min()
}

pub data Preview { settlement: Settlement, cover_after: Cover }

pub fn Basis.preview(self, windows: Windows) -> Preview {
  require windows.hours == @window_hours
  claim contract.is_settlement(self, windows.starts, result.settlement)
  claim contract.is_cover_after(self, windows.starts, result.cover_after)

  // The two totals that an analyst is shown.
  claim result.settlement.recovered().units == contract.recovery(self, windows.starts)
  claim (result.settlement.recovered() + result.settlement.retained()).units
    == contract.total_loss(self)

  var cover_after = @cover
  settlement = settle(edit cover_after, windows, @losses)
  prove contract.is_cover_after(self, windows.starts, cover_after)
  proof contract.payments_add_up(self, windows.starts, cover_after)
  Preview { settlement, cover_after }
}
