// The layers of reinsurance, and what each has left for the year.
import server/store
import ./refusal { Refusal }
import ./units { Amount, Money, Name }

pub const max_layers = 16

// A layer answers for the part of an event's loss that lies between its threshold and its ceiling.
pub data Layer {
  name: Name,
  threshold: Amount,
  ceiling: Amount,
  yearly_limit: Amount,
  paid: Amount = 0,  // so far this year
} where threshold < ceiling and paid <= yearly_limit

pub fn Layer.event_limit(self) -> Money { @ceiling - @threshold }

pub fn Layer.left(self) -> Money { @yearly_limit - @paid }

// What the layer owes for an event, if it has enough left for the year.
pub fn Layer.share_of(self, loss: Money) -> Money {
  claim result == max(0, min(loss, @ceiling) - @threshold)

  if loss <= @threshold { 0 } else { min(loss - @threshold, @event_limit()) }
}

pub type Cover { pub readonly layers: List<Layer> = [] }
  // The layers are stacked from the lowest up, so no part of a loss is covered twice.
  claim every i in 1..@layers.size { @layers[i - 1].ceiling <= @layers[i].threshold }

pub Cover is store.Row

pub fn Cover.new() -> Cover { Cover {} }

pub fn Cover.add_layer(edit self, take layer: Layer) {
  if @layers.any(other => other.name == layer.name) {
    fail Refusal(:exists, "there's already a layer {layer.name}")
  }

  if @layers.size >= max_layers { fail Refusal(:full, "a season can have {max_layers} layers") }

  at = @layers.find_where(other => other.ceiling > layer.threshold) else @layers.size
  if at < @layers.size and @layers[at].threshold < layer.ceiling {
    fail Refusal(:overlap, "layer {@layers[at].name} already covers part of that range")
  }

  @layers.insert(at, layer)
}

pub fn Cover.remove_layer(edit self, name: Name) {
  at = @layers.find_where(layer => layer.name == name)
    else fail Refusal(:missing, "there's no layer {name}")
  _ = @layers.remove(at)
}

// Whether two covers differ in nothing but what their layers have paid.
pub fn Cover.has_terms_of(self, other: Cover) -> Bool {
  @layers.size == other.layers.size and every i in 0..@layers.size {
    @layers[i].name == other.layers[i].name
      and @layers[i].threshold == other.layers[i].threshold
      and @layers[i].ceiling == other.layers[i].ceiling
      and @layers[i].yearly_limit == other.layers[i].yearly_limit
  }
}

pub spec fn Cover.total_paid(self) -> Money { @layers.sum(layer => layer.paid) }

// Pays for one event, and returns each layer's payout.
pub fn Cover.pay(edit self, loss: Money) -> List<Money> {
  require loss >= 0
  claim @has_terms_of(old self) and result.size == @layers.size
  claim every i, layer in old @layers {
    result[i] == min(layer.share_of(loss), layer.yearly_limit - layer.paid)
      and @layers[i].paid == layer.paid + result[i]
  }

  claim @total_paid() == (old self).total_paid() + result.sum()

  // Nobody profits from a loss.
  claim result.sum() <= loss

  var payouts = List<Money>()
  for i in 0..@layers.size {
    invariant payouts.sum() <= if i == 0 { 0 } else { @layers[i - 1].ceiling }

    payout = min(@layers[i].share_of(loss), @layers[i].left())
    @layers[i].paid += payout
    payouts.push(payout)
  }

  payouts
}
