// The layers of reinsurance, and what each has left for the year.
import server/store
import ./refusal { Refusal }
import ./units { Amount, Money, Name }

pub const max_layers = 16

// A layer answers for the part of an event's loss that lies between its threshold and its ceiling.
pub data Layer {
  name: Name,
  threshold: Amount,
  ceiling: Amount,
  yearly_limit: Amount,
  paid: Amount = 0,  // so far this year
} where threshold < ceiling and paid <= yearly_limit

pub fn Layer.event_limit(self) -> Money { @ceiling - @threshold }

pub fn Layer.left(self) -> Money { @yearly_limit - @paid }

pub type Cover { pub readonly layers: List<Layer> = [] }
  // The layers are stacked from the lowest up, so no part of a loss is covered twice.
  claim every i in 1..@layers.size { @layers[i - 1].ceiling <= @layers[i].threshold }

pub Cover is store.Row

pub fn Cover.new() -> Cover { Cover {} }

pub fn Cover.add_layer(edit self, take layer: Layer) {
  if @layers.any(other => other.name == layer.name) {
    fail Refusal(:exists, "there's already a layer {layer.name}")
  }

  if @layers.size >= max_layers { fail Refusal(:full, "a season can have {max_layers} layers") }

  at = @layers.find_where(other => other.ceiling > layer.threshold) else @layers.size
  if at < @layers.size and @layers[at].threshold < layer.ceiling {
    fail Refusal(:overlap, "layer {@layers[at].name} already covers part of that range")
  }

  @layers.insert(at, layer)
}

pub fn Cover.remove_layer(edit self, name: Name) {
  at = @layers.find_where(layer => layer.name == name)
    else fail Refusal(:missing, "there's no layer {name}")
  _ = @layers.remove(at)
}
