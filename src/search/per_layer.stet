// What the layers would pay and have left, in cents, as both searches count it.
import ../contract
import ../cover { Cover, max_layers }
import ../settlement { Basis }
import ../units { Hour, Money }

// An amount for each layer. The slots past the last layer hold 0.
pub type PerLayer = [Int; max_layers]

// What each layer would pay for one event with this loss.
pub fn shares_of(basis: Basis, loss: Money) -> PerLayer {
  claim every slot, share in result { share == share_in(basis, slot, loss.units) }

  var shares: PerLayer = [0; max_layers]
  for i, layer in basis.cover.layers { shares[i] = min(layer.share_of(loss), layer.left()).units }

  shares
}

pub fn left_by_layer(cover: Cover) -> PerLayer {
  claim cover.layers.size <= max_layers
  claim every slot, amount in result {
    amount == if cover.layers.get(slot) is some(layer) { contract.left(layer) } else { 0 }
  }

  var left: PerLayer = [0; max_layers]
  for i, layer in cover.layers { left[i] = layer.left().units }

  left
}

// ## What the slots mean
// Only claims use this.

// What the layer in this slot would pay for one event, or 0 if the slot has no layer.
pub spec fn share_in(basis: Basis, slot: Int, loss: Int) -> Int {
  layer = basis.cover.layers.get(slot) else return 0
  min(contract.owed(layer, loss), contract.left(layer))
}

pub spec fn left_in(basis: Basis, slot: Int) -> Int {
  layer = basis.cover.layers.get(slot) else return 0
  contract.left(layer)
}

pub spec fn payment_in(basis: Basis, slot: Int, starts: [Hour]) -> Int {
  layer = basis.cover.layers.get(slot) else return 0
  contract.payment(basis, layer, starts)
}

pub proof fn slots_add_up(basis: Basis, starts: [Hour], paid: [Int]) {
  require basis.cover.layers.size <= paid.size
  require every slot, amount in paid { amount == payment_in(basis, slot, starts) }
  claim paid.sum() == contract.recovery(basis, starts)
}
