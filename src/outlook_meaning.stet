// What an Outlook's figures mean in the contract's terms. Only claims use this.
part of outlook

// Whether these are the losses at each start from `first` on, which are all lawful, and no other
// lawful start holds any.
spec fn are_losses_by_start(basis: Basis, first: Int, losses: [Money]) -> Bool {
  0 <= first
    and first + losses.size <= hours_in_season
    and (every at, loss in losses { loss.units == contract.loss_from(basis, first + at) })
    and (losses.is_empty() or contract.has_struck_by(basis, first))
    and every start in 0..hours_in_season {
      first <= start < first + losses.size
        or not contract.has_struck_by(basis, start)
        or contract.loss_from(basis, start) == 0
    }
}

// What the layer in this slot would pay for one event, or 0 if the slot has no layer.
pub spec fn share_in(basis: Basis, slot: Int, loss: Int) -> Int {
  layer = basis.cover.layers.get(slot) else return 0
  min(contract.owed(layer, loss), contract.left(layer))
}

pub spec fn left_in(basis: Basis, slot: Int) -> Int {
  layer = basis.cover.layers.get(slot) else return 0
  contract.left(layer)
}

pub spec fn payment_in(basis: Basis, slot: Int, starts: [Hour]) -> Int {
  layer = basis.cover.layers.get(slot) else return 0
  contract.payment(basis, layer, starts)
}

pub proof fn slots_add_up(basis: Basis, starts: [Hour], paid: [Int]) {
  require basis.cover.layers.size <= paid.size
  require every slot, amount in paid { amount == payment_in(basis, slot, starts) }
  claim paid.sum() == contract.recovery(basis, starts)
}

// Whether each position has the contract's figures for the window that starts there.
pub spec fn Outlook.describes(self, basis: Basis) -> Bool {
  @window_hours == basis.window_hours
    and @layer_count == basis.cover.layers.size
    and @layer_count <= max_layers
    and are_losses_by_start(basis, @first_start, @window_loss)
    and @shares.size == @window_loss.size
    and every slot in 0..max_layers {
      @left[slot] == left_in(basis, slot) and every at, loss in @window_loss {
        @shares[at][slot] == share_in(basis, slot, loss.units)
      }
    }
}

spec fn loss_between(losses: [Loss], from: Int, to: Int) -> Int {
  losses.sum(loss => if from <= loss.hour < to { loss.amount.units } else { 0 })
}

proof fn hours_add_up(losses: [Loss], from: Int, to: Int) {
  require from <= to
  claim loss_between(losses, 0, from) + loss_between(losses, from, to)
    == loss_between(losses, 0, to)
}
