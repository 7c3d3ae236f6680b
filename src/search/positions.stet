// Both searches number a storm's useful starts from 0, at its first loss, and call those numbers
// *positions*. This finds the loss at each, and turns the ones that a search chose back into hours.
import ../contract
import ../cover { max_layers }
import ../settlement { Basis }
import ../units { Hour, Loss, Money, hours_in_season }
import ./per_layer { left_by_layer, shares_of }

// Returns the earliest lawful start, and the loss in the window at each start from there to the
// last loss.
pub fn loss_by_start(basis: Basis) -> (Int, List<Money>) {
  claim are_losses_by_start(basis, result.0, result.1)

  first_start = basis.first_loss_hour() else return (0, [])
  last_loss = basis.losses.map(loss => loss.hour).max() else return (0, [])
  starts = last_loss - first_start + 1

  var before = List.filled(starts + 1, Money(0))
  for done, loss in basis.losses {
    invariant before.size == starts + 1
    invariant every at, total in before {
      total.units == loss_between(basis.losses[..done], first_start + at - 1, first_start + at)
    }

    if loss.amount > 0 { before[loss.hour - first_start + 1] += loss.amount }
  }

  prove every loss in basis.losses { loss.amount == 0 or first_start <= loss.hour <= last_loss }
  for at in 1..starts + 1 {
    invariant before.size == starts + 1
    invariant every i in 0..at {
      before[i].units == loss_between(basis.losses, 0, first_start + i)
    }

    invariant every i in at..starts + 1 {
      before[i].units == loss_between(basis.losses, first_start + i - 1, first_start + i)
    }

    proof hours_add_up(basis.losses, first_start + at - 1, first_start + at)
    before[at] += before[at - 1]
  }

  prove every at in 0..starts {
    before[min(at + basis.window_hours, starts)].units - before[at].units
      == contract.loss_from(basis, first_start + at)
  } by {
    hours_add_up(basis.losses, first_start + at, first_start + min(at + basis.window_hours, starts))
  }

  (
    first_start,
    List.filled_by(starts, at => before[min(at + basis.window_hours, starts)] - before[at]),
  )
}

// Returns starts that every layer pays no less for than it does for these positions. Each adds
// something, and is at a loss unless the next is in the way.
pub fn tidy_starts(
  basis: Basis,
  first_start: Int,
  window_loss: [Money],
  take positions: List<Size>,
) -> List<Hour> {
  // Sliding one window can leave another idle, and dropping that one makes room to slide.
  loop {
    count = positions.size
    slide_to_losses(basis, window_loss, edit positions)
    drop_idle_windows(basis, window_loss, edit positions)
    if positions.size == count { break }
  }

  positions.map(position => Hour(first_start + position))
}

// A sweep starts each window as early as it can, but an analyst expects one to start with a loss.
// So this moves each window later, for as long as it holds no less and has room.
fn slide_to_losses(basis: Basis, window_loss: [Money], edit positions: List<Size>) {
  var latest = window_loss.size - 1
  for i in reverse 0..positions.size {
    var at = positions[i]
    while at < latest and window_loss[at + 1] >= window_loss[at] { at += 1 }

    positions[i] = at
    latest = at - basis.window_hours
  }
}

// Removes each window whose payouts the others would make up, as they can once a layer runs out.
fn drop_idle_windows(basis: Basis, window_loss: [Money], edit positions: List<Size>) {
  owed = positions.map(at => shares_of(basis, window_loss[at]))
  left = left_by_layer(basis.cover)
  var spare =
    List.filled_by(max_layers, layer => { max(owed.sum(shares => shares[layer]) - left[layer], 0) })

  for i in reverse 0..positions.size {
    shares = owed[i]
    if every layer in 0..max_layers { shares[layer] <= spare[layer] } {
      for layer in 0..max_layers { spare[layer] -= shares[layer] }

      _ = positions.remove(i)
    }
  }
}

// ## What the losses by start mean
// Only claims use this.

// Whether these are the losses at each start from `first` on, which are all lawful, and no other
// lawful start holds any.
pub spec fn are_losses_by_start(basis: Basis, first: Int, losses: [Money]) -> Bool {
  0 <= first
    and first + losses.size <= hours_in_season
    and (every at, loss in losses { loss.units == contract.loss_from(basis, first + at) })
    and (losses.is_empty() or contract.has_struck_by(basis, first))
    and every start in 0..hours_in_season {
      first <= start < first + losses.size
        or not contract.has_struck_by(basis, start)
        or contract.loss_from(basis, start) == 0
    }
}

spec fn loss_between(losses: [Loss], from: Int, to: Int) -> Int {
  losses.sum(loss => if from <= loss.hour < to { loss.amount.units } else { 0 })
}

proof fn hours_add_up(losses: [Loss], from: Int, to: Int) {
  require from <= to
  claim loss_between(losses, 0, from) + loss_between(losses, from, to)
    == loss_between(losses, 0, to)
}
