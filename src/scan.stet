// How much a single window recovers, at each hour at which it could start.
import ./outlook { Outlook }
import ./settlement { Basis }
import ./units { Money }

// A run of starts whose windows all hold the same loss.
pub data Stretch { first: Int, last: Int, loss: Money, recovered: Money }

pub fn stretches(basis: Basis) -> List<Stretch> {
  outlook = Outlook(basis)
  var found = List<Stretch>()
  for position, loss in outlook.window_loss {
    start = outlook.first_start + position
    if found.last()?.loss == loss {
      found[found.size - 1].last = start
    } else {
      recovered = Money.units(outlook.shares[position].sum())
      found.push(Stretch { first: start, last: start, loss, recovered })
    }
  }

  found
}
