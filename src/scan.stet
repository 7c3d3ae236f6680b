// How much a single window recovers, at each hour at which it may start.
import ./contract
import ./search/event/outlook { Outlook }
import ./search/per_layer { slots_add_up }
import ./settlement { Basis }
import ./units { Hour, Money }

// A run of starts whose windows all hold the same loss.
pub data Stretch { first: Int, last: Int, loss: Money, recovered: Money }

pub spec fn Stretch.is_right_for(self, basis: Basis) -> Bool {
  @first <= @last and every start: Hour {
    if @first <= start <= @last {
      @loss.units == contract.loss_from(basis, start)
        and @recovered.units == contract.recovery(basis, [start])
    }
  }
}

pub fn stretches(basis: Basis) -> List<Stretch> {
  // Each start's figures are the ones that trying it would give.
  claim every stretch in result { stretch.is_right_for(basis) }

  // None comes before the storm's first loss.
  claim every stretch in result { contract.has_struck_by(basis, stretch.first) }

  // No lawful start that holds a loss is left out, and none comes twice.
  claim every start: Hour {
    not contract.has_struck_by(basis, start)
      or contract.loss_from(basis, start) == 0
      or any stretch in result { stretch.first <= start <= stretch.last }
  }

  claim every i in 1..result.size { result[i].first == result[i - 1].last + 1 }

  outlook = Outlook(basis)
  var found = List<Stretch>()
  for position, loss in outlook.window_loss {
    invariant every stretch in found { stretch.is_right_for(basis) }
    invariant if found.last() is some(latest) { latest.last == outlook.first_start + position - 1 }
    invariant every start in outlook.first_start..outlook.first_start + position {
      any stretch in found { stretch.first <= start <= stretch.last }
    }

    start = outlook.first_start + position
    proof slots_add_up(basis, [start], outlook.shares[position])
    if found.last()?.loss == loss {
      proof contract.same_loss_recovers_the_same(basis, start - 1, start)
      found[found.size - 1].last = start
    } else {
      recovered = Money.units(outlook.shares[position].sum())
      found.push(Stretch { first: start, last: start, loss, recovered })
    }
  }

  found
}
