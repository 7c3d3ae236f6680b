// Why no lawful choice of windows recovers more than `Gains.best`.
part of outlook

spec fn payments(basis: Basis, starts: [Hour]) -> [Int] {
  claim result.size == max_layers
  claim every slot in 0..max_layers { result[slot] == payment_in(basis, slot, starts) }

  range_list(0, max_layers).map(slot => payment_in(basis, slot, starts))
}

// The first position after all these windows.
spec fn Outlook.position_after(self, starts: [Hour]) -> Int {
  last = starts.last() else return 0
  max(0, min(last + @window_hours - @first_start, @shares.size))
}

// By induction on the windows: each is one of the choices that `Gains.most` tries, or holds no
// loss.
proof fn choice_is_tried(outlook: Outlook, basis: Basis, starts: [Hour]) {
  require outlook.describes(basis), contract.are_lawful(basis, starts)
  decreases starts.size
  claim outlook.gains().most(payments(basis, starts), outlook.position_after(starts))
    <= outlook.gains().best()

  gains = outlook.gains()
  if starts.last() is some(last) {
    earlier = starts[..starts.size - 1]
    paid = payments(basis, earlier)
    at = last - outlook.first_start
    choice_is_tried(outlook, basis, earlier)
    prove every slot in 0..max_layers {
      payment_in(basis, slot, starts) == min(
        paid[slot] + share_in(basis, slot, contract.loss_from(basis, last)),
        left_in(basis, slot),
      )
    }

    if 0 <= at < gains.shares.size {
      prove payments(basis, starts) == gains.add(paid, at)
      sooner_is_no_worse(gains, paid, outlook.position_after(earlier), at)
    } else {
      prove payments(basis, starts) == paid
      sooner_is_no_worse(
        gains,
        paid,
        outlook.position_after(earlier),
        outlook.position_after(starts),
      )
    }
  }
}

pub proof fn no_choice_beats_the_best(outlook: Outlook, basis: Basis) {
  require outlook.describes(basis)
  claim contract.none_recovers_over(basis, outlook.gains().best())

  prove every starts: List<Hour> {
    if contract.are_lawful(basis, starts) {
      contract.recovery(basis, starts) <= outlook.gains().best()
    }
  } by {
    paid = payments(basis, starts)
    choice_is_tried(outlook, basis, starts)
    sooner_is_no_worse(outlook.gains(), paid, outlook.position_after(starts), outlook.shares.size)
    slots_add_up(basis, starts, paid)
  }
}
