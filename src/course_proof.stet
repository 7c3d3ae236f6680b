// Why every lawful choice of windows is a way through a storm's course.
part of course

// Whether each position has the contract's figures for the window that starts there, and no other
// lawful start holds a loss.
pub spec fn Course.describes(self, basis: Basis) -> Bool {
  @window_hours == basis.window_hours
    and (every at in 0..@shares.size {
      every slot in 0..max_layers {
        @shares[at][slot] == share_in(basis, slot, contract.loss_from(basis, @first_start + at))
      }
    })
    and every start in 0..hours_in_season {
      @first_start <= start < @first_start + @shares.size
        or not contract.has_struck_by(basis, start)
        or contract.loss_from(basis, start) == 0
    }
}

pub spec fn left_amounts(basis: Basis) -> Amounts {
  claim every slot in 0..max_layers { result.at(slot) == left_in(basis, slot) }

  Amounts { slots: range_list(0, max_layers).map(slot => left_in(basis, slot)) }
}

pub spec fn paid_amounts(basis: Basis, starts: [Hour]) -> Amounts {
  claim every slot in 0..max_layers { result.at(slot) == payment_in(basis, slot, starts) }

  Amounts { slots: range_list(0, max_layers).map(slot => payment_in(basis, slot, starts)) }
}

// Whether these payments can grow to cover the goal, with more windows from this position on.
pub spec fn Course.can_reach(self, left: Amounts, paid: Amounts, from: Int, goal: Amounts) -> Bool {
  decreases @shares.size - from

  if from < 0 or from >= @shares.size { return paid.covers(goal) }
  @can_reach(left, paid, from + 1, goal)
    or @can_reach(
      left,
      paid.plus(amounts(@shares[from]), left),
      min(from + @window_hours, @shares.size),
      goal,
    )
}

proof fn more_or_sooner_reaches(
  course: Course,
  left: Amounts,
  more: Amounts,
  sooner: Int,
  less: Amounts,
  later: Int,
  goal: Amounts,
) {
  require more.covers(less), 0 <= sooner <= later <= course.shares.size
  require course.can_reach(left, less, later, goal)
  decreases course.shares.size - sooner
  claim course.can_reach(left, more, sooner, goal)

  if sooner < later {
    more_or_sooner_reaches(course, left, more, sooner + 1, less, later, goal)
  } else if later < course.shares.size {
    if course.can_reach(left, less, later + 1, goal) {
      more_or_sooner_reaches(course, left, more, later + 1, less, later + 1, goal)
    } else {
      shares = amounts(course.shares[later])
      next = min(later + course.window_hours, course.shares.size)
      more_or_sooner_reaches(
        course,
        left,
        more.plus(shares, left),
        next,
        less.plus(shares, left),
        next,
        goal,
      )
    }
  }
}

// The first position after all these windows.
spec fn Course.position_after(self, starts: [Hour]) -> Int {
  last = starts.last() else return 0
  max(0, min(last + @window_hours - @first_start, @shares.size))
}

// By induction on the windows: each is at one of the positions, or holds no loss.
proof fn choice_leads_on(course: Course, basis: Basis, starts: [Hour], goal: Amounts) {
  require course.describes(basis), contract.are_lawful(basis, starts)
  require course.can_reach(
    left_amounts(basis),
    paid_amounts(basis, starts),
    course.position_after(starts),
    goal,
  )
  decreases starts.size
  claim course.can_reach(left_amounts(basis), no_amounts(), 0, goal)

  left = left_amounts(basis)
  paid = paid_amounts(basis, starts)
  next = course.position_after(starts)
  if starts.last() is some(last) {
    earlier = starts[..starts.size - 1]
    before = paid_amounts(basis, earlier)
    at = last - course.first_start
    prove every slot in 0..max_layers {
      payment_in(basis, slot, starts) == min(
        payment_in(basis, slot, earlier) + share_in(basis, slot, contract.loss_from(basis, last)),
        left_in(basis, slot),
      )
    }

    if 0 <= at < course.shares.size {
      more_or_sooner_reaches(
        course,
        left,
        before.plus(amounts(course.shares[at]), left),
        next,
        paid,
        next,
        goal,
      )
      more_or_sooner_reaches(course, left, before, course.position_after(earlier), before, at, goal)
    } else {
      more_or_sooner_reaches(course, left, before, course.position_after(earlier), paid, next, goal)
    }

    choice_leads_on(course, basis, earlier, goal)
  } else {
    more_or_sooner_reaches(course, left, no_amounts(), 0, paid, 0, goal)
  }
}

pub proof fn choice_is_reached(course: Course, basis: Basis, starts: [Hour]) {
  require course.describes(basis), contract.are_lawful(basis, starts)
  claim course.can_reach(left_amounts(basis), no_amounts(), 0, paid_amounts(basis, starts))

  paid = paid_amounts(basis, starts)
  more_or_sooner_reaches(
    course,
    left_amounts(basis),
    paid,
    course.position_after(starts),
    paid,
    course.shares.size,
    paid,
  )
  choice_leads_on(course, basis, starts, paid)
}
