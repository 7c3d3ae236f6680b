// Why every lawful choice of windows is a way through a storm's course.
part of course

// Whether it follows a route for this storm, with the contract's figures for each stop's loss.
pub spec fn Course.describes(self, basis: Basis) -> Bool {
  @route.describes(basis) and every at, stop in @route.stops {
    every slot in 0..max_layers { @shares[at][slot] == share_in(basis, slot, stop.loss.units) }
  }
}

// The first stop that's free after a window at this one.
pub spec fn Course.after(self, at: Int) -> Int {
  require 0 <= at < @shares.size
  claim at < result <= @shares.size

  @shares.size - @route.stops[at].later
}

pub spec fn left_amounts(basis: Basis) -> Amounts {
  claim every slot in 0..max_layers { result.at(slot) == left_in(basis, slot) }

  Amounts { slots: range_list(0, max_layers).map(slot => left_in(basis, slot)) }
}

pub spec fn paid_amounts(basis: Basis, starts: [Hour]) -> Amounts {
  claim every slot in 0..max_layers { result.at(slot) == payment_in(basis, slot, starts) }

  Amounts { slots: range_list(0, max_layers).map(slot => payment_in(basis, slot, starts)) }
}

// Whether these payments can grow to cover the goal, with more windows from this stop on.
pub spec fn Course.can_reach(self, left: Amounts, paid: Amounts, from: Int, goal: Amounts) -> Bool {
  decreases @shares.size - from

  if from < 0 or from >= @shares.size { return paid.covers(goal) }
  @can_reach(left, paid, from + 1, goal)
    or @can_reach(left, paid.plus(amounts(@shares[from]), left), @after(from), goal)
}

proof fn more_or_sooner_reaches(
  course: Course,
  left: Amounts,
  more: Amounts,
  sooner: Int,
  less: Amounts,
  later: Int,
  goal: Amounts,
) {
  require more.covers(less), 0 <= sooner <= later <= course.shares.size
  require course.can_reach(left, less, later, goal)
  decreases course.shares.size - sooner
  claim course.can_reach(left, more, sooner, goal)

  if sooner < later {
    more_or_sooner_reaches(course, left, more, sooner + 1, less, later, goal)
  } else if later < course.shares.size {
    if course.can_reach(left, less, later + 1, goal) {
      more_or_sooner_reaches(course, left, more, later + 1, less, later + 1, goal)
    } else {
      shares = amounts(course.shares[later])
      next = course.after(later)
      more_or_sooner_reaches(
        course,
        left,
        more.plus(shares, left),
        next,
        less.plus(shares, left),
        next,
        goal,
      )
    }
  }
}

// The first stop after all these windows.
spec fn Course.stop_after(self, basis: Basis, starts: [Hour]) -> Int {
  last = starts.last() else return 0
  @route.stop_at(last + basis.window_hours)
}

// By induction on the windows: each gives way to a stop, or pays nothing.
proof fn choice_leads_on(course: Course, basis: Basis, starts: [Hour], goal: Amounts) {
  require course.describes(basis), contract.are_lawful(basis, starts)
  require course.can_reach(
    left_amounts(basis),
    paid_amounts(basis, starts),
    course.stop_after(basis, starts),
    goal,
  )
  decreases starts.size
  claim course.can_reach(left_amounts(basis), no_amounts(), 0, goal)

  left = left_amounts(basis)
  paid = paid_amounts(basis, starts)
  next = course.stop_after(basis, starts)
  if starts.last() is some(last) {
    earlier = starts[..starts.size - 1]
    before = paid_amounts(basis, earlier)
    at = course.route.stop_at(last)
    prove every slot in 0..max_layers {
      payment_in(basis, slot, starts) == min(
        payment_in(basis, slot, earlier) + share_in(basis, slot, contract.loss_from(basis, last)),
        left_in(basis, slot),
      )
    }

    if not pays_nothing(basis, contract.loss_from(basis, last)) {
      more_or_sooner_reaches(
        course,
        left,
        before.plus(amounts(course.shares[at]), left),
        course.after(at),
        paid,
        next,
        goal,
      )
      more_or_sooner_reaches(
        course,
        left,
        before,
        course.stop_after(basis, earlier),
        before,
        at,
        goal,
      )
    } else {
      more_or_sooner_reaches(
        course,
        left,
        before,
        course.stop_after(basis, earlier),
        paid,
        next,
        goal,
      )
    }

    choice_leads_on(course, basis, earlier, goal)
  } else {
    more_or_sooner_reaches(course, left, no_amounts(), 0, paid, 0, goal)
  }
}

pub proof fn choice_is_reached(course: Course, basis: Basis, starts: [Hour]) {
  require course.describes(basis), contract.are_lawful(basis, starts)
  claim course.can_reach(left_amounts(basis), no_amounts(), 0, paid_amounts(basis, starts))

  paid = paid_amounts(basis, starts)
  more_or_sooner_reaches(
    course,
    left_amounts(basis),
    paid,
    course.stop_after(basis, starts),
    paid,
    course.shares.size,
    paid,
  )
  choice_leads_on(course, basis, starts, paid)
}
