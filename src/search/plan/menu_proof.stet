// Why a sweep accounts for every lawful plan. Read the top of sieve_proof.stet first.
//
// Take a plan that recovers more than the mark. Each storm's menu has a part that covers what the
// plan pays that storm, since no bound could have ruled that out. So as the menus are combined,
// each shortlist serves what the plan has paid so far. But the last can only serve the mark or
// less.
part of season_search

spec fn has_cover_of(sieve: Sieve, season: SeasonBasis) -> Bool {
  amounts(sieve.left) == cover_left(season)
}

spec fn is_set_up(sieve: Sieve, season: SeasonBasis, bounds: [Bound]) -> Bool {
  has_cover_of(sieve, season)
    and season.cover.layers.size <= max_layers
    and sieve.prices.size == bounds.size
    and every i, bound in bounds { bound.holds_for(season) and sieve.prices[i] == bound.prices }
}

// ## Making a menu

// From this stop on, each list's headroom allows for skipping it, and for a window there.
spec fn have_room(
  prices: [Prices],
  course: Course,
  others: [i128],
  lists: [Shortlist],
  from: Int,
) -> Bool {
  size = course.shares.size
  from >= 0
    and lists.size == size + 1
    and lists[size].headroom == others
    and every at in from..size {
      next = course.after(at)
      leaves_room(prices, lists[at].headroom, amounts(Part {}.paid), lists[at + 1].headroom)
        and leaves_room(
          prices,
          lists[at].headroom,
          amounts(course.shares[at]),
          lists[next].headroom,
        )
    }
}

spec fn are_ready(
  sieve: Sieve,
  course: Course,
  others: [i128],
  lists: [Shortlist],
  from: Int,
) -> Bool {
  have_room(sieve.prices, course, others, lists, from)
    and every list in lists { sieve.vouches_for(list) }
}

// Whether the list at this stop serves these payments, and they can reach the goal from there.
spec fn leads_on(
  prices: [Prices],
  left: Amounts,
  course: Course,
  list: Shortlist,
  at: Int,
  mark: Int,
  need: Amounts,
  goal: Amounts,
) -> Bool {
  left.covers(need) and list.serves(prices, mark, need) and course.can_reach(left, need, at, goal)
}

spec fn is_on_track(
  prices: [Prices],
  left: Amounts,
  course: Course,
  lists: [Shortlist],
  from: Int,
  mark: Int,
  goal: Amounts,
) -> Bool {
  opaque

  any at in max(from, 0)..lists.size {
    any need: Amounts {
      leads_on(prices, left, course, lists[at], at, mark, need, goal)
    }
  }
}

spec fn are_on_track(sieve: Sieve, course: Course, lists: [Shortlist], from: Int) -> Bool {
  left = amounts(sieve.left)
  every mark: Int {
    every goal: Amounts {
      if mark >= sieve.accounted() and course.can_reach(left, no_amounts(), 0, goal) {
        is_on_track(sieve.prices, left, course, lists, from, mark, goal)
      }
    }
  }
}

proof fn is_on_track_by(
  prices: [Prices],
  left: Amounts,
  course: Course,
  lists: [Shortlist],
  from: Int,
  mark: Int,
  goal: Amounts,
  at: Int,
  need: Amounts,
) {
  require 0 <= from <= at < lists.size,
    leads_on(prices, left, course, lists[at], at, mark, need, goal)
  claim is_on_track(prices, left, course, lists, from, mark, goal)
}

proof fn begins_on_track(sieve: Sieve, course: Course, lists: [Shortlist]) {
  require lists.size > 0,
    every mark: Int {
      if mark >= sieve.accounted() { lists[0].serves(sieve.prices, mark, no_amounts()) }
    }

  claim are_on_track(sieve, course, lists, 0)
}

// Whether the list at this stop has been passed on, both with a window there and without.
spec fn has_advanced(
  sieve: Sieve,
  course: Course,
  before: [Shortlist],
  after: [Shortlist],
  at: Int,
) -> Bool {
  size = course.shares.size
  0 <= at < size
    and before.size == size + 1
    and after.size == size + 1
    and (every later in at + 1..after.size { sieve.keeps(before[later], after[later]) })
    and sieve.feeds(before[at], amounts(course.shares[at]), after[course.after(at)])
    and sieve.feeds(before[at], amounts(Part {}.paid), after[at + 1])
}

proof fn stays_on_track(
  sieve: Sieve,
  course: Course,
  before: [Shortlist],
  after: [Shortlist],
  at: Int,
  mark: Int,
  goal: Amounts,
) {
  require has_advanced(sieve, course, before, after, at), mark >= sieve.accounted()
  require is_on_track(sieve.prices, amounts(sieve.left), course, before, at, mark, goal)
  claim is_on_track(sieve.prices, amounts(sieve.left), course, after, at + 1, mark, goal)

  prices = sieve.prices
  left = amounts(sieve.left)
  prove every position in at..before.size {
    every need: Amounts {
      if leads_on(prices, left, course, before[position], position, mark, need, goal) {
        is_on_track(prices, left, course, after, at + 1, mark, goal)
      }
    }
  } by {
    if position > at {
      // A later list has only been added to.
      is_on_track_by(prices, left, course, after, at + 1, mark, goal, position, need)
    } else if course.can_reach(left, need, at + 1, goal) {
      less_is_served(after[at + 1], prices, mark, need.plus(amounts(Part {}.paid), left), need)
    } else {
      next = course.after(at)
      more = need.plus(amounts(course.shares[at]), left)
      is_on_track_by(prices, left, course, after, at + 1, mark, goal, next, more)
    }
  }
}

proof fn all_stay_on_track(
  sieve: Sieve,
  course: Course,
  before: [Shortlist],
  after: [Shortlist],
  at: Int,
) {
  require has_advanced(sieve, course, before, after, at), are_on_track(sieve, course, before, at)
  claim are_on_track(sieve, course, after, at + 1)

  left = amounts(sieve.left)
  prove every mark: Int {
    every goal: Amounts {
      if mark >= sieve.accounted() and course.can_reach(left, no_amounts(), 0, goal) {
        is_on_track(sieve.prices, left, course, after, at + 1, mark, goal)
      }
    }
  } by {
    stays_on_track(sieve, course, before, after, at, mark, goal)
  }
}

spec fn Menu.offers(self, need: Amounts) -> Bool {
  any part in @parts { amounts(part.paid).covers(need) }
}

// Whether it offers each way in which the storm could be paid, apart from those that a bound rules
// out.
spec fn Menu.is_complete(self, sieve: Sieve, course: Course, others: [i128]) -> Bool {
  every mark: Int {
    every goal: Amounts {
      if mark >= sieve.accounted()
          and course.can_reach(amounts(sieve.left), no_amounts(), 0, goal) {
        @offers(goal) or is_limit(sieve.prices, others, goal, mark)
      }
    }
  }
}

proof fn ends_complete(
  sieve: Sieve,
  course: Course,
  others: [i128],
  lists: [Shortlist],
  menu: Menu,
) {
  require lists.size == course.shares.size + 1, lists[course.shares.size].headroom == others
  require are_on_track(sieve, course, lists, course.shares.size)
  require menu.parts == lists[course.shares.size].candidates.map(candidate => candidate.part)
  claim menu.is_complete(sieve, course, others)

  left = amounts(sieve.left)
  end = course.shares.size
  prove every mark: Int {
    every goal: Amounts {
      if mark >= sieve.accounted() and course.can_reach(left, no_amounts(), 0, goal) {
        menu.offers(goal) or is_limit(sieve.prices, others, goal, mark)
      }
    }
  } by {
    prove every need: Amounts {
      if leads_on(sieve.prices, left, course, lists[end], end, mark, need, goal) {
        lists[end].serves(sieve.prices, mark, goal)
      }
    } by {
      less_is_served(lists[end], sieve.prices, mark, need, goal)
    }
  }
}

// Whether it offers what its storm is paid in each plan that recovers more than the mark.
spec fn Menu.stands_in(self, season: SeasonBasis, mark: Int) -> Bool {
  every choices: List<List<Hour>> {
    if contract.are_all_lawful(season, choices)
        and contract.season_recovery(season, choices) > mark {
      @offers(paid_alone(season, choices, @turn))
    }
  }
}

proof fn menu_stands_in(
  sieve: Sieve,
  season: SeasonBasis,
  bounds: [Bound],
  course: Course,
  others: [i128],
  menu: Menu,
) {
  require is_set_up(sieve, season, bounds), menu.turn < season.storms.size
  require course.describes(alone(season, menu.turn)), menu.is_complete(sieve, course, others)
  require others.size == bounds.size,
    every i, bound in bounds { others[i] == bound.total - bound.most[menu.turn] }
  claim menu.stands_in(season, sieve.accounted())

  mark = sieve.accounted()
  prove every choices: List<List<Hour>> {
    if contract.are_all_lawful(season, choices)
        and contract.season_recovery(season, choices) > mark {
      menu.offers(paid_alone(season, choices, menu.turn))
    }
  } by {
    goal = paid_alone(season, choices, menu.turn)
    choice_is_reached(course, alone(season, menu.turn), choices[menu.turn])
    prove every i in 0..bounds.size {
      goal.worth(sieve.prices[i]) + others[i] >= full_price * (mark + 1)
    } by {
      bound_limits_choices(bounds[i], season, choices)
    }

    prove not is_limit(sieve.prices, others, goal, mark)
  }
}

// ## Combining the menus

spec fn Menu.fits(self, prices: [Prices], before: [i128], after: [i128]) -> Bool {
  every part in @parts { leaves_room(prices, before, amounts(part.paid), after) }
}

spec fn are_offered(season: SeasonBasis, menus: [Menu], choices: [List<Hour>]) -> Bool {
  every menu in menus { menu.offers(paid_alone(season, choices, menu.turn)) }
}

spec fn paid_from(season: SeasonBasis, menus: [Menu], choices: [List<Hour>]) -> Amounts {
  paid_together(season, choices, menus.map(menu => menu.turn))
}

// Whether the list serves what these menus' storms are paid together, in each plan that they offer.
spec fn has_combined(sieve: Sieve, season: SeasonBasis, menus: [Menu], list: Shortlist) -> Bool {
  every mark: Int {
    every choices: List<List<Hour>> {
      if mark >= sieve.accounted() and are_offered(season, menus, choices) {
        list.serves(sieve.prices, mark, paid_from(season, menus, choices))
      }
    }
  }
}

proof fn begins_combining(sieve: Sieve, season: SeasonBasis, menus: [Menu], list: Shortlist) {
  require menus.is_empty(),
    every mark: Int {
      if mark >= sieve.accounted() { list.serves(sieve.prices, mark, no_amounts()) }
    }

  claim has_combined(sieve, season, menus, list)

  prove every mark: Int {
    every choices: List<List<Hour>> {
      if mark >= sieve.accounted() {
        list.serves(sieve.prices, mark, paid_from(season, menus, choices))
      }
    }
  } by {
    less_is_served(list, sieve.prices, mark, no_amounts(), paid_from(season, menus, choices))
  }
}

proof fn goes_on_combining(
  sieve: Sieve,
  season: SeasonBasis,
  menus: [Menu],
  ready: Shortlist,
  next: Shortlist,
) {
  require has_cover_of(sieve, season), menus.size > 0
  require has_combined(sieve, season, menus[..menus.size - 1], ready)
  require every part in menus[menus.size - 1].parts { sieve.feeds(ready, amounts(part.paid), next) }
  claim has_combined(sieve, season, menus, next)

  earlier = menus[..menus.size - 1]
  last = menus[menus.size - 1]
  turns = earlier.map(menu => menu.turn)
  prove every mark: Int {
    every choices: List<List<Hour>> {
      if mark >= sieve.accounted() and are_offered(season, menus, choices) {
        next.serves(sieve.prices, mark, paid_from(season, menus, choices))
      }
    }
  } by {
    before = paid_from(season, earlier, choices)
    one_more_is_paid(season, choices, turns, last.turn)
    if last.parts.first_where(
      part => amounts(part.paid).covers(paid_alone(season, choices, last.turn))
    ) is some(part) {
      more = before.plus(amounts(part.paid), amounts(sieve.left))
      less_is_served(next, sieve.prices, mark, more, paid_from(season, menus, choices))
    }
  }
}

proof fn last_serves_no_more(
  sieve: Sieve,
  season: SeasonBasis,
  bounds: [Bound],
  last: Shortlist,
  paid: Amounts,
) {
  require is_set_up(sieve, season, bounds), last.headroom == bounds.map(bound => bound.unpriced)
  require sieve.vouches_for(last), cover_left(season).covers(paid)
  require last.serves(sieve.prices, sieve.accounted(), paid)
  claim paid.total() <= sieve.accounted()

  // No candidate beats the best. Without one, a bound has ruled these payments out.
  if not has_cover(last.candidates, paid) {
    prove every i in 0..bounds.size {
      full_price * paid.total() <= paid.worth(sieve.prices[i]) + last.headroom[i]
    } by {
      total_is_limited(sieve.prices[i], full_price, paid, cover_left(season))
    }
  }
}

proof fn all_are_accounted_for(
  sieve: Sieve,
  season: SeasonBasis,
  bounds: [Bound],
  menus: [Menu],
  last: Shortlist,
) {
  require is_set_up(sieve, season, bounds), last.headroom == bounds.map(bound => bound.unpriced)
  require is_permutation(menus.map(menu => menu.turn), range_list(0, season.storms.size))
  require every menu in menus { menu.stands_in(season, sieve.accounted()) }
  require sieve.vouches_for(last), has_combined(sieve, season, menus, last)
  claim contract.no_plan_recovers_over(season, sieve.accounted())

  prove every choices: List<List<Hour>> {
    if contract.are_all_lawful(season, choices) {
      contract.season_recovery(season, choices) <= sieve.accounted()
    }
  } by {
    if contract.season_recovery(season, choices) > sieve.accounted() {
      last_serves_no_more(sieve, season, bounds, last, paid_from(season, menus, choices))
      any_order_adds_up(season, choices, menus.map(menu => menu.turn))
    }
  }
}
