// Why no lawful windows recover more than a bound says.
part of prices

// The forecast is no less than it is for skipping each stop, or for taking it.
pub spec fn is_forecast(course: Course, prices: Prices, most_from: [i128]) -> Bool {
  most_from.size == course.shares.size + 1
    and most_from[course.shares.size] == 0
    and every at in 0..course.shares.size { is_forecast_at(course, prices, most_from, at) }
}

spec fn is_forecast_at(course: Course, prices: Prices, most_from: [i128], at: Int) -> Bool {
  require most_from.size == course.shares.size + 1, 0 <= at < course.shares.size

  most_from[at] >= most_from[at + 1]
    and most_from[at] >= most_from[course.after(at)] + amounts(course.shares[at]).worth(prices)
}

proof fn forecast_limits_goal(
  course: Course,
  prices: Prices,
  most_from: [i128],
  left: Amounts,
  paid: Amounts,
  from: Int,
  goal: Amounts,
) {
  require is_forecast(course, prices, most_from), 0 <= from <= course.shares.size
  require course.can_reach(left, paid, from, goal)
  decreases course.shares.size - from
  claim goal.worth(prices) <= paid.worth(prices) + most_from[from]

  if from == course.shares.size {
    // With no stop left, the payments already cover the goal.
    more_is_worth_no_less(prices, full_price, paid, goal)
  } else if course.can_reach(left, paid, from + 1, goal) {
    forecast_limits_goal(course, prices, most_from, left, paid, from + 1, goal)
  } else {
    shares = amounts(course.shares[from])
    next = course.after(from)
    forecast_limits_goal(course, prices, most_from, left, paid.plus(shares, left), next, goal)
    worth_adds_up(prices, full_price, paid, shares, left)
  }
}

spec fn none_is_worth_over(basis: Basis, prices: Prices, most: Int) -> Bool {
  every starts: List<Hour> {
    if contract.are_lawful(basis, starts) { paid_amounts(basis, starts).worth(prices) <= most }
  }
}

proof fn forecast_limits_storm(course: Course, basis: Basis, prices: Prices, most_from: [i128]) {
  require course.describes(basis), is_forecast(course, prices, most_from)
  claim none_is_worth_over(basis, prices, most_from[0])

  prove every starts: List<Hour> {
    if contract.are_lawful(basis, starts) {
      paid_amounts(basis, starts).worth(prices) <= most_from[0]
    }
  } by {
    choice_is_reached(course, basis, starts)
    forecast_limits_goal(
      course,
      prices,
      most_from,
      left_amounts(basis),
      no_amounts(),
      0,
      paid_amounts(basis, starts),
    )
  }
}

// The storm with this turn, as if it were paid first.
pub spec fn alone(season: SeasonBasis, turn: Int) -> Basis {
  contract.storm_basis(season, turn, season.cover)
}

pub spec fn cover_left(season: SeasonBasis) -> Amounts { left_amounts(alone(season, 0)) }

pub spec fn paid_alone(season: SeasonBasis, choices: [List<Hour>], turn: Int) -> Amounts {
  paid_amounts(alone(season, turn), choices.get(turn) else [])
}

// What the layers pay the storms with these turns together.
pub spec fn paid_together(season: SeasonBasis, choices: [List<Hour>], turns: [Int]) -> Amounts {
  claim every slot in 0..max_layers {
    result.at(slot) == min(
      turns.sum(turn => paid_alone(season, choices, turn).at(slot)),
      cover_left(season).at(slot),
    )
  }

  Amounts {
    slots: range_list(0, max_layers).map(slot => {
      min(
        turns.sum(turn => paid_alone(season, choices, turn).at(slot)),
        cover_left(season).at(slot),
      )
    }),
  }
}

pub proof fn one_more_is_paid(season: SeasonBasis, choices: [List<Hour>], turns: [Int], turn: Int) {
  claim paid_together(season, choices, turns)
    .plus(paid_alone(season, choices, turn), cover_left(season))
    .covers(paid_together(season, choices, turns + [turn]))

  prove every slot in 0..max_layers { paid_alone(season, choices, turn).at(slot) >= 0 }
}

// The order in which the storms are paid makes no difference to the total.
pub proof fn any_order_adds_up(season: SeasonBasis, choices: [List<Hour>], turns: [Int]) {
  require season.cover.layers.size <= max_layers
  require is_permutation(turns, range_list(0, season.storms.size))
  claim paid_together(season, choices, turns).total() == contract.season_recovery(season, choices)

  // Each layer's payment is a sum over the turns, which is the same in any order.
  all = range_list(0, season.storms.size)
  paid = paid_together(season, choices, turns)

  prove every slot, layer in season.cover.layers {
    paid.at(slot) == contract.season_payment(season, layer, choices, season.storms.size)
  } by {
    sum_same(
      all,
      turn => paid_alone(season, choices, turn).at(slot),
      turn => contract.lone_payment(season, layer, choices, turn),
    )
  }

  prove every slot in season.cover.layers.size..max_layers { paid.at(slot) == 0 } by {
    prove every turn in all { paid_alone(season, choices, turn).at(slot) == 0 }
  }

  layers = season.cover.layers
  prove every count in 0..=max_layers {
    range_list(0, count).sum(slot => paid.at(slot)) == layers[..min(count, layers.size)].sum(
      layer => contract.season_payment(season, layer, choices, season.storms.size)
    )
  }
}

proof fn together_is_worth_no_more(
  season: SeasonBasis,
  choices: [List<Hour>],
  prices: Prices,
  count: Int,
) {
  require count >= 0
  decreases count
  claim paid_together(season, choices, range_list(0, count)).worth(prices)
    <= range_list(0, count).sum(turn => paid_alone(season, choices, turn).worth(prices))

  paid = paid_together(season, choices, range_list(0, count))
  if count == 0 {
    more_is_worth_no_less(prices, full_price, no_amounts(), paid)
  } else {
    before = paid_together(season, choices, range_list(0, count - 1))
    last = paid_alone(season, choices, count - 1)
    together_is_worth_no_more(season, choices, prices, count - 1)
    one_more_is_paid(season, choices, range_list(0, count - 1), count - 1)
    worth_adds_up(prices, full_price, before, last, cover_left(season))
  }
}

pub spec fn Bound.holds_for(self, season: SeasonBasis) -> Bool {
  season.cover.layers.size <= max_layers
    and @unpriced == full_price * cover_left(season).total() - cover_left(season).worth(@prices)
    and @most.size == season.storms.size
    and @total == @unpriced + @most.sum()
    and every turn, most in @most { none_is_worth_over(alone(season, turn), @prices, most) }
}

// The bound also holds with what any one storm is really paid in place of its most.
pub proof fn bound_limits_choices(bound: Bound, season: SeasonBasis, choices: [List<Hour>]) {
  require bound.holds_for(season), contract.are_all_lawful(season, choices)
  claim full_price * contract.season_recovery(season, choices) <= bound.total
  claim every turn, most in bound.most {
    full_price * contract.season_recovery(season, choices)
      <= bound.total - most + paid_alone(season, choices, turn).worth(bound.prices)
  }

  all = range_list(0, season.storms.size)
  any_order_adds_up(season, choices, all)
  total_is_limited(
    bound.prices,
    full_price,
    paid_together(season, choices, all),
    cover_left(season),
  )
  together_is_worth_no_more(season, choices, bound.prices, season.storms.size)

  spare = all.map(turn => bound.most[turn] - paid_alone(season, choices, turn).worth(bound.prices))
  prove every amount in spare { amount >= 0 }
  prove spare.sum()
    == bound.most.sum() - all.sum(turn => paid_alone(season, choices, turn).worth(bound.prices))
  prove every turn in 0..spare.size { spare[turn] <= spare.sum() }
}

pub proof fn bound_is_a_limit(bound: Bound, season: SeasonBasis) {
  require bound.holds_for(season)
  claim contract.no_plan_recovers_over(season, bound.total / full_price)

  prove every choices: List<List<Hour>> {
    if contract.are_all_lawful(season, choices) {
      contract.season_recovery(season, choices) <= bound.total / full_price
    }
  } by {
    bound_limits_choices(bound, season, choices)
  }
}
