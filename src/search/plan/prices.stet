// Limits on what a season can recover, which come from putting a price on each layer's payments.
//
// Say that a cent from a layer is priced at 0.3. The layer can't pay more than it has left, or more
// than it owes, so it can't pay more than 0.7 of the one plus 0.3 of the other. What it has left is
// known, and each storm's most valuable windows can be found without regard to the other storms.
// So any prices give a limit, and the right ones give one that's close.
part bound_proof

import ./amounts {
  Amounts, amounts, more_is_worth_no_less, no_amounts, total_is_limited, worth_adds_up,
}
import ../../contract
import ./course { Course, choice_is_reached, left_amounts, paid_amounts }
import ../../cover { max_layers }
import ../per_layer { PerLayer, left_by_layer }
import ./route { Route, are_routes_of }
import ../../season_basis { SeasonBasis }
import ../../settlement { Basis }
import ../../units { Hour }

// Prices are fractions of this, so that the limits are exact.
pub const full_price = 1 << 20

pub type Price = Int where 0 <= it <= full_price

// One for each layer.
pub type Prices = List<Price> where it.size <= max_layers

pub fn value(prices: Prices, paid: PerLayer) -> i128 {
  claim result == amounts(paid).worth(prices)

  var total = i128(0)
  for i, price in prices {
    invariant total == range_list(0, i).sum(slot => prices[slot] * amounts(paid).at(slot))

    total += i128(price) * paid[i]
  }

  total
}

// For each stop, the value of the most valuable windows from there on.
pub fn forecast(course: Course, prices: Prices) -> List<i128> {
  claim is_forecast(course, prices, result)

  var most_from = List.filled(course.size() + 1, i128(0))
  for at in reverse 0..course.size() {
    with_window = value(prices, course.shares[at]) + most_from[course.next(at)]
    most_from[at] = max(with_window, most_from[at + 1])
  }

  most_from
}

pub data Bound {
  prices: Prices,
  unpriced: i128,    // the part of the limit that comes from the cover that's left
  most: List<i128>,  // the value of each storm's most valuable windows
  total: i128,       // all of those together
  slope: PerLayer,   // how much more than it has left each layer would owe for those windows
}

pub fn Bound.new(season: SeasonBasis, routes: [Route], prices: Prices) -> Bound {
  proved require are_routes_of(season, routes)
  claim result.holds_for(season)

  left = left_by_layer(season.cover)
  var most = List<i128>(), slope = left
  for edit amount in slope { amount = -amount }

  for turn in 0..season.storms.size {
    course = Course(season.basis(turn, season.cover), routes[turn])
    most_from = forecast(course, prices)
    proof forecast_limits_storm(course, alone(season, turn), prices, most_from)
    most.push(most_from[0])
    add_most_valuable(edit slope, course, most_from)
  }

  prove every slot in 0..max_layers { amounts(left).at(slot) == cover_left(season).at(slot) }
  prove left.sum() == cover_left(season).total()
  prove amounts(left).worth(prices) == cover_left(season).worth(prices)
  unpriced = i128(full_price) * left.sum() - value(prices, left)
  Bound { prices, unpriced, total: unpriced + most.sum(), most, slope }
}

fn add_most_valuable(edit owed: PerLayer, course: Course, most_from: [i128]) {
  var at = 0
  while at < course.size() {
    if most_from[at] == most_from[at + 1] {
      at += 1
    } else {
      for i in 0..max_layers { owed[i] += course.shares[at][i] }

      at = course.next(at)
    }
  }
}

// No lawful windows recover more than this many cents.
pub fn Bound.at_most(self) -> Int { Int(@total / full_price) }

// Prices that suit a plan that pays this much. More from a layer that it uses up is worth nothing.
pub fn prices_around(season: SeasonBasis, paid: PerLayer) -> Prices {
  layers = season.cover.layers
  List.filled_by(layers.size, i => if paid[i] < layers[i].left().units { full_price } else { 0 })
}
