// Finds the windows that recover the most for all of a season's open storms together.
//
// The total doesn't depend on the order of the storms, since a layer pays all that it owes until it
// runs out. So a sweep first makes a *menu* for each storm, of the ways in which it could be paid
// that might be part of a better plan, and then combines the menus. Like EVENT's search, it
// keeps only its `width` most promising partial plans, and wider sweeps follow until nothing that
// was left out could have won. prices.stet has the limits that show which plans can't.
part menu_proof

import ./amounts { Amounts, amounts, no_amounts, total_is_limited }
import ../../contract
import ./course { Course, choice_is_reached }
import ../../cover { max_layers }
import ../per_layer { PerLayer, left_by_layer }
import ./prices {
  Bound, Prices, alone, any_order_adds_up, bound_is_a_limit, bound_limits_choices, cover_left,
  forecast, full_price, one_more_is_paid, paid_alone, paid_together, prices_around, value,
}
import ./pricing
import ./route { Route, are_routes_of, routes_of }
import ../../season_basis { SeasonBasis }
import ./sieve {
  Part, Shortlist, Sieve, Trail, has_cover, is_limit, leaves_room, less_is_served, max_width,
}
import ../../units { Hour, Money }

// The search's quota, in steps that each take about a nanosecond. It isn't a time, so that answers
// repeat.
const usual_effort = 2_500_000_000

// The menus, and the shortlists for the storm in hand, hold about this many candidates at most.
const max_held = 300_000

// If the search found a better plan, `positions` has the windows for each storm, in order. No
// lawful windows recover more than `at_most`, which is only more than the better plan does if the
// search was cut short.
pub data Found { positions: List<List<Size>>?, at_most: Money }

// `to_beat` is what each layer pays in a plan that's already known, and `limit` is a total that no
// plan can exceed.
pub fn find_better(
  season: SeasonBasis,
  to_beat: PerLayer,
  limit: Money,
  effort: Int = usual_effort,
) -> Found {
  proved require contract.no_plan_recovers_over(season, limit.units)
  claim contract.no_plan_recovers_over(season, result.at_most.units)

  if to_beat.sum() == limit.units { return Found { positions: none, at_most: limit } }

  // These take less work than the storms' own searches did, so they aren't counted.
  routes = routes_of(season)
  bound_effort = effort_of_a_bound(season, routes)
  if bound_effort > effort { return Found { positions: none, at_most: limit } }

  // This bound is enough where that plan uses up no layer.
  var bounds: List<Bound> = [Bound(season, routes, prices_around(season, to_beat))]
  proof bound_is_a_limit(bounds[0], season)
  var best_total = to_beat.sum(), at_most = min(limit.units, bounds[0].at_most())
  var effort_left = effort - bound_effort
  if best_total < at_most {
    (priced, tries) = pricing.find_bounds(season, routes, effort_left / 3 / bound_effort)
    effort_left -= tries * bound_effort
    for bound in priced { at_most = min(at_most, bound.at_most()) }

    bounds = priced + bounds
  }

  var best_trail: Frozen<Trail>? = none, width = 1
  while best_total < at_most and effort_left > 0 {
    // The limit is true wherever the search is cut short.
    invariant contract.no_plan_recovers_over(season, at_most)

    var sieve = Sieve(left_by_layer(season.cover), bounds, best_total, at_most, effort_left)
    if sweep(edit sieve, season, routes, bounds, width) {
      at_most = min(at_most, max(sieve.most_left_out, sieve.best_total))
    }

    // A better plan rules more out, so even the widest sweep is worth repeating with one.
    if width == max_width and sieve.best_total == best_total { break }
    best_total = sieve.best_total
    best_trail = sieve.best_trail else best_trail
    effort_left = sieve.effort_left
    width = min(4 * width, max_width)
  }

  positions = best_trail.map(trail => positions_in(trail, season.storms.size))
  Found { positions, at_most: Money.units(at_most) }
}

fn effort_of_a_bound(season: SeasonBasis, routes: [Route]) -> Int {
  layer_count = season.cover.layers.size
  1
    + season.storms.sum(storm => 500 + 50 * layer_count + 10 * storm.losses.size)
    + routes.sum(route => route.stops.size * (15 + 3 * layer_count))
}

// The ways in which the storm with this turn could be paid.
data Menu { turn: Size, parts: List<Part> }

// Returns false if the effort ran out.
fn sweep(
  edit sieve: Sieve,
  season: SeasonBasis,
  routes: [Route],
  bounds: [Bound],
  width: Size,
) -> Bool {
  proved require is_set_up(sieve, season, bounds) and are_routes_of(season, routes)
  claim sieve.follows(old sieve)
  claim if result { contract.no_plan_recovers_over(season, sieve.accounted()) }

  var menus = List<Menu>()
  for turn in 0..season.storms.size {
    course = Course(season.basis(turn, season.cover), routes[turn])
    others = bounds.map(bound => bound.total - bound.most[turn])
    room = max_held / (season.storms.size + min(season.window_hours, course.size()))
    menu = make_menu(edit sieve, turn, course, others, min(width, room)) else return false
    proof menu_stands_in(sieve, season, bounds, course, others, menu)
    menus.push(menu)
  }

  // The bounds are tightest once the storms that make the most difference have been decided.
  menus.sort_by_int(menu => -menu.spread())
  unpriced = bounds.map(bound => bound.unpriced)
  last = combine(edit sieve, menus, unpriced, width, proof_only(season)) else return false
  proof all_are_accounted_for(sieve, season, bounds, menus, last)
  true
}

// Goes through the storm's stops in order, and either skips each one or puts a window there.
// `others` is the part of each bound that doesn't come from this storm.
fn make_menu(edit sieve: Sieve, turn: Size, course: Course, others: [i128], width: Size) -> Menu? {
  proved require others.size == sieve.prices.size
  claim sieve.follows(old sieve)
  claim if result is some(menu) {
    menu.turn == turn and menu.is_complete(sieve, course, others)
  }

  sieve.spend(2 * (course.size() + 20) * sieve.effort_to_value())
  if sieve.effort_left < 0 { return none }

  var lists = empty_lists(sieve.prices, course, others)
  sieve.begin(edit lists[0])
  proof begins_on_track(sieve, course, lists)
  for at in 0..course.size() {
    // Each way of paying the storm is ruled out, or can still be reached from one of the lists.
    invariant are_on_track(sieve, course, lists, at)

    advance(edit sieve, turn, course, edit lists, at, width, proof_only(others))
    if sieve.effort_left < 0 { return none }
  }

  menu = Menu { turn, parts: lists[course.size()].candidates.map(candidate => candidate.part) }
  proof ends_complete(sieve, course, others, lists, menu)
  menu
}

// The shortlist at a stop will have the plans that are free to start a window there.
fn empty_lists(prices: [Prices], course: Course, others: [i128]) -> List<Shortlist> {
  proved require others.size == prices.size
  claim have_room(prices, course, others, result, 0)
  claim every list in result { list.candidates.is_empty() }

  forecasts = prices.map(each_price => forecast(course, each_price))
  List.filled_by(course.size() + 1, at => Shortlist {
    headroom: List.filled_by(forecasts.size, i => others[i] + forecasts[i][at]),
  })
}

// Passes on the plans that are free at this stop, with a window there and without.
fn advance(
  edit sieve: Sieve,
  turn: Size,
  course: Course,
  edit lists: List<Shortlist>,
  at: Size,
  width: Size,
  others: ProofOnly<[i128]>,
) {
  proved require at < course.shares.size and are_ready(sieve, course, others, lists, at)
  proved require are_on_track(sieve, course, lists, at)
  claim sieve.follows(old sieve) and are_ready(sieve, course, others, lists, at + 1)
  claim are_on_track(sieve, course, lists, at + 1)

  next = course.next(at)
  ready = replace(edit lists[at], Shortlist { headroom: [] })
  position = course.route.stops[at].position
  window = Part { paid: course.shares[at], trail: Frozen.of(Trail.window(turn, position)) }
  sieve.pass_on(ready, window, edit lists[next], width)
  sieve.pass_on(ready, Part {}, edit lists[at + 1], width)
  sieve.narrow(edit lists[at + 1], width)

  prove every later in at + 1..lists.size { sieve.keeps((old lists)[later], lists[later]) }
  proof all_stay_on_track(sieve, course, old lists, lists, at)
}

// How far apart the menu's payments are, over all the layers.
fn Menu.spread(self) -> Int {
  var spread = 0
  for i in 0..max_layers {
    payments = @parts.map(part => part.paid[i])
    spread += (payments.max() else 0) - (payments.min() else 0)
  }

  spread
}

// The headroom before a part is chosen from this menu, given the headroom after.
fn Menu.headroom(self, prices: [Prices], after: [i128]) -> List<i128> {
  proved require after.size == prices.size
  claim result.size == prices.size and @fits(prices, result, after)

  List.filled_by(prices.size, i => after[i] + @most(prices[i]))
}

fn Menu.most(self, prices: Prices) -> i128 {
  claim every part in @parts { result >= amounts(part.paid).worth(prices) }

  @parts.map(part => value(prices, part.paid)).max() else 0
}

// Tries a part from each menu, and returns the plans that are left, or none if the effort ran out.
fn combine(
  edit sieve: Sieve,
  menus: [Menu],
  unpriced: List<i128>,
  width: Size,
  season: ProofOnly<SeasonBasis>,
) -> Shortlist? {
  proved require unpriced.size == sieve.prices.size and has_cover_of(sieve, season)
  claim sieve.follows(old sieve)
  claim if result is some(last) {
    last.headroom == unpriced
      and sieve.vouches_for(last)
      and has_combined(sieve, season, menus, last)
  }

  var headrooms = List.filled(menus.size + 1, unpriced)
  for at in reverse 0..menus.size {
    invariant sieve.follows(old sieve)
    invariant headrooms.size == menus.size + 1 and headrooms[menus.size] == unpriced
    invariant every headroom in headrooms { headroom.size == unpriced.size }
    invariant every later in at..menus.size {
      menus[later].fits(sieve.prices, headrooms[later], headrooms[later + 1])
    }

    sieve.spend((menus[at].parts.size + 10) * sieve.effort_to_value())
    headrooms[at] = menus[at].headroom(sieve.prices, headrooms[at + 1])
  }

  var ready = Shortlist { headroom: headrooms[0] }
  sieve.begin(edit ready)
  proof begins_combining(sieve, season, menus[..0], ready)
  for at, menu in menus {
    invariant sieve.follows(old sieve)
      and sieve.vouches_for(ready)
      and ready.headroom == headrooms[at]
    invariant has_combined(sieve, season, menus[..at], ready)

    next = try add_menu(edit sieve, ready, menu, headrooms[at + 1], width)
    proof goes_on_combining(sieve, season, menus[..at + 1], ready, next)
    ready = next
  }

  ready
}

// Returns the plans that come from adding each of the menu's parts, or none if the effort ran out.
fn add_menu(
  edit sieve: Sieve,
  ready: Shortlist,
  menu: Menu,
  headroom: List<i128>,
  width: Size,
) -> Shortlist? {
  proved require menu.fits(sieve.prices, ready.headroom, headroom)
  claim sieve.follows(old sieve)
  claim if result is some(next) {
    next.headroom == headroom
      and sieve.vouches_for(next)
      and every part in menu.parts { sieve.feeds(ready, amounts(part.paid), next) }
  }

  var next = Shortlist { headroom }
  for part in menu.parts {
    sieve.pass_on(ready, part, edit next, width)
    if sieve.effort_left < 0 { return none }
  }

  sieve.narrow(edit next, width)
  next
}

fn positions_in(trail: Frozen<Trail>, storms: Size) -> List<List<Size>> {
  var positions = List.filled(storms, List<Size>()), to_visit: List<Frozen<Trail>> = [trail]
  while to_visit.pop() is some(next) {
    match next.value {
      :window(turn, position) => positions[turn].push(position)
      :both(one, other) => to_visit.append([other, one])
    }
  }

  positions
}
