// Finds the windows that recover the most for all of a season's open storms together.
//
// The total doesn't depend on the order of the storms, since a layer pays all that it owes until it
// runs out. So a sweep first makes a *menu* for each storm, of the ways in which it could be paid
// that might be part of a better plan, and then combines the menus. As in search.stet, it keeps
// only its `width` most promising partial plans, and wider sweeps follow until nothing that was
// left out could have won. prices.stet has the limits that show which plans can't.
import ./course { Course, left_by_layer }
import ./cover { max_layers }
import ./outlook { PerLayer }
import ./prices { Bound, forecast, prices_around, value }
import ./pricing
import ./season_basis { SeasonBasis }
import ./sieve { Part, Shortlist, Sieve, Trail, max_width }
import ./units { Money }

// The search's quota, in steps that each take about a nanosecond. It isn't a time, so that answers
// repeat.
const usual_effort = 2_500_000_000

// The menus, and the shortlists for the storm in hand, hold about this many candidates at most.
const max_held = 300_000

// If the search found a better plan, `positions` has the windows for each storm, in order. No
// lawful windows recover more than `at_most`, which is only more than the better plan does if the
// search was cut short.
pub data Found { positions: List<List<Size>>?, at_most: Money }

// `to_beat` is what each layer pays in a plan that's already known, and `limit` is a total that no
// plan can exceed.
pub fn find_better(
  season: SeasonBasis,
  to_beat: PerLayer,
  limit: Money,
  effort: Int = usual_effort,
) -> Found {
  bound_effort = effort_of_a_bound(season)
  if bound_effort > effort { return Found { positions: none, at_most: limit } }

  // This is enough where that plan uses up every layer, or none.
  var bounds: List<Bound> = [Bound(season, prices_around(season, to_beat))]
  var best_total = to_beat.sum(), at_most = min(limit.units, bounds[0].at_most())
  var effort_left = effort - bound_effort
  if best_total < at_most {
    (priced, tries) = pricing.find_bounds(season, effort_left / 3 / bound_effort)
    effort_left -= tries * bound_effort
    for bound in priced { at_most = min(at_most, bound.at_most()) }

    bounds = priced + bounds
  }

  var best_trail: Frozen<Trail>? = none, width = 1
  while best_total < at_most and effort_left > 0 {
    var sieve = Sieve(left_by_layer(season.cover), bounds, best_total, at_most, effort_left)
    if sweep(edit sieve, season, bounds, width) {
      at_most = min(at_most, max(sieve.most_left_out, sieve.best_total))
    }

    // A better plan rules more out, so even the widest sweep is worth repeating with one.
    if width == max_width and sieve.best_total == best_total { break }
    best_total = sieve.best_total
    best_trail = sieve.best_trail else best_trail
    effort_left = sieve.effort_left
    width = min(4 * width, max_width)
  }

  positions = best_trail.map(trail => positions_in(trail, season.storms.size))
  Found { positions, at_most: Money.units(at_most) }
}

fn effort_of_a_bound(season: SeasonBasis) -> Int {
  layer_count = season.cover.layers.size
  1 + season.storms.sum(storm => {
    hours = storm.losses.map(loss => loss.hour)
    starts = (hours.max() else 0) - (hours.min() else 0) + 1
    500 + 50 * layer_count + 10 * hours.size + starts * (15 + 3 * layer_count)
  })
}

// The ways in which the storm with this turn could be paid.
data Menu { turn: Size, parts: List<Part> }

// Returns false if the effort ran out.
fn sweep(edit sieve: Sieve, season: SeasonBasis, bounds: [Bound], width: Size) -> Bool {
  var menus = List<Menu>()
  for turn in 0..season.storms.size {
    course = Course(season.basis(turn, season.cover))
    others = bounds.map(bound => bound.total - bound.most[turn])
    room = max_held / (season.storms.size + min(course.window_hours, course.size()))
    menus.push(make_menu(edit sieve, turn, course, others, min(width, room)) else return false)
  }

  // The bounds are tightest once the storms that make the most difference have been decided.
  menus.sort_by_int(menu => -menu.spread())
  combine(edit sieve, menus, bounds.map(bound => bound.unpriced), width)
}

// Goes through the storm's starts in order, and either skips each one or puts a window there.
// `others` is the part of each bound that doesn't come from this storm.
fn make_menu(edit sieve: Sieve, turn: Size, course: Course, others: [i128], width: Size) -> Menu? {
  sieve.spend(2 * (course.size() + 20) * sieve.effort_to_value())
  if sieve.effort_left < 0 { return none }

  // The shortlist at a position has the plans that are free to start a window there.
  forecasts = sieve.prices.map(each_price => forecast(course, each_price))
  var lists = List.filled_by(course.size() + 1, at => Shortlist {
    headroom: List.filled_by(forecasts.size, i => others[i] + forecasts[i][at]),
  })

  sieve.begin(edit lists[0])
  for at in 0..course.size() {
    ready = replace(edit lists[at], Shortlist { headroom: [] })
    window = Part { paid: course.shares[at], trail: Frozen.of(Trail.window(turn, at)) }
    sieve.pass_on(ready, window, edit lists[course.next(at)], width)
    sieve.pass_on(ready, Part {}, edit lists[at + 1], width)
    sieve.narrow(edit lists[at + 1], width)
    if sieve.effort_left < 0 { return none }
  }

  Menu { turn, parts: lists[course.size()].candidates.map(candidate => candidate.part) }
}

// How far apart the menu's payments are, over all the layers.
fn Menu.spread(self) -> Int {
  var spread = 0
  for i in 0..max_layers {
    payments = @parts.map(part => part.paid[i])
    spread += (payments.max() else 0) - (payments.min() else 0)
  }

  spread
}

// The value of the menu's most valuable part, at each of the sieve's prices.
fn Menu.most(self, sieve: Sieve) -> List<i128> {
  sieve.prices.map(each_price => @parts.map(part => value(each_price, part.paid)).max() else 0)
}

// Tries a part from each menu. Returns false if the effort ran out.
fn combine(edit sieve: Sieve, menus: [Menu], unpriced: [i128], width: Size) -> Bool {
  var headroom = copy unpriced
  for menu in menus {
    sieve.spend(2 * (menu.parts.size + 5) * sieve.effort_to_value())
    for i, most in menu.most(sieve) { headroom[i] += most }
  }

  var ready = Shortlist { headroom }
  sieve.begin(edit ready)
  for menu in menus {
    most = menu.most(sieve)
    var next = Shortlist { headroom: List.filled_by(most.size, i => ready.headroom[i] - most[i]) }
    for part in menu.parts {
      sieve.pass_on(ready, part, edit next, width)
      if sieve.effort_left < 0 { return false }
    }

    sieve.narrow(edit next, width)
    ready = next
  }

  true
}

fn positions_in(trail: Frozen<Trail>, storms: Size) -> List<List<Size>> {
  var positions = List.filled(storms, List<Size>()), to_visit: List<Frozen<Trail>> = [trail]
  while to_visit.pop() is some(next) {
    match next.value {
      :window(turn, position) => positions[turn].push(position)
      :both(one, other) => to_visit.append([other, one])
    }
  }

  positions
}
