// Looks for the prices that give the lowest limit. Any prices give a true limit, so the rounding
// here can do no harm.
import random
import ./prices { Bound, Prices, full_price }
import ./route { Route, are_routes_of }
import ../../season_basis { SeasonBasis }

// The prices that suit the whole season don't suit a partial plan that has leaned on one layer. So
// the search also gets the first prices that were tried, and some that are scattered near the best.
const first_tries_kept = 60
const most_scattered = 96

// Tries up to `max_tries` sets of prices. Returns the useful bounds, with the lowest first, and how
// many it tried.
pub fn find_bounds(season: SeasonBasis, routes: [Route], max_tries: Int) -> (List<Bound>, Int) {
  proved require are_routes_of(season, routes)
  claim every bound in result.0 { bound.holds_for(season) }

  layer_count = season.cover.layers.size
  scattered = min(most_scattered, max_tries / 4)
  var region = Ellipsoid(layer_count), bounds = List<Bound>(), tries_left = max_tries - scattered

  // This many cuts shrink the region to about a millionth of its width.
  for _ in 0..30 * layer_count * (layer_count + 1) {
    if tries_left <= 0 { break }
    var slope = region.center.map(price => price - price.clamp(0, 1))
    if slope.all(excess => excess == 0) {
      bound = Bound(season, routes, to_prices(region.center))
      slope = List.filled_by(layer_count, i => F64(bound.slope[i]))
      keep(edit bounds, bound)
      tries_left -= 1
    }

    if not region.cut(slope) { break }
  }

  best = bounds.first()?.prices else return ([], 0)
  var rng = random.new(1)
  for i in 0..scattered {
    reach = full_price >> (i % 4)
    near: Prices = best.map(price => (price + rng.between(-reach, reach)).clamp(0, full_price))
    bounds.push(Bound(season, routes, near))
  }

  (bounds.sorted_by(bound => bound.total), max_tries - tries_left)
}

// The first bound is the lowest so far, and those after it are the first that were tried.
fn keep(edit bounds: List<Bound>, take bound: Bound) {
  claim every kept in bounds { (old bounds).has(kept) or kept == old bound }

  bounds.push(bound)
  if bounds[bounds.size - 1].total < bounds[0].total { bounds.swap(0, bounds.size - 1) }
  bounds.truncate(first_tries_kept)
}

fn to_prices(fractions: [F64]) -> Prices {
  fractions.map(fraction => (fraction * F64(full_price)).round().to_int_clamped(0, full_price))
}

// A region that holds the best prices, as fractions of the full price (the ellipsoid method).
type Ellipsoid { center: List<F64>, shape: List<List<F64>> }

// A ball that holds all prices.
fn Ellipsoid.new(size: Size) -> Ellipsoid {
  Ellipsoid {
    center: List.filled(size, 0.5),
    shape: List.filled_by(size, i => {
      List.filled_by(size, j => if i == j { F64(size) / 4 } else { 0.0 })
    }),
  }
}

// Shrinks to the half that's downhill of the center. Returns false if it can't shrink.
fn Ellipsoid.cut(edit self, slope: [F64]) -> Bool {
  step = @shape.map(row => dot(row, slope))
  square = dot(step, slope)
  if slope.size < 2 or not (square > 0) { return false }

  n = F64(slope.size)
  for i, edit row in @shape {
    @center[i] -= step[i] / square.sqrt() / (n + 1)
    for j, edit entry in row {
      entry = (entry - 2 / (n + 1) * step[i] * step[j] / square) * n * n / (n * n - 1)
    }
  }

  true
}

fn dot(one: [F64], other: [F64]) -> F64 {
  var total = 0.0
  for i, factor in one { total += factor * other[i] }

  total
}
