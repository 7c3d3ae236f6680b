// Keeps the partial plans that are worth going on with, and accounts for those that it drops.
part sieve_proof

import ./amounts { Amounts, amounts, no_amounts, worth_adds_up }
import ../../cover { max_layers }
import ./front { Front }
import ../per_layer { PerLayer }
import ./prices { Bound, Prices, full_price, value }

// Partial plans share the windows that they have in common.
pub type Trail = window(turn: Size, position: Size) | both(Frozen<Trail>, Frozen<Trail>)

// Some windows, and what each layer pays for them.
pub data Part { paid: PerLayer = [0; max_layers], trail: Frozen<Trail>? = none }

fn join(one: Frozen<Trail>?, other: Frozen<Trail>?) -> Frozen<Trail>? {
  first = one else return other
  second = other else return one
  Frozen.of(Trail.both(first, second))
}

// No plan that has this part recovers more than `at_most`.
pub data Candidate { part: Part, at_most: Int, promise: F64 }

// Partial plans that have all got equally far. For each of the sieve's prices, `headroom` is the
// rest of the bound, which comes from the cover and from the windows that are still to be chosen.
pub data Shortlist { headroom: List<i128>, candidates: List<Candidate> = [] }

// This limits the search's memory, at about 150 bytes for a candidate.
pub const max_width = 1 << 16

const effort_of_visit = 10

pub type Sieve {
  pub readonly left: PerLayer,
  pub readonly prices: List<Prices>,
  layer_count: Size,
  aim: Int,           // a total that's almost as much as might be recovered
  scales: List<F64>,  // for each of the prices, one over the distance from `aim` up to their bound
  order: List<Size>,  // of the prices, with those that have lately ruled a candidate out first
  spacing: Int,
  pub readonly best_total: Int,
  pub readonly best_trail: Frozen<Trail>? = none,  // if this sieve has improved on that total
  // No candidate that there was no room for could recover more than this.
  pub readonly most_left_out: Int = 0,
  pub readonly effort_left: Int,
}
  claim @best_total >= 0 and not @order.is_empty() and every amount in @left { amount >= 0 }

// Some plan recovers `best_total`, and none recovers over `at_most`, which no bound is below.
pub fn Sieve.new(
  left: PerLayer,
  bounds: [Bound],
  best_total: Int,
  at_most: Int,
  effort: Int,
) -> Sieve {
  require best_total >= 0, not bounds.is_empty(), every amount in left { amount >= 0 }
  claim result.left == left and result.prices == bounds.map(bound => bound.prices)

  aim = at_most - 1 - (at_most - best_total) / 32
  Sieve {
    left,
    prices: bounds.map(bound => bound.prices),
    layer_count: bounds[0].prices.size,
    aim,
    scales: bounds.map(bound => 1 / F64(bound.at_most() - aim)),
    order: List.filled_by(bounds.size, i => i),
    spacing: (at_most - best_total) / 4,
    best_total,
    effort_left: effort,
  }
}

pub fn Sieve.spend(edit self, effort: Int) {
  claim identical(self, Sieve { ..old self, effort_left: @effort_left })

  @effort_left -= effort
}

// The work of valuing one set of payments at all the prices.
pub fn Sieve.effort_to_value(self) -> Int { @prices.size * @effort_per_price() }

fn Sieve.effort_per_price(self) -> Int { 3 + @layer_count }

// Adds `extra` to each of the candidates in `from`, and offers it to the next shortlist.
pub fn Sieve.pass_on(edit self, from: Shortlist, extra: Part, edit to: Shortlist, width: Size) {
  proved require @vouches_for(to)
  proved require leaves_room(@prices, from.headroom, amounts(extra.paid), to.headroom)
  claim @follows(old self) and @vouches_for(to)
  claim @keeps(old to, to) and @feeds(from, amounts(extra.paid), to)

  for candidate in from.candidates { @offer(candidate.part, extra, edit to) }

  proof placing_feeds(self, from, amounts(extra.paid), to)
  if to.candidates.size > 2 * width + 1_000 { @narrow(edit to, width) }
}

fn Sieve.offer(edit self, part: Part, extra: Part, edit to: Shortlist) {
  proved require @vouches_for(to)
  claim @follows(old self) and @vouches_for(to) and to.headroom == (old to).headroom
  claim (old to).candidates.is_prefix_of(to.candidates)
  claim @has_placed(to, amounts(part.paid).plus(amounts(extra.paid), amounts(@left)))
  claim every paid: Amounts {
    if (old self).has_placed(old to, paid) { @has_placed(to, paid) }
  }

  var paid = part.paid
  for i in 0..max_layers { paid[i] = min(paid[i] + extra.paid[i], @left[i]) }

  prove paid.sum() == amounts(paid).total()
  if paid.sum() > @best_total {
    @best_total = paid.sum()
    @best_trail = join(part.trail, extra.trail)
  }

  spec wanted = amounts(part.paid).plus(amounts(extra.paid), amounts(@left))
  prove amounts(paid).covers(wanted)
  (at_most, promise) = @weigh(paid, to.headroom) else {
    proof less_has_the_limit(@prices, to.headroom, amounts(paid), @best_total, wanted, @best_total)
    return
  }

  longer = Part { paid, trail: join(part.trail, extra.trail) }
  to.candidates.push(Candidate { part: longer, at_most, promise })
}

// Returns a limit on the plans that begin with these payments, and how promising they are, unless
// none of them can overtake the best.
//
// The limit is a poor guide, since it's often the same for all of them, as when every layer could
// be used up. So the promise is the least share of any bound's room over `aim` that they still
// have.
fn Sieve.weigh(edit self, paid: PerLayer, headroom: [i128]) -> (Int, F64)? {
  claim @follows(old self) and @best_total == old @best_total
  claim is_limit(@prices, headroom, amounts(paid), result?.0 else @best_total)

  var at_most = Int.max_value(), promise = F64.infinity()
  @effort_left -= 20
  for rank in 0..@order.size {
    invariant if rank == 0 {
      at_most == Int.max_value()
    } else {
      is_limit(@prices, headroom, amounts(paid), at_most)
    }

    i = @order[rank]
    @effort_left -= @effort_per_price()
    limit = Int((value(@prices[i], paid) + headroom[i]) / full_price)
    if limit <= @best_total {
      @order.swap(rank, rank / 2)
      return none
    }

    at_most = min(at_most, limit)
    promise = min(promise, F64(limit - @aim) * @scales[i])
  }

  (at_most, promise)
}

// Keeps up to `width` candidates that no other matches or beats in every layer.
pub fn Sieve.narrow(edit self, edit list: Shortlist, width: Size) {
  proved require @vouches_for(list)
  claim @follows(old self) and @vouches_for(list) and @keeps(old list, list)

  var offered = replace(edit list.candidates, []), kept = Front(@layer_count)
  offered.sort_by(candidate => (-candidate.promise, -candidate.part.paid.sum()))
  @effort_left -= 200 + 200 * offered.size
  if offered.size > width { list.candidates = @pick_varied(offered, edit kept, width) }

  for done, candidate in offered {
    invariant kept.members == list.candidates.map(each => each.part.paid)
    invariant @accounts_for(offered[..done], list.candidates)

    is_full = list.candidates.size >= width or @is_spent_by(kept)
    if candidate.at_most <= @best_total or (is_full and candidate.at_most <= @most_left_out) {
      continue
    }

    if not @is_spent_by(kept) and kept.matches_or_beats(candidate.part.paid) { continue }
    if is_full {
      @most_left_out = candidate.at_most
    } else {
      kept.add(candidate.part.paid)
      list.candidates.push(candidate)
    }
  }

  @effort_left -= effort_of_visit * kept.visits
  proof narrowing_keeps(self, old list, list)
}

fn Sieve.is_spent_by(self, kept: Front) -> Bool { effort_of_visit * kept.visits > @effort_left }

// The most promising candidates tend to be almost alike, and so to fail together. This passes over
// each one that an earlier pick comes within `spacing` of, and adjusts that to fill the width.
fn Sieve.pick_varied(
  edit self,
  offered: [Candidate],
  edit kept: Front,
  width: Size,
) -> List<Candidate> {
  proved require kept.members.is_empty()
  claim @follows(old self) and kept.members == result.map(each => each.part.paid)
  claim every each in result {
    any candidate in offered { identical(each, candidate) }
  }

  var picked = List<Candidate>()
  for candidate in offered {
    if picked.size >= width or @is_spent_by(kept) { break }
    var nearly = candidate.part.paid
    for edit amount in nearly { amount -= @spacing }

    if candidate.at_most > @best_total and not kept.matches_or_beats(nearly) {
      kept.add(candidate.part.paid)
      picked.push(candidate)
    }
  }

  @spacing = if picked.size >= width { min(2 * @spacing + 1, @aim) } else { @spacing / 2 }
  picked
}

// Offers the plan that has no windows yet.
pub fn Sieve.begin(edit self, edit list: Shortlist) {
  proved require @vouches_for(list)
  claim @follows(old self) and @vouches_for(list) and list.headroom == (old list).headroom
  claim every mark: Int {
    if mark >= @accounted() { list.serves(@prices, mark, no_amounts()) }
  }

  @offer(Part {}, Part {}, edit list)
  spec nothing = amounts(Part {}.paid)
  prove every mark: Int {
    if mark >= @accounted() { list.serves(@prices, mark, no_amounts()) }
  } by {
    placed_is_served(self, list, nothing.plus(nothing, amounts(@left)), mark, no_amounts())
  }
}
