// Why a sieve loses track of no plan that recovers more than it has accounted for.
//
// Take any total, the *mark*, that's at least what the sieve accounts for in the end. A shortlist
// *serves* some payments if it has a candidate that covers them, or if they can't lead to more than
// the mark. Narrowing a list keeps all that it served, and passing it on serves all that follows.
part of sieve

pub spec fn Sieve.accounted(self) -> Int { max(@best_total, @most_left_out) }

pub spec fn Sieve.follows(self, earlier: Sieve) -> Bool {
  @prices == earlier.prices
    and @left == earlier.left
    and @best_total >= earlier.best_total
    and @most_left_out >= earlier.most_left_out
}

// Whether, at one of the prices, these payments can't lead to more than this total.
pub spec fn is_limit(prices: [Prices], headroom: [i128], paid: Amounts, total: Int) -> Bool {
  opaque

  any i in 0..min(prices.size, headroom.size) {
    paid.worth(prices[i]) + headroom[i] < full_price * (total + 1)
  }
}

spec fn Candidate.is_sound(self, prices: [Prices], headroom: [i128], best_total: Int) -> Bool {
  is_limit(prices, headroom, amounts(@part.paid), @at_most)
    and amounts(@part.paid).total() <= best_total
}

pub spec fn Sieve.vouches_for(self, list: Shortlist) -> Bool {
  every candidate in list.candidates { candidate.is_sound(@prices, list.headroom, @best_total) }
}

pub spec fn has_cover(candidates: [Candidate], need: Amounts) -> Bool {
  any candidate in candidates { amounts(candidate.part.paid).covers(need) }
}

pub spec fn Shortlist.serves(self, prices: [Prices], mark: Int, need: Amounts) -> Bool {
  opaque

  is_limit(prices, @headroom, need, mark) or has_cover(@candidates, need)
}

pub spec fn Sieve.keeps(self, before: Shortlist, after: Shortlist) -> Bool {
  after.headroom == before.headroom and every mark: Int {
    every need: Amounts {
      if mark >= @accounted() and before.serves(@prices, mark, need) {
        after.serves(@prices, mark, need)
      }
    }
  }
}

pub spec fn Sieve.feeds(self, from: Shortlist, extra: Amounts, to: Shortlist) -> Bool {
  every mark: Int {
    every need: Amounts {
      if mark >= @accounted() and from.serves(@prices, mark, need) {
        to.serves(@prices, mark, need.plus(extra, amounts(@left)))
      }
    }
  }
}

// Whether the headroom before `extra` is paid allows for it, and for all the headroom after.
pub spec fn leaves_room(prices: [Prices], before: [i128], extra: Amounts, after: [i128]) -> Bool {
  before.size == prices.size
    and after.size == prices.size
    and every i in 0..prices.size { before[i] >= extra.worth(prices[i]) + after[i] }
}

// Each of these candidates has a cover in the list, or a limit that has been accounted for.
spec fn Sieve.accounts_for(self, offered: [Candidate], kept: [Candidate]) -> Bool {
  every candidate in offered {
    candidate.at_most <= @accounted() or has_cover(kept, amounts(candidate.part.paid))
  }
}

proof fn less_has_the_limit(
  prices: [Prices],
  headroom: [i128],
  more: Amounts,
  total: Int,
  less: Amounts,
  mark: Int,
) {
  require is_limit(prices, headroom, more, total), more.covers(less), total <= mark
  claim is_limit(prices, headroom, less, mark)
}

pub proof fn less_is_served(
  list: Shortlist,
  prices: [Prices],
  mark: Int,
  more: Amounts,
  less: Amounts,
) {
  require list.serves(prices, mark, more), more.covers(less)
  claim list.serves(prices, mark, less)

  if is_limit(prices, list.headroom, more, mark) {
    less_has_the_limit(prices, list.headroom, more, mark, less, mark)
  }
}

proof fn narrowing_keeps(sieve: Sieve, before: Shortlist, after: Shortlist) {
  require after.headroom == before.headroom, sieve.vouches_for(before)
  require sieve.accounts_for(before.candidates, after.candidates)
  claim sieve.keeps(before, after)

  prices = sieve.prices
  prove every mark: Int {
    every need: Amounts {
      if mark >= sieve.accounted() and before.serves(prices, mark, need) {
        after.serves(prices, mark, need)
      }
    }
  } by {
    if before.candidates.first_where(each => amounts(each.part.paid).covers(need)) is some(cover) {
      if cover.at_most <= mark {
        less_has_the_limit(
          prices,
          after.headroom,
          amounts(cover.part.paid),
          cover.at_most,
          need,
          mark,
        )
      }
    }
  }
}

// Whether the list has a cover for these payments, or they can't overtake the best.
spec fn Sieve.has_placed(self, list: Shortlist, paid: Amounts) -> Bool {
  is_limit(@prices, list.headroom, paid, @best_total) or has_cover(list.candidates, paid)
}

proof fn placed_is_served(sieve: Sieve, list: Shortlist, paid: Amounts, mark: Int, need: Amounts) {
  require sieve.has_placed(list, paid), paid.covers(need), mark >= sieve.best_total
  claim list.serves(sieve.prices, mark, need)

  if is_limit(sieve.prices, list.headroom, paid, sieve.best_total) {
    less_has_the_limit(sieve.prices, list.headroom, paid, sieve.best_total, need, mark)
  }
}

proof fn placing_feeds(sieve: Sieve, from: Shortlist, extra: Amounts, to: Shortlist) {
  require leaves_room(sieve.prices, from.headroom, extra, to.headroom)
  require every candidate in from.candidates {
    sieve.has_placed(to, amounts(candidate.part.paid).plus(extra, amounts(sieve.left)))
  }

  claim sieve.feeds(from, extra, to)

  prices = sieve.prices
  left = amounts(sieve.left)
  prove every mark: Int {
    every need: Amounts {
      if mark >= sieve.accounted() and from.serves(prices, mark, need) {
        to.serves(prices, mark, need.plus(extra, left))
      }
    }
  } by {
    more = need.plus(extra, left)
    if from.candidates.first_where(each => amounts(each.part.paid).covers(need)) is some(cover) {
      placed_is_served(sieve, to, amounts(cover.part.paid).plus(extra, left), mark, more)
    } else {
      prove every i in 0..prices.size {
        more.worth(prices[i]) <= need.worth(prices[i]) + extra.worth(prices[i])
      } by {
        worth_adds_up(prices[i], full_price, need, extra, left)
      }
    }
  }
}
