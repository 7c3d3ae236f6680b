// An amount for each layer, with no limit on its size. Only claims use this.
import ../../cover { max_layers }

pub spec data Amounts { slots: List<Int> }

pub spec fn Amounts.at(self, slot: Int) -> Int { @slots.get(slot) else 0 }

pub spec fn amounts(slots: [Int]) -> Amounts { Amounts { slots } }

pub spec fn no_amounts() -> Amounts { Amounts { slots: [] } }

pub spec fn Amounts.covers(self, other: Amounts) -> Bool {
  every slot in 0..max_layers { @at(slot) >= other.at(slot) }
}

// The payments once more is owed, if each layer had so much left.
pub spec fn Amounts.plus(self, extra: Amounts, left: Amounts) -> Amounts {
  claim every slot in 0..max_layers {
    result.at(slot) == min(@at(slot) + extra.at(slot), left.at(slot))
  }

  Amounts {
    slots: range_list(0, max_layers).map(slot => min(@at(slot) + extra.at(slot), left.at(slot))),
  }
}

pub spec fn Amounts.total(self) -> Int { range_list(0, max_layers).sum(slot => @at(slot)) }

// What they come to, at a price for each of the first layers.
pub spec fn Amounts.worth(self, prices: [Int]) -> Int {
  range_list(0, prices.size).sum(slot => prices[slot] * @at(slot))
}

pub spec fn are_prices(prices: [Int], full: Int) -> Bool {
  prices.size <= max_layers and every price in prices { 0 <= price <= full }
}

pub proof fn more_is_worth_no_less(prices: [Int], full: Int, more: Amounts, less: Amounts) {
  require are_prices(prices, full), more.covers(less)
  claim more.worth(prices) >= less.worth(prices)
}

pub proof fn worth_adds_up(prices: [Int], full: Int, paid: Amounts, extra: Amounts, left: Amounts) {
  require are_prices(prices, full)
  claim paid.plus(extra, left).worth(prices) <= paid.worth(prices) + extra.worth(prices)

  more = paid.plus(extra, left)
  prove every slot in 0..prices.size {
    prices[slot] * more.at(slot) <= prices[slot] * paid.at(slot) + prices[slot] * extra.at(slot)
  }
}

// The part of each price that's short of the full one is paid on no more than the layer has left.
pub proof fn total_is_limited(prices: [Int], full: Int, paid: Amounts, left: Amounts) {
  require are_prices(prices, full), left.covers(paid), full >= 0
  claim full * paid.total() <= full * left.total() - left.worth(prices) + paid.worth(prices)

  first_slots_are_limited(prices, full, paid, left, max_layers)
}

proof fn first_slots_are_limited(
  prices: [Int],
  full: Int,
  paid: Amounts,
  left: Amounts,
  count: Int,
) {
  require are_prices(prices, full), left.covers(paid), full >= 0, 0 <= count <= max_layers
  decreases count
  claim full * range_list(0, count).sum(slot => paid.at(slot))
      - range_list(0, min(count, prices.size)).sum(slot => prices[slot] * paid.at(slot))
    <= full * range_list(0, count).sum(slot => left.at(slot))
      - range_list(0, min(count, prices.size)).sum(slot => prices[slot] * left.at(slot))

  if count > 0 {
    first_slots_are_limited(prices, full, paid, left, count - 1)
    unpriced = full - (prices.get(count - 1) else 0)
    prove unpriced * paid.at(count - 1) <= unpriced * left.at(count - 1)
  }
}
