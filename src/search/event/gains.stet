// The problem that the search solves, and a slow solution that tries every choice. Only claims use
// this. Starts are positions, and a list of payments has a slot for each layer.
import ../../cover { max_layers }
import ../per_layer { PerLayer }

// What a window at each position is worth to each layer, and what each layer has left.
pub spec data Gains { shares: List<PerLayer>, left: PerLayer, window_hours: Int }

pub spec fn Gains.is_valid(self) -> Bool {
  @window_hours >= 1 and every slot in 0..max_layers {
    @left[slot] >= 0 and every at in 0..@shares.size { @shares[at][slot] >= 0 }
  }
}

// Whether the layers could have paid this much.
pub spec fn Gains.allows(self, paid: [Int]) -> Bool {
  paid.size == max_layers and every slot in 0..max_layers { 0 <= paid[slot] <= @left[slot] }
}

// Where the next window can start, after one at this position.
pub spec fn Gains.next(self, at: Int) -> Int { min(at + @window_hours, @shares.size) }

// The payments once a window at this position has been added.
pub spec fn Gains.add(self, paid: [Int], at: Int) -> [Int] {
  require paid.size == max_layers, 0 <= at < @shares.size
  claim result.size == max_layers
  claim every slot in 0..max_layers {
    result[slot] == min(paid[slot] + @shares[at][slot], @left[slot])
  }

  range_list(0, max_layers).map(slot => min(paid[slot] + @shares[at][slot], @left[slot]))
}

// The most that these payments can grow to, with more windows from this position on.
pub spec fn Gains.most(self, paid: [Int], from: Int) -> Int {
  require @window_hours >= 1, paid.size == max_layers, from >= 0
  decreases @shares.size - from

  if from >= @shares.size { return paid.sum() }
  max(@most(paid, from + 1), @most(@add(paid, from), @next(from)))
}

pub spec fn Gains.best(self) -> Int {
  require @window_hours >= 1

  @most([0; max_layers], 0)
}

pub proof fn sooner_is_no_worse(gains: Gains, paid: [Int], sooner: Int, later: Int) {
  require gains.window_hours >= 1,
    paid.size == max_layers,
    0 <= sooner <= later <= gains.shares.size
  decreases later - sooner
  claim gains.most(paid, sooner) >= gains.most(paid, later)

  if sooner < later { sooner_is_no_worse(gains, paid, sooner + 1, later) }
}

pub proof fn more_is_no_worse(gains: Gains, more: [Int], less: [Int], from: Int) {
  require gains.window_hours >= 1, more.size == max_layers, less.size == max_layers, from >= 0
  require every slot in 0..max_layers { more[slot] >= less[slot] }
  decreases gains.shares.size - from
  claim gains.most(more, from) >= gains.most(less, from)

  if from < gains.shares.size {
    more_is_no_worse(gains, more, less, from + 1)
    more_is_no_worse(gains, gains.add(more, from), gains.add(less, from), gains.next(from))
  }
}

pub proof fn totals_compare(more: [Int], less: [Int]) {
  require more.size == less.size, every slot in 0..more.size { more[slot] >= less[slot] }
  claim more.sum() >= less.sum()
  claim if more.sum() == less.sum() { more == less }
}
