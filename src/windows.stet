// A choice of windows for one storm, and which losses fall in each.
import ./refusal { Refusal }
import ./units { Hour, Loss, Money, WindowHours }

// A window takes in the hour at which it starts, and lasts for `hours`.
pub type Windows { pub readonly hours: WindowHours, pub readonly starts: List<Hour> }
  // Each window has ended by the time that any later one starts.
  claim every later in 0..@starts.size {
    every earlier in 0..later { @starts[earlier] + @hours <= @starts[later] }
  }

// The starts can be in any order.
pub fn Windows.new(hours: WindowHours, starts: [Hour]) -> Windows {
  claim if succeeds {
    result.hours == hours and is_permutation(result.starts, starts)
  }

  claim succeeds
    == every i in 1..starts.size { starts.sorted()[i - 1] + hours <= starts.sorted()[i] }

  sorted = starts.sorted()
  for i in 1..sorted.size {
    if sorted[i] < sorted[i - 1] + hours {
      fail Refusal(:overlap, "{hours}-hour windows at {sorted[i - 1]} and {sorted[i]} overlap")
    }
  }

  Windows { hours, starts: sorted }
}

pub spec fn Windows.holds(self, window: Int, hour: Int) -> Bool {
  0 <= window < @starts.size and @starts[window] <= hour < @starts[window] + @hours
}

pub proof fn no_hour_is_in_two_windows(windows: Windows, one: Int, other: Int, hour: Int) {
  claim if windows.holds(one, hour) and windows.holds(other, hour) { one == other }
}

fn Windows.find(self, hour: Hour) -> Size? {
  claim every window in 0..@starts.size { @holds(window, hour) == (result == window) }
  claim if result is some(window) { window < @starts.size }

  started = @starts.partition_point(start => start <= hour)
  if started > 0 and hour < @starts[started - 1] + @hours { started - 1 } else { none }
}

pub spec fn Windows.loss_in(self, window: Int, losses: [Loss]) -> Int {
  losses.sum(loss => if @holds(window, loss.hour) { loss.amount.units } else { 0 })
}

// The total loss in each window, and the total that's in none.
pub data Grouped { inside: List<Money>, outside: Money }

pub fn Windows.group(self, losses: [Loss]) -> Grouped {
  claim result.inside.size == @starts.size
  claim every window in 0..@starts.size { result.inside[window].units == @loss_in(window, losses) }

  // Each loss is counted exactly once.
  claim result.inside.sum() + result.outside == losses.sum(loss => loss.amount)
  claim result.outside >= 0 and every total in result.inside { total >= 0 }

  var inside = List.filled(@starts.size, Money(0)), outside = Money(0)
  for loss in losses {
    if @find(loss.hour) is some(window) {
      inside[window] += loss.amount
    } else {
      outside += loss.amount
    }
  }

  Grouped { inside, outside }
}
