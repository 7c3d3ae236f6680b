// Why no choice can exceed `Outlook.at_most`.
part of outlook

spec fn counted_total(counted: [Bool], shares: [Int]) -> Int {
  range_list(0, counted.size).sum(i => if counted[i] { shares.get(i) else 0 } else { 0 })
}

// The forecast is no less than it is for skipping this position, or for taking it.
spec fn is_forecast_at(
  shares: [PerLayer],
  window_hours: Int,
  counted: [Bool],
  most_from: [Int],
  at: Int,
) -> Bool {
  require most_from.size == shares.size + 1, window_hours >= 1, 0 <= at < shares.size

  most_from[at] >= most_from[at + 1]
    and most_from[at]
      >= most_from[min(at + window_hours, shares.size)] + counted_total(counted, shares[at])
}

spec fn is_forecast(
  shares: [PerLayer],
  window_hours: Int,
  counted: [Bool],
  most_from: [Int],
) -> Bool {
  window_hours >= 1
    and most_from.size == shares.size + 1
    and most_from[shares.size] == 0
    and every at in 0..shares.size { is_forecast_at(shares, window_hours, counted, most_from, at) }
}

spec fn Forecast.holds_for(self, gains: Gains, layer_count: Int) -> Bool {
  @counted.size == layer_count
    and is_forecast(gains.shares, gains.window_hours, @counted, @most_from)
}

// What `at_most` adds to a forecast for one layer, and for the first `count` of them.
spec fn Outlook.layer_limit(self, forecast: Forecast, paid: [Int], from: Int, i: Int) -> Int {
  so_far = paid.get(i) else 0
  if forecast.counted.get(i) == true { return so_far }
  alone = @alone.get(i) else return 0
  min(so_far + (alone.most_from.get(from) else 0), @left.get(i) else 0)
}

spec fn Outlook.layer_limits(self, forecast: Forecast, paid: [Int], from: Int, count: Int) -> Int {
  range_list(0, count).sum(i => @layer_limit(forecast, paid, from, i))
}

proof fn counted_total_includes(counted: [Bool], shares: [Int], i: Int) {
  require 0 <= i < counted.size <= shares.size, counted[i], every share in shares { share >= 0 }
  claim counted_total(counted, shares) >= shares[i]
}

// By induction from the last position: the limit doesn't rise if a position is skipped, or taken.
proof fn forecast_is_a_limit(outlook: Outlook, forecast: Forecast, paid: [Int], from: Int) {
  require forecast.holds_for(outlook.gains(), outlook.layer_count)
  require outlook.gains().allows(paid), 0 <= from <= outlook.shares.size
  decreases outlook.shares.size - from
  claim outlook.gains().most(paid, from)
    <= forecast.most_from[from] + outlook.layer_limits(forecast, paid, from, outlook.layer_count)

  gains = outlook.gains()
  count = outlook.layer_count
  if from == gains.shares.size {
    prove every n in 0..=max_layers {
      paid[..n].sum() <= outlook.layer_limits(forecast, paid, from, min(n, count))
    }
  } else {
    forecast_is_a_limit(outlook, forecast, paid, from + 1)
    prove every i in 0..count {
      outlook.layer_limit(forecast, paid, from + 1, i)
        <= outlook.layer_limit(forecast, paid, from, i)
    }

    prove outlook.layer_limits(forecast, paid, from + 1, count)
      <= outlook.layer_limits(forecast, paid, from, count)

    more = gains.add(paid, from)
    next = gains.next(from)
    shares = gains.shares[from]
    forecast_is_a_limit(outlook, forecast, more, next)
    prove every i in 0..count {
      outlook.layer_limit(forecast, more, next, i)
        <= outlook.layer_limit(forecast, paid, from, i)
          + if forecast.counted[i] { shares[i] } else { 0 }
    } by {
      counted_total_includes(outlook.alone[i].counted, shares, i)
    }

    prove outlook.layer_limits(forecast, more, next, count)
      <= outlook.layer_limits(forecast, paid, from, count) + counted_total(forecast.counted, shares)
  }
}
