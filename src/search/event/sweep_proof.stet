// Why a sweep never loses track of the most that can be recovered.
//
// A choice *can win* if it can still grow to `Gains.best`. Until the best choice or one that was
// left out accounts for that total, the sweep always has such a choice, since it only drops one for
// another that has been paid at least as much by every layer.
//
// But a choice also skips each window that's no better than the one an hour sooner, and it may have
// needed that one. If so, it took the sooner window, and became a choice with a higher total that
// can win too. So the proof keeps a *floor*, which is the highest total that was reached in that
// way, and follows just the choices at or above it. None of those skips a window that it needs.
part of storm_search

spec fn PartialChoice.is_sound(self, gains: Gains, best_total: Int) -> Bool {
  gains.allows(@paid) and @total == @paid.sum() and @total <= best_total
}

spec fn Search.are_sound(self, choices: [PartialChoice]) -> Bool {
  every choice in choices { choice.is_sound(@outlook.gains(), @best.total) }
}

spec fn PartialChoice.can_win(self, gains: Gains, from: Int) -> Bool {
  gains.window_hours >= 1 and from >= 0 and gains.most(@paid, from) >= gains.best()
}

// Whether a window at this position adds to the choice, and leaves it able to win.
spec fn PartialChoice.wins_with(self, gains: Gains, at: Int) -> Bool {
  gains.window_hours >= 1
    and 0 <= at < gains.shares.size
    and gains.add(@paid, at).sum() > @total
    and gains.most(gains.add(@paid, at), gains.next(at)) >= gains.best()
}

spec fn has_ready_winner(ready: [PartialChoice], gains: Gains, at: Int, floor: Int) -> Bool {
  any choice in ready { choice.total >= floor and choice.can_win(gains, at) }
}

spec fn has_waiting_winner(waiting: [PartialChoice], gains: Gains, floor: Int) -> Bool {
  any choice in waiting {
    choice.total >= floor and choice.can_win(gains, choice.free_from)
  }
}

// No choice at or above the floor could have won with the window an hour before `at`.
spec fn none_missed(ready: [PartialChoice], gains: Gains, at: Int, floor: Int) -> Bool {
  every choice in ready {
    choice.total < floor or choice.free_from >= at or not choice.wins_with(gains, at - 1)
  }
}

spec fn is_on_track(
  ready: [PartialChoice],
  waiting: Deque<PartialChoice>,
  gains: Gains,
  at: Int,
  floor: Int,
) -> Bool {
  none_missed(ready, gains, at, floor)
    and (has_ready_winner(ready, gains, at, floor)
      or has_waiting_winner(waiting.items(), gains, floor))
}

// The choices are queued in the order in which they become free, from `first` to `last`.
spec fn are_queued(queue: Deque<PartialChoice>, gains: Gains, first: Int, last: Int) -> Bool {
  waiting = queue.items()
  (every choice in waiting {
    first <= choice.free_from <= last and choice.free_from < gains.shares.size
  })
    and every later in 0..waiting.size {
      every earlier in 0..later { waiting[earlier].free_from <= waiting[later].free_from }
    }
}

proof fn winner_is_kept(
  gains: Gains,
  offered: [PartialChoice],
  kept: [PartialChoice],
  at: Int,
  floor: Int,
) {
  require every choice in offered {
    any better in kept { better.matches_or_beats(choice) }
  }

  claim if has_ready_winner(offered, gains, at, floor) { has_ready_winner(kept, gains, at, floor) }

  if offered.first_where(choice => choice.total >= floor and choice.can_win(gains, at))
        is some(winner)
      and kept.first_where(choice => choice.matches_or_beats(winner)) is some(better) {
    more_is_no_worse(gains, better.paid, winner.paid, at)
  }
}

// A choice that can win does so with the window at `at`, or can do without it.
proof fn wins_now_or_later(gains: Gains, choice: PartialChoice, at: Int) {
  require gains.is_valid(), choice.is_sound(gains, choice.total), 0 <= at < gains.shares.size
  claim if choice.can_win(gains, at) {
    choice.wins_with(gains, at) or choice.can_win(gains, at + 1)
  }

  totals_compare(gains.add(choice.paid, at), choice.paid)
  sooner_is_no_worse(gains, choice.paid, at + 1, gains.next(at))
}

proof fn sooner_window_is_no_worse(gains: Gains, choice: PartialChoice, at: Int) {
  require gains.is_valid(), 1 <= at < gains.shares.size
  require every slot in 0..max_layers { gains.shares[at][slot] <= gains.shares[at - 1][slot] }
  claim if choice.wins_with(gains, at) { choice.wins_with(gains, at - 1) }

  sooner = gains.add(choice.paid, at - 1)
  later = gains.add(choice.paid, at)
  more_is_no_worse(gains, sooner, later, gains.next(at))

  // The sooner window also ends sooner.
  sooner_is_no_worse(gains, sooner, gains.next(at - 1), gains.next(at))
}
