// Finds the windows that recover the most for one storm.
//
// Yearly limits make this harder than picking the richest windows, since a payout is only worth
// something while its layer has cover left. So a sweep goes through the starts in order, and keeps
// every partial choice that no other beats in all the layers, unless its outlook shows that it
// can't overtake the best choice so far. There can be very many of those, so a sweep keeps only its
// `width` most promising, and wider sweeps follow until nothing that was left out could have won.
part sweep_proof

import ../../contract
import ../../cover { max_layers }
import ./gains { Gains, more_is_no_worse, sooner_is_no_worse, totals_compare }
import ./outlook { Outlook, no_choice_beats_the_best }
import ../per_layer { PerLayer }
import ../positions { tidy_starts }
import ../../settlement { Basis }
import ../../units { Hour, Money }

// The search's quota, in comparisons of two choices. It isn't a time, so that answers repeat.
const usual_effort = 300_000_000

// A window that leads nowhere is never compared, but finding that out takes about this long.
const effort_of_dead_end = 2 * max_layers

// No lawful choice recovers more than `at_most`. That's more than `starts` recover only if the
// search used up its effort.
pub data Found { starts: List<Hour>, at_most: Money }

// A choice's windows are a chain of links, from the last back to the first.
data Link { position: Size, previous: Size? }

// The windows that have been chosen so far, and what each layer pays for them.
data PartialChoice {
  paid: PerLayer = [0; max_layers],
  total: Int = 0,
  last_link: Size? = none,
  free_from: Size = 0,  // the first position at which another window could start
  at_most: Int = 0,
}

fn PartialChoice.matches_or_beats(self, other: PartialChoice) -> Bool {
  @total >= other.total and every i in 0..max_layers { @paid[i] >= other.paid[i] }
}

type Search {
  outlook: Outlook,
  effort_left: Int,
  best: PartialChoice = PartialChoice {},
  links: List<Link> = [],
}

pub fn find_best(basis: Basis, effort: Int = usual_effort) -> Found {
  claim contract.none_recovers_over(basis, result.at_most.units)

  var search = Search { outlook: Outlook(basis), effort_left: effort }
  proof no_choice_beats_the_best(search.outlook, basis)

  var at_most = search.outlook.at_most(search.best.paid, 0), width = 1
  while search.best.total < at_most {
    most_left_out = search.sweep(width) else break
    at_most = min(at_most, max(most_left_out, search.best.total))
    search.outlook.learn_from(search.best.paid)
    width *= 4
  }

  Found { starts: search.best_starts(basis), at_most: Money.units(at_most) }
}

// Improves on the best choice if it can. Returns the most that a choice that it had no room for
// could recover, or none if the effort ran out.
fn Search.sweep(edit self, width: Int) -> Int? {
  spec gains = (old @outlook).gains()
  proved require @best.total >= 0
  claim identical(@outlook, old @outlook) and @best.total >= 0
  claim if result is some(left_out) { max(left_out, @best.total) >= gains.best() }

  var ready: List<PartialChoice> = [PartialChoice {}]
  var waiting = Deque<PartialChoice>(), most_left_out = 0
  spec var floor = 0
  for at in 0..@outlook.size() {
    // Either the most that can be recovered is accounted for, or some choice can still reach it.
    invariant max(most_left_out, @best.total) >= gains.best()
      or is_on_track(ready, waiting, gains, at, floor)

    @release(edit waiting, edit ready, at, proof_only(floor))
    most_left_out = max(most_left_out, @narrow(edit ready, at, width, proof_only(floor)))

    // A window is no use to a choice that could have had one as good an hour sooner.
    has_risen = at == 0 or @outlook.window_loss[at] > @outlook.window_loss[at - 1]
    for done, choice in ready {
      invariant @are_sound(ready) and @are_sound(waiting.items())
      invariant are_queued(waiting, gains, at + 1, at + gains.window_hours)
      invariant max(most_left_out, @best.total) >= gains.best()
        or (is_on_track(ready, waiting, gains, at, floor)
          and every i in 0..done { ready[i].total < floor or not ready[i].wins_with(gains, at) })

      if not has_risen and choice.free_from < at {
        proof sooner_window_is_no_worse(gains, choice, at)
        continue
      }

      if @extend(choice, at) is some(longer) {
        @effort_left -= ready.size  // Admitting it will compare it with about this many.
        spec floor = if choice.wins_with(gains, at) { max(floor, longer.total) } else { floor }
        waiting.push_back(longer)
      } else {
        @effort_left -= min(ready.size, effort_of_dead_end)
      }
    }

    prove every choice in ready {
      if choice.can_win(gains, at) { choice.wins_with(gains, at) or choice.can_win(gains, at + 1) }
    } by {
      wins_now_or_later(gains, choice, at)
    }

    @effort_left -= ready.size * max_layers
    if @effort_left < 0 { return none }
  }

  most_left_out
}

// Makes ready the choices whose last window has just ended.
fn Search.release(
  self,
  edit waiting: Deque<PartialChoice>,
  edit ready: List<PartialChoice>,
  at: Size,
  floor: ProofOnly<Int>,
) {
  spec gains = @outlook.gains()
  proved require @are_sound(ready) and @are_sound(waiting.items())
  proved require are_queued(waiting, gains, at, at + gains.window_hours)
  claim @are_sound(ready) and @are_sound(waiting.items())
  claim are_queued(waiting, gains, at + 1, at + gains.window_hours)
  claim if is_on_track(old ready, old waiting, gains, at, floor) {
    is_on_track(ready, waiting, gains, at, floor)
  }

  while waiting.first()?.free_from == at and waiting.pop_front() is some(choice) {
    invariant @are_sound(ready) and @are_sound(waiting.items())

    spec offered = ready + [choice]
    admit(edit ready, choice)
    proof winner_is_kept(gains, offered, ready, at, floor)
  }
}

fn admit(edit choices: List<PartialChoice>, choice: PartialChoice) {
  claim every kept in choices { kept == choice or (old choices).has(kept) }
  claim every offered in old choices + [choice] {
    any kept in choices { kept.matches_or_beats(offered) }
  }

  if choices.any(other => other.matches_or_beats(choice)) { return }
  choices.retain(other => not choice.matches_or_beats(other))
  choices.push(choice)
}

// Keeps the `width` most promising choices that could still overtake the best. Returns the most
// that one that it had no room for could recover.
fn Search.narrow(
  self,
  edit ready: List<PartialChoice>,
  at: Size,
  width: Int,
  floor: ProofOnly<Int>,
) -> Int {
  spec gains = @outlook.gains()
  proved require @are_sound(ready)
  claim @are_sound(ready)
  claim if none_missed(old ready, gains, at, floor) { none_missed(ready, gains, at, floor) }
  claim if has_ready_winner(old ready, gains, at, floor) {
    has_ready_winner(ready, gains, at, floor) or max(result, @best.total) >= gains.best()
  }

  for edit choice in ready { choice.at_most = @outlook.at_most(choice.paid, at) }
  prove @are_sound(ready)
  prove every choice in ready { choice.at_most >= gains.most(choice.paid, at) }
  ready.retain(choice => choice.at_most > @best.total)
  if ready.size <= width { return 0 }

  ready.sort_by(choice => (-choice.at_most, -choice.total))
  most_left_out = ready[width].at_most
  ready.truncate(width)
  most_left_out
}

// Adds a window to a choice. Returns the longer choice, unless there's no point in going on with
// it.
fn Search.extend(edit self, choice: PartialChoice, position: Size) -> PartialChoice? {
  spec gains = (old @outlook).gains()
  proved require choice.is_sound(gains, @best.total)
  claim identical(@outlook, old @outlook) and @best.total >= old @best.total
  claim if result is some(longer) {
    longer.is_sound(gains, @best.total)
      and longer.free_from == position + gains.window_hours
      and longer.free_from < gains.shares.size
  }

  claim if choice.wins_with(gains, position) and @best.total < gains.best() {
    result is some(longer)
      and longer.total > choice.total
      and longer.can_win(gains, longer.free_from)
  }

  var paid = choice.paid
  for i in 0..max_layers {
    paid[i] = min(paid[i] + @outlook.shares[position][i], @outlook.left[i])
  }

  prove paid == gains.add(choice.paid, position)
  total = paid.sum()
  free_from = min(position + @outlook.window_hours, @outlook.size())
  at_most = @outlook.at_most(paid, free_from)
  if total == choice.total or at_most <= @best.total { return none }

  longer = PartialChoice { paid, total, last_link: @links.size, free_from, at_most }
  @links.push(Link { position, previous: choice.last_link })
  if total > @best.total { @best = longer }
  if free_from < @outlook.size() { longer } else { none }
}

fn Search.best_starts(self, basis: Basis) -> List<Hour> {
  var positions = List<Size>(), link = @best.last_link
  while link is some(at) {
    positions.push(@links[at].position)
    link = @links[at].previous
  }

  positions.reverse()
  tidy_starts(basis, @outlook.first_start, @outlook.window_loss, positions)
}
