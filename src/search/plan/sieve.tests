fn part(low: Int, top: Int) -> Part {
  var paid: PerLayer = [0; max_layers]
  paid[0] = low
  paid[1] = top
  Part { paid }
}

// Each layer has 10 left, and some plan recovers 12. The windows that are still to be chosen could
// add 6 to any of these parts.
fn sift(parts: [Part], width: Size) -> (List<Part>, Sieve) {
  full: Prices = [full_price, full_price]
  bound = Bound { prices: full, unpriced: 0, most: [], total: 20 * full_price, slope: [0; 16] }
  var sieve = Sieve(part(10, 10).paid, [bound], 12, 20, effort: 1_000_000)
  var start = Shortlist { headroom: [20 * full_price] }
  sieve.begin(edit start)
  var list = Shortlist { headroom: [6 * full_price] }
  for each_part in parts { sieve.pass_on(start, each_part, edit list, width) }

  sieve.narrow(edit list, width)
  (list.candidates.map(candidate => candidate.part), sieve)
}

test "a sieve drops what's beaten in every layer, or can't overtake the best" {
  (kept, sieve) = sift([part(8, 0), part(0, 6), part(9, 1), part(0, 7), part(9, 1)], 9)
  expect kept == [part(9, 1), part(0, 7)]
  expect (sieve.best_total, sieve.most_left_out) == (12, 0)
}

test "a sieve accounts for what it has no room for" {
  (kept, sieve) = sift([part(0, 8), part(9, 1)], 1)
  expect (kept, sieve.most_left_out) == ([part(9, 1)], 14)
}

test "a sieve that's short of room prefers parts that differ" {
  (kept, sieve) = sift([part(9, 1), part(8, 2), part(0, 7)], 2)
  expect (kept, sieve.most_left_out) == ([part(9, 1), part(0, 7)], 16)
}

test "a part that recovers more than the best becomes the best, within what each layer has left" {
  (kept, sieve) = sift([part(15, 3)], 9)
  expect (kept, sieve.best_total) == ([part(10, 3)], 13)
}
