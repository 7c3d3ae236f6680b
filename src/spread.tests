import ./units { Money, hours_in_season, max_amount }

fn amounts(spread: Spread) -> List<Text> {
  spread.entries().map(entry => units.show(entry.loss.amount))
}

test "each hour gets a loss, whose reference ends with the hour" {
  expect Spread("flood", "ida", 99, 100, 5).entries() == [
    Entry { reference: "flood.99", storm: "ida", loss: Loss { hour: 99, amount: 2.5 } },
    Entry { reference: "flood.100", storm: "ida", loss: Loss { hour: 100, amount: 2.5 } },
  ]
}

test "odd cents go to the earliest hours" {
  expect amounts(Spread("a", "ida", 1, 3, 100)) == ["33.34", "33.33", "33.33"]
  expect amounts(Spread("a", "ida", 1, 3, 200)) == ["66.67", "66.67", "66.66"]
  expect amounts(Spread("a", "ida", 1, 4, 0.02)) == ["0.01", "0.01", "0.00", "0.00"]
  expect amounts(Spread("a", "ida", 1, 2, 0)) == ["0.00", "0.00"]
}

fn expect_even_shares(first: Hour, last: Hour, amount: Amount) {
  losses = Spread("a", "ida", first, last, amount).entries().map(entry => entry.loss)
  expect losses.size == last - first + 1
  expect losses.sum(loss => loss.amount) == amount
  for i, loss in losses {
    odd_cent = if i < amount.units % losses.size { 1 } else { 0 }
    expect (loss.hour, loss.amount.units) == (first + i, amount.units / losses.size + odd_cent)
  }
}

test "any amount is shared evenly, and no cent is lost or invented" (
  one: Hour,
  other: Hour,
  amount: Amount,
) {
  expect_even_shares(min(one, other), max(one, other), amount)
}

test "the smallest and largest amounts can be spread over an hour or a whole season" {
  expect_even_shares(each(0, hours_in_season - 1), hours_in_season - 1, each(0.01, max_amount))
}

test "a spread is refused just if it runs backward, or a reference would be too long" {
  hours: List<Hour> = [0, 9, 10, 99, 100, 999, 1000, 8783]
  reference: Name = "r".repeat(each(35..=40))
  for first in hours {
    for last in hours {
      if first <= last and "{reference}.{last}".size <= 40 {
        expect Spread(reference, "ida", first, last, 1).entries().size == last - first + 1
      } else {
        expect Spread(reference, "ida", first, last, 1) fails Refusal { reason: :usage, .. }
      }
    }
  }
}
