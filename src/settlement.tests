import ./cover { Layer }

fn two_layers() -> Cover {
  var made = Cover()
  made.add_layer(Layer { name: "low", threshold: 100, ceiling: 300, yearly_limit: 250 })
  made.add_layer(Layer { name: "top", threshold: 400, ceiling: 600, yearly_limit: 1_000 })
  made
}

test "the insurer keeps what's below, between and above the layers" {
  for (amount, low, top) in [
    (Money(100), Money(0), Money(0)),
    (100.01, 0.01, 0),
    (400, 200, 0),
    (450, 200, 50),
    (9_000, 200, 200),
  ] {
    var left = two_layers()
    settled = settle(edit left, Windows(1, [0]), [Loss { hour: 0, amount }])
    expect settled.events[0].payouts == [low, top]
    expect settled.retained() == amount - low - top
  }
}

test "earlier events use up the year's cover first" {
  var left = two_layers()
  losses = [
    Loss { hour: 30, amount: 500 },
    Loss { hour: 20, amount: 500 },
    Loss { hour: 10, amount: 500 },
    Loss { hour: 99, amount: 7 },
  ]
  settled = settle(edit left, Windows(10, [30, 10, 20]), losses)
  expect settled.events.map(event => event.payouts) == [[200, 100], [50, 100], [0, 100]]
  expect (settled.recovered(), settled.retained(), settled.outside) == (550, 957, 7)
  expect left.layers.map(layer => layer.left()) == [0, 700]
}

test "with no layers, everything is retained" {
  var left = Cover()
  expect settle(edit left, Windows(1, [3]), [Loss { hour: 3, amount: 8 }]).retained() == 8
}
