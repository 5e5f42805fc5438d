import ./vein { State }

fn steady(amount: Int) -> Flow { Flow { at_from: amount, at_to: amount } }

test "what rounding leaves over at a fork goes into one of its veins" {
  veins = [Vein { from: 0, to: 1 }, Vein { from: 1, to: 2 }, Vein { from: 1, to: 3 }]
  proposed = [Flow { at_to: 10 }, Flow { at_from: 6 }, Flow { at_from: 3 }]
  expect balance(veins, proposed, 4) == [Flow { at_to: 9 }, proposed[1], proposed[2]]
}

test "fluid goes round a ring until the ring is cut" {
  var ring = [Vein { from: 0, to: 1 }, Vein { from: 1, to: 2 }, Vein { from: 2, to: 0 }]
  circling = [steady(5), steady(5), steady(5)]
  expect balance(ring, circling, 3) == circling
  ring[2].state = :cut
  expect balance(ring, circling, 3) == [Flow { at_to: 5 }, Flow { at_from: 5 }, Flow {}]
}

test "any proposal comes out with as much entering each junction as leaving it" (
  rows: List<(u8, u8, State, i32, i32)>,
) {
  veins = rows.map(row => Vein { from: row.0 % 5, to: row.1 % 5, state: row.2 })
  flows = balance(veins, rows.map(row => Flow { at_from: row.3, at_to: row.4 }), 5)
  var entering = [0; 5], leaving = [0; 5]
  for id, vein in veins {
    leaving[vein.from] += flows[id].at_from
    entering[vein.to] += flows[id].at_to
  }

  expect entering == leaving
}
