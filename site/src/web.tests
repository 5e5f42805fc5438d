fn circling_ring() -> Web {
  var web = Web(List.filled_by(4, i => Vein { from: i, to: (i + 1) % 4 }), 4)
  for _ in 0..100 {
    web.carry(List.filled(4, Flow { at_from: -9000, at_to: -9000 }))
  }

  web
}

test "a vein thickens whichever way its fluid goes" {
  expect circling_ring().walls.all(wall => wall.girth > 1500)
}

test "a cut stops the flow and changes the count at once, without waiting for a tick" {
  var web = circling_ring()
  expect web.piece_count() == 1
  web.rewire([:cut, :living, :cut, :living])
  expect web.piece_count() == 2
  expect web.flows == List.filled(4, Flow {})
}

test "a vein that grows back starts as a thread" {
  var web = circling_ring()
  web.rewire([:cut, :living, :living, :living])
  web.rewire([:living, :living, :living, :living])
  expect web.walls[0] == Wall {} and web.walls[1].girth > 1500
}

test "a vein that only fills from both ends has nothing passing through, and stays thin" {
  var web = Web([Vein { from: 0, to: 1 }, Vein { from: 0, to: 1 }], 2)
  for _ in 0..100 {
    web.carry([Flow { at_from: 9000, at_to: -9000 }, Flow { at_from: -9000, at_to: 9000 }])
  }

  expect web.walls[0] == Wall {}
}
