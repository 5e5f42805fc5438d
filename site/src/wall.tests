fn after(ticks: Int, start: Wall, traffic: Traffic) -> Wall {
  var wall = start
  for _ in 0..ticks { wall = wall.adapted(traffic) }
  wall
}

const trunk = Wall { girth: 10_000, recent_flow: 1_000_000 }

test "eight times the flow keeps a vein twice as wide" {
  expect after(3000, Wall {}, 8_000).girth == 2_000
  expect after(3000, Wall {}, 64_000).girth == 4_000
}

test "a trunk rides out a short lull, but fades to a thread in a long one" {
  expect after(10, trunk, 0).girth > 9_900
  expect after(1000, trunk, 0) == Wall { girth: thinnest, recent_flow: 0 }
}

test "a vein goes on growing for a while after a rush has ended" {
  rushed = after(20, Wall {}, 500_000)
  expect after(20, rushed, 0).girth > rushed.girth
}

test "no torrent takes a vein past its limit" {
  expect after(1000, trunk, most_traffic).girth == thickest
}
