import ./dish { two_flakes, vein_at }
import ./geometry { distance, point }

// How much bare agar shows between two stumps, which are painted with round tips.
fn gap_between(stumps: [Strand]) -> F64 {
  [a, b] = stumps else panic("a vein has two stumps")
  distance(a.end, b.end) - (a.width + b.width) / 2.0
}

test "the stumps of a short, stout trunk don't touch" {
  dish = two_flakes()
  trunk = Strand {
    start: point(0.0, 0.0),
    middle: point(10.0, 0.0),
    end: point(20.0, 0.0),
    width: 15.0,
  }

  var wounds = Wounds()
  wounds.sever(vein_at(dish, 15.0, 0.0), trunk.width, dish.seconds())
  expect gap_between(wounds.stumps(dish, List.filled(dish.fills.size, trunk))) > 0.0
}
