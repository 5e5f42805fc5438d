import ./figure { Figure }
import ./geometry { point }
import ./helpers/dishes { two_flakes, vein_at }
import ./helpers/gestures { tick_for }
import ./scene { Scene }

// How much bare agar shows between two stumps, which are painted with round tips.
fn gap_between(stumps: [Strand]) -> F64 {
  [a, b] = stumps else panic("a vein has two stumps")
  distance(a.end, b.end) - (a.width + b.width) / 2.0
}

test "the stumps of a short, stout trunk don't touch" {
  dish = two_flakes()
  trunk = Strand {
    start: point(0.0, 0.0),
    middle: point(10.0, 0.0),
    end: point(20.0, 0.0),
    width: 15.0,
  }

  var wounds = Wounds()
  wounds.sever(vein_at(dish, 15.0, 0.0), trunk.width, dish.seconds())
  expect gap_between(wounds.stumps(dish, List.filled(dish.fills.size, trunk))) > 0.0
}

test "whichever vein is cut, its stumps show with a gap between them, from first to last" {
  set_time_limit(2m)
  var dish = each(Scene.wild, Scene.maze, Scene.tokyo, Scene.blank).grow(1)
  tick_for(edit dish, 60s)
  strands = Figure(dish).strands(dish)
  for id, strand in strands {
    if strand.width == 0.0 { continue }
    for age in [0.0, 0.05, 0.2, 1.0, 4.0] {
      var wounds = Wounds()
      wounds.sever(id, strand.width, dish.seconds() - age)
      stumps = wounds.stumps(dish, strands)
      expect gap_between(stumps) > 2.0 and stumps.all(stump => stump.width > 0.0)
    }
  }
}

test "a fence that's laid over a fresh wound hides its stumps" {
  var dish = two_flakes(), wounds = Wounds()
  strands = Figure(dish).strands(dish)
  wounds.sever(vein_at(dish, 15.0, 0.0), 10.0, dish.seconds())
  expect wounds.stumps(dish, strands).size == 2
  dish.lay_fence(1, Segment { start: point(9.0, -5.0), end: point(9.0, 5.0) }, [])
  expect wounds.stumps(dish, strands).is_empty()
}
