import ./agar
import ./geometry { point }
import ./pulse { ticks_per_second }

pub fn run(edit dish: Dish, seconds: Int) {
  for _ in 0..seconds * ticks_per_second { dish.tick() }
}

// A square grid of 21 by 11 junctions, 30 apart, with a flake near each end of its middle row.
pub fn two_flakes() -> Dish {
  places = List.filled_by(21 * 11, i => point(F64(i % 21 - 10), F64(i / 21 - 5)) * 30.0)
  var dish = Dish(agar.join_up(places))
  dish.add_flake(point(-270.0, 0.0))
  dish.add_flake(point(270.0, 0.0))
  run(edit dish, 40)
  dish
}

pub fn vein_at(dish: Dish, x: F64, y: F64) -> Size {
  dish.agar.tracks.find_where(track => track.middle == point(x, y)) else panic("no such track")
}

test "a trunk forms on the straight way between two flakes, and the rest stays thin" {
  dish = two_flakes()
  expect dish.girth(vein_at(dish, 15.0, 0.0)) > 7.0
  expect dish.girth(vein_at(dish, 15.0, 150.0)) < 2.5
}

test "the trunk's flow turns round twice in each beat" {
  var dish = two_flakes(), turns = 0
  trunk = vein_at(dish, 15.0, 0.0)
  for _ in 0..15 * ticks_per_second {
    was_forward = dish.web.flows[trunk].at_to > 0
    dish.tick()
    if was_forward != (dish.web.flows[trunk].at_to > 0) { turns += 1 }
  }

  expect turns == 6
}

test "balancing only has to mend the solver's rounding" {
  var dish = two_flakes()
  tubes = List.filled_by(dish.fills.size, id => dish.tube(id))
  proposed = hydraulics.flows(dish.web.veins, tubes, dish.web.junction_count)
  dish.circulate()
  for id, flow in dish.web.flows {
    expect (flow.at_from - proposed[id].at_from).abs() <= 2
    expect (flow.at_to - proposed[id].at_to).abs() <= 2
  }
}
