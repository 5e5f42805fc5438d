import ./geometry { point }
import ./helpers/dishes { two_flakes, vein_at }

test "along a trunk, the fluid comes in on one side and goes out on the other" {
  var dish = two_flakes()
  (west, east) = (vein_at(dish, -15.0, 0.0), vein_at(dish, 15.0, 0.0))
  while dish.web.flows[west].at_to < 500_000 { dish.tick() }
  dish.cut([vein_at(dish, 0.0, 15.0)])
  seen = spokes(dish, Figure(dish), dish.agar.nearest_junction(point(0.0, 0.0)))
  expect seen.size == 4
  expect seen.any(s => s.id == west and s.current == :inward and s.degrees.abs() > 170.0)
  expect seen.any(s => s.id == east and s.current == :outward and s.degrees.abs() < 10.0)
  expect seen.any(s => s.current == :cut and s.degrees.is_near(90.0, 25.0))
}
