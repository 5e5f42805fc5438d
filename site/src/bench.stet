// The page's state: the dish that's on the bench, and its clock.
import random
import ./agar
import ./dish { Dish }
import ./figure { Figure }
import ./geometry { point }
import ./pulse { tick_seconds }

pub var dish = first_dish()
pub var figure = Figure(@dish)

// Time that has passed, but is too short for a tick.
var spare_seconds = 0.0

fn first_dish() -> Dish {
  var rng = random.new(1)
  var fresh = Dish(agar.pour(edit rng))
  for (x, y) in [
    (-300.0, -160.0), (40.0, -340.0), (330.0, -90.0), (200.0, 280.0), (-210.0, 250.0),
    (10.0, -10.0),
  ] {
    fresh.add_flake(point(x, y))
  }

  for _ in 0..300 { fresh.tick() }
  fresh
}

pub fn advance(seconds: F64) {
  @spare_seconds += seconds
  while @spare_seconds >= tick_seconds {
    @spare_seconds -= tick_seconds
    @dish.tick()
  }

  @figure.follow(@dish, seconds)
}
