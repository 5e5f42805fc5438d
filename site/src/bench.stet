// The page's state: the dish that's on the bench, and its clock.
import ./dish { Dish }
import ./figure { Figure }
import ./pulse { tick_seconds }
import ./scene

pub var dish = scene.grow(1)
pub var figure = Figure(@dish)

// Time that has passed, but is too short for a tick.
var spare_seconds = 0.0

pub fn advance(seconds: F64) {
  @spare_seconds += seconds
  while @spare_seconds >= tick_seconds {
    @spare_seconds -= tick_seconds
    @dish.tick()
  }

  @figure.follow(@dish, seconds)
}
