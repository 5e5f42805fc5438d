// The dishes that someone can start from.
import random
import ./agar
import ./dish { Dish }
import ./geometry { distance, point }
import ./pulse { ticks_per_second }

const wild_flakes = [
  point(-300.0, -160.0),
  point(40.0, -340.0),
  point(330.0, -90.0),
  point(200.0, 280.0),
  point(-210.0, 250.0),
  point(10.0, -10.0),
]

pub fn grow(seed: Int) -> Dish {
  var rng = random.new(seed)
  var dish = Dish(agar.pour(edit rng), rng, place => {
    wild_flakes.any(flake => distance(flake * 0.72, place) < 200.0)
  })

  for place in wild_flakes {
    dish.add_flake(place) catch _ { panic("a scene's flakes don't fit") }
  }

  for _ in 0..18 * ticks_per_second { dish.tick() }
  dish
}
