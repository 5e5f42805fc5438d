import math { tau }
import random
import ./dish { NoRoom }
import ./geometry { Point, dish_radius, point, polar }
import ./lab { Lab }
import ./scene { Scene }

// A dish with no flakes, and with its slime either left or cut away.
fn unfed(scene: Scene, has_slime: Bool) -> Lab {
  var dish = scene.grow(1)
  for flake in copy dish.flakes { dish.remove_flake(flake.junction) }
  if not has_slime {
    dish.cut(List.filled_by(dish.web.veins.size, id => Size(id)))
  }

  Lab(dish)
}

test "with slime or without, a flake can be dropped anywhere on land, and nowhere at sea" {
  set_time_limit(2m)
  scene = each(Scene.wild, Scene.maze, Scene.tokyo, Scene.blank)
  bare = unfed(scene, each(true, false))
  var rng = random.new(1)
  for place in [point(350.0, 300.0)]
      + List.filled_by(200, _ => polar(dish_radius * rng.float().sqrt(), tau * rng.float())) {
    var lab = copy bare
    if scene.has_sea_at(place) {
      expect lab.toggle_flake(place) fails NoRoom.out_of_reach
    } else {
      lab.toggle_flake(place)
      expect lab.dish.flakes.size == 1 and lab.dish.walled_off_flakes().is_empty()
    }
  }
}
