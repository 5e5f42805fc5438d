// The dishes that someone can start from.
import random
import ./agar
import ./dish { Dish }
import ./geometry { Point, distance }
import ./layout { Layout }
import ./pulse { ticks_per_second }

// A dish has lived for its head start, in seconds, before it's shown.
pub table Scene | label: Str | head_start: Int {
  wild          | "Wild"     | 18
  maze          | "Maze"     | 2
  tokyo         | "Tokyo"    | 2
  blank         | "Blank"    | 2
}

pub fn Scene.layout(self) -> Layout {
  match self {
    :wild => layout.wild
    :maze => layout.maze
    :tokyo => layout.tokyo
    :blank => layout.blank
  }
}

fn Scene.starts_with_slime_at(self, place: Point) -> Bool {
  match self {
    :wild => layout.wild.sites.any(site => distance(site.place * 0.72, place) < 200.0)
    :maze => true
    :tokyo => distance(layout.tokyo.sites[0].place, place) < 50.0
    :blank => place.length() < 80.0
  }
}

// The seed only varies a wild dish. The others always get the same agar, on which their narrow
// passages are known to be open.
pub fn Scene.grow(self, seed: Int) -> Dish {
  plan = @layout()
  var rng = random.new(if self == :wild { seed } else { 1 })
  poured = agar.pour(edit rng, plan.barrier_segments(), sea: plan.sea)
  var dish = Dish(poured, rng, place => @starts_with_slime_at(place))
  for site in plan.sites {
    dish.add_flake_near(site.place) catch _ { panic("a scene's flakes don't fit") }
  }

  for _ in 0..@head_start * ticks_per_second { dish.tick() }
  dish
}
