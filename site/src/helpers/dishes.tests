// The dishes that tests start from, places in them, and what's read off them.
import random
import ../agar
import ../dish { Dish }
import ../geometry { Point, Segment, point }
import ../lab { Lab }
import ../scene { Scene }
import ../tags
import ./gestures { draw_fence, live_for, swipe, tick_for }

// The same dish as the page opens with.
pub fn twin() -> Lab { Lab(Scene.wild.grow(1)) }

pub fn blank() -> Lab { Lab(Scene.blank.grow(1)) }

// A stroke from the top to the bottom leaves the opening dish in just two pieces.
pub const top = point(-90.0, -490.0)
pub const halfway = point(-90.0, 0.0)
pub const bottom = point(-90.0, 490.0)

// The blank dish with a fence, once its slime has starved.
pub fn starved() -> Lab {
  var lab = blank()
  draw_fence(edit lab, [point(250.0, -200.0), point(250.0, 200.0)])
  lab.toggle_flake(Point.zero())
  live_for(edit lab, 60s)
  expect lab.dish.web.piece_count() == 0
  lab
}

// A square grid of 21 by 11 junctions, 30 apart.
pub fn grid(is_covered: fn(Point) -> Bool) -> Dish {
  places = List.filled_by(21 * 11, i => point(F64(i % 21 - 10), F64(i / 21 - 5)) * 30.0)
  Dish(agar.join_up(places, []), random.new(1), is_covered)
}

// The grid, once it has settled down with a flake near each end of its middle row.
pub fn two_flakes() -> Dish {
  var dish = grid(_ => true)
  dish.add_flake_near(point(-270.0, 0.0))
  dish.add_flake_near(point(270.0, 0.0))
  tick_for(edit dish, 40s)
  dish
}

pub fn vein_at(dish: Dish, x: F64, y: F64) -> Size {
  dish.agar.tracks.find_where(track => track.middle == point(x, y)) else panic("no such track")
}

// This line parts the grid between its two flakes.
pub const divide = Segment { start: point(15.0, -200.0), end: point(15.0, 200.0) }

// That dish, just after one swipe between its flakes.
pub fn halved() -> Lab {
  var lab = Lab(two_flakes())
  swipe(edit lab, point(15.0, -300.0), point(15.0, 300.0))
  lab
}

// The corners of a square pen, in the order that they're drawn.
pub fn square(center: Point, half: F64) -> List<Point> {
  [(-1.0, -1.0), (1.0, -1.0), (1.0, 1.0), (-1.0, 1.0), (-1.0, -1.0)].map(
    ((x, y)) => center + point(x, y) * half
  )
}

pub fn vein_ids(dish: Dish) -> List<Size> { List.filled_by(dish.web.veins.size, id => Size(id)) }

pub fn living_count(lab: Lab) -> Int { lab.dish.web.veins.count(vein => vein.is_living()) }

pub fn tag_tips(lab: Lab) -> List<Point> { tags.tips(lab.dish.web, lab.figure) }

pub fn fence_lines(lab: Lab) -> List<Segment> {
  lab.dish.fences.standing.values().flat_map(fence => fence.lines)
}

pub fn fenced_off_count(lab: Lab) -> Int { lab.dish.fenced_off_flakes().size }

// Where the last flake to be added rests.
pub fn newest_flake(lab: Lab) -> Point {
  lab.figure.resting_place(lab.dish.flakes[lab.dish.flakes.size - 1].junction)
}

// The widest vein that's clear of the flakes.
pub fn widest_trunk(lab: Lab) -> Size {
  strands = lab.figure.strands(lab.dish)
  clear = vein_ids(lab.dish).filter(id => {
    lab.dish.flakes.all(f => (lab.figure.place(f.junction) - strands[id].middle).length() > 90.0)
  })

  clear.max_by(id => strands[id].width) else panic("there are no veins")
}
