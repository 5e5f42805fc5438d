import math { tau }
import random { Rng }
import test_tabs { wait }
import ./dish { NoRoom }
import ./geometry { Point, Segment, dish_radius, distance, in_dish, point, polar }
import ./helpers/dishes { blank, vein_ids }
import ./helpers/gestures { draw_fence }
import ./helpers/page { move_to, open_paused, reading }
import ./lab { Lab }
import ./scene { Scene }

// A dish with no flakes, and with its slime either left or cut away.
fn unfed(scene: Scene, has_slime: Bool) -> Lab {
  var dish = scene.grow(1)
  for flake in copy dish.flakes { dish.remove_flake(flake.junction) }
  if not has_slime { dish.cut(vein_ids(dish)) }

  Lab(dish)
}

test "with slime or without, a flake can be dropped anywhere on land, and nowhere at sea" {
  set_time_limit(2m)
  scene = each(Scene.wild, Scene.maze, Scene.tokyo, Scene.blank)
  bare = unfed(scene, each(true, false))
  var rng = random.new(1)
  for place in [point(350.0, 300.0)]
      + List.filled_by(200, _ => polar(dish_radius * rng.float().sqrt(), tau * rng.float())) {
    var lab = copy bare
    if scene.has_sea_at(place) {
      expect lab.toggle_flake(place) fails NoRoom.out_of_reach
    } else {
      lab.toggle_flake(place)
      expect lab.dish.flakes.size == 1 and lab.dish.walled_off_flakes().is_empty()
    }
  }
}

// Where the flake that a click drops is drawn and where it rests, or none if it's refused.
fn dropped(take lab: Lab, click: Point) -> (Point, Point)? {
  before = copy lab.dish.flakes
  lab.toggle_flake(click) catch _ {
    expect lab.dish.flakes == before
    return none
  }

  expect lab.dish.flakes.size == before.size + 1
  junction = lab.dish.flakes[before.size].junction
  (lab.figure.place(junction), lab.figure.resting_place(junction))
}

test "a flake that's dropped between two close walls lies there within 6 mm, or is refused" {
  var lab = blank()
  (second, click) = each((224.0, point(212.0, 0.0)), (219.0, point(209.5, -200.0)))
  for x in [200.0, second] { draw_fence(edit lab, [point(x, -300.0), point(x, 300.0)]) }
  expect match dropped(lab, click) {
    some((drawn, _)) => distance(drawn, click) <= 60.0 and 200.0 < drawn.x < second
    none => true
  }
}

test "a flake that's dropped on a web dragged over the maze's wall doesn't go back over with it" {
  var lab = Lab(Scene.maze.grow(1))
  click = point(0.0, -420.0)
  expect dropped(lab, click) is some((_, rest)) and rest.length() > 360.0
  lab.pinch(1, point(0.0, -300.0))
  lab.slide(1, click)
  lab.advance(1.0, 0.0)
  expect match dropped(lab, click) {
    some((_, settled)) => settled.length() > 360.0
    none => true
  }
}

test "among any walls and drags, a flake appears within 6 mm and stays on that side, or is refused" {
  set_time_limit(3m)
  scene = each(Scene.wild, Scene.maze, Scene.tokyo, Scene.blank)
  whole = unfed(scene, true)
  living = whole.figure.strands(whole.dish).filter(strand => strand.width > 0.0)
  var rng = random.new(1), landed = 0
  for _ in 0..40 {
    var lab = copy whole, walls = scene.layout().barrier_segments()
    center = living[rng.below(living.size)].middle
    for _ in 0..rng.below(4) {
      (middle, half) = (scattered(edit rng, center, 60.0), polar(300.0, tau * rng.float()))
      draw_fence(edit lab, [middle - half, middle + half])
    }

    for _, fence in lab.dish.fences.standing { walls.extend(fence.lines) }
    if rng.chance(0.7) {
      lab.pinch(1, scattered(edit rng, center, 80.0))
      lab.slide(1, scattered(edit rng, center, 260.0))
      lab.advance(0.5, 1.0)
    }

    for _ in 0..10 {
      click = in_dish(scattered(edit rng, center, 150.0))
      (drawn, rest) = dropped(lab, click) else continue
      expect distance(drawn, click) <= 60.0
      for end in [drawn, rest] {
        expect walls.all(wall => wall.gap_to(Segment { start: click, end }) > 0.0)
      }

      landed += 1
    }
  }

  expect landed > 250
}

fn scattered(edit rng: Rng, center: Point, radius: F64) -> Point {
  center + polar(radius * rng.float(), tau * rng.float())
}

test "where a drag has left no place for a flake, the page says to let the web settle"
    with test_tabs {
  set_time_limit(3m)
  tab = open_paused()
  tab.click("Maze")
  move_to(tab, point(0.0, -300.0))
  tab.pointer_down()
  move_to(tab, point(0.0, -420.0))
  wait(1s)
  for _ in 0..18 { tab.press("up") }
  tab.press("f")
  tab.press("space")
  expect tab.is_visible("The web is stretched there. Let it settle before you drop a flake.")
  expect reading(tab, "flakes") == "2 of 2 flakes found"
  tab.pointer_up()
  wait(2s)
  tab.press("space")
  expect reading(tab, "flakes") == "3 of 3 flakes found"
}

test "a flake that's dropped by the rim doesn't slip round the end of a wall that the maze has there" {
  set_time_limit(2m)
  maze = unfed(:maze, true)
  out = polar(1.0, each(96.0, 350.0).to_radians())
  for across in [-20, -12, -8, -4, -1, 1, 4, 8, 12, 20] {
    for radius in [490.0, 495.0, 499.0] {
      side = out.perpendicular() * F64(across)
      expect dropped(maze, out * radius + side) is some((_, rest)) and rest.dot(side) > 0.0
    }
  }
}
