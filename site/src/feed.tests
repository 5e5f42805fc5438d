// Feed: where a new flake lands, and when it's refused.
import math { tau }
import random { Rng }
import test_tabs { css, wait }
import ./dish { NoRoom, most_flakes }
import ./geometry { Point, Segment, dish_radius, distance, in_dish, point, polar }
import ./helpers/dishes { blank, fenced_off_count, grid, newest_flake, square, twin, vein_ids }
import ./helpers/gestures { draw_fence }
import ./helpers/models { is_at_sea }
import ./helpers/page {
  click_at, drag_pointer, message_count, move_to, open_blank, open_paused, reading, shows_oat,
}
import ./lab { Lab }
import ./scene { Scene }

// A dish with no flakes, and with its slime either left or cut away.
fn unfed(scene: Scene, has_slime: Bool) -> Lab {
  var dish = scene.grow(1)
  for flake in copy dish.flakes { dish.remove_flake(flake.junction) }
  if not has_slime { dish.cut(vein_ids(dish)) }

  Lab(dish)
}

type Outcome = landed(drawn: Point, rest: Point) | refused(NoRoom) | took_one_away

// What a click with Feed would do.
fn try_feeding(take lab: Lab, click: Point) -> Outcome {
  before = copy lab.dish.flakes
  lab.toggle_flake(click) catch reason {
    expect lab.dish.flakes == before
    return :refused(reason)
  }

  if lab.dish.flakes.size < before.size { return :took_one_away }
  expect lab.dish.flakes.size == before.size + 1
  junction = lab.dish.flakes[before.size].junction
  :landed(lab.figure.place(junction), lab.figure.resting_place(junction))
}

test "with slime or without, a flake can be dropped anywhere on land, and nowhere at sea" {
  set_time_limit(2m)
  scene = each(Scene.wild, Scene.maze, Scene.tokyo, Scene.blank)
  bare = unfed(scene, each(true, false))
  var rng = random.new(1)
  for place in [point(350.0, 300.0)]
      + List.filled_by(200, _ => polar(dish_radius * rng.float().sqrt(), tau * rng.float())) {
    var lab = copy bare
    if is_at_sea(scene, place) {
      expect lab.toggle_flake(place) fails NoRoom.out_of_reach
    } else {
      lab.toggle_flake(place)
      expect lab.dish.flakes.size == 1 and lab.dish.fenced_off_flakes().is_empty()
    }
  }
}

test "a flake can be dropped on the shore" {
  var lab = Lab(Scene.tokyo.grow(1))
  lab.toggle_flake(point(290.0, 135.0))
  expect lab.dish.flakes.size == 18
}

test "a flake is still refused at sea, in a pen or out of one, and where there's no room" {
  var lab = Lab(Scene.tokyo.grow(1))
  sea = point(350.0, 300.0)
  draw_fence(edit lab, square(each(sea, Point.zero()), 40.0))
  expect lab.toggle_flake(sea) fails NoRoom.out_of_reach
  draw_fence(edit lab, square(point(-350.0, 150.0), 6.0))
  expect lab.toggle_flake(point(-350.0, 150.0)) fails NoRoom.hemmed_in
}

test "flakes can't be piled up, or added without end" {
  var dish = grid(_ => true)
  dish.add_flake_near(point(0.0, 150.0))
  expect dish.add_flake_near(point(25.0, 150.0)) fails NoRoom.too_close
  for i in 1..most_flakes {
    dish.add_flake_near(point(F64(i % 10 - 5), F64(i / 10 - 2)) * 60.0)
  }

  expect dish.add_flake_near(point(300.0, 150.0)) fails NoRoom.too_many
}

test "a flake that's dropped beside a barrier of the maze lands on that side of it" {
  var lab = Lab(Scene.maze.grow(1))
  lab.toggle_flake(point(-345.0, 140.0))
  expect lab.figure.place(lab.dish.flakes[2].junction).length() > 360.0
}

test "a flake lands on the side of a barrier where it's dropped, and is only refused at sea" {
  set_time_limit(2m)
  scene = each(Scene.maze, Scene.tokyo)
  (lab, barriers) = (Lab(scene.grow(1)), scene.layout().barrier_segments())
  var rng = random.new(1), landed = 0
  for _ in 0..2000 {
    barrier = barriers[rng.below(barriers.size)]
    place = barrier.start.mix(barrier.end, rng.float()) + polar(25.0, tau * rng.float())
    if place.length() > dish_radius { continue }
    is_wet = is_at_sea(scene, place)
    match try_feeding(lab, place) {
      :landed(drawn, _) => {
        hop = Segment { start: place, end: drawn }
        expect not is_wet and barriers.all(line => line.gap_to(hop) > 0.0)
        landed += 1
      }
      :refused(reason) => expect reason == :too_close or (reason == :out_of_reach and is_wet)
      :took_one_away => {}
    }
  }

  expect landed > 200
}

test "a flake that's dropped by the rim doesn't slip round the end of the maze's barrier there" {
  set_time_limit(2m)
  maze = unfed(:maze, true)
  out = polar(1.0, each(96.0, 350.0).to_radians())
  for across in [-20, -12, -8, -4, -1, 1, 4, 8, 12, 20] {
    for radius in [490.0, 495.0, 499.0] {
      side = out.perpendicular() * F64(across)
      expect try_feeding(maze, out * radius + side) is :landed(_, rest) and rest.dot(side) > 0.0
    }
  }
}

test "a flake doesn't slip out through a crack that the ends of a fence cover" {
  whole = blank()
  for y in 0..20 {
    var lab = copy whole
    crack = 10.0 * F64(y)
    draw_fence(edit lab, [point(250.0, -490.0), point(250.0, crack - 6.0)])
    draw_fence(edit lab, [point(250.0, 490.0), point(250.0, crack + 6.0)])
    lab.toggle_flake(point(254.0, crack))
    expect newest_flake(lab).x > 257.0
  }
}

test "a flake that's dropped in an open corner isn't fenced off, and one still fits a small pen" {
  set_time_limit(2m)
  var rng = random.new(3)
  whole = blank()
  for _ in 0..200 {
    var cornered = copy whole, penned = copy whole
    (corner, side) =
      (polar(250.0 + 100.0 * rng.float(), tau * rng.float()), polar(1.0, tau * rng.float()))
    draw_fence(edit cornered, [corner + side * 70.0, corner, corner + side.perpendicular() * 70.0])
    cornered.toggle_flake(corner + (side + side.perpendicular()) * 25.0)
    expect cornered.dish.flakes.size == 2 and fenced_off_count(cornered) == 0

    draw_fence(edit penned, square(corner, 35.0))
    penned.toggle_flake(corner)
    expect (newest_flake(penned) - corner).max_abs_component() < 28.0
      and fenced_off_count(penned) == 1
  }
}

test "a flake that's dropped between two close fences lies there within 6 mm, or is refused" {
  var lab = blank()
  (second, click) = each((224.0, point(212.0, 0.0)), (219.0, point(209.5, -200.0)))
  for x in [200.0, second] { draw_fence(edit lab, [point(x, -300.0), point(x, 300.0)]) }
  expect match try_feeding(lab, click) {
    :landed(drawn, _) => distance(drawn, click) <= 60.0 and 200.0 < drawn.x < second
    :refused(_) => true
    :took_one_away => false
  }
}

test "a flake lands near where it's dropped, even on a web that's being stretched" {
  set_time_limit(2m)
  whole = twin()
  var rng = random.new(1), landed = 0
  for _ in 0..100 {
    var lab = copy whole
    held = polar(300.0 * rng.float(), tau * rng.float())
    lab.pinch(1, held)
    lab.slide(1, held + polar(260.0, tau * rng.float()))
    lab.advance(1.0, 0.0)
    place = lab.figure.place(lab.dish.agar.nearest_junction(held + polar(60.0, tau * rng.float())))
    match try_feeding(lab, place) {
      :landed(drawn, _) => {
        expect distance(drawn, place) < 1.0
        landed += 1
      }
      :refused(reason) => expect reason == :too_close
      :took_one_away => {}
    }
  }

  expect landed > 50
}

test "a flake lands on the side of a fence where it's dropped, even as the web is dragged over it" {
  set_time_limit(2m)
  var rng = random.new(1), landed = 0
  whole = twin()
  for _ in 0..150 {
    var lab = copy whole
    (center, along) = (polar(300.0 * rng.float(), tau * rng.float()), polar(1.0, tau * rng.float()))
    across = along.perpendicular()
    draw_fence(edit lab, [center - along * 900.0, center + along * 900.0])
    if rng.chance(0.5) {
      lab.pinch(1, center - across * 40.0)
      lab.slide(1, center + across * 40.0)
      lab.advance(1.0, 1.0)
    }

    lab.toggle_flake(center + across * (0.1 + 20.0 * rng.float())) catch :too_close { continue }
    if lab.dish.flakes.size != 7 { continue }
    expect (newest_flake(lab) - center).dot(across) > 7.0
    landed += 1
  }

  expect landed > 100
}

test "a flake that's dropped on a web dragged over the maze's barrier doesn't go back over with it" {
  var lab = Lab(Scene.maze.grow(1))
  click = point(0.0, -420.0)
  expect try_feeding(lab, click) is :landed(_, rest) and rest.length() > 360.0
  lab.pinch(1, point(0.0, -300.0))
  lab.slide(1, click)
  lab.advance(1.0, 0.0)
  expect match try_feeding(lab, click) {
    :landed(_, settled) => settled.length() > 360.0
    :refused(_) => true
    :took_one_away => false
  }
}

test "among any barriers, fences and drags, a flake appears within 6 mm and stays on that side, or is refused" {
  set_time_limit(3m)
  scene = each(Scene.wild, Scene.maze, Scene.tokyo, Scene.blank)
  whole = unfed(scene, true)
  living = whole.figure.strands(whole.dish).filter(strand => strand.width > 0.0)
  var rng = random.new(1), landed = 0
  for _ in 0..40 {
    var lab = copy whole, lines = scene.layout().barrier_segments()
    center = living[rng.below(living.size)].middle
    for _ in 0..rng.below(4) {
      (middle, half) = (scattered(edit rng, center, 60.0), polar(300.0, tau * rng.float()))
      draw_fence(edit lab, [middle - half, middle + half])
    }

    for _, fence in lab.dish.fences.standing { lines.extend(fence.lines) }
    if rng.chance(0.7) {
      lab.pinch(1, scattered(edit rng, center, 80.0))
      lab.slide(1, scattered(edit rng, center, 260.0))
      lab.advance(0.5, 1.0)
    }

    for _ in 0..10 {
      click = in_dish(scattered(edit rng, center, 150.0))
      :landed(drawn, rest) = try_feeding(lab, click) else continue
      expect distance(drawn, click) <= 60.0
      for end in [drawn, rest] {
        expect lines.all(line => line.gap_to(Segment { start: click, end }) > 0.0)
      }

      landed += 1
    }
  }

  expect landed > 250
}

fn scattered(edit rng: Rng, center: Point, radius: F64) -> Point {
  center + polar(radius * rng.float(), tau * rng.float())
}

test "a flake can be dropped, is found, and can be taken away" with test_tabs {
  set_time_limit(3m)
  (tab, lab) = (open_paused(), twin())
  bare = lab.figure.place(lab.dish.agar.nearest_junction(point(-470.0, 90.0)))
  tab.click("Feed")
  click_at(tab, point(-480.0, -480.0))
  expect reading(tab, "flakes") == "6 of 6 flakes found"
  click_at(tab, bare)
  expect reading(tab, "flakes") == "6 of 7 flakes found" and shows_oat(tab, bare)
  click_at(tab, bare + point(0.0, -36.0))
  expect tab.is_visible("That's too close to another flake.")
  tab.click("Fast")
  wait(1500ms)
  expect reading(tab, "flakes") == "7 of 7 flakes found"
  click_at(tab, bare)
  expect reading(tab, "flakes") == "6 of 6 flakes found"
}

test "a flake can't be dropped in the sea" with test_tabs {
  set_time_limit(2m)
  tab = open_paused()
  tab.click("Tokyo")
  tab.click("Feed")
  click_at(tab, point(380.0, 250.0))
  expect tab.is_visible("The slime can't get there.")
    and tab.has_text(css("#flakes"), "of 17 flakes")
}

test "where a drag has left no place for a flake, the page says to let the web settle"
    with test_tabs {
  set_time_limit(3m)
  tab = open_paused()
  tab.click("Maze")
  move_to(tab, point(0.0, -300.0))
  tab.pointer_down()
  move_to(tab, point(0.0, -420.0))
  wait(1s)
  for _ in 0..18 { tab.press("up") }
  tab.press("f")
  tab.press("space")
  expect tab.is_visible("The web is stretched there. Let it settle before you drop a flake.")
  expect reading(tab, "flakes") == "2 of 2 flakes found"
  tab.pointer_up()
  wait(2s)
  tab.press("space")
  expect reading(tab, "flakes") == "3 of 3 flakes found"
}

test "a twenty-fifth flake is refused with a message, until one is taken away" with test_tabs {
  set_time_limit(3m)
  tab = open_blank()
  refusal = "The dish holds 24 flakes. Take one away first."
  places = [-300.0, -200.0, 200.0, 300.0].flat_map(y => {
    List.filled_by(6, column => point(100.0 * F64(column) - 250.0, y))
  })

  tab.click("Feed")
  for place in places[..23] { click_at(tab, place) }
  expect reading(tab, "flakes") == "1 of 24 flakes found" and message_count(tab) == 0
  click_at(tab, places[23])
  expect reading(tab, "flakes") == "1 of 24 flakes found"
  expect message_count(tab) == 1 and tab.is_visible(refusal)
  click_at(tab, Point.zero())
  click_at(tab, places[23])
  expect reading(tab, "flakes") == "0 of 24 flakes found"
}

test "between two close fences, the page says that there's no room for a flake" with test_tabs {
  set_time_limit(2m)
  tab = open_blank()
  tab.click("Wall")
  for x in [200.0, 224.0] { drag_pointer(tab, point(x, -300.0), point(x, 300.0)) }
  tab.click("Feed")
  click_at(tab, point(212.0, 0.0))
  expect tab.is_visible("There's no room for a flake between those walls.")
  expect reading(tab, "flakes") == "1 of 1 flake found"
}

test "a flake that only fits hard against a fence is dropped there, and is fenced off"
    with test_tabs {
  set_time_limit(2m)
  tab = open_blank()
  tab.click("Wall")
  drag_pointer(tab, point(326.0, 331.0), point(390.0, 290.0))
  tab.click("Feed")
  click_at(tab, point(350.0, 318.0))
  expect message_count(tab) == 0 and reading(tab, "flakes") == "1 of 2 flakes found"
  expect reading(tab, "walled-off") == "1 walled off"
}
