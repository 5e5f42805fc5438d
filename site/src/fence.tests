// What a fence does while it stands. Drawing one is in stroke.tests.
import math { tau }
import random
import test_tabs { BrowserTab, css, wait }
import ./agar
import ./figure { Figure }
import ./flow { Flow }
import ./geometry { distance, point, polar }
import ./helpers/dishes {
  blank, bottom, divide, fenced_off_count, halfway, newest_flake, square, top, twin, two_flakes,
  vein_at,
}
import ./helpers/gestures { click_fence, draw_fence, live_for, pieces_after, swipe, tick_for }
import ./helpers/models { expect_clear_of_fences, expect_only_rounding_mended }
import ./helpers/page {
  canvas, click_at, drag_pointer, fence_purple, move_to, next_picture, no_entry_pink, open_blank,
  reading, shows,
}
import ./scene { Scene }

fn upright(x: F64) -> Segment { Segment { start: point(x, -50.0), end: point(x, 50.0) } }

// Three tracks in a row, with their ends at 0, 30, 60 and 90.
fn row() -> Fences {
  Fences([0.0, 30.0, 60.0].map(x => Segment { start: point(x, 0.0), end: point(x + 30.0, 0.0) }))
}

fn Fences.shut_tracks(self) -> List<Int> { [0, 1, 2].filter(id => @shut(id)) }

test "a fence shuts the tracks that it crosses or comes close to" {
  var fences = row()
  fences.lay(1, upright(38.5))
  expect fences.gaps == [8, 0, 21] and fences.shut_tracks() == [1]
  fences.lay(1, upright(52.5))
  expect fences.gaps == [8, 0, 7] and fences.shut_tracks() == [1, 2]
}

test "a track that two fences shut only opens once both have gone" {
  var fences = row()
  fences.lay(1, upright(45.0))
  fences.lay(2, upright(60.0))
  fences.remove(2)
  expect fences.gaps == [15, 0, 15]
  fences.remove(1)
  expect fences == row()
}

test "a forty-first fence is refused, though any of the forty can still be made longer" {
  var fences = row()
  for id in 0..40 { fences.lay(id, upright(15.0)) }
  expect fences.lay(40, upright(75.0)) fails TooManyFences {}
  fences.lay(3, upright(45.0))
  expect fences.shut_tracks() == [0, 1]
  fences.remove(7)
  fences.lay(40, upright(75.0))
  expect fences.standing.keys().last() == 40
}

test "a fence ends the veins across it at once, and they grow back as soon as it has gone" {
  var dish = two_flakes()
  trunk = vein_at(dish, 15.0, 0.0)
  dish.lay_fence(1, divide, [])
  expect dish.web.piece_count() == 2 and dish.web.flows[trunk] == Flow {}
  expect_only_rounding_mended(dish)
  tick_for(edit dish, 30s)
  expect dish.web.piece_count() == 2
  dish.remove_fence(1)
  tick_for(edit dish, 2s)
  expect dish.web.piece_count() == 1
}

test "a pinch isn't felt across a fence" {
  var untouched = two_flakes()
  untouched.lay_fence(1, divide, [])
  var pressed = copy untouched
  pressed.press(1, vein_at(pressed, -15.0, 0.0))
  tick_for(edit pressed, 1s)
  tick_for(edit untouched, 1s)
  (near, beyond) = (vein_at(pressed, -45.0, 0.0), vein_at(pressed, 45.0, 0.0))
  expect pressed.width(near) > 1.3 * untouched.width(near)
  expect pressed.width(beyond).is_near(untouched.width(beyond), 0.01)
}

test "a fence across the opening dish halves it at once, for as long as it stands" {
  set_time_limit(3m)
  var lab = twin()
  draw_fence(edit lab, [top, bottom])
  expect lab.dish.web.piece_count() == 2
  expect_only_rounding_mended(lab.dish)
  for _ in 0..30 {
    expect pieces_after(edit lab, 10s) == 2
    expect_clear_of_fences(lab.dish, lab.figure)
  }

  click_fence(edit lab, halfway)
  expect lab.dish.fences.standing.is_empty() and pieces_after(edit lab, 10s) == 1
}

test "the junctions beside a new fence move aside at once, by no more than 1.2 mm" {
  before = twin()
  var lab = copy before
  draw_fence(edit lab, [top, bottom])
  shifts = List
    .filled_by(lab.dish.web.junction_count, junction => Size(junction))
    .filter(junction => lab.dish.is_alive_at(junction))
    .map(junction => distance(lab.figure.place(junction), before.figure.place(junction)))

  expect shifts.count(shift => shift > 0.0) >= 20 and shifts.all(shift => shift <= 12.0)
}

test "no vein is drawn across a fence, as trunks pull taut round its ends and pinches swell them" {
  set_time_limit(3m)
  var dish = each(Scene.wild, Scene.maze, Scene.tokyo).grow(1), rng = random.new(each(1, 2))
  tick_for(edit dish, 20s)
  var figure = Figure(dish)
  for step in 0..60 {
    if step % 3 == 0 {
      start = polar(400.0 * rng.float().sqrt(), tau * rng.float())
      line = Segment { start, end: start + polar(100.0 * rng.float(), tau * rng.float()) }
      dish.release(1)
      dish.lay_fence(step, line, [])
      if rng.chance(0.3) { dish.remove_fence(3 * rng.below(step / 3 + 1)) }
      figure.make_way(dish)
      expect_clear_of_fences(dish, figure)
      if figure.nearest_vein(dish, start, 100.0) is some(id) { dish.press(1, id) }
    }

    tick_for(edit dish, 1s)
    figure.follow(dish, 1.0)
    expect_clear_of_fences(dish, figure)
  }
}

test "a flake behind an open fence isn't fenced off, and is found by going round its end" {
  set_time_limit(2m)
  var lab = blank()
  draw_fence(edit lab, [point(250.0, -200.0), point(250.0, 200.0)])
  lab.toggle_flake(point(380.0, 0.0))
  expect fenced_off_count(lab) == 0 and lab.dish.found_flake_count() == 1
  live_for(edit lab, 40s)
  expect lab.dish.found_flake_count() == 2 and lab.dish.web.piece_count() == 1
  expect_clear_of_fences(lab.dish, lab.figure)
}

test "a flake that's dropped in a pen is fenced off until the pen is opened, and is then found" {
  set_time_limit(2m)
  var lab = blank()
  pen = point(350.0, 0.0)
  draw_fence(edit lab, square(pen, 100.0))
  lab.toggle_flake(pen)
  expect distance(newest_flake(lab), pen) < 30.0
  for time in [0s, 120s] {
    live_for(edit lab, time)
    expect lab.dish.fenced_off_flakes() == [lab.dish.flakes[1]]
      and lab.dish.found_flake_count() == 1
  }

  click_fence(edit lab, point(250.0, 0.0))
  expect fenced_off_count(lab) == 0
  live_for(edit lab, 30s)
  expect lab.dish.found_flake_count() == 2
}

test "a wound doesn't fence a flake off, and nor does a pen that has slime in it" {
  var lab = blank()
  lab.toggle_flake(point(350.0, 0.0))
  swipe(edit lab, point(250.0, -490.0), point(250.0, 490.0))
  draw_fence(edit lab, square(Point.zero(), 70.0))
  expect lab.dish.web.piece_count() > 1 and fenced_off_count(lab) == 0
}

test "a flake stays under a fence that's drawn over it, and is fenced off while there's slime" {
  set_time_limit(2m)
  var lab = blank()
  oat = newest_flake(lab)
  draw_fence(edit lab, [oat - point(30.0, 0.0), oat + point(30.0, 0.0)])
  expect fenced_off_count(lab) == 1 and lab.dish.found_flake_count() == 0
  live_for(edit lab, 60s)
  expect distance(newest_flake(lab), oat) < 11.1
  expect lab.dish.web.piece_count() == 0 and fenced_off_count(lab) == 0
}

// The widths here are between center lines, which leaves 1.4 mm less than the README asks for.
test "a doorway or a long corridor that's 12 mm wide is open, anywhere and at any angle" {
  set_time_limit(2m)
  var rng = random.new(each(1..=10))
  poured = agar.pour(edit rng, [])
  for _ in 0..100 {
    var fences = Fences(poured.track_lines())
    (center, ahead) = (polar(150.0 * rng.float(), tau * rng.float()), polar(1.0, tau * rng.float()))
    half = ahead * [0.0, 300.0][rng.below(2)]
    for out in [ahead.perpendicular(), -ahead.perpendicular()] {
      jamb = center + out * 60.0
      fences.lay(1, Segment { start: jamb - half, end: jamb + half })
      fences.lay(1, Segment { start: jamb, end: jamb + out * 1000.0 })
    }

    reached = poured.reached_from(
      poured.nearest_junction(center - half - ahead * 30.0),
      id => not fences.shut(id),
    )
    expect reached.has(poured.nearest_junction(center + half + ahead * 30.0))
  }
}

test "the slime solves a drawn maze whose way is 12 mm wide and winds all round the dish" {
  set_time_limit(2m)
  var lab = blank()
  spiral = List.filled_by(200, i => {
    turns = F64(i) / 100.0
    polar(140.0 + 120.0 * turns, tau * turns)
  })

  draw_fence(edit lab, spiral)
  lab.toggle_flake(point(-440.0, 0.0))
  expect fenced_off_count(lab) == 0
  live_for(edit lab, 240s)
  expect lab.dish.found_flake_count() == 2
  expect_clear_of_fences(lab.dish, lab.figure)
}

fn shows_mark(tab: BrowserTab, flake: Point) -> Bool {
  picture = next_picture(tab)
  [point(30.0, 0.0), point(0.0, -30.0), Point.zero()].all(
    out => picture.shows(flake + out, no_entry_pink)
  )
}

test "a penned flake is marked and counted just while it's fenced off, and nothing moves on a phone"
    with test_tabs {
  set_time_limit(3m)
  tab = open_blank()
  tab.press("w")
  tab.resize(each(320, 1280), 800, pixel_ratio: 2.5)
  expect reading(tab, "pieces") == "1 piece" and reading(tab, "flakes") == "1 of 1 flake found"
  dish_box = tab.bounding_box(canvas())
  move_to(tab, point(250.0, -100.0))
  tab.pointer_down()
  for (x, y) in [(450.0, -100.0), (450.0, 100.0), (250.0, 100.0), (250.0, -100.0)] {
    move_to(tab, point(x, y))
  }

  tab.pointer_up()
  expect shows(tab, point(450.0, 100.0), fence_purple)
    and not tab.has_text(css(".census"), "walled off")
  lab = blank()
  oat = lab.figure.place(lab.dish.agar.nearest_junction(point(350.0, 0.0)))
  tab.click("Feed")
  click_at(tab, point(350.0, 0.0))
  expect reading(tab, "flakes") == "1 of 2 flakes found"
    and reading(tab, "walled-off") == "1 walled off"
  expect shows_mark(tab, oat) and not shows_mark(tab, lab.figure.place(lab.dish.flakes[0].junction))
  expect tab.bounding_box(canvas()) == dish_box and not tab.overflows_horizontally(css("html"))
  for label in ["Pinch", "Wall", "Tokyo", "Blank"] { expect not tab.overflows_horizontally(label) }

  tab.click("Wall")
  click_at(tab, point(250.0, 0.0))
  expect not shows_mark(tab, oat) and not tab.has_text(css(".census"), "walled off")
}

test "a dab beside a fenced-off flake takes its mark away at once" with test_tabs {
  set_time_limit(3m)
  (tab, lab) = (open_blank(), blank())
  oat = lab.figure.place(lab.dish.agar.nearest_junction(point(350.0, 200.0)))
  tab.press("w")
  drag_pointer(tab, point(180.0, -490.0), point(180.0, 490.0))
  tab.click("Feed")
  click_at(tab, point(350.0, 200.0))
  expect reading(tab, "walled-off") == "1 walled off" and shows_mark(tab, oat)
  tab.click("Dab")
  click_at(tab, point(350.0, -100.0))
  expect reading(tab, "pieces") == "2 pieces" and reading(tab, "walled-off") == ""
  expect not shows_mark(tab, oat)
  tab.click("Fast")
  wait(7s)
  expect reading(tab, "flakes") == "2 of 2 flakes found"
}
