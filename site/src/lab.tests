import math { tau }
import random
import ./geometry { point, polar }
import ./helpers/dishes { bottom, fence_lines, halved, top, two_flakes, vein_at }
import ./helpers/gestures { click_fence, dab, draw_fence, live_for, swipe }
import ./helpers/models {
  expect_clear_of_fences, expect_only_rounding_mended, expect_true_to_its_walls,
}

test "a dragged vein follows the finger, gets thinner, and springs back" {
  var lab = Lab(two_flakes())
  trunk = vein_at(lab.dish, 15.0, 0.0)
  before = lab.figure.strand(lab.dish, trunk)
  lab.pinch(1, before.middle)
  lab.slide(1, point(15.0, 120.0))
  lab.advance(1.0, 0.0)
  pulled = lab.figure.strand(lab.dish, trunk)
  expect distance(pulled.middle, point(15.0, 120.0)) < 0.01
  expect pulled.start.y > 40.0 and pulled.width < before.width

  lab.lift(1)
  lab.advance(5.0, 0.0)
  expect distance(lab.figure.strand(lab.dish, trunk).middle, before.middle) < 0.1
}

test "a vein that's caught as it springs back stays under the finger" {
  var lab = Lab(two_flakes())
  trunk = vein_at(lab.dish, 15.0, 0.0)
  lab.pinch(1, lab.figure.strand(lab.dish, trunk).middle)
  lab.slide(1, point(15.0, 120.0))
  lab.advance(1.0, 0.0)
  lab.lift(1)
  lab.pinch(1, point(15.0, 120.0))
  lab.advance(0.1, 0.0)
  expect distance(lab.figure.strand(lab.dish, trunk).middle, point(15.0, 120.0)) < 0.01
}

test "however the web is moving, a vein that's caught moves just as its finger does" {
  set_time_limit(2m)
  whole = Lab(each(Scene.wild, Scene.maze).grow(1))
  var rng = random.new(1), caught = 0
  for _ in 0..200 {
    var lab = copy whole
    first = polar(500.0 * rng.float(), tau * rng.float())
    lab.pinch(1, first)
    lab.slide(1, first + polar(200.0 * rng.float(), tau * rng.float()))
    lab.advance(rng.float(), 0.0)
    if rng.chance(0.5) { lab.lift(1) }
    lab.advance(0.2 * rng.float(), 0.0)

    place = polar(520.0 * rng.float().sqrt(), tau * rng.float())
    lab.pinch(2, place)
    id = lab.dish.pinches.first_where(held => held.finger == 2)?.id else continue
    caught += 1
    before = lab.figure.strand(lab.dish, id).middle
    lab.advance(0.1, 0.0)
    expect distance(lab.figure.strand(lab.dish, id).middle, before) < 0.01

    // Any further out, the rim may stop it.
    if max(place.length(), before.length()) > 470.0 { continue }
    step = polar(20.0, tau * rng.float())
    lab.slide(2, place + step)
    lab.advance(0.1, 0.0)
    expect distance(lab.figure.strand(lab.dish, id).middle, before + step) < 0.01
  }

  expect caught > 100
}

test "a press on bare agar holds nothing" {
  var lab = Lab(two_flakes())
  lab.pinch(1, point(0.0, 400.0))
  lab.slide(1, point(15.0, 0.0))
  expect lab.fingers.is_empty() and lab.dish.pinches.is_empty()
}

test "each finger has its own pinch, even one whose lifting was never heard" {
  var lab = Lab(two_flakes())
  lab.pinch(1, point(-105.0, 0.0))
  lab.pinch(2, point(15.0, 0.0))
  lab.pinch(2, point(105.0, 0.0))
  live_for(edit lab, 1s)
  lab.lift(1)
  expect lab.dish.pinches.map(pinch => pinch.center) == [point(105.0, 0.0)]
}

test "a press on one side of a cut doesn't make the other side bulge" {
  var untouched = halved(), pressed = copy untouched
  pressed.pinch(1, point(-15.0, 0.0))
  live_for(edit pressed, 1s)
  live_for(edit untouched, 1s)
  (near, beyond) = (vein_at(pressed.dish, -45.0, 0.0), vein_at(pressed.dish, 45.0, 0.0))
  expect pressed.dish.width(near) > 1.3 * untouched.dish.width(near)
  expect pressed.dish.width(beyond).is_near(untouched.dish.width(beyond), 0.01)
}

test "in each dish, only rounding is mended all through a held pinch, cuts and their healing" {
  set_time_limit(2m)
  var lab = Lab(each(Scene.wild, Scene.maze, Scene.tokyo, Scene.blank).grow(1))
  lab.pinch(1, lab.figure.place(lab.dish.flakes[0].junction))
  expect lab.dish.pinches.size == 1
  for tick in 0..600 {
    if tick == 100 { swipe(edit lab, top, bottom) }
    if tick == 150 { swipe(edit lab, point(-490.0, 90.0), point(490.0, 90.0)) }
    expect_only_rounding_mended(lab.dish)
    lab.dish.tick()
  }
}

test "a press on the dish touches it with any tool but the lens, even if it catches nothing" {
  var lab = Lab(two_flakes())
  bare = point(0.0, 400.0)
  lab.start_look(1, bare)
  lab.slide(1, point(15.0, 0.0))
  live_for(edit lab, 1s)
  expect not lab.is_touched
  match each(Move.pinch, Move.cut, Move.feed) {
    :pinch => lab.pinch(1, bare)
    :cut => lab.start_cut(1, bare)
    else => expect lab.toggle_flake(point(-270.0, 35.0)) fails NoRoom.too_close
  }

  lab.lift(1)
  live_for(edit lab, 1s)
  expect lab.is_touched
}

test "a press beyond the rim only touches the dish if it catches a vein, or swipes into it" {
  var lab = Lab(Scene.maze.grow(1))
  corner = point(-480.0, -480.0)
  lab.pinch(1, corner)
  lab.toggle_flake(corner)
  swipe(edit lab, corner, point(-400.0, -490.0))
  expect not lab.is_touched

  outermost = lab.figure.strands(lab.dish).max_by(strand => strand.middle.length())
    else panic("there are no veins")
  if each(true, false) {
    swipe(edit lab, corner, Point.zero())
  } else {
    lab.pinch(1, outermost.middle.normalize_or_zero() * 501.0)
  }

  expect lab.is_touched
}

// Fluid isn't kept within veins, so a sac that a pinch swells can draw more from one than it has.
test "a trunk that's pinched beside a flake is still drawn while it's overdrawn, and fills again" {
  var lab = Lab(two_flakes())
  for step in 0..12 {
    lab.pinch(if step == 10 { 2 } else { 1 }, point(if step == 11 { 202.8 } else { 0.0 }, 0.0))
    lab.advance(0.1, 4.0)
  }

  trunk = vein_at(lab.dish, 225.0, 0.0)
  expect -0.5 < lab.dish.fills[trunk] < 0.0
  expect lab.dish.width(trunk) == 0.2 * lab.dish.girth(trunk)
  expect_only_rounding_mended(lab.dish)
  lab.lift_all()
  lab.advance(0.1, 4.0)
  expect lab.dish.fills.all(fill => 0.0 < fill < 4.0)
}

test "however two fingers pinch around a flake, no vein is ever half a veinful below empty" {
  set_time_limit(2m)
  whole = Lab(two_flakes())
  var rng = random.new(1), overdrawn = 0
  for _ in 0..40 {
    var lab = copy whole
    for _ in 0..100 {
      if rng.chance(0.1) {
        lab.pinch(rng.below(2), point(150.0 + 150.0 * rng.float(), 60.0 * rng.float() - 30.0))
      }

      lab.dish.tick()
      expect lab.dish.fills.all(fill => -0.5 < fill < 4.0)
      expect_only_rounding_mended(lab.dish)
      if lab.dish.fills.any(fill => fill < -0.4) { overdrawn += 1 }
    }
  }

  expect overdrawn > 0
}

type Move = pinch | cut | feed | dab | look | slide | lift | wait

test "no mix of gestures by two fingers upsets the fluid or the springs" (
  moves: [(Move, Bool, i8, i8); 16],
) {
  set_time_limit(2m)
  var lab = Lab(two_flakes())
  for (move, is_second, x, y) in moves {
    finger = if is_second { 2 } else { 1 }
    place = point(2.6 * F64(x), 1.4 * F64(y))
    match move {
      :pinch => lab.pinch(finger, place)
      :cut => lab.start_cut(finger, place)
      :feed => lab.toggle_flake(place) catch :too_close {}
      :dab => lab.dab(finger, place, :wild)
      :look => lab.start_look(finger, place)
      :slide => lab.slide(finger, place)
      :lift => lab.lift(finger)
      :wait => lab.advance(0.1, 60.0)
    }

    expect_only_rounding_mended(lab.dish)
    pieces = lab.dish.web.piece_count()
    lab.advance(0.1, 4.0)
    expect_only_rounding_mended(lab.dish)
    expect lab.dish.web.piece_count() <= pieces
    expect lab.dish.fills.all(fill => -0.5 < fill < 4.0)
    expect lab.figure.strands(lab.dish).all(strand => strand.middle.length() < 500.0)
  }

  lab.lift_all()
  expect lab.dish.pinches.is_empty()
}

test "whatever three fingers draw, take away, cut, feed and drag, the readings are true" {
  set_time_limit(3m)
  var lab = Lab(each(Scene.wild, Scene.maze, Scene.tokyo, Scene.blank).grow(1))
  var rng = random.new(each(1, 2)), most_walled_off = 0
  for _ in 0..150 {
    (finger, place) = (rng.below(3), polar(600.0 * rng.float().sqrt(), tau * rng.float()))
    match rng.below(13) {
      0 | 1 => lab.start_fence(finger, place)
      2..=4 => lab.slide(finger, place)
      5 => lab.finish(finger)
      6 => if rng.sample(fence_lines(lab), min(fence_lines(lab).size, 1)) is [line] {
        click_fence(edit lab, line.end)
      }
      7 => lab.start_cut(finger, place)
      8 => lab.pinch(finger, place)
      9 => lab.toggle_flake(place) catch _ {}
      10 => if rng.sample(lab.dish.flakes, min(lab.dish.flakes.size, 1)) is [flake] {
        (center, radius) = (lab.figure.place(flake.junction), 10.0 + 40.0 * rng.float())
        draw_fence(edit lab, List.filled_by(7, i => center + polar(radius, tau * F64(i) / 6.0)))
      }
      else => {
        // The slime never gets to a flake that's said to be walled off.
        shut_out = lab.dish.walled_off_flakes()
        live_for(edit lab, 2s)
        expect shut_out.all(flake => not lab.dish.is_alive_at(flake.junction))
      }
    }

    most_walled_off = max(most_walled_off, expect_true_to_its_walls(lab))
    var resting = copy lab
    resting.put_down()
    expect_clear_of_fences(resting.dish, resting.figure)
  }

  expect most_walled_off > 0
}
