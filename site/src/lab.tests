// What counts as touching a dish, and mixes of several tools. Each tool has a file of its own.
import math { tau }
import random
import ./dish { NoRoom }
import ./geometry { point, polar }
import ./helpers/dishes { bottom, fence_lines, top, two_flakes }
import ./helpers/gestures { click_fence, dab, draw_fence, live_for, swipe }
import ./helpers/models {
  expect_clear_of_fences, expect_only_rounding_mended, expect_true_to_its_fences,
}
import ./scene { Scene }

test "in each dish, only rounding is mended all through a held pinch, cuts and their healing" {
  set_time_limit(2m)
  var lab = Lab(each(Scene.wild, Scene.maze, Scene.tokyo, Scene.blank).grow(1))
  lab.pinch(1, lab.figure.place(lab.dish.flakes[0].junction))
  expect lab.dish.pinches.size == 1
  for tick in 0..600 {
    if tick == 100 { swipe(edit lab, top, bottom) }
    if tick == 150 { swipe(edit lab, point(-490.0, 90.0), point(490.0, 90.0)) }
    expect_only_rounding_mended(lab.dish)
    lab.dish.tick()
  }
}

test "a press on the dish touches it with any tool but the lens, even if it catches nothing" {
  var lab = Lab(two_flakes())
  bare = point(0.0, 400.0)
  lab.start_look(1, bare)
  lab.slide(1, point(15.0, 0.0))
  live_for(edit lab, 1s)
  expect not lab.is_touched
  match each(Move.pinch, Move.cut, Move.feed) {
    :pinch => lab.pinch(1, bare)
    :cut => lab.start_cut(1, bare)
    else => expect lab.toggle_flake(point(-270.0, 35.0)) fails NoRoom.too_close
  }

  lab.lift(1)
  live_for(edit lab, 1s)
  expect lab.is_touched
}

test "a press beyond the rim only touches the dish if it catches a vein, or swipes into it" {
  var lab = Lab(Scene.maze.grow(1))
  corner = point(-480.0, -480.0)
  lab.pinch(1, corner)
  lab.toggle_flake(corner)
  swipe(edit lab, corner, point(-400.0, -490.0))
  expect not lab.is_touched

  outermost = lab.figure.strands(lab.dish).max_by(strand => strand.middle.length())
    else panic("there are no veins")
  if each(true, false) {
    swipe(edit lab, corner, Point.zero())
  } else {
    lab.pinch(1, outermost.middle.normalize_or_zero() * 501.0)
  }

  expect lab.is_touched
}

type Move = pinch | cut | feed | dab | look | slide | lift | wait

test "no mix of gestures by two fingers upsets the fluid or the springs" (
  moves: [(Move, Bool, i8, i8); 16],
) {
  set_time_limit(2m)
  var lab = Lab(two_flakes())
  for (move, is_second, x, y) in moves {
    finger = if is_second { 2 } else { 1 }
    place = point(2.6 * F64(x), 1.4 * F64(y))
    match move {
      :pinch => lab.pinch(finger, place)
      :cut => lab.start_cut(finger, place)
      :feed => lab.toggle_flake(place) catch :too_close {}
      :dab => lab.dab(finger, place)
      :look => lab.start_look(finger, place)
      :slide => lab.slide(finger, place)
      :lift => lab.lift(finger)
      :wait => lab.advance(0.1, 60.0)
    }

    expect_only_rounding_mended(lab.dish)
    pieces = lab.dish.web.piece_count()
    lab.advance(0.1, 4.0)
    expect_only_rounding_mended(lab.dish)
    expect lab.dish.web.piece_count() <= pieces
    expect lab.dish.fills.all(fill => -0.5 < fill < 4.0)
    expect lab.figure.strands(lab.dish).all(strand => strand.middle.length() < 500.0)
  }

  lab.lift_all()
  expect lab.dish.pinches.is_empty()
}

test "whatever three fingers draw, take away, cut, feed and drag, the readings are true" {
  set_time_limit(3m)
  var lab = Lab(each(Scene.wild, Scene.maze, Scene.tokyo, Scene.blank).grow(1))
  var rng = random.new(each(1, 2)), most_fenced_off = 0
  for _ in 0..150 {
    (finger, place) = (rng.below(3), polar(600.0 * rng.float().sqrt(), tau * rng.float()))
    match rng.below(13) {
      0 | 1 => lab.start_fence(finger, place)
      2..=4 => lab.slide(finger, place)
      5 => lab.finish(finger)
      6 => if rng.sample(fence_lines(lab), min(fence_lines(lab).size, 1)) is [line] {
        click_fence(edit lab, line.end)
      }
      7 => lab.start_cut(finger, place)
      8 => lab.pinch(finger, place)
      9 => lab.toggle_flake(place) catch _ {}
      10 => if rng.sample(lab.dish.flakes, min(lab.dish.flakes.size, 1)) is [flake] {
        (center, radius) = (lab.figure.place(flake.junction), 10.0 + 40.0 * rng.float())
        draw_fence(edit lab, List.filled_by(7, i => center + polar(radius, tau * F64(i) / 6.0)))
      }
      else => {
        // The slime never gets to a flake that's said to be fenced off.
        shut_out = lab.dish.fenced_off_flakes()
        live_for(edit lab, 2s)
        expect shut_out.all(flake => not lab.dish.is_alive_at(flake.junction))
      }
    }

    most_fenced_off = max(most_fenced_off, expect_true_to_its_fences(lab))
    var resting = copy lab
    resting.put_down()
    expect_clear_of_fences(resting.dish, resting.figure)
  }

  expect most_fenced_off > 0
}
