// What a pinch does to the slime. How a dragged one moves the picture is in drag.tests.
import random
import test_tabs { wait }
import ./geometry { point }
import ./helpers/dishes {
  blank, halved, living_count, twin, two_flakes, vein_at, vein_ids, widest_trunk,
}
import ./helpers/gestures { live_for, pieces_after, tick_for }
import ./helpers/models { expect_only_rounding_mended }
import ./helpers/page { canvas, open_paused, pixel, shows_slime }
import ./lab { Lab }
import ./pulse { tick_seconds }

test "a press on bare agar holds nothing" {
  var lab = Lab(two_flakes())
  lab.pinch(1, point(0.0, 400.0))
  lab.slide(1, point(15.0, 0.0))
  expect lab.fingers.is_empty() and lab.dish.pinches.is_empty()
}

test "each finger has its own pinch, even one whose lifting was never heard" {
  var lab = Lab(two_flakes())
  lab.pinch(1, point(-105.0, 0.0))
  lab.pinch(2, point(15.0, 0.0))
  lab.pinch(2, point(105.0, 0.0))
  live_for(edit lab, 1s)
  lab.lift(1)
  expect lab.dish.pinches.map(pinch => pinch.center) == [point(105.0, 0.0)]
}

test "a press flattens its vein, and makes the neighbors bulge" {
  var untouched = two_flakes(), pressed = copy untouched
  held = vein_at(pressed, 15.0, 0.0)
  pressed.press(1, held)
  tick_for(edit pressed, 1s)
  tick_for(edit untouched, 1s)
  expect pressed.width(held) < 0.5 * untouched.width(held)
  for (x, y) in [(-15.0, 0.0), (45.0, 0.0), (0.0, 15.0), (30.0, -15.0)] {
    neighbor = vein_at(pressed, x, y)
    expect pressed.fills[neighbor] > 1.5 * untouched.fills[neighbor]
  }
}

test "a held pinch starves the trunk under it, and a new one grows around it" {
  var dish = two_flakes()
  held = vein_at(dish, 15.0, 0.0)
  dish.press(1, held)
  tick_for(edit dish, 30s)
  expect dish.web.flows[held].at_to.abs() < 10 and dish.girth(held) < 2.0
  expect [-90.0, -60.0, 60.0, 90.0].any(y => dish.girth(vein_at(dish, 15.0, y)) > 7.0)
}

test "a trunk recovers from a short pinch" {
  var dish = two_flakes()
  held = vein_at(dish, 15.0, 0.0)
  dish.press(1, held)
  tick_for(edit dish, 1s)
  dish.release(1)
  tick_for(edit dish, 10s)
  expect dish.girth(held) > 7.0 and dish.fills[held] > 0.4
}

test "a held pinch keeps unfed slime alive and growing, and it starves once it's let go" {
  set_time_limit(2m)
  var lab = blank()
  lab.toggle_flake(Point.zero())
  expect lab.dish.flakes.is_empty() and living_count(lab) == 93
  lab.pinch(1, Point.zero())
  expect pieces_after(edit lab, 2m) == 1 and living_count(lab) > 93
  lab.finish(1)
  expect pieces_after(edit lab, 40s) == 0
}

test "a press on one side of a cut doesn't make the other side bulge" {
  var untouched = halved(), pressed = copy untouched
  pressed.pinch(1, point(-15.0, 0.0))
  live_for(edit pressed, 1s)
  live_for(edit untouched, 1s)
  (near, beyond) = (vein_at(pressed.dish, -45.0, 0.0), vein_at(pressed.dish, 45.0, 0.0))
  expect pressed.dish.width(near) > 1.3 * untouched.dish.width(near)
  expect pressed.dish.width(beyond).is_near(untouched.dish.width(beyond), 0.01)
}

// Fluid isn't kept within veins, so a sac that a pinch swells can draw more from one than it has.
test "a trunk that's pinched beside a flake is still drawn while it's overdrawn, and fills again" {
  var lab = Lab(two_flakes())
  for step in 0..12 {
    lab.pinch(if step == 10 { 2 } else { 1 }, point(if step == 11 { 202.8 } else { 0.0 }, 0.0))
    lab.advance(0.1, 4.0)
  }

  trunk = vein_at(lab.dish, 225.0, 0.0)
  expect -0.5 < lab.dish.fills[trunk] < 0.0
  expect lab.dish.width(trunk) == 0.2 * lab.dish.girth(trunk)
  expect_only_rounding_mended(lab.dish)
  lab.lift_all()
  lab.advance(0.1, 4.0)
  expect lab.dish.fills.all(fill => 0.0 < fill < 4.0)
}

test "a trunk that's held beside a flake isn't drained too far when the flake is pinched too" {
  set_time_limit(3m)
  var lab = twin(), untouched = twin()
  oat = lab.figure.place(lab.dish.flakes[each(0..6)].junction)
  beside = lab.figure.strands(lab.dish)
      .filter(strand => 30.0 < distance(strand.middle, oat) < 70.0)
      .max_by(strand => strand.width)
    else panic("there's no trunk")

  lab.pinch(1, beside.middle)
  second_comes = each(0, 20, 40)
  for tick in 0..60 {
    if tick == second_comes { lab.pinch(2, oat) }
    lab.advance(0.05, 1.0)
    untouched.advance(0.05, 1.0)
    expect lab.dish.fills.all(fill => fill > -0.5)
  }

  ring = vein_ids(lab.dish).filter(id => {
    lab.dish.web.veins[id].is_living() and lab.dish.width(id) > 1.2 * untouched.dish.width(id)
  })

  expect ring.size >= 5
  lab.lift_all()
  live_for(edit lab, 2s)
  expect lab.dish.fills.all(fill => fill > 0.0)
}

test "however two fingers pinch around a flake, no vein is ever half a veinful below empty" {
  set_time_limit(2m)
  whole = Lab(two_flakes())
  var rng = random.new(1), overdrawn = 0
  for _ in 0..40 {
    var lab = copy whole
    for _ in 0..100 {
      if rng.chance(0.1) {
        lab.pinch(rng.below(2), point(150.0 + 150.0 * rng.float(), 60.0 * rng.float() - 30.0))
      }

      lab.advance(tick_seconds, 1.0)
      expect lab.dish.fills.all(fill => -0.5 < fill < 4.0)
      expect_only_rounding_mended(lab.dish)
      if lab.dish.fills.any(fill => fill < -0.4) { overdrawn += 1 }
    }
  }

  expect overdrawn > 0
}

test "a pinch flattens a vein, and it fills again however the touch ends" with test_tabs {
  set_time_limit(3m)
  (tab, lab) = (open_paused(), twin())
  middle = lab.figure.strand(lab.dish, widest_trunk(lab)).middle
  at = pixel(tab, middle)
  tab.click("Live")
  for is_interrupted in [false, true] {
    tab.finger_down(canvas(), at.x, at.y)
    wait(600ms)
    expect not shows_slime(tab, middle)
    if is_interrupted { tab.cancel_touch() } else { tab.finger_up() }
    wait(600ms)
    expect shows_slime(tab, middle)
  }
}
