// How a pinch that's dragged moves the picture, and how the web springs back.
import math { tau }
import random
import test_tabs { wait }
import ./geometry { Point, distance, point, polar }
import ./helpers/dishes { bottom, top, twin, two_flakes, vein_at }
import ./helpers/gestures { live_for, swipe }
import ./helpers/page { canvas, move_to, open_paused, pixel, shows_oat }
import ./lab { Lab }
import ./pinch { Pinch, Touch, touches }
import ./scene { Scene }

// A trunk of the opening dish passes here.
const on_trunk = point(0.0, 320.0)
const inward = point(0.0, 150.0)

test "a dragged vein follows the finger, gets thinner, and springs back" {
  var lab = Lab(two_flakes())
  trunk = vein_at(lab.dish, 15.0, 0.0)
  before = lab.figure.strand(lab.dish, trunk)
  lab.pinch(1, before.middle)
  lab.slide(1, point(15.0, 120.0))
  lab.advance(1.0, 0.0)
  pulled = lab.figure.strand(lab.dish, trunk)
  expect distance(pulled.middle, point(15.0, 120.0)) < 0.01
  expect pulled.start.y > 40.0 and pulled.width < before.width

  lab.lift(1)
  lab.advance(5.0, 0.0)
  expect distance(lab.figure.strand(lab.dish, trunk).middle, before.middle) < 0.1
}

test "a vein that's caught as it springs back stays under the finger" {
  var lab = Lab(two_flakes())
  trunk = vein_at(lab.dish, 15.0, 0.0)
  lab.pinch(1, lab.figure.strand(lab.dish, trunk).middle)
  lab.slide(1, point(15.0, 120.0))
  lab.advance(1.0, 0.0)
  lab.lift(1)
  lab.pinch(1, point(15.0, 120.0))
  lab.advance(0.1, 0.0)
  expect distance(lab.figure.strand(lab.dish, trunk).middle, point(15.0, 120.0)) < 0.01
}

test "however the web is moving, a vein that's caught moves just as its finger does" {
  set_time_limit(2m)
  whole = Lab(each(Scene.wild, Scene.maze).grow(1))
  var rng = random.new(1), caught = 0
  for _ in 0..200 {
    var lab = copy whole
    first = polar(500.0 * rng.float(), tau * rng.float())
    lab.pinch(1, first)
    lab.slide(1, first + polar(200.0 * rng.float(), tau * rng.float()))
    lab.advance(rng.float(), 0.0)
    if rng.chance(0.5) { lab.lift(1) }
    lab.advance(0.2 * rng.float(), 0.0)

    place = polar(520.0 * rng.float().sqrt(), tau * rng.float())
    lab.pinch(2, place)
    id = lab.dish.pinches.first_where(held => held.finger == 2)?.id else continue
    caught += 1
    before = lab.figure.strand(lab.dish, id).middle
    lab.advance(0.1, 0.0)
    expect distance(lab.figure.strand(lab.dish, id).middle, before) < 0.01

    // Any further out, the rim may stop it.
    if max(place.length(), before.length()) > 470.0 { continue }
    step = polar(20.0, tau * rng.float())
    lab.slide(2, place + step)
    lab.advance(0.1, 0.0)
    expect distance(lab.figure.strand(lab.dish, id).middle, before + step) < 0.01
  }

  expect caught > 100
}

// Where the middles are drawn of the veins that are at least half flattened.
fn flattened(lab: Lab) -> List<Point> {
  var middles = List<Point>()
  for id, touch in touches(lab.dish.pinches, lab.dish.agar, lab.dish.web) {
    if touch.flattening >= 0.5 and lab.dish.web.veins[id].is_living() {
      middles.push(lab.figure.strand(lab.dish, id).middle)
    }
  }

  middles
}

test "a pinch that's dragged and then held has what it flattens under the finger" {
  set_time_limit(2m)
  var lab = twin()
  lab.pinch(1, on_trunk)
  lab.slide(1, inward)
  live_for(edit lab, 10s)
  expect flattened(lab).size == 22
  expect flattened(lab).count(middle => distance(middle, inward) < 70.0) >= 20
}

test "a pinch that's held and then dragged takes its hole along, and lets it spring back" {
  set_time_limit(2m)
  var lab = twin()
  lab.pinch(1, on_trunk)
  live_for(edit lab, 10s)
  lab.slide(1, inward)
  live_for(edit lab, 1s)
  expect flattened(lab).size == 22
  expect flattened(lab).count(middle => distance(middle, inward) < 70.0) >= 20

  var still = twin()
  still.pinch(1, on_trunk)
  live_for(edit still, 11s)
  lab.lift(1)
  live_for(edit lab, 5s, speed: 0.0)
  for id, strand in still.figure.strands(still.dish) {
    expect distance(lab.figure.strand(lab.dish, id).middle, strand.middle) < 0.1
  }
}

// Where a vein's middle is drawn, as seen from the middle of a pinch's fingertip.
fn from_fingertip(lab: Lab, pinch: Pinch, id: Size) -> Point {
  lab.figure.strand(lab.dish, id).middle - lab.figure.strand(lab.dish, pinch.id).middle
}

// Compares a dish whose pinches are dragged with one where the same pinches are held still. A
// vein can't be in two fingers' holes, or in one's ring when it's also near another.
fn expect_only_moved(dragged: Lab, still: Lab) {
  felt = still.dish.pinches.map(pinch => touches([pinch], still.dish.agar, still.dish.web))
  for index, pinch in still.dish.pinches {
    // The rim squashes what's pushed against it.
    is_by_rim =
      [dragged, still].any(lab => lab.figure.strand(lab.dish, pinch.id).middle.length() > 370.0)

    for id, touch in felt[index] {
      if not still.dish.web.veins[id].is_living() { continue }
      is_in_hole = touch.flattening > 0.0 and felt.count(all => all[id].flattening > 0.0) == 1
      is_in_ring = touch.throb > 0.5 and felt.count(all => all[id] != Touch {}) == 1
      if not is_in_hole and not is_in_ring { continue }
      (drawn, wanted) = (from_fingertip(dragged, pinch, id), from_fingertip(still, pinch, id))
      expect drawn.length() < wanted.length() + 5.0
      expect dragged.figure.strand(dragged.dish, id).opacity > 0.99 or still.dish.pinches.size > 1
      expect is_by_rim or distance(drawn, wanted) < 5.0
    }
  }
}

test "wherever fingers drag, each has its hole and its ring as if it were still, in every frame" {
  set_time_limit(3m)
  whole = Lab(each(Scene.wild, Scene.maze, Scene.tokyo, Scene.blank).grow(1))
  var rng = random.new(each(1, 2, 3, 17, 22)), still = copy whole, starts = List<Point>()
  living = whole.figure.strands(whole.dish).filter(strand => strand.width > 0.0)
  for strand in rng.sample(living, rng.between(1, 6)) {
    still.pinch(starts.size, strand.middle)
    starts.push(strand.middle)
  }

  var dragged = copy still
  while still.dish.seconds() < whole.dish.seconds() + 12.0 {
    for finger, start in starts {
      if rng.chance(0.3) {
        dragged.slide(finger, start + polar(400.0 * rng.float(), tau * rng.float()))
      }
    }

    (seconds, speed) = (0.1 * rng.float(), [0.0, 1.0, 4.0][rng.below(3)])
    dragged.advance(seconds, speed)
    still.advance(seconds, speed)
    expect dragged.dish.web == still.dish.web and dragged.dish.fills == still.dish.fills
    expect_only_moved(dragged, still)
  }
}

test "a piece isn't pulled by a pinch on another, whether that's dragged away from it or over it" {
  set_time_limit(2m)
  var lab = twin()
  swipe(edit lab, top, bottom)
  lab.pinch(1, point(-50.0, 300.0))
  lab.slide(1, point(each(100.0, -250.0), 300.0))
  live_for(edit lab, 10s)
  expect lab.dish.web.piece_count() == 2
  expect lab.figure.displacement(lab.dish.pinches[0].id).length() > 149.0
  for id, vein in lab.dish.web.veins {
    if vein.is_living() and lab.dish.agar.tracks[id].middle.x < -90.0 {
      expect lab.figure.displacement(id) == Point.zero()
    }
  }
}

test "a pinch that's held still moves no vein, and dims none" {
  var lab = twin()
  lab.pinch(1, on_trunk)
  live_for(edit lab, 10s)
  for id, strand in lab.figure.strands(lab.dish) {
    expect lab.figure.displacement(id) == Point.zero() and strand.opacity == 1.0
  }
}

test "two fingers on one vein take it and its load to the later finger, no further than 26 mm" {
  var lab = twin()
  lab.pinch(1, on_trunk)
  lab.pinch(2, on_trunk)
  lab.slide(1, point(100.0, 320.0))
  lab.slide(2, point(0.0, -200.0))
  live_for(edit lab, 10s)
  expect distance(lab.figure.displacement(lab.dish.pinches[0].id), point(0.0, -260.0)) < 0.01
  expect flattened(lab).count(middle => distance(middle, point(0.0, 60.0)) < 70.0) >= 20
}

// Lives for a while at 60 frames a second, and returns the furthest that a vein moves in a frame.
fn longest_move(edit lab: Lab, seconds: Int, speed: F64) -> F64 {
  var longest = 0.0, before = lab.figure.strands(lab.dish)
  for _ in 0..seconds * 60 {
    lab.advance(1.0 / 60.0, speed)
    after = lab.figure.strands(lab.dish)
    for id, strand in after {
      if strand.width == 0.0 or before[id].width == 0.0 { continue }
      longest = max(longest, distance(strand.middle, before[id].middle))
    }

    before = after
  }

  longest
}

test "threads that grow back under a dragged fingertip are there from their first frame" {
  set_time_limit(2m)
  var still = twin()
  junction = still.dish.agar.nearest_junction(on_trunk + point(0.0, 40.0))
  swipe(edit still, still.figure.place(junction) - 3.0, still.figure.place(junction) + 3.0)
  still.pinch(1, on_trunk)
  expect not still.dish.is_alive_at(junction)

  var dragged = copy still
  dragged.slide(1, inward)
  for _ in 0..150 {
    dragged.advance(0.04, 4.0)
    still.advance(0.04, 4.0)
    expect_only_moved(dragged, still)
  }

  expect still.dish.is_alive_at(junction)
}

test "nothing leaps as a fingertip spreads at full stretch, or as it lets go" {
  set_time_limit(3m)
  (scene, place) =
    each((Scene.wild, on_trunk), (Scene.maze, point(0.0, 295.0)), (Scene.tokyo, point(-20.0, 45.0)))

  // A stretched web that grows onto a flake plucks it off the agar, which is the springs' doing.
  var dish = scene.grow(1)
  for flake in dish.flakes.filter(one => not dish.is_alive_at(one.junction)) {
    dish.remove_flake(flake.junction)
  }

  // Dragging while paused leaves the whole ring to be gathered once time runs.
  var lab = Lab(dish)
  lab.pinch(1, place)
  lab.slide(1, place - point(0.0, 260.0))
  live_for(edit lab, 3s, speed: 0.0)

  // The ring glides a millimeter in a frame, and a loose end can whip after it twice as fast.
  expect longest_move(edit lab, 9, 1.0) < 20.0

  // Springing back takes at least eight frames.
  lab.lift(1)
  expect longest_move(edit lab, 1, 1.0) < 260.0 / 8.0
}

test "a dragged web leaves its place, and springs back when it's let go outside the dish"
    with test_tabs {
  set_time_limit(2m)
  (tab, lab) = (open_paused(), twin())
  oat = lab.figure.place(lab.dish.flakes[0].junction)
  move_to(tab, oat)
  tab.pointer_down()
  move_to(tab, point(-600.0, 0.0))
  wait(500ms)
  expect not shows_oat(tab, oat)
  tab.pointer_up()
  wait(2s)
  expect shows_oat(tab, oat)
}

test "one finger keeps its hold while another comes and goes" with test_tabs {
  set_time_limit(2m)
  (tab, lab) = (open_paused(), twin())
  oat = lab.figure.place(lab.dish.flakes[0].junction)
  (first, second) = (pixel(tab, oat), pixel(tab, point(200.0, 200.0)))
  tab.finger_down(canvas(), first.x, first.y, finger: 1)
  tab.finger_down(canvas(), second.x, second.y, finger: 2)
  tab.finger_up(finger: 2)
  expect shows_oat(tab, oat)
  tab.finger_move(canvas(), first.x, first.y + 150.0, finger: 1)
  wait(500ms)
  expect not shows_oat(tab, oat)
}
