import math { tau }
import random { Rng }
import ./geometry { point, polar }
import ./helpers/dishes { bottom, top, twin, two_flakes, vein_at }
import ./helpers/gestures { dab, live_for, swipe }
import ./helpers/models { expect_only_rounding_mended }

test "a dragged vein follows the finger, gets thinner, and springs back" {
  var lab = Lab(two_flakes())
  trunk = vein_at(lab.dish, 15.0, 0.0)
  before = lab.figure.strand(lab.dish, trunk)
  lab.pinch(1, before.middle)
  lab.slide(1, point(15.0, 120.0))
  lab.advance(1.0, 0.0)
  pulled = lab.figure.strand(lab.dish, trunk)
  expect distance(pulled.middle, point(15.0, 120.0)) < 0.01
  expect pulled.start.y > 40.0 and pulled.width < before.width

  lab.lift(1)
  lab.advance(5.0, 0.0)
  expect distance(lab.figure.strand(lab.dish, trunk).middle, before.middle) < 0.1
}

test "a vein that's caught as it springs back stays under the finger" {
  var lab = Lab(two_flakes())
  trunk = vein_at(lab.dish, 15.0, 0.0)
  lab.pinch(1, lab.figure.strand(lab.dish, trunk).middle)
  lab.slide(1, point(15.0, 120.0))
  lab.advance(1.0, 0.0)
  lab.lift(1)
  lab.pinch(1, point(15.0, 120.0))
  lab.advance(0.1, 0.0)
  expect distance(lab.figure.strand(lab.dish, trunk).middle, point(15.0, 120.0)) < 0.01
}

test "however the web is moving, a vein that's caught moves just as its finger does" {
  set_time_limit(2m)
  whole = Lab(each(Scene.wild, Scene.maze).grow(1))
  var rng = random.new(1), caught = 0
  for _ in 0..200 {
    var lab = copy whole
    first = polar(500.0 * rng.float(), tau * rng.float())
    lab.pinch(1, first)
    lab.slide(1, first + polar(200.0 * rng.float(), tau * rng.float()))
    lab.advance(rng.float(), 0.0)
    if rng.chance(0.5) { lab.lift(1) }
    lab.advance(0.2 * rng.float(), 0.0)

    place = polar(520.0 * rng.float().sqrt(), tau * rng.float())
    lab.pinch(2, place)
    id = lab.dish.pinches.first_where(held => held.finger == 2)?.id else continue
    caught += 1
    before = lab.figure.strand(lab.dish, id).middle
    lab.advance(0.1, 0.0)
    expect distance(lab.figure.strand(lab.dish, id).middle, before) < 0.01

    // Any further out, the rim may stop it.
    if max(place.length(), before.length()) > 470.0 { continue }
    step = polar(20.0, tau * rng.float())
    lab.slide(2, place + step)
    lab.advance(0.1, 0.0)
    expect distance(lab.figure.strand(lab.dish, id).middle, before + step) < 0.01
  }

  expect caught > 100
}

test "a press on bare agar holds nothing" {
  var lab = Lab(two_flakes())
  lab.pinch(1, point(0.0, 400.0))
  lab.slide(1, point(15.0, 0.0))
  expect lab.fingers.is_empty() and lab.dish.pinches.is_empty()
}

test "each finger has its own pinch, even one whose lifting was never heard" {
  var lab = Lab(two_flakes())
  lab.pinch(1, point(-105.0, 0.0))
  lab.pinch(2, point(15.0, 0.0))
  lab.pinch(2, point(105.0, 0.0))
  live_for(edit lab, 1s)
  lab.lift(1)
  expect lab.dish.pinches.map(pinch => pinch.center) == [point(105.0, 0.0)]
}

fn halved() -> Lab {
  var lab = Lab(two_flakes())
  swipe(edit lab, point(15.0, -300.0), point(15.0, 300.0))
  lab
}

test "one quick swipe cuts all that it crosses, and each half gets a label" {
  lab = halved()
  expect lab.dish.web.piece_count() == 2
  expect lab.piece_places().map(place => place.x > 15.0).sorted() == [false, true]
}

test "a swipe spares a vein that it passes close by" {
  var lab = Lab(two_flakes())
  edge = lab.figure.strand(lab.dish, vein_at(lab.dish, -255.0, -150.0))
  for (gap, cuts) in [(4.0, 0), (0.0, 1)] {
    swipe(edit lab, point(edge.middle.x, -300.0), edge.middle - point(0.0, edge.width / 2.0 + gap))
    expect lab.dish.web.veins.count(vein => vein.state == :cut) == cuts
  }
}

test "a piece that surrounds another has its label on itself, and not in the hole" {
  var lab = Lab(two_flakes())
  lab.start_cut(1, point(-45.0, -45.0))
  for (x, y) in [(1.0, -1.0), (1.0, 1.0), (-1.0, 1.0), (-1.0, -1.0)] {
    lab.slide(1, point(x, y) * 45.0)
  }

  expect lab.piece_places().map(place => place.length() < 45.0) == [false, true]
  expect lab.piece_places().all(place => place.length() < 100.0)
}

test "a cut while time is paused doesn't send a trunk's flow down a thread" {
  var lab = twin()
  swipe(edit lab, top, bottom)
  for id, flow in lab.dish.web.flows {
    if lab.dish.girth(id) < 0.6 { expect max(flow.at_from.abs(), flow.at_to.abs()) < 20_000 }
  }

  expect lab.dish.web.flows.any(flow => flow.at_to.abs() > 1_000_000)
}

test "a cut in one piece changes the flow there, and not in another" {
  var lab = halved()
  live_for(edit lab, 1s)
  before = copy lab.dish.web.flows
  lab.dish.cut([vein_at(lab.dish, -105.0, 0.0)])
  beside = vein_at(lab.dish, -105.0, 30.0)
  expect lab.dish.web.flows[beside].at_to.abs() > before[beside].at_to.abs()
  for id, track in lab.dish.agar.tracks {
    if track.middle.x > 15.0 { expect lab.dish.web.flows[id] == before[id] }
  }
}

test "a press on one side of a cut doesn't make the other side bulge" {
  var untouched = halved(), pressed = copy untouched
  pressed.pinch(1, point(-15.0, 0.0))
  live_for(edit pressed, 1s)
  live_for(edit untouched, 1s)
  (near, beyond) = (vein_at(pressed.dish, -45.0, 0.0), vein_at(pressed.dish, 45.0, 0.0))
  expect pressed.dish.width(near) > 1.3 * untouched.dish.width(near)
  expect pressed.dish.width(beyond).is_near(untouched.dish.width(beyond), 0.01)
}

test "in each dish, only rounding is mended all through a held pinch, cuts and their healing" {
  set_time_limit(2m)
  var lab = Lab(each(Scene.wild, Scene.maze, Scene.tokyo, Scene.blank).grow(1))
  lab.pinch(1, lab.figure.place(lab.dish.flakes[0].junction))
  expect lab.dish.pinches.size == 1
  for tick in 0..600 {
    if tick == 100 { swipe(edit lab, top, bottom) }
    if tick == 150 { swipe(edit lab, point(-490.0, 90.0), point(490.0, 90.0)) }
    expect_only_rounding_mended(lab.dish)
    lab.dish.tick()
  }
}

// The count alone wouldn't show one piece parting just as another died, or as two others met.
test "no piece of a shredded slime comes apart by itself, while others wither and join" {
  set_time_limit(2m)
  var lab = Lab(each(Scene.wild, Scene.maze).grow(1)), rng = random.new(1)
  for _ in 0..12 {
    swipe(edit lab, polar(500.0, tau * rng.float()), polar(500.0, tau * rng.float()))
  }

  expect lab.dish.web.piece_count() > 10
  for _ in 0..800 {
    before = copy lab.dish.web
    lab.dish.tick()
    var became = Map<Size, Size>()
    for id, vein in before.veins {
      if not vein.is_living() or not lab.dish.web.veins[id].is_living() { continue }
      head = lab.dish.web.pieces.head_of[vein.from]
      expect became.get_or_insert(before.pieces.head_of[vein.from], head) == head
    }
  }
}

test "a click cuts one vein, which doesn't part the web" {
  var lab = Lab(two_flakes())
  lab.start_cut(1, point(15.0, 3.0))
  expect lab.dish.web.veins.count(vein => vein.state == :cut) == 1
  expect lab.dish.web.veins[vein_at(lab.dish, 15.0, 0.0)].state == :cut
  expect lab.dish.web.piece_count() == 1
}

test "a click that slips by a pixel still cuts just one vein" {
  var lab = Lab(two_flakes())
  swipe(edit lab, point(7.0, 0.0), point(7.0, 1.4))
  expect lab.dish.web.veins.count(vein => vein.state == :cut) == 1
}

test "an unsteady click anywhere on any vein cuts one vein, and leaves no scratch" {
  set_time_limit(2m)
  whole = twin()
  var rng = random.new(1)
  for strand in whole.figure.strands(whole.dish) {
    if strand.width == 0.0 { continue }
    var lab = copy whole
    place = strand.at(rng.float())
    lab.start_cut(1, place)

    // This is up to two pixels on a phone.
    for _ in 0..3 {
      lab.slide(1, place + polar(6.0 * rng.float(), tau * rng.float()))
    }

    expect lab.dish.web.veins.count(vein => vein.state == :cut) == 1
    expect lab.wounds.scratches.is_empty()
  }
}

test "a swipe that creeps a pixel at a time cuts the same veins as a quick one" {
  set_time_limit(2m)
  whole = twin()
  var rng = random.new(1)
  for _ in 0..20 {
    (start, step) = (polar(300.0 * rng.float(), tau * rng.float()), polar(1.0, tau * rng.float()))
    steps = rng.between(10, 50)
    var quick = copy whole, slow = copy whole
    swipe(edit quick, start, start + step * F64(steps))
    slow.start_cut(1, start)
    for taken in 1..=steps { slow.slide(1, start + step * F64(taken)) }
    expect slow.dish.web.veins == quick.dish.web.veins and not slow.wounds.scratches.is_empty()
  }
}

test "a swipe from rim to rim splits a web that's springing back, whenever it comes" {
  set_time_limit(3m)

  // The blade moves in every frame of an ordinary screen, so the web can slip by between moves.
  frame = 16ms
  var released = twin()
  released.pinch(1, point(0.0, 320.0))
  released.slide(1, point(0.0, 80.0))
  live_for(edit released, frame * 62, frame: frame)
  released.lift(1)
  live_for(edit released, frame * each(16, 0, 4, 8, 12, 20, 24, 31), frame: frame)
  for x in -5..=5 {
    var lab = copy released
    lab.start_cut(1, point(10.0 * F64(x), 490.0))
    for move in 1..=35 {
      live_for(edit lab, frame, frame: frame)
      lab.slide(1, point(10.0 * F64(x), 490.0 - 28.0 * F64(move)))
    }

    expect lab.dish.web.piece_count() > 1
  }
}

test "however the web is thrown about, a swipe from rim to rim splits it and a click snips one vein" {
  set_time_limit(3m)
  whole = Lab(each(Scene.wild, Scene.maze).grow(1))
  var rng = random.new(each(1, 2))
  for _ in 0..20 {
    var lab = copy whole
    speed = [0.0, 1.0, 4.0][rng.below(3)]
    (start, moves) = (polar(490.0 + 60.0 * rng.float(), tau * rng.float()), rng.between(2, 30))
    end = polar(500.0, start.y.atan2(start.x) + tau * (0.45 + 0.1 * rng.float()))
    for finger in 1..=2 {
      lab.pinch(finger, polar(450.0 * rng.float(), tau * rng.float()))
    }

    lab.throw_about(edit rng, speed)

    var clicked = copy lab
    spot = polar(300.0 * rng.float(), tau * rng.float())
    clicked.start_cut(9, spot)
    clicked.throw_about(edit rng, speed)
    clicked.slide(9, spot + 3.0)
    clicked.finish(9)
    expect clicked.dish.web.veins.count(vein => vein.state == :cut) <= 1

    lab.start_cut(9, start)
    for move in 1..=moves {
      lab.throw_about(edit rng, speed)
      lab.slide(9, start.mix(end, F64(move) / F64(moves)))
    }

    expect lab.dish.web.piece_count() > 1
  }
}

// Fingers 1 and 2 may jerk the web or let it go, and then a frame passes.
fn Lab.throw_about(edit self, edit rng: Rng, speed: F64) {
  for finger in 1..=2 {
    if rng.chance(0.5) {
      @slide(finger, polar(500.0 * rng.float(), tau * rng.float()))
    }

    if rng.chance(0.05) { @lift(finger) }
  }

  @advance(0.1 * rng.float(), speed)
}

test "a wound stays open for twenty seconds, and then the halves find each other" {
  var lab = halved()
  live_for(edit lab, 19s)
  expect lab.dish.web.piece_count() == 2 and lab.wounds.scratches.size == 1
  live_for(edit lab, 11s)
  expect lab.dish.web.piece_count() == 1 and lab.wounds == Wounds()
}

test "cutting the vein that another finger holds ends that pinch" {
  var lab = Lab(two_flakes())
  lab.pinch(1, point(15.0, 0.0))
  lab.pinch(2, point(105.0, 0.0))
  swipe(edit lab, point(15.0, -300.0), point(15.0, 300.0))
  expect lab.fingers.map(finger => finger.id) == [2] and lab.dish.pinches.size == 1
}

test "a junction that's cut out leaves stumps only on the web around it" {
  var lab = Lab(two_flakes())
  swipe(edit lab, point(-3.0, -3.0), point(3.0, 3.0))
  expect lab.dish.web.veins.count(vein => vein.state == :cut) == 4
  expect lab.wounds.stumps(lab.dish, lab.figure.strands(lab.dish)).size == 4
}

test "a press on the dish touches it with any tool but the lens, even if it catches nothing" {
  var lab = Lab(two_flakes())
  bare = point(0.0, 400.0)
  lab.start_look(1, bare)
  lab.slide(1, point(15.0, 0.0))
  live_for(edit lab, 1s)
  expect not lab.is_touched
  match each(Move.pinch, Move.cut, Move.feed) {
    :pinch => lab.pinch(1, bare)
    :cut => lab.start_cut(1, bare)
    else => expect lab.toggle_flake(point(-270.0, 35.0)) fails NoRoom.too_close
  }

  lab.lift(1)
  live_for(edit lab, 1s)
  expect lab.is_touched
}

test "a press beyond the rim only touches the dish if it catches a vein, or swipes into it" {
  var lab = Lab(Scene.maze.grow(1))
  corner = point(-480.0, -480.0)
  lab.pinch(1, corner)
  lab.toggle_flake(corner)
  swipe(edit lab, corner, point(-400.0, -490.0))
  expect not lab.is_touched

  outermost = lab.figure.strands(lab.dish).max_by(strand => strand.middle.length())
    else panic("there are no veins")
  if each(true, false) {
    swipe(edit lab, corner, Point.zero())
  } else {
    lab.pinch(1, outermost.middle.normalize_or_zero() * 501.0)
  }

  expect lab.is_touched
}

// Fluid isn't kept within veins, so a sac that a pinch swells can draw more from one than it has.
test "a trunk that's pinched beside a flake is still drawn while it's overdrawn, and fills again" {
  var lab = Lab(two_flakes())
  for step in 0..12 {
    lab.pinch(if step == 10 { 2 } else { 1 }, point(if step == 11 { 202.8 } else { 0.0 }, 0.0))
    lab.advance(0.1, 4.0)
  }

  trunk = vein_at(lab.dish, 225.0, 0.0)
  expect -0.5 < lab.dish.fills[trunk] < 0.0
  expect lab.dish.width(trunk) == 0.2 * lab.dish.girth(trunk)
  expect_only_rounding_mended(lab.dish)
  lab.lift_all()
  lab.advance(0.1, 4.0)
  expect lab.dish.fills.all(fill => 0.0 < fill < 4.0)
}

test "however two fingers pinch around a flake, no vein is ever half a veinful below empty" {
  set_time_limit(2m)
  whole = Lab(two_flakes())
  var rng = random.new(1), overdrawn = 0
  for _ in 0..40 {
    var lab = copy whole
    for _ in 0..100 {
      if rng.chance(0.1) {
        lab.pinch(rng.below(2), point(150.0 + 150.0 * rng.float(), 60.0 * rng.float() - 30.0))
      }

      lab.dish.tick()
      expect lab.dish.fills.all(fill => -0.5 < fill < 4.0)
      expect_only_rounding_mended(lab.dish)
      if lab.dish.fills.any(fill => fill < -0.4) { overdrawn += 1 }
    }
  }

  expect overdrawn > 0
}

type Move = pinch | cut | feed | dab | look | slide | lift | wait

test "no mix of gestures by two fingers upsets the fluid or the springs" (
  moves: [(Move, Bool, i8, i8); 16],
) {
  set_time_limit(2m)
  var lab = Lab(two_flakes())
  for (move, is_second, x, y) in moves {
    finger = if is_second { 2 } else { 1 }
    place = point(2.6 * F64(x), 1.4 * F64(y))
    match move {
      :pinch => lab.pinch(finger, place)
      :cut => lab.start_cut(finger, place)
      :feed => lab.toggle_flake(place) catch :too_close {}
      :dab => lab.dab(finger, place, :wild)
      :look => lab.start_look(finger, place)
      :slide => lab.slide(finger, place)
      :lift => lab.lift(finger)
      :wait => lab.advance(0.1, 60.0)
    }

    expect_only_rounding_mended(lab.dish)
    pieces = lab.dish.web.piece_count()
    lab.advance(0.1, 4.0)
    expect_only_rounding_mended(lab.dish)
    expect lab.dish.web.piece_count() <= pieces
    expect lab.dish.fills.all(fill => -0.5 < fill < 4.0)
    expect lab.figure.strands(lab.dish).all(strand => strand.middle.length() < 500.0)
  }

  lab.lift_all()
  expect lab.dish.pinches.is_empty()
}
