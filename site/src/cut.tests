// Cut: what a click or a swipe cuts, and what that does at once. Healing is in wounds.tests.
import math { tau }
import random { Rng }
import test_tabs
import ./flow { Flow }
import ./geometry { point, polar }
import ./helpers/dishes {
  blank, bottom, grid, halved, living_count, tag_tips, top, twin, two_flakes, vein_at, widest_trunk,
}
import ./helpers/gestures { live_for, pieces_after, swipe }
import ./helpers/models { flooded_count }
import ./helpers/page {
  click_at, color, drag_pointer, open_paused, reading, shows, shows_slime, tag_cream,
}
import ./lab { Lab }
import ./scene { Scene }

test "a click cuts one vein, which doesn't part the web" {
  var lab = Lab(two_flakes())
  lab.start_cut(1, point(15.0, 3.0))
  expect lab.dish.web.veins.count(vein => vein.state == :cut) == 1
  expect lab.dish.web.veins[vein_at(lab.dish, 15.0, 0.0)].state == :cut
  expect lab.dish.web.piece_count() == 1
}

test "a click that slips by a pixel still cuts just one vein" {
  var lab = Lab(two_flakes())
  swipe(edit lab, point(7.0, 0.0), point(7.0, 1.4))
  expect lab.dish.web.veins.count(vein => vein.state == :cut) == 1
}

test "an unsteady click anywhere on any vein cuts one vein, and leaves no scratch" {
  set_time_limit(2m)
  whole = twin()
  var rng = random.new(1)
  for strand in whole.figure.strands(whole.dish) {
    if strand.width == 0.0 { continue }
    var lab = copy whole
    place = strand.at(rng.float())
    lab.start_cut(1, place)

    // This is up to two pixels on a phone.
    for _ in 0..3 {
      lab.slide(1, place + polar(6.0 * rng.float(), tau * rng.float()))
    }

    expect lab.dish.web.veins.count(vein => vein.state == :cut) == 1
    expect lab.wounds.scratches.is_empty()
  }
}

test "one quick swipe cuts all that it crosses, and each half gets a tag" {
  lab = halved()
  expect lab.dish.web.piece_count() == 2
  expect tag_tips(lab).map(place => place.x > 15.0).sorted() == [false, true]
}

test "a swipe spares a vein that it passes close by" {
  var lab = Lab(two_flakes())
  edge = lab.figure.strand(lab.dish, vein_at(lab.dish, -255.0, -150.0))
  for (gap, cuts) in [(4.0, 0), (0.0, 1)] {
    swipe(edit lab, point(edge.middle.x, -300.0), edge.middle - point(0.0, edge.width / 2.0 + gap))
    expect lab.dish.web.veins.count(vein => vein.state == :cut) == cuts
  }
}

test "a swipe that creeps a pixel at a time cuts the same veins as a quick one" {
  set_time_limit(2m)
  whole = twin()
  var rng = random.new(1)
  for _ in 0..20 {
    (start, step) = (polar(300.0 * rng.float(), tau * rng.float()), polar(1.0, tau * rng.float()))
    steps = rng.between(10, 50)
    var quick = copy whole, slow = copy whole
    swipe(edit quick, start, start + step * F64(steps))
    slow.start_cut(1, start)
    for taken in 1..=steps { slow.slide(1, start + step * F64(taken)) }
    expect slow.dish.web.veins == quick.dish.web.veins and not slow.wounds.scratches.is_empty()
  }
}

test "a swipe through a flake can part both halves from it, and so starve them" {
  set_time_limit(2m)
  var lab = blank()
  (x, found, survivors) = each((4.0, 0, 0), (8.0, 1, 1))
  swipe(edit lab, point(x, -200.0), point(x, 200.0))
  expect lab.dish.web.piece_count() == 2
  expect lab.dish.flakes.size == 1 and lab.dish.found_flake_count() == found
  expect pieces_after(edit lab, 40s) == survivors
}

test "veins that are dragged under a still blade are only cut at its next move" {
  var lab = blank()
  is_dragged = each(true, false)
  lab.start_cut(1, point(-260.0, 0.0))
  lab.slide(1, point(-250.0, 0.0))
  if is_dragged {
    lab.pinch(2, point(-100.0, 0.0))
    lab.slide(2, point(-350.0, 0.0))
  }

  live_for(edit lab, 2s, speed: 0.0)
  expect living_count(lab) == 93
  lab.slide(1, point(-250.0, 10.0))
  expect living_count(lab) == if is_dragged { 91 } else { 93 }
}

test "a swipe from rim to rim splits a web that's springing back, whenever it comes" {
  set_time_limit(3m)

  // The blade moves in every frame of an ordinary screen, so the web can slip by between moves.
  frame = 16ms
  var released = twin()
  released.pinch(1, point(0.0, 320.0))
  released.slide(1, point(0.0, 80.0))
  live_for(edit released, frame * 62, frame: frame)
  released.lift(1)
  live_for(edit released, frame * each(16, 0, 4, 8, 12, 20, 24, 31), frame: frame)
  for x in -5..=5 {
    var lab = copy released
    lab.start_cut(1, point(10.0 * F64(x), 490.0))
    for move in 1..=35 {
      live_for(edit lab, frame, frame: frame)
      lab.slide(1, point(10.0 * F64(x), 490.0 - 28.0 * F64(move)))
    }

    expect lab.dish.web.piece_count() > 1
  }
}

test "however the web is thrown about, a swipe from rim to rim splits it and a click snips one vein" {
  set_time_limit(3m)
  whole = Lab(each(Scene.wild, Scene.maze).grow(1))
  var rng = random.new(each(1, 2))
  for _ in 0..20 {
    var lab = copy whole
    speed = [0.0, 1.0, 4.0][rng.below(3)]
    (start, moves) = (polar(490.0 + 60.0 * rng.float(), tau * rng.float()), rng.between(2, 30))
    end = polar(500.0, start.y.atan2(start.x) + tau * (0.45 + 0.1 * rng.float()))
    for finger in 1..=2 {
      lab.pinch(finger, polar(450.0 * rng.float(), tau * rng.float()))
    }

    lab.throw_about(edit rng, speed)

    var clicked = copy lab
    spot = polar(300.0 * rng.float(), tau * rng.float())
    clicked.start_cut(9, spot)
    clicked.throw_about(edit rng, speed)
    clicked.slide(9, spot + 3.0)
    clicked.finish(9)
    expect clicked.dish.web.veins.count(vein => vein.state == :cut) <= 1

    lab.start_cut(9, start)
    for move in 1..=moves {
      lab.throw_about(edit rng, speed)
      lab.slide(9, start.mix(end, F64(move) / F64(moves)))
    }

    expect lab.dish.web.piece_count() > 1
  }
}

// Fingers 1 and 2 may jerk the web or let it go, and then a frame passes.
fn Lab.throw_about(edit self, edit rng: Rng, speed: F64) {
  for finger in 1..=2 {
    if rng.chance(0.5) {
      @slide(finger, polar(500.0 * rng.float(), tau * rng.float()))
    }

    if rng.chance(0.05) { @lift(finger) }
  }

  @advance(0.1 * rng.float(), speed)
}

test "cutting the vein that another finger holds ends that pinch" {
  var lab = Lab(two_flakes())
  lab.pinch(1, point(15.0, 0.0))
  lab.pinch(2, point(105.0, 0.0))
  swipe(edit lab, point(15.0, -300.0), point(15.0, 300.0))
  expect lab.fingers.map(finger => finger.id) == [2] and lab.dish.pinches.size == 1
}

test "a cut while time is paused doesn't send a trunk's flow down a thread" {
  var lab = twin()
  swipe(edit lab, top, bottom)
  for id, flow in lab.dish.web.flows {
    if lab.dish.girth(id) < 0.6 { expect max(flow.at_from.abs(), flow.at_to.abs()) < 20_000 }
  }

  expect lab.dish.web.flows.any(flow => flow.at_to.abs() > 1_000_000)
}

test "a cut in one piece changes the flow there, and not in another" {
  var lab = halved()
  live_for(edit lab, 1s)
  var dish = copy lab.dish
  before = copy dish.web.flows
  dish.cut([vein_at(dish, -105.0, 0.0)])
  beside = vein_at(dish, -105.0, 30.0)
  expect dish.web.flows[beside].at_to.abs() > before[beside].at_to.abs()
  for id, track in dish.agar.tracks {
    if track.middle.x > 15.0 { expect dish.web.flows[id] == before[id] }
  }
}

test "a dish can be cut before its first tick, and stays still" {
  var dish = grid(_ => true)
  dish.cut([0])
  expect dish.web.flows.all(flow => flow == Flow {})
}

test "a snipped vein is no longer drawn" with test_tabs {
  set_time_limit(2m)
  (tab, lab) = (open_paused(), twin())
  middle = lab.figure.strand(lab.dish, widest_trunk(lab)).middle
  expect shows_slime(tab, middle)
  tab.click("Cut")
  click_at(tab, middle)
  expect color(tab, middle).a == 0 and reading(tab, "pieces") == "1 piece"
}

test "the counts follow each cut, even while time is paused" with test_tabs {
  set_time_limit(2m)
  tab = open_paused()
  var lab = twin()
  expect reading(tab, "pieces") == "1 piece" and reading(tab, "flakes") == "6 of 6 flakes found"
  tab.click("Cut")
  strokes = [(top, bottom), (point(-490.0, 90.0), point(490.0, 90.0))]
  for (start, end) in strokes {
    drag_pointer(tab, start, end)
    swipe(edit lab, start, end)
    living = lab.figure.strands(lab.dish).count(strand => strand.width > 0.0)
    expect reading(tab, "pieces") == "{flooded_count(lab)} pieces"
    expect reading(tab, "veins") == "{living.with_commas()} veins"
  }

  expect flooded_count(lab) >= 4
  for place in tag_tips(lab) {
    lean = if place.length() > 400.0 { -place.normalize_or_zero() } else { point(0.0, -1.0) }
    expect shows(tab, place + lean * 12.0, tag_cream)
  }
}
