import test_tabs { css, wait }
import ./figure { Figure }
import ./geometry { point }
import ./helpers/dishes { bottom, divide, halfway, halved, top, twin, two_flakes, vein_at }
import ./helpers/gestures { click_fence, draw_fence, live_for, pieces_after, swipe, tick_for }
import ./helpers/page { drag_pointer, open_paused, reading }
import ./lab { Lab }
import ./pulse { ticks_per_second }
import ./scene { Scene }

// How much bare agar shows between two stumps, which are painted with round tips.
fn gap_between(stumps: [Strand]) -> F64 {
  [a, b] = stumps else panic("a vein has two stumps")
  distance(a.end, b.end) - (a.width + b.width) / 2.0
}

test "the stumps of a short, stout trunk don't touch" {
  dish = two_flakes()
  trunk = Strand {
    start: point(0.0, 0.0),
    middle: point(10.0, 0.0),
    end: point(20.0, 0.0),
    width: 15.0,
  }

  var wounds = Wounds()
  wounds.sever(vein_at(dish, 15.0, 0.0), trunk.width, dish.seconds())
  expect gap_between(wounds.stumps(dish, List.filled(dish.fills.size, trunk))) > 0.0
}

test "whichever vein is cut, its stumps show with a gap between them, from first to last" {
  set_time_limit(2m)
  var dish = each(Scene.wild, Scene.maze, Scene.tokyo, Scene.blank).grow(1)
  tick_for(edit dish, 60s)
  strands = Figure(dish).strands(dish)
  for id, strand in strands {
    if strand.width == 0.0 { continue }
    for age in [0.0, 0.05, 0.2, 1.0, 4.0] {
      var wounds = Wounds()
      wounds.sever(id, strand.width, dish.seconds() - age)
      stumps = wounds.stumps(dish, strands)
      expect gap_between(stumps) > 2.0 and stumps.all(stump => stump.width > 0.0)
    }
  }
}

test "a fence that's laid over a fresh wound hides its stumps" {
  var dish = two_flakes(), wounds = Wounds()
  strands = Figure(dish).strands(dish)
  wounds.sever(vein_at(dish, 15.0, 0.0), 10.0, dish.seconds())
  expect wounds.stumps(dish, strands).size == 2
  dish.lay_fence(1, Segment { start: point(9.0, -5.0), end: point(9.0, 5.0) }, [])
  expect wounds.stumps(dish, strands).is_empty()
}

test "a junction that's cut out leaves stumps only on the web around it" {
  var lab = Lab(two_flakes())
  swipe(edit lab, point(-3.0, -3.0), point(3.0, 3.0))
  expect lab.dish.web.veins.count(vein => vein.state == :cut) == 4
  expect lab.wounds.stumps(lab.dish, lab.figure.strands(lab.dish)).size == 4
}

test "a wound heals twenty seconds after the last time that it was cut, to the tick" {
  var dish = two_flakes()
  (once, twice) = (vein_at(dish, 15.0, 0.0), vein_at(dish, 15.0, 30.0))
  dish.cut([once, twice])
  for tick in 1..=25 * ticks_per_second {
    dish.tick()
    if tick == 5 * ticks_per_second { dish.cut([twice]) }
    expect (dish.web.veins[once].state == :cut) == (tick < 20 * ticks_per_second)
    expect (dish.web.veins[twice].state == :cut) == (tick < 25 * ticks_per_second)
  }

  expect dish.seconds() == 40.0 + 25.0 and healing_seconds == 20.0
}

test "a wound heals on time, whether a fence is laid over it before or after, or taken away" {
  var dish = two_flakes()
  trunk = vein_at(dish, 15.0, 0.0)
  (laid_at, removed_at) = each((0, 0), (0, 200), (0, 450), (50, 50), (50, 450))
  for tick in 0..500 {
    if tick == laid_at { dish.lay_fence(1, divide, []) }
    if tick == removed_at { dish.remove_fence(1) }
    if tick == 10 { dish.cut([trunk]) }
    expect (dish.web.veins[trunk].state == :cut) == (10 <= tick < 410)
    dish.tick()
  }
}

test "a wound stays open for twenty seconds, and then the halves find each other" {
  var lab = halved()
  live_for(edit lab, 19s)
  expect lab.dish.web.piece_count() == 2 and lab.wounds.scratches.size == 1
  live_for(edit lab, 11s)
  expect lab.dish.web.piece_count() == 1 and lab.wounds == Wounds()
}

test "a wound under a fence lasts its twenty seconds, and the fence outlasts it" {
  set_time_limit(2m)
  var lab = twin()
  swipe(edit lab, top, bottom)
  draw_fence(edit lab, [top, bottom])
  var opened = copy lab
  click_fence(edit opened, halfway)
  expect pieces_after(edit opened, 19s) > 1 and pieces_after(edit opened, 11s) == 1
  expect pieces_after(edit lab, 60s) == 2
}

test "a split slime stays split while paused, and is soon whole again at the fast pace"
    with test_tabs {
  set_time_limit(3m)
  tab = open_paused()
  tab.click("Cut")
  drag_pointer(tab, top, bottom)
  before = tab.texts(css(".census"))
  wait(2s)
  expect tab.texts(css(".census")) == before
  tab.click("Fast")
  wait(4500ms)
  expect reading(tab, "pieces") != "1 piece"
  wait(3s)
  expect reading(tab, "pieces") == "1 piece"
}

test "a wound lasts twenty seconds, of which the fast pace passes four in each one" with test_tabs {
  set_time_limit(3m)
  (tab, lab) = (open_paused(), twin())
  place = lab.figure.place(lab.watched)
  tab.click("Cut")
  drag_pointer(tab, place - 3.0, place + 3.0)
  tab.click("Fast")
  wait(4s)
  tab.click("Live")
  wait(3800ms)
  expect tab.count(css(".vein.cut")) > 0
  wait(400ms)
  expect tab.count(css(".vein.cut")) == 0
}
