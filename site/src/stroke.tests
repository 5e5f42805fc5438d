// The Wall tool: how strokes lay fences, and clicks take them away.
import math { tau }
import random
import test_tabs { css, wait }
import ./fence { TooManyFences }
import ./geometry { point, polar }
import ./helpers/dishes { bottom, fence_lines, halfway, top, twin, two_flakes }
import ./helpers/gestures { click_fence, draw_fence, live_for, pieces_after }
import ./helpers/page {
  canvas, click_at, drag_pointer, fence_purple, move_to, next_picture, open_blank, open_paused,
  pixel, reading, shows,
}
import ./lab { Lab }

fn fence_ids(lab: Lab) -> List<Int> { lab.dish.fences.standing.keys() }

fn total_length(lab: Lab) -> F64 { fence_lines(lab).sum(line => distance(line.start, line.end)) }

test "a fence halves the opening dish however slowly it's drawn, and wherever the pixels fall" {
  set_time_limit(2m)
  var lab = twin()
  (steps, x) = (each(1, 7, 50, 700), each(-91.0, -90.0, -89.0))
  draw_fence(
    edit lab,
    List.filled_by(steps + 1, i => point(x, -490.0 + 980.0 * F64(i) / F64(steps))),
  )
  expect lab.dish.web.piece_count() == 2
  expect total_length(lab).is_near(980.0, 0.001) and fence_lines(lab).size <= 123
}

test "a fence that's drawn twice takes two clicks to open" {
  set_time_limit(2m)
  var lab = twin()
  for _ in 0..2 { draw_fence(edit lab, [top, bottom]) }
  click_fence(edit lab, halfway)
  expect fence_ids(lab).size == 1 and pieces_after(edit lab, 60s) == 2
  click_fence(edit lab, halfway)
  expect pieces_after(edit lab, 10s) == 1
}

test "a fence spares a vein that's dragged over it, and cuts it where it rests" {
  var lab = twin()
  lab.pinch(1, point(0.0, 320.0))
  lab.slide(1, point(0.0, 150.0))
  lab.advance(1.0, each(0.0, 1.0))
  held = lab.dish.pinches[0].id
  draw_fence(edit lab, [point(8.0, 120.0), point(8.0, 180.0)])
  lab.advance(0.1, 1.0)
  expect lab.dish.web.veins[held].is_living() and lab.fingers.map(finger => finger.id) == [1]
  expect distance(lab.figure.strand(lab.dish, held).middle, point(0.0, 150.0)) < 20.0
  draw_fence(edit lab, [point(8.0, 250.0), point(8.0, 390.0)])
  expect not lab.dish.web.veins[held].is_living()
  expect lab.fingers.is_empty() and lab.dish.pinches.is_empty()
}

test "the shortest stroke across any vein cuts it, however far it rests from its track" {
  set_time_limit(3m)
  var whole = twin(), rng = random.new(1)
  live_for(edit whole, 30s)
  for id, strand in whole.figure.strands(whole.dish) {
    if strand.width == 0.0 { continue }
    var lab = copy whole
    (place, step) = (strand.at(rng.float()), polar(4.1, tau * rng.float()))
    draw_fence(edit lab, [place - step, place + step])
    expect lab.dish.web.veins[id].state == :vacant and lab.wounds == whole.wounds
  }
}

test "a press is a click until it has strayed 0.8 mm, and a stroke even if it then comes back" {
  var lab = Lab(two_flakes())
  draw_fence(edit lab, [point(0.0, 300.0), point(7.9, 300.0), point(-7.9, 300.0)])
  expect fence_ids(lab).is_empty() and lab.is_touched
  draw_fence(edit lab, [point(0.0, 300.0), point(8.0, 300.0), point(0.0, 300.0)])
  expect fence_ids(lab).size == 1
  draw_fence(edit lab, [point(0.0, 300.0), point(7.9, 300.0)])
  expect fence_ids(lab).is_empty()
}

test "a click takes the nearest fence within 3 mm, or the newest of two that are as near" {
  var lab = Lab(two_flakes())
  (start, end) = (point(-100.0, 200.0), point(300.0, 333.0))
  draw_fence(edit lab, [start, end])
  draw_fence(edit lab, List.filled_by(8, i => end.mix(start, F64(i) / 7.0)))
  draw_fence(edit lab, [point(-200.0, -300.0), point(200.0, -300.0)])
  draw_fence(edit lab, [point(-200.0, -260.0), point(200.0, -260.0)])
  for (place, gone) in [
    (point(0.0, -330.1), 0),
    (point(0.0, -330.0), 3),
    (point(0.0, -281.0), 3),
    (point(0.0, -280.0), 4),
    (start.mix(end, each(0.1, 0.3, 0.5, 0.7)) + 9.0, 2),
  ] {
    var clicked = copy lab
    click_fence(edit clicked, place)
    expect fence_ids(clicked) == [1, 2, 3, 4].filter(id => id != gone)
  }
}

test "an interrupted press removes nothing, and an interrupted stroke keeps what it drew" {
  var lab = Lab(two_flakes())
  lab.start_fence(1, top)
  lab.slide(1, halfway)
  lab.start_fence(2, halfway)
  lab.lift_all()
  lab.slide(1, bottom)
  for finger in 1..=2 { lab.finish(finger) }
  expect fence_lines(lab) == [Segment { start: top, end: halfway }]
}

test "two fingers draw a fence each, and a stroke ends if its fence is clicked away" {
  var lab = Lab(two_flakes())
  for finger in 1..=2 { lab.start_fence(finger, point(100.0 * F64(finger), 0.0)) }
  for y in [50.0, 100.0, 150.0] {
    for finger in 1..=2 { lab.slide(finger, point(100.0 * F64(finger), y)) }
    if y == 100.0 { click_fence(edit lab, point(100.0, 20.0)) }
  }

  expect total_length(lab) == 150.0 and fence_lines(lab).all(line => line.end.x == 200.0)
}

test "a stroke ends by itself after 40 cm, and letting go afterward is no click" {
  var lab = Lab(two_flakes())
  lab.start_fence(1, point(-300.0, 0.0))
  for i in 1..=9 {
    lab.slide(1, point(if i % 2 == 1 { 300.0 } else { -300.0 }, 0.0))
    expect lab.fingers.is_empty() == (i >= 7)
  }

  lab.finish(1)
  expect total_length(lab).is_near(4000.0, 0.001)
  expect distance(fence_lines(lab)[6].end, point(100.0, 0.0)) < 0.001
}

test "a stroke lays nothing beyond the rim, and is still one fence when it comes back" {
  var lab = Lab(two_flakes())
  draw_fence(edit lab, [point(-480.0, -480.0), point(-300.0, -490.0)])
  expect fence_ids(lab).is_empty() and not lab.is_touched
  draw_fence(edit lab, [
    point(900.0, 0.0), point(0.0, 0.0), point(0.0, 900.0), point(-900.0, 900.0), point(-900.0, 0.0),
    point(-400.0, 0.0),
  ])
  expect fence_ids(lab).size == 1 and total_length(lab).is_near(1100.0, 0.001) and lab.is_touched
}

test "of two fingers that both draw a fortieth fence, the second is refused and cuts nothing" {
  var lab = Lab(two_flakes())
  for i in 0..39 {
    draw_fence(edit lab, [point(F64(i), 300.0), point(F64(i), 320.0)])
  }

  lab.start_fence(1, point(0.0, 300.0))
  lab.start_fence(2, point(0.0, -300.0))
  lab.slide(2, point(0.0, -250.0))
  before = copy lab.dish
  expect lab.slide(1, point(0.0, -100.0)) fails TooManyFences {}
  lab.slide(1, point(0.0, 300.0))
  lab.finish(1)
  expect lab.dish.web == before.web
    and lab.dish.fences == before.fences
    and fence_ids(lab).size == 40
}

test "a fence shows and cuts as it's drawn, and the halves join once it's clicked away"
    with test_tabs {
  set_time_limit(3m)
  tab = open_paused()
  tab.click("Wall")
  whole = reading(tab, "veins")
  move_to(tab, top)
  tab.pointer_down()
  move_to(tab, halfway)
  expect shows(tab, point(-90.0, -200.0), fence_purple)
    and not shows(tab, point(-90.0, 200.0), fence_purple)
  expect reading(tab, "veins") != whole
  move_to(tab, bottom)
  tab.pointer_up()
  figures = tab.texts(css(".lens dd"))
  expect reading(tab, "pieces") == "2 pieces" and figures[0] == figures[1]
  expect reading(tab, "walled-off") == ""

  tab.click("Fast")
  wait(2s)
  picture = next_picture(tab)
  for i in -48..=48 {
    expect picture.shows(point(-90.0, 10.0 * F64(i)), fence_purple)
  }

  click_at(tab, halfway)
  expect not shows(tab, halfway, fence_purple)
  wait(2300ms)
  expect reading(tab, "pieces") == "1 piece"
}

test "a press on a fence only takes it away if it's let go, by finger or by key" with test_tabs {
  set_time_limit(3m)
  tab = open_blank()
  tab.press("w")
  on_fence = point(0.0, 300.0)
  drag_pointer(tab, point(0.0, -300.0), point(0.0, 400.0))
  at = pixel(tab, on_fence)
  tab.finger_down(canvas(), at.x, at.y)
  tab.cancel_touch()
  tab.finger_down(canvas(), at.x, at.y)
  tab.hide()
  tab.show()
  tab.finger_up()
  tab.focus(canvas())
  tab.key_down("space")
  tab.press("tab")
  tab.focus(canvas())
  tab.key_up("space")
  expect shows(tab, on_fence, fence_purple)
  if each(true, false) {
    tab.press("space")
  } else {
    tab.finger_down(canvas(), at.x, at.y)
    tab.finger_up()
  }

  expect not shows(tab, on_fence, fence_purple)
}

test "a dish holds forty fences, which are put aside and come back with it" with test_tabs {
  set_time_limit(5m)
  tab = open_blank()
  tab.press("w")
  refusal = "The dish holds 40 of your walls. Take one away first."
  places = List.filled_by(39, i => polar(400.0, 0.15 * F64(i)))
  for place in places { drag_pointer(tab, place * 0.97, place * 1.03) }
  tab.focus(canvas())
  for _ in 0..18 { tab.press("up") }
  tab.key_down("space")
  for _ in 0..3 { tab.press("right") }
  tab.key_up("space")
  on_fences = places + [point(14.0, -252.0)]
  expect not tab.is_visible(refusal)

  whole = reading(tab, "veins")
  (start, end, across) = (point(-300.0, 0.0), point(300.0, 0.0), point(-250.0, 0.0))
  drag_pointer(tab, start, end)
  expect tab.is_visible(refusal)
    and not shows(tab, across, fence_purple)
    and reading(tab, "veins") == whole

  for (label, count) in [("Blank", 0), ("Back to the last dish", 40)] {
    tab.click(label)
    picture = next_picture(tab)
    expect on_fences.count(place => picture.shows(place, fence_purple)) == count
  }

  click_at(tab, places[20])
  drag_pointer(tab, start, end)
  expect not shows(tab, places[20], fence_purple) and shows(tab, across, fence_purple)
}
