import test_tabs { BrowserTab, css, wait }
import ./geometry { point, polar }
import ./helpers/dishes { blank, bottom, halfway, top, twin }
import ./helpers/gestures { draw_fence }
import ./helpers/page {
  canvas, click_at, color, drag_pointer, fence_purple, move_to, next_picture, no_entry_pink,
  open_blank, open_paused, pixel, reading, shows,
}

with test_tabs

fn shows_mark(tab: BrowserTab, flake: Point) -> Bool {
  picture = next_picture(tab)
  [point(30.0, 0.0), point(0.0, -30.0), Point.zero()].all(
    out => picture.shows(flake + out, no_entry_pink)
  )
}

test "a wall shows and cuts as it's drawn, and the halves join once it's clicked away" {
  set_time_limit(3m)
  tab = open_paused()
  tab.click("Wall")
  whole = reading(tab, "veins")
  move_to(tab, top)
  tab.pointer_down()
  move_to(tab, halfway)
  expect shows(tab, point(-90.0, -200.0), fence_purple)
    and not shows(tab, point(-90.0, 200.0), fence_purple)
  expect reading(tab, "veins") != whole
  move_to(tab, bottom)
  tab.pointer_up()
  figures = tab.texts(css(".lens dd"))
  expect reading(tab, "pieces") == "2 pieces" and figures[0] == figures[1]
  expect reading(tab, "walled-off") == ""

  tab.click("Fast")
  wait(2s)
  picture = next_picture(tab)
  for i in -48..=48 {
    expect picture.shows(point(-90.0, 10.0 * F64(i)), fence_purple)
  }

  click_at(tab, halfway)
  expect not shows(tab, halfway, fence_purple)
  wait(2300ms)
  expect reading(tab, "pieces") == "1 piece"
}

test "a dragged vein is painted over a wall" {
  set_time_limit(2m)
  tab = open_paused()
  var lab = twin()
  (start, end) = (point(-60.0, 200.0), point(60.0, 200.0))
  tab.click("Wall")
  drag_pointer(tab, start, end)
  draw_fence(edit lab, [start, end])
  expect shows(tab, point(0.0, 200.0), fence_purple)
  id = lab.figure.nearest_vein(lab.dish, point(0.0, 320.0), 30.0) else panic("there's no trunk")
  tab.click("Pinch")
  move_to(tab, lab.figure.strand(lab.dish, id).middle)
  tab.pointer_down()
  move_to(tab, point(0.0, 200.0))
  wait(500ms)
  seen = color(tab, point(0.0, 200.0))
  expect seen.r > seen.g > seen.b
}

test "a penned flake is marked and counted just while it's walled off, and nothing moves on a phone" {
  set_time_limit(3m)
  tab = open_blank()
  tab.press("w")
  tab.resize(each(320, 1280), 800, pixel_ratio: 2.5)
  expect reading(tab, "pieces") == "1 piece" and reading(tab, "flakes") == "1 of 1 flake found"
  dish_box = tab.bounding_box(canvas())
  move_to(tab, point(250.0, -100.0))
  tab.pointer_down()
  for (x, y) in [(450.0, -100.0), (450.0, 100.0), (250.0, 100.0), (250.0, -100.0)] {
    move_to(tab, point(x, y))
  }

  tab.pointer_up()
  expect shows(tab, point(450.0, 100.0), fence_purple)
    and not tab.has_text(css(".census"), "walled off")
  lab = blank()
  oat = lab.figure.place(lab.dish.agar.nearest_junction(point(350.0, 0.0)))
  tab.click("Feed")
  click_at(tab, point(350.0, 0.0))
  expect reading(tab, "flakes") == "1 of 2 flakes found"
    and reading(tab, "walled-off") == "1 walled off"
  expect shows_mark(tab, oat) and not shows_mark(tab, lab.figure.place(lab.dish.flakes[0].junction))
  expect tab.bounding_box(canvas()) == dish_box and not tab.overflows_horizontally(css("html"))
  for label in ["Pinch", "Wall", "Tokyo", "Blank"] { expect not tab.overflows_horizontally(label) }

  tab.click("Wall")
  click_at(tab, point(250.0, 0.0))
  expect not shows_mark(tab, oat) and not tab.has_text(css(".census"), "walled off")
}

test "a dab beside a walled-off flake takes its mark away at once" {
  set_time_limit(3m)
  (tab, lab) = (open_blank(), blank())
  oat = lab.figure.place(lab.dish.agar.nearest_junction(point(350.0, 200.0)))
  tab.press("w")
  drag_pointer(tab, point(180.0, -490.0), point(180.0, 490.0))
  tab.click("Feed")
  click_at(tab, point(350.0, 200.0))
  expect reading(tab, "walled-off") == "1 walled off" and shows_mark(tab, oat)
  tab.click("Dab")
  click_at(tab, point(350.0, -100.0))
  expect reading(tab, "pieces") == "2 pieces" and reading(tab, "walled-off") == ""
  expect not shows_mark(tab, oat)
  tab.click("Fast")
  wait(7s)
  expect reading(tab, "flakes") == "2 of 2 flakes found"
}

test "a press on a wall only takes it away if it's let go, by finger or by key" {
  set_time_limit(3m)
  tab = open_blank()
  tab.press("w")
  on_wall = point(0.0, 300.0)
  drag_pointer(tab, point(0.0, -300.0), point(0.0, 400.0))
  at = pixel(tab, on_wall)
  tab.finger_down(canvas(), at.x, at.y)
  tab.cancel_touch()
  tab.finger_down(canvas(), at.x, at.y)
  tab.hide()
  tab.show()
  tab.finger_up()
  tab.focus(canvas())
  tab.key_down("space")
  tab.press("tab")
  tab.focus(canvas())
  tab.key_up("space")
  expect shows(tab, on_wall, fence_purple)
  if each(true, false) {
    tab.press("space")
  } else {
    tab.finger_down(canvas(), at.x, at.y)
    tab.finger_up()
  }

  expect not shows(tab, on_wall, fence_purple)
}

test "a dish holds forty walls, which are put aside and come back with it" {
  set_time_limit(5m)
  tab = open_blank()
  tab.press("w")
  refusal = "The dish holds 40 of your walls. Take one away first."
  places = List.filled_by(39, i => polar(400.0, 0.15 * F64(i)))
  for place in places { drag_pointer(tab, place * 0.97, place * 1.03) }
  tab.focus(canvas())
  for _ in 0..18 { tab.press("up") }
  tab.key_down("space")
  for _ in 0..3 { tab.press("right") }
  tab.key_up("space")
  walls = places + [point(14.0, -252.0)]
  expect not tab.is_visible(refusal)

  whole = reading(tab, "veins")
  (start, end, across) = (point(-300.0, 0.0), point(300.0, 0.0), point(-250.0, 0.0))
  drag_pointer(tab, start, end)
  expect tab.is_visible(refusal)
    and not shows(tab, across, fence_purple)
    and reading(tab, "veins") == whole

  for (label, count) in [("Blank", 0), ("Back to the last dish", 40)] {
    tab.click(label)
    picture = next_picture(tab)
    expect walls.count(place => picture.shows(place, fence_purple)) == count
  }

  click_at(tab, places[20])
  drag_pointer(tab, start, end)
  expect not shows(tab, places[20], fence_purple) and shows(tab, across, fence_purple)
}

test "each dish shows just its own walls, after going back and at any size" {
  set_time_limit(3m)
  tab = open_blank()
  tab.press("w")
  (left, right) = (point(-300.0, 0.0), point(300.0, 0.0))
  drag_pointer(tab, left - 50.0, left + 50.0)
  tab.click("Tokyo")
  drag_pointer(tab, right - 50.0, right + 150.0)
  at_sea = right + 140.0
  expect shows(tab, at_sea, fence_purple) and not shows(tab, left, fence_purple)
  tab.click("Back to the last dish")
  expect shows(tab, left, fence_purple) and not shows(tab, at_sea, fence_purple)
  tab.resize(700, 900)
  expect shows(tab, left, fence_purple) and not shows(tab, left + point(20.0, -20.0), fence_purple)
}
