import test_tabs { wait }
import ./geometry { point }
import ./helpers/dishes { twin }
import ./helpers/gestures { draw_fence }
import ./helpers/page { color, drag_pointer, fence_purple, move_to, open_blank, open_paused, shows }

with test_tabs

test "a dragged vein is painted over a fence" {
  set_time_limit(2m)
  tab = open_paused()
  var lab = twin()
  (start, end) = (point(-60.0, 200.0), point(60.0, 200.0))
  tab.click("Wall")
  drag_pointer(tab, start, end)
  draw_fence(edit lab, [start, end])
  expect shows(tab, point(0.0, 200.0), fence_purple)
  id = lab.figure.nearest_vein(lab.dish, point(0.0, 320.0), 30.0) else panic("there's no trunk")
  tab.click("Pinch")
  move_to(tab, lab.figure.strand(lab.dish, id).middle)
  tab.pointer_down()
  move_to(tab, point(0.0, 200.0))
  wait(500ms)
  seen = color(tab, point(0.0, 200.0))
  expect seen.r > seen.g > seen.b
}

test "each dish shows just its own fences, after going back and at any size" {
  set_time_limit(3m)
  tab = open_blank()
  tab.press("w")
  (left, right) = (point(-300.0, 0.0), point(300.0, 0.0))
  drag_pointer(tab, left - 50.0, left + 50.0)
  tab.click("Tokyo")
  drag_pointer(tab, right - 50.0, right + 150.0)
  at_sea = right + 140.0
  expect shows(tab, at_sea, fence_purple) and not shows(tab, left, fence_purple)
  tab.click("Back to the last dish")
  expect shows(tab, left, fence_purple) and not shows(tab, at_sea, fence_purple)
  tab.resize(700, 900)
  expect shows(tab, left, fence_purple) and not shows(tab, left + point(20.0, -20.0), fence_purple)
}
