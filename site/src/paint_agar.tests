import test_tabs { BrowserTab, css, wait }
import ./geometry { point }
import ./helpers { move_to, open_paused, pixel }

fn film_opacity(tab: BrowserTab, place: Point) -> Int {
  at = pixel(tab, place)
  tab.color_at(css("#film"), at.x, at.y).a
}

test "slime that's dragged to the right rim glows there, and not at the left one" with test_tabs {
  set_time_limit(2m)
  tab = open_paused()
  (left, right) = (point(-492.0, 75.0), point(492.0, 60.0))
  move_to(tab, point(400.0, 60.0))
  faint = film_opacity(tab, right)
  tab.pointer_down()
  move_to(tab, right)
  wait(500ms)
  expect film_opacity(tab, right) > faint and film_opacity(tab, left) == 0
}
