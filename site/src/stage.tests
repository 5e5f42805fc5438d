import test_tabs { BrowserTab, css }
import ./geometry { polar }
import ./helpers { canvas, color, open_paused, pixel, reading }

with test_tabs

fn page() -> Text { css("html") }

// A step can only start within its target, so a place on the glass is measured from the page.
fn on_page(tab: BrowserTab, place: Point) -> Point {
  (dish, whole) = (tab.bounding_box(canvas()), tab.bounding_box(page()))
  pixel(tab, place) + point(dish.x - whole.x, dish.y - whole.y)
}

fn stroke_by_mouse(tab: BrowserTab, start: Point, end: Point) {
  (from, to) = (on_page(tab, start), on_page(tab, end))
  tab.point_at(page(), from.x, from.y)
  tab.pointer_down()
  tab.point_at(page(), to.x, to.y)
  tab.pointer_up()
}

test "a swipe that starts on the glass cuts right across" {
  set_time_limit(2m)
  tab = open_paused()
  tab.click("Cut")
  stroke_by_mouse(tab, point(-508.0, 0.0), point(508.0, 0.0))
  expect reading(tab, "pieces") == "2 pieces"
}

test "a wall that starts on the glass is laid from rim to rim" {
  set_time_limit(2m)
  tab = open_paused()
  tab.click("Wall")
  stroke_by_mouse(tab, point(-20.0, -508.0), point(-20.0, 508.0))
  expect reading(tab, "pieces") == "2 pieces"
  expect [-495.0, 495.0].all(y => color(tab, point(-20.0, y)).b == 0x63)
}

test "on a phone, a finger can cut from 4 mm beyond any side, and the page stays put" {
  set_time_limit(3m)
  tab = open_paused()
  tab.resize(360, 740)
  tab.click("Cut")
  start = each(point(-540.0, 0.0), point(540.0, 0.0), point(0.0, -540.0), point(0.0, 540.0))
  (from, to, dish_box) = (on_page(tab, start), on_page(tab, -start), tab.bounding_box(canvas()))
  tab.finger_down(page(), from.x, from.y)
  tab.finger_move(page(), to.x, to.y)
  tab.finger_up()
  expect reading(tab, "pieces") != "1 piece"
  expect tab.bounding_box(canvas()) == dish_box and not tab.overflows_horizontally(page())
}
