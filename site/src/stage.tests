// How presses reach the dish, from the glass around it too.
import test_tabs { BoundingBox, BrowserTab, css }
import ./geometry { polar }
import ./helpers/page { canvas, fence_purple, open_paused, pixel, reading, shows }

with test_tabs

fn page() -> Text { css("html") }

// A step can only start within its target, so a place on the glass is measured from the page.
fn on_page(tab: BrowserTab, place: Point) -> Point {
  (dish, whole) = (tab.bounding_box(canvas()), tab.bounding_box(page()))
  pixel(tab, place) + point(dish.x - whole.x, dish.y - whole.y)
}

fn stroke_by_mouse(tab: BrowserTab, start: Point, end: Point) {
  (from, to) = (on_page(tab, start), on_page(tab, end))
  tab.point_at(page(), from.x, from.y)
  tab.pointer_down()
  tab.point_at(page(), to.x, to.y)
  tab.pointer_up()
}

test "a swipe that starts on the glass cuts right across" {
  set_time_limit(2m)
  tab = open_paused()
  tab.click("Cut")
  stroke_by_mouse(tab, point(-508.0, 0.0), point(508.0, 0.0))
  expect reading(tab, "pieces") == "2 pieces"
}

test "a fence that starts on the glass is laid from rim to rim" {
  set_time_limit(2m)
  tab = open_paused()
  tab.click("Wall")
  stroke_by_mouse(tab, point(-20.0, -508.0), point(-20.0, 508.0))
  expect reading(tab, "pieces") == "2 pieces"
  expect [-495.0, 495.0].all(y => shows(tab, point(-20.0, y), fence_purple))
}

test "on a phone, a finger can cut from 4 mm beyond any side, and the page stays put" {
  set_time_limit(3m)
  tab = open_paused()
  tab.resize(360, 740)
  tab.click("Cut")
  start = each(point(-540.0, 0.0), point(540.0, 0.0), point(0.0, -540.0), point(0.0, 540.0))
  (from, to, dish_box) = (on_page(tab, start), on_page(tab, -start), tab.bounding_box(canvas()))
  tab.finger_down(page(), from.x, from.y)
  tab.finger_move(page(), to.x, to.y)
  tab.finger_up()
  expect reading(tab, "pieces") != "1 piece"
  expect tab.bounding_box(canvas()) == dish_box and not tab.overflows_horizontally(page())
}

fn holds(box: BoundingBox, spot: Point, margin: F64) -> Bool {
  -margin <= spot.x - box.x <= box.width + margin
    and -margin <= spot.y - box.y <= box.height + margin
}

// The pointer is let go at the page's corner, so that no button is clicked.
fn takes_a_press(tab: BrowserTab, spot: Point) -> Bool {
  tab.point_at(page(), spot.x, spot.y)
  tab.pointer_down()
  is_held = tab.count(css("#slime.held")) == 1
  tab.point_at(page(), 1.0, 1.0)
  tab.pointer_up()
  is_held
}

test "on any screen, a stroke can start 5 mm out all round the rim, except on a button" {
  set_time_limit(5m)
  tab = open_paused()
  (width, height) = each((320, 640), (620, 900), (1000, 900), (1280, 800))
  tab.resize(width, height)
  tab.click(if width < 1000 { "Cut" } else { "Wall" })
  screen = BoundingBox { x: 0.0, y: 0.0, width: F64(width), height: F64(height) }
  buttons = tab.bounding_boxes(css("button, summary"))

  // Straight down is the gap between two tools, so the last angle is there to land on one.
  for degrees in List.filled_by(24, step => 15 * step) + [86] {
    spot = on_page(tab, polar(549.0, F64(degrees).to_radians()))
    if not holds(screen, spot, -1.0) { continue }

    // A button's corners are rounded, so its very edge could go either way.
    if buttons.any(box => holds(box, spot, -3.0)) {
      expect not takes_a_press(tab, spot)
    } else if not buttons.any(box => holds(box, spot, 1.0)) {
      expect takes_a_press(tab, spot)
    }
  }

  // A wide page has no need to scroll at all.
  tab.scroll_by(css("h1"), 100.0, if width < 1000 { 0.0 } else { 100.0 })
  expect not tab.overflows_horizontally(page()) and tab.bounding_box(page()).y == 0.0
}

test "a button that lies within 5 mm of the rim can still be clicked" {
  set_time_limit(2m)
  tab = open_paused()
  tab.resize(620, 900)
  tab.click("Cut")
  spot = on_page(tab, point(-40.0, 542.0))
  expect holds(tab.bounding_box("Feed"), spot, -3.0)
  tab.point_at(page(), spot.x, spot.y)
  tab.pointer_down()
  tab.pointer_up()
  expect tab.attribute("Feed", "aria-pressed") == "true"
}

test "with a tool that makes no stroke, a finger beside the dish still scrolls the page" {
  set_time_limit(2m)
  tab = open_paused()
  tab.resize(360, 740)
  spot = on_page(tab, point(-540.0, 0.0))
  tab.finger_down(page(), spot.x, spot.y)
  tab.finger_move(page(), spot.x, spot.y - 100.0)
  tab.finger_up()
  expect tab.bounding_box(page()).y < 0.0
}

test "a press on the dish gives it the focus, and one on the glass leaves it there" {
  set_time_limit(2m)
  tab = open_paused()
  tab.click("Cut")
  for start in [Point.zero(), point(-530.0, 0.0)] {
    stroke_by_mouse(tab, start, point(0.0, 100.0))
    expect tab.is_focused(canvas())
  }
}

test "every finger lets go at once, each time that the window loses the focus" {
  set_time_limit(2m)
  tab = open_paused()
  whole = reading(tab, "veins")
  tab.click("Cut")
  for loses_focus in [true, true, false] {
    for finger in 1..=2 {
      tab.finger_down(canvas(), 250.0 * F64(finger), 30.0, finger: finger)
    }

    expect tab.count(css("#slime.held")) == 1
    if loses_focus {
      tab.hide()
      expect tab.count(css("#slime.held")) == 0
      tab.show()
    }

    for finger in 1..=2 {
      tab.finger_move(canvas(), 250.0 * F64(finger), 300.0, finger: finger)
      tab.finger_up(finger: finger)
    }

    expect (reading(tab, "veins") == whole) == loses_focus
  }
}
