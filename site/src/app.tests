// The page as a whole: its layout, and its notice that there's no slime left.
import test_tabs { BrowserTab, becomes_true, css, open_tab }
import ./geometry { Point, point }
import ./helpers/page {
  canvas, click_at, drag_pointer, fence_purple, middle_of, move_to, open_blank, open_paused,
  reading, shows,
}
import ./scene { Scene }

with test_tabs

test "the page opens live, and fits a phone with the dish and its tools in view" {
  set_time_limit(2m)
  tab = open_tab("/")
  expect tab.attribute("Live", "aria-pressed") == "true"
  tab.resize(360, 740)
  expect not tab.overflows_horizontally(css("html"))
  tools = tab.bounding_box(css(".tools"))
  expect tools.y + tools.height < 740.0 and tab.bounding_box(canvas()).width > 300.0
}

test "all six tools fit in a row on a phone, and are wide enough for a finger on any screen" {
  set_time_limit(2m)
  tab = open_paused()
  width = each(320, 1000)
  tab.resize(width, 740)
  expect not tab.overflows_horizontally(css("html"))
  for label in ["Pinch", "Cut", "Feed", "Wall", "Dab", "Look"] {
    box = tab.bounding_box(label)
    expect box.width >= 40.0
      and box.y + box.height < 740.0
      and not tab.overflows_horizontally(label)
    if width == 320 { expect box.y == tab.bounding_box("Pinch").y }
  }
}

test "once the last of the slime has been cut away, the page offers to start again" {
  set_time_limit(3m)
  tab = open_paused()
  tab.click("Tokyo")
  tab.click("Cut")
  lab = Lab(Scene.tokyo.grow(1))
  move_to(tab, point(0.0, 0.0))
  tab.pointer_down()
  for junction in 0..lab.dish.web.junction_count {
    if lab.dish.is_alive_at(junction) { move_to(tab, lab.figure.place(junction)) }
  }

  tab.pointer_up()
  expect reading(tab, "pieces") == "0 pieces" and reading(tab, "veins") == "0 veins"
  tab.click("Start again")
  expect reading(tab, "pieces") == "1 piece" and not tab.is_visible("Start again")
  tab.click("Back to the last dish")
  expect reading(tab, "pieces") == "0 pieces" and tab.is_visible("Start again")
}

// The blank dish with a fence, paused once its slime has starved.
fn open_starved() -> BrowserTab {
  tab = open_blank()
  tab.click("Wall")
  drag_pointer(tab, point(250.0, -200.0), point(250.0, 200.0))
  tab.click("Feed")
  click_at(tab, Point.zero())
  starve(tab)
  tab
}

fn starve(tab: BrowserTab) {
  tab.click("Fast")
  expect becomes_true(15s, () => tab.is_visible("There's no slime left."))
  tab.click("Pause")
}

test "a dab goes through the notice that there's no slime, which is gone until the patch starves" {
  set_time_limit(5m)
  tab = open_starved()
  expect tab.has_text(css(".epitaph"), "Dab")
  dish_box = tab.bounding_box(canvas())
  tab.click("Dab")
  click_at(tab, Point.zero())
  expect reading(tab, "pieces") == "1 piece" and tab.count(css(".epitaph")) == 0
  expect shows(tab, point(250.0, 0.0), fence_purple) and tab.bounding_box(canvas()) == dish_box
  starve(tab)
}

test "the button to start again is beyond the rim, on the screen and clear of the tools" {
  set_time_limit(5m)
  tab = open_starved()
  for (width, height) in [
    (320, 640), (390, 800), (740, 320), (1000, 500), (1000, 900), (1920, 1080),
  ] {
    tab.resize(width, height)
    (dish, button) = (tab.bounding_box(canvas()), tab.bounding_box("Start again"))
    corner = point(button.x, button.y) - middle_of(dish)
    expect corner.x > 0.0 and corner.y > 0.0 and corner.length() > dish.width / 2.0
    expect not tab.overflows_horizontally(css("html")) and button.height >= 40.0
    expect width >= 1000 or button.y + button.height < tab.bounding_box(css(".tools")).y
  }
}

test "the page survives someone who presses things at random" {
  set_time_limit(5m)
  open_paused().run_random_steps(15)
}
