import test_tabs { BrowserTab, becomes_true, css, open_tab }
import ./geometry { Point, point }
import ./helpers/dishes { bottom, top, twin, widest_trunk }
import ./helpers/page {
  barrier_gray, canvas, click_at, drag_pointer, fence_purple, middle_of, move_to, open_blank,
  open_paused, pixel, reading, sea_blue, shows, shows_scratch,
}
import ./lens
import ./scene { Scene }

with test_tabs

test "every finger lets go at once, each time that the window loses the focus" {
  set_time_limit(2m)
  tab = open_paused()
  whole = reading(tab, "veins")
  tab.click("Cut")
  for loses_focus in [true, true, false] {
    for finger in 1..=2 {
      tab.finger_down(canvas(), 250.0 * F64(finger), 30.0, finger: finger)
    }

    expect tab.count(css("#slime.held")) == 1
    if loses_focus {
      tab.hide()
      expect tab.count(css("#slime.held")) == 0
      tab.show()
    }

    for finger in 1..=2 {
      tab.finger_move(canvas(), 250.0 * F64(finger), 300.0, finger: finger)
      tab.finger_up(finger: finger)
    }

    expect (reading(tab, "veins") == whole) == loses_focus
  }
}

test "the page opens live, and fits a phone with the dish and its tools in view" {
  set_time_limit(2m)
  tab = open_tab("/")
  expect tab.attribute("Live", "aria-pressed") == "true"
  tab.resize(360, 740)
  expect not tab.overflows_horizontally(css("html"))
  tools = tab.bounding_box(css(".tools"))
  expect tools.y + tools.height < 740.0 and tab.bounding_box(canvas()).width > 300.0
}

test "the lens reads the junction that's clicked, and nothing once that's cut out" {
  set_time_limit(2m)
  (tab, lab) = (open_paused(), twin())
  junction = lab.dish.web.veins[widest_trunk(lab)].to
  var arriving = List<Int>()
  for id, vein in lab.dish.web.veins {
    if vein.to == junction { arriving.push(lab.dish.web.flows[id].at_to) }
    if vein.from == junction { arriving.push(-lab.dish.web.flows[id].at_from) }
  }

  expected = "{(F64(arriving.sum(amount => max(amount, 0))) / 1000.0).to_fixed(1)} nL/s"
  place = lab.figure.place(junction)
  tab.click("Look")
  drag_pointer(tab, point(0.0, 400.0), place)
  expect tab.texts(css(".lens dd")) == [expected, expected] and expected != "0.0 nL/s"
  expect tab.count(css(".arrow .inward")) == arriving.count(amount => amount > 0)
  expect tab.count(css(".arrow .outward")) == arriving.count(amount => amount < 0)

  tab.click("Cut")
  drag_pointer(tab, place - 3.0, place + 3.0)
  expect tab.texts(css(".lens dd")) == ["0.0 nL/s", "0.0 nL/s"]
  expect tab.count(css(".arrow path")) == 0 and tab.count(css(".vein.cut")) == arriving.size
}

test "each of the lens's arrows lies on the vein that it stands for" {
  set_time_limit(2m)
  (tab, lab) = (open_paused(), twin())
  center = middle_of(tab.bounding_box(css(".lens svg")))
  spokes = lens.spokes(lab.dish, lab.figure, lab.watched)
  for current in [lens.Current.inward, :outward] {
    arrows = tab.bounding_boxes(css(".arrow .{current.name}"))
    for index, spoke in spokes.filter(one => one.current == current) {
      along_vein = lab.figure.strand(lab.dish, spoke.id).middle - lab.figure.place(lab.watched)
      to_arrow = middle_of(arrows[index]) - center
      expect along_vein.normalize_or_zero().dot(to_arrow.normalize_or_zero()) > 0.9
    }
  }
}

test "a new dish replaces the old one, even under a finger that's still cutting" {
  set_time_limit(3m)
  tab = open_paused()
  (from, to) = (pixel(tab, top), pixel(tab, bottom))
  tab.click("Cut")
  tab.finger_down(canvas(), from.x, from.y)
  tab.finger_move(canvas(), to.x, to.y)
  expect reading(tab, "pieces") != "1 piece"
  tab.press_in("Maze", "enter")
  tab.finger_move(canvas(), from.x, from.y)
  tab.finger_up()
  expect reading(tab, "pieces") == "1 piece" and reading(tab, "flakes") == "2 of 2 flakes found"
  expect shows(tab, point(0.0, -360.0), barrier_gray)

  tab.click("Tokyo")
  expect tab.has_text(css("#flakes"), "of 17 flakes") and tab.has_text(css("#story"), "railways")
  expect shows(tab, point(380.0, 250.0), sea_blue)
}

test "a dab in the sea gets a message, one beyond the rim doesn't, and one on a city finds it" {
  set_time_limit(2m)
  tab = open_paused()
  refusal = "Slime can't live in the sea."
  tab.click("Tokyo")
  tab.click("Dab")
  before = tab.texts(css(".census"))
  click_at(tab, point(420.0, 420.0))
  expect not tab.is_visible(refusal)
  click_at(tab, point(350.0, 300.0))
  expect tab.is_visible(refusal) and tab.texts(css(".census")) == before
  click_at(tab, point(-324.0, -260.0))
  found = Scene.tokyo.grow(1).found_flake_count() + 1
  expect reading(tab, "pieces") == "2 pieces"
    and reading(tab, "flakes") == "{found} of 17 flakes found"
}

test "the lens follows a dab at once, on the web or on bare agar" {
  set_time_limit(2m)
  tab = open_paused()
  tab.click("Dab")
  click_at(tab, point(0.0, 320.0))
  on_web = tab.texts(css(".lens dd"))
  expect reading(tab, "pieces") == "1 piece" and on_web[0] == on_web[1]

  tab.click("Blank")
  tab.click("Look")
  click_at(tab, point(-350.0, 0.0))
  expect tab.count(css(".lens .vein")) == 0 and reading(tab, "entering") == "0.0 nL/s"
  tab.click("Dab")
  click_at(tab, point(-350.0, 0.0))
  expect tab.count(css(".lens .vein")) >= 2
  on_patch = tab.texts(css(".lens dd"))
  expect on_patch[0] == on_patch[1] and on_patch[0] != "0.0 nL/s"
}

test "all six tools fit in a row on a phone, and are wide enough for a finger on any screen" {
  set_time_limit(2m)
  tab = open_paused()
  width = each(320, 1000)
  tab.resize(width, 740)
  expect not tab.overflows_horizontally(css("html"))
  for label in ["Pinch", "Cut", "Feed", "Wall", "Dab", "Look"] {
    box = tab.bounding_box(label)
    expect box.width >= 40.0
      and box.y + box.height < 740.0
      and not tab.overflows_horizontally(label)
    if width == 320 { expect box.y == tab.bounding_box("Pinch").y }
  }
}

test "once the last of the slime has been cut away, the page offers to start again" {
  set_time_limit(3m)
  tab = open_paused()
  tab.click("Tokyo")
  tab.click("Cut")
  lab = Lab(Scene.tokyo.grow(1))
  move_to(tab, point(0.0, 0.0))
  tab.pointer_down()
  for junction in 0..lab.dish.web.junction_count {
    if lab.dish.is_alive_at(junction) { move_to(tab, lab.figure.place(junction)) }
  }

  tab.pointer_up()
  expect reading(tab, "pieces") == "0 pieces" and reading(tab, "veins") == "0 veins"
  tab.click("Start again")
  expect reading(tab, "pieces") == "1 piece" and not tab.is_visible("Start again")
  tab.click("Back to the last dish")
  expect reading(tab, "pieces") == "0 pieces" and tab.is_visible("Start again")
}

// The blank dish with a wall, paused once its slime has starved.
fn open_starved() -> BrowserTab {
  tab = open_blank()
  tab.click("Wall")
  drag_pointer(tab, point(250.0, -200.0), point(250.0, 200.0))
  tab.click("Feed")
  click_at(tab, Point.zero())
  starve(tab)
  tab
}

fn starve(tab: BrowserTab) {
  tab.click("Fast")
  expect becomes_true(15s, () => tab.is_visible("There's no slime left."))
  tab.click("Pause")
}

test "a dab goes through the notice that there's no slime, which is gone until the patch starves" {
  set_time_limit(5m)
  tab = open_starved()
  expect tab.has_text(css(".epitaph"), "Dab")
  dish_box = tab.bounding_box(canvas())
  tab.click("Dab")
  click_at(tab, Point.zero())
  expect reading(tab, "pieces") == "1 piece" and tab.count(css(".epitaph")) == 0
  expect shows(tab, point(250.0, 0.0), fence_purple) and tab.bounding_box(canvas()) == dish_box
  starve(tab)
}

test "the button to start again is beyond the rim, on the screen and clear of the tools" {
  set_time_limit(5m)
  tab = open_starved()
  for (width, height) in [
    (320, 640), (390, 800), (740, 320), (1000, 500), (1000, 900), (1920, 1080),
  ] {
    tab.resize(width, height)
    (dish, button) = (tab.bounding_box(canvas()), tab.bounding_box("Start again"))
    corner = point(button.x, button.y) - middle_of(dish)
    expect corner.x > 0.0 and corner.y > 0.0 and corner.length() > dish.width / 2.0
    expect not tab.overflows_horizontally(css("html")) and button.height >= 40.0
    expect width >= 1000 or button.y + button.height < tab.bounding_box(css(".tools")).y
  }
}

test "the keyboard can cut, and lets go of the blade when the focus leaves" {
  set_time_limit(2m)
  tab = open_paused()
  whole = reading(tab, "veins")
  tab.press("c")
  tab.focus(canvas())
  for _ in 0..5 { tab.press("up") }
  expect reading(tab, "veins") == whole
  tab.key_down("space")
  for _ in 0..8 { tab.press("right") }
  wounded = reading(tab, "veins")
  expect wounded != whole and shows_scratch(tab, point(50.0, -70.0))

  tab.press("tab")
  tab.focus(canvas())
  for _ in 0..8 { tab.press("right") }
  expect reading(tab, "veins") == wounded
}

test "a key that's held down drops just one flake" {
  set_time_limit(2m)
  tab = open_paused()
  tab.press("f")
  for _ in 0..10 { tab.press_in(canvas(), "down") }
  tab.key_down("enter")
  tab.key_repeat("enter")
  tab.key_up("enter")
  expect reading(tab, "flakes") == "7 of 7 flakes found"
}

test "the page survives someone who presses things at random" {
  set_time_limit(5m)
  open_paused().run_random_steps(15)
}
