import test_tabs { BrowserTab, css, wait }
import ./geometry { point }
import ./helpers/dishes { bottom, halfway, top, twin }
import ./helpers/page {
  barrier_gray, canvas, click_at, color, drag_pointer, move_to, open_blank, open_paused, pixel,
  reading, shows, shows_oat,
}

with test_tabs

const way_back = "Back to the last dish"

fn cut_in_two(tab: BrowserTab) {
  tab.click("Cut")
  drag_pointer(tab, top, bottom)
  expect reading(tab, "pieces") == "2 pieces"
}

// The lit dish, its story, the counts and the lens's figures.
fn readings(tab: BrowserTab) -> List<Text> {
  tab.texts(css(".extras [aria-pressed=true], #story, .census, .lens dd"))
}

fn is_lit(tab: BrowserTab, label: Str) -> Bool { tab.attribute(label, "aria-pressed") == "true" }

fn shows_maze(tab: BrowserTab) -> Bool { shows(tab, point(0.0, -360.0), barrier_gray) }

test "going back brings each dish back as it was left, and a wound with the time that it had" {
  set_time_limit(5m)
  tab = open_paused()
  expect not tab.is_visible(way_back)
  cut_in_two(tab)
  tab.click("Look")
  click_at(tab, halfway)
  tab.click("Live")
  wait(5s)
  tab.click("Pause")
  wild = readings(tab)

  tab.click("Maze")
  tab.click("Fast")
  wait(15s)
  tab.click("Pause")
  maze = readings(tab)
  expect tab.is_visible(way_back) and shows_maze(tab) and maze != wild

  tab.click(way_back)
  expect readings(tab) == wild and is_lit(tab, "Wild") and not shows_maze(tab)
  expect is_lit(tab, "Look") and is_lit(tab, "Pause")
  tab.click("Live")
  wait(14800ms)
  expect tab.count(css(".vein.cut")) > 0
  wait(400ms)
  expect tab.count(css(".vein.cut")) == 0

  tab.click("Pause")
  tab.click(way_back)
  expect readings(tab) == maze and shows_maze(tab)
}

test "a double click and a look through all three dishes lose nothing" {
  set_time_limit(3m)
  tab = open_paused()
  cut_in_two(tab)
  cut = readings(tab)
  tab.double_click("Wild")
  tab.click("Maze")
  tab.click("Look")
  click_at(tab, point(0.0, 0.0))
  tab.click("Tokyo")
  tab.click(way_back)
  expect readings(tab) == cut and reading(tab, "pieces") == "2 pieces"
}

test "a touched dish takes the place of the one that was aside" {
  set_time_limit(3m)
  tab = open_paused()
  cut_in_two(tab)
  tab.click("Maze")
  whole = reading(tab, "veins")
  maze = Lab(Scene.maze.grow(1))
  click_at(tab, maze.figure.place(maze.watched))
  snipped = readings(tab)
  expect reading(tab, "veins") != whole
  tab.click("Tokyo")
  tokyo = readings(tab)
  for expected in [snipped, tokyo, snipped] {
    tab.click(way_back)
    expect readings(tab) == expected
  }
}

test "a finger lets go when the keyboard starts a dish, or goes back to one" {
  set_time_limit(3m)
  (tab, opening) = (open_paused(), twin())
  oat = opening.figure.place(opening.dish.flakes[0].junction)
  at = pixel(tab, oat)
  for presses in [["Maze", way_back], [way_back, way_back]] {
    tab.finger_down(canvas(), at.x, at.y)
    tab.finger_move(canvas(), at.x, at.y + 100.0)
    wait(500ms)
    expect tab.count(css("#slime.held")) == 1 and not shows_oat(tab, oat)
    for label in presses { tab.press_in(label, "enter") }
    expect is_lit(tab, "Wild") and tab.is_focused(way_back) and tab.count(css("#slime.held")) == 0

    // A fingertip's glass would darken the flake.
    tab.finger_move(canvas(), at.x + 100.0, at.y)
    wait(500ms)
    expect shows_oat(tab, oat) and color(tab, oat + point(0.0, -6.0)).r > 220
    tab.finger_up()
  }
}

test "the way back fits a phone, stays by the dishes' buttons, and is gone after a reload" {
  set_time_limit(3m)
  tab = open_paused()
  tab.resize(320, 640)
  tab.click("Maze")
  (button, maze) = (tab.bounding_box(way_back), tab.bounding_box("Maze"))
  expect not tab.overflows_horizontally(css("html")) and not tab.overflows_horizontally(way_back)
  expect button.height >= 40.0 and 0.0 < button.y - (maze.y + maze.height) < 10.0
  tab.click(way_back)
  expect tab.bounding_box(way_back).y - tab.bounding_box("Maze").y == button.y - maze.y
  tab.reload()
  expect is_lit(tab, "Wild") and not tab.is_visible(way_back)
}

test "a dab that's dragged makes just one patch, and touches its dish so that it's kept" {
  set_time_limit(3m)
  tab = open_blank()
  tab.click("Dab")
  move_to(tab, point(-350.0, 0.0))
  tab.pointer_down()
  dabbed = readings(tab)
  move_to(tab, point(-350.0, 250.0))
  tab.pointer_up()
  expect readings(tab) == dabbed
  for label in ["Wild", "Maze", way_back] { tab.click(label) }
  expect is_lit(tab, "Blank") and readings(tab) == dabbed and reading(tab, "pieces") == "2 pieces"
}
