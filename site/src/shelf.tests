// Starting a new dish, and going back to the last.
import random
import test_tabs { BrowserTab, css, wait }
import ./agar
import ./dish { Dish }
import ./geometry { Segment, point }
import ./helpers/dishes { bottom, fence_lines, halfway, top, twin, two_flakes }
import ./helpers/gestures { draw_fence, live_for }
import ./helpers/page {
  barrier_gray, canvas, click_at, color, drag_pointer, move_to, open_blank, open_paused, pixel,
  reading, sea_blue, shows, shows_oat,
}

fn Shelf.kept_ticks(self) -> Int? { @kept?.lab.dish.ticks }

type Step = start | go_back | touch

// Dishes are told apart by their ages. The model has each one's age, and whether it's touched.
test "any mix of starting, touching and going back keeps the dish that it should" (
  steps: [Step; 12],
) {
  one_track = agar.join_up([point(0.0, 0.0), point(30.0, 0.0)], [])
  var fresh = Experiment { scene: :wild, lab: Lab(Dish(one_track, random.new(1), _ => true)) }
  var present = copy fresh, shelf = Shelf()
  var shown = (fresh.lab.dish.ticks, false), aside: (Int, Bool)? = none
  for step in steps {
    match step {
      :start => {
        fresh.lab.advance(0.1, 1.0)
        shelf.put_aside(replace(edit present, fresh))
        if aside is not some((_, true)) or shown.1 { aside = shown }
        shown = (fresh.lab.dish.ticks, false)
      }
      :go_back => {
        last = aside else continue
        present = shelf.swap(present)
        (shown, aside) = (last, some(shown))
      }
      :touch => {
        present.lab.pinch(1, point(15.0, 0.0))
        shown.1 = true
      }
    }

    expect present.lab.dish.ticks == shown.0 and shelf.kept_ticks() == aside.map(one => one.0)
  }
}

test "a dish that's put aside in mid drag goes on just as one that was let go and paused" {
  set_time_limit(2m)
  var paused = twin(), shelf = Shelf()

  // The blade is left down too.
  paused.start_cut(1, top)
  paused.slide(1, bottom)
  paused.toggle_flake(point(300.0, 100.0))
  paused.start_look(2, point(100.0, 100.0))
  paused.pinch(3, point(0.0, 320.0))
  paused.slide(3, point(-250.0, 250.0))
  for _ in 0..31 { paused.advance(0.07, 1.0) }

  shelf.put_aside(Experiment { scene: :wild, lab: paused })
  var back = shelf.swap(Experiment { scene: :wild, lab: twin() }).lab
  expect back.fingers.is_empty() and back.dish.pinches.is_empty()
  paused.lift_all()
  live_for(edit paused, 10s, speed: 0.0)

  // This is long enough for the wound to heal, and for the halves to grow together.
  for _ in 0..100 {
    expect back.dish.web == paused.dish.web and back.dish.fills == paused.dish.fills
    expect back.dish.flakes == paused.dish.flakes and back.wounds == paused.wounds
    expect back.watched == paused.watched and back.figure.streams == paused.figure.streams
    for id, strand in back.figure.strands(back.dish) {
      other = paused.figure.strand(paused.dish, id)
      expect (strand.middle - other.middle).length() < 0.1
      expect (strand.width - other.width).abs() < 0.1
        and (strand.opacity - other.opacity).abs() < 0.01
    }

    back.advance(0.07, 4.0)
    paused.advance(0.07, 4.0)
  }

  expect back.dish.web.piece_count() == 1
}

test "a dish that's put aside in mid stroke keeps what was drawn, and one that's pressed loses nothing" {
  var lab = Lab(two_flakes()), shelf = Shelf()
  lab.start_fence(1, top)
  lab.slide(1, halfway)
  lab.start_fence(2, halfway)
  shelf.put_aside(Experiment { scene: :wild, lab })
  var back = shelf.swap(Experiment { scene: :wild, lab }).lab
  draw_fence(edit back, [point(100.0, 0.0), point(200.0, 0.0)])
  expect back.dish.fences.standing.size == 2
    and fence_lines(back)[0] == Segment { start: top, end: halfway }
}

const way_back = "Back to the last dish"

fn cut_in_two(tab: BrowserTab) {
  tab.click("Cut")
  drag_pointer(tab, top, bottom)
  expect reading(tab, "pieces") == "2 pieces"
}

// The lit dish, its story, the counts and the lens's figures.
fn readings(tab: BrowserTab) -> List<Text> {
  tab.texts(css(".extras [aria-pressed=true], #story, .census, .lens dd"))
}

fn is_lit(tab: BrowserTab, label: Str) -> Bool { tab.attribute(label, "aria-pressed") == "true" }

fn shows_maze(tab: BrowserTab) -> Bool { shows(tab, point(0.0, -360.0), barrier_gray) }

test "going back brings each dish back as it was left, and a wound with the time that it had"
    with test_tabs {
  set_time_limit(5m)
  tab = open_paused()
  expect not tab.is_visible(way_back)
  cut_in_two(tab)
  tab.click("Look")
  click_at(tab, halfway)
  tab.click("Live")
  wait(5s)
  tab.click("Pause")
  wild = readings(tab)

  tab.click("Maze")
  tab.click("Fast")
  wait(15s)
  tab.click("Pause")
  maze = readings(tab)
  expect tab.is_visible(way_back) and shows_maze(tab) and maze != wild

  tab.click(way_back)
  expect readings(tab) == wild and is_lit(tab, "Wild") and not shows_maze(tab)
  expect is_lit(tab, "Look") and is_lit(tab, "Pause")
  tab.click("Live")
  wait(14800ms)
  expect tab.count(css(".vein.cut")) > 0
  wait(400ms)
  expect tab.count(css(".vein.cut")) == 0

  tab.click("Pause")
  tab.click(way_back)
  expect readings(tab) == maze and shows_maze(tab)
}

test "a double click and a look through all three dishes lose nothing" with test_tabs {
  set_time_limit(3m)
  tab = open_paused()
  cut_in_two(tab)
  cut = readings(tab)
  tab.double_click("Wild")
  tab.click("Maze")
  tab.click("Look")
  click_at(tab, point(0.0, 0.0))
  tab.click("Tokyo")
  tab.click(way_back)
  expect readings(tab) == cut and reading(tab, "pieces") == "2 pieces"
}

test "a touched dish takes the place of the one that was aside" with test_tabs {
  set_time_limit(3m)
  tab = open_paused()
  cut_in_two(tab)
  tab.click("Maze")
  whole = reading(tab, "veins")
  maze = Lab(Scene.maze.grow(1))
  click_at(tab, maze.figure.place(maze.watched))
  snipped = readings(tab)
  expect reading(tab, "veins") != whole
  tab.click("Tokyo")
  tokyo = readings(tab)
  for expected in [snipped, tokyo, snipped] {
    tab.click(way_back)
    expect readings(tab) == expected
  }
}

test "a finger lets go when the keyboard starts a dish, or goes back to one" with test_tabs {
  set_time_limit(3m)
  (tab, opening) = (open_paused(), twin())
  oat = opening.figure.place(opening.dish.flakes[0].junction)
  at = pixel(tab, oat)
  for presses in [["Maze", way_back], [way_back, way_back]] {
    tab.finger_down(canvas(), at.x, at.y)
    tab.finger_move(canvas(), at.x, at.y + 100.0)
    wait(500ms)
    expect tab.count(css("#slime.held")) == 1 and not shows_oat(tab, oat)
    for label in presses { tab.press_in(label, "enter") }
    expect is_lit(tab, "Wild") and tab.is_focused(way_back) and tab.count(css("#slime.held")) == 0

    // A fingertip's glass would darken the flake.
    tab.finger_move(canvas(), at.x + 100.0, at.y)
    wait(500ms)
    expect shows_oat(tab, oat) and color(tab, oat + point(0.0, -6.0)).r > 220
    tab.finger_up()
  }
}

test "the way back fits a phone, stays by the dishes' buttons, and is gone after a reload"
    with test_tabs {
  set_time_limit(3m)
  tab = open_paused()
  tab.resize(320, 640)
  tab.click("Maze")
  (button, maze) = (tab.bounding_box(way_back), tab.bounding_box("Maze"))
  expect not tab.overflows_horizontally(css("html")) and not tab.overflows_horizontally(way_back)
  expect button.height >= 40.0 and 0.0 < button.y - (maze.y + maze.height) < 10.0
  tab.click(way_back)
  expect tab.bounding_box(way_back).y - tab.bounding_box("Maze").y == button.y - maze.y
  tab.reload()
  expect is_lit(tab, "Wild") and not tab.is_visible(way_back)
}

test "a dab that's dragged makes just one patch, and touches its dish so that it's kept"
    with test_tabs {
  set_time_limit(3m)
  tab = open_blank()
  tab.click("Dab")
  move_to(tab, point(-350.0, 0.0))
  tab.pointer_down()
  dabbed = readings(tab)
  move_to(tab, point(-350.0, 250.0))
  tab.pointer_up()
  expect readings(tab) == dabbed
  for label in ["Wild", "Maze", way_back] { tab.click(label) }
  expect is_lit(tab, "Blank") and readings(tab) == dabbed and reading(tab, "pieces") == "2 pieces"
}

test "a new dish replaces the old one, even under a finger that's still cutting" with test_tabs {
  set_time_limit(3m)
  tab = open_paused()
  (from, to) = (pixel(tab, top), pixel(tab, bottom))
  tab.click("Cut")
  tab.finger_down(canvas(), from.x, from.y)
  tab.finger_move(canvas(), to.x, to.y)
  expect reading(tab, "pieces") != "1 piece"
  tab.press_in("Maze", "enter")
  tab.finger_move(canvas(), from.x, from.y)
  tab.finger_up()
  expect reading(tab, "pieces") == "1 piece" and reading(tab, "flakes") == "2 of 2 flakes found"
  expect shows(tab, point(0.0, -360.0), barrier_gray)

  tab.click("Tokyo")
  expect tab.has_text(css("#flakes"), "of 17 flakes") and tab.has_text(css("#story"), "railways")
  expect shows(tab, point(380.0, 250.0), sea_blue)
}
