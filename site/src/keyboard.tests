import test_tabs { BrowserTab, wait }
import ./helpers/dishes { grid, twin, vein_ids }
import ./helpers/gestures { tick_for }
import ./helpers/page { canvas, color, open_paused, open_sharp, reading, shows_scratch }
import ./lab { Lab }
import ./scene { Scene }

// The veins that a mouse can pick out, and that a cursor can't if it only stops on this grid.
fn out_of_reach(lab: Lab, grid: F64) -> List<Size> {
  vein_ids(lab.dish).filter(id => {
    middle = lab.figure.strand(lab.dish, id).middle
    if lab.figure.nearest_vein(lab.dish, middle, 10.0) != id { return false }
    nearest = (middle / grid).map(part => part.round())
    offsets = [0.0, 1.0, -1.0, 2.0, -2.0, 3.0, -3.0]
    not offsets.any(x => {
      offsets.any(
        y => lab.figure.nearest_vein(lab.dish, (nearest + point(x, y)) * grid, 10.0) == id
      )
    })
  })
}

// Goes as far as whole strides do, and then the rest of the way with Shift held.
fn walk(tab: BrowserTab, length: F64, back: Str, forward: Str) {
  key = if length < 0.0 { back } else { forward }
  small_steps = (length.abs() / 2.0).round().to_int_clamped(0, 250)
  for _ in 0..small_steps / 7 { tab.press(key) }
  for _ in 0..small_steps % 7 { tab.press("shift+{key}") }
}

test "the keyboard can snip a vein that lies between its strides" with test_tabs {
  set_time_limit(3m)
  (tab, lab) = (open_sharp(), twin())
  middles = out_of_reach(lab, stride).map(id => lab.figure.strand(lab.dish, id).middle)
  middle = middles.min_by(place => place.length()) else panic("whole strides reach every vein")
  expect color(tab, middle).a > 0
  tab.press("c")
  tab.focus(canvas())
  walk(tab, middle.x, "left", "right")
  walk(tab, middle.y, "up", "down")
  tab.press("space")
  tab.press("tab")
  expect color(tab, middle).a == 0
}

test "the keyboard's smallest step can pick out all that a mouse can, in a young dish or an old one" {
  set_time_limit(2m)
  var dish = each(Scene.wild, Scene.maze, Scene.tokyo, Scene.blank).grow(1)
  tick_for(edit dish, each(0s, 60s))
  expect out_of_reach(Lab(dish), fine_stride).size == 0
}

test "the keyboard can dab, and holding Space as it moves on adds no more" with test_tabs {
  set_time_limit(3m)
  tab = open_paused()
  tab.press_in("Blank", "enter")
  tab.press("d")
  tab.focus(canvas())
  walk(tab, -350.0, "left", "right")
  tab.key_down("space")
  veins = reading(tab, "veins")
  for _ in 0..10 {
    wait(200ms)
    tab.press("down")
    tab.key_repeat("space")
  }

  tab.key_up("space")
  expect reading(tab, "pieces") == "2 pieces" and reading(tab, "veins") == veins
}

test "the keyboard can cut, and lets go of the blade when the focus leaves" with test_tabs {
  set_time_limit(2m)
  tab = open_paused()
  whole = reading(tab, "veins")
  tab.press("c")
  tab.focus(canvas())
  for _ in 0..5 { tab.press("up") }
  expect reading(tab, "veins") == whole
  tab.key_down("space")
  for _ in 0..8 { tab.press("right") }
  wounded = reading(tab, "veins")
  expect wounded != whole and shows_scratch(tab, point(50.0, -70.0))

  tab.press("tab")
  tab.focus(canvas())
  for _ in 0..8 { tab.press("right") }
  expect reading(tab, "veins") == wounded
}

test "a key that's held down drops just one flake" with test_tabs {
  set_time_limit(2m)
  tab = open_paused()
  tab.press("f")
  for _ in 0..10 { tab.press_in(canvas(), "down") }
  tab.key_down("enter")
  tab.key_repeat("enter")
  tab.key_up("enter")
  expect reading(tab, "flakes") == "7 of 7 flakes found"
}
