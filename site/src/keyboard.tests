import test_tabs { BrowserTab }
import ./helpers { canvas, color, open_sharp, twin }
import ./lab { Lab }

// The living veins that no press picks out, if the cursor can only stop on a grid of this size.
fn out_of_reach(lab: Lab, grid: F64) -> List<Size> {
  List.filled_by(lab.dish.web.veins.size, id => Size(id)).filter(id => {
    if not lab.dish.web.veins[id].is_living() { return false }
    nearest = (lab.figure.strand(lab.dish, id).middle / grid).map(part => part.round())
    offsets = [0.0, 1.0, -1.0, 2.0, -2.0, 3.0, -3.0]
    not offsets.any(x => {
      offsets.any(
        y => lab.figure.nearest_vein(lab.dish, (nearest + point(x, y)) * grid, 10.0) == id
      )
    })
  })
}

// Goes as far as whole strides do, and then the rest of the way with Shift held.
fn walk(tab: BrowserTab, length: F64, back: Str, forward: Str) {
  key = if length < 0.0 { back } else { forward }
  small_steps = (length.abs() / 2.0).round().to_int_clamped(0, 250)
  for _ in 0..small_steps / 7 { tab.press(key) }
  for _ in 0..small_steps % 7 { tab.press("shift+{key}") }
}

test "the keyboard can snip a vein that lies between its strides" with test_tabs {
  set_time_limit(3m)
  (tab, lab) = (open_sharp(), twin())
  middles = out_of_reach(lab, stride).map(id => lab.figure.strand(lab.dish, id).middle)
  middle = middles.min_by(place => place.length()) else panic("whole strides reach every vein")
  expect color(tab, middle).a > 0
  tab.press("c")
  tab.focus(canvas())
  walk(tab, middle.x, "left", "right")
  walk(tab, middle.y, "up", "down")
  tab.press("space")
  tab.press("tab")
  expect color(tab, middle).a == 0
}
