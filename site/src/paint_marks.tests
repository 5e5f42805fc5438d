import test_tabs
import ./geometry { point }
import ./helpers { Picture, next_picture, open_sharp, reading, swipe, twin }

with test_tabs

// Reads the tag that stands upright on a place, if there's one. It only knows the digits 1 to 4.
fn read_tag(picture: Picture, place: Point) -> Int? {
  if picture.at(place - point(0.0, 12.0)).b != 0xe4 { return none }
  [left, middle, right] = [-3.0, 0.0, 4.0].map(x => ink_above(picture, place + point(x, 0.0)))
    else panic("there are three columns")
  ink = left + middle + right
  (foot, top) = (try ink.min(), try ink.max())

  // A 4 stands on one leg, a 1 is solid down its middle, and a 3 has a belly where a 2 has none.
  if try left.min() > foot + 1 { return 4 }
  if middle.size == top - foot + 1 { return 1 }
  if right.has(foot + (top - foot) / 3) { 3 } else { 2 }
}

// The heights over a place at which a tag's face is dark.
fn ink_above(picture: Picture, place: Point) -> List<Int> {
  List
    .filled_by(24, i => 18 + i)
    .filter(height => picture.at(place - point(0.0, F64(height))).r < 128)
}

test "a whole slime has no tag, and a split one's tags count from 1 up to its pieces" {
  set_time_limit(3m)
  tab = open_sharp()
  var lab = twin()
  expect read_tag(next_picture(tab), lab.piece_places()[0]) is none
  tab.click("Cut")
  for (start, end, count) in [
    (point(-90.0, -490.0), point(-90.0, 490.0), 2),
    (point(-490.0, 90.0), point(490.0, 90.0), 4),
  ] {
    swipe(tab, start, end)
    lab.start_cut(1, start)
    lab.slide(1, end)
    picture = next_picture(tab)
    expect lab.piece_places().filter_map(place => read_tag(picture, place)) == [1, 2, 3, 4][..count]
    expect reading(tab, "pieces") == "{count} pieces"
  }
}
