import random
import test_tabs
import ./geometry { point }
import ./helpers/dishes { blank, bottom, living_count, tag_tips, top, twin, two_flakes }
import ./helpers/gestures { dab, swipe }
import ./helpers/page {
  Picture, click_at, drag_pointer, next_picture, open_sharp, reading, tag_cream,
}
import ./lab { Lab }
import ./scene { Scene }

const phone_radius = 27.0

fn expect_all_in_view(places: [Point], radius: F64) {
  heads = stand(places, radius).map(Tag.head)
  for index, head in heads {
    expect head.max_abs_component() + radius <= dish_radius
    for other in heads[..index] { expect distance(head, other) >= 2.0 * radius }
  }
}

test "on a phone, no tag covers another after five swipes side by side" {
  var lab = twin()
  for x in [-90.0, -50.0, -10.0, 30.0, 70.0] { swipe(edit lab, point(x, -490.0), point(x, 490.0)) }
  expect_all_in_view(tag_tips(lab), phone_radius)
}

test "every tag is in full view through eight random swipes, on a laptop or a phone" {
  set_time_limit(2m)
  whole = Lab(each(Scene.wild, Scene.maze).grow(1))
  var rng = random.new(1)
  for _ in 0..50 {
    var lab = copy whole
    for _ in 0..8 {
      swipe(edit lab, polar(dish_radius, tau * rng.float()), polar(dish_radius, tau * rng.float()))
      for radius in [17.0, phone_radius] { expect_all_in_view(tag_tips(lab), radius) }
    }
  }
}

test "a piece that surrounds another has its tag on itself, and not in the hole" {
  var lab = Lab(two_flakes())
  lab.start_cut(1, point(-45.0, -45.0))
  for (x, y) in [(1.0, -1.0), (1.0, 1.0), (-1.0, 1.0), (-1.0, -1.0)] {
    lab.slide(1, point(x, y) * 45.0)
  }

  expect tag_tips(lab).map(place => place.length() < 45.0) == [false, true]
  expect tag_tips(lab).all(place => place.length() < 100.0)
}

// Reads the tag that stands upright on a place, if there's one. It only knows the digits 1 to 4.
fn read_tag(picture: Picture, place: Point) -> Int? {
  if not picture.shows(place - point(0.0, 12.0), tag_cream) { return none }
  columns = List
    .filled_by(15, i => ink_above(picture, place + point(F64(i - 7), 0.0)))
    .filter(column => not column.is_empty())
  ink = columns.flat_map(column => column)
  (foot, crown) = (try ink.min(), try ink.max())
  knee = foot + (crown - foot) / 3
  indent = try columns.find_where(column => column.has(knee))

  // A 4 has a bar from its far left to a stem. A line down a 2 or a 3 can cross three strokes, and
  // only the 3 is open on the left at its knee.
  if indent < columns.size / 4 and columns.any(column => column.size >= crown - foot) { return 4 }
  if columns.all(column => column.count(height => not column.has(height - 1)) < 3) { return 1 }
  if indent < columns.size / 2 { 2 } else { 3 }
}

// The heights over a place at which a tag's face is dark.
fn ink_above(picture: Picture, place: Point) -> List<Int> {
  List
    .filled_by(24, i => 18 + i)
    .filter(height => picture.at(place - point(0.0, F64(height))).r < 128)
}

test "a whole slime has no tag, and a split one's tags count from 1 up to its pieces"
    with test_tabs {
  set_time_limit(3m)
  tab = open_sharp()
  var lab = twin()
  expect read_tag(next_picture(tab), tag_tips(lab)[0]) is none
  tab.click("Cut")
  for (start, end, count) in [(top, bottom, 2), (point(-490.0, 90.0), point(490.0, 90.0), 4)] {
    drag_pointer(tab, start, end)
    swipe(edit lab, start, end)
    picture = next_picture(tab)
    expect tag_tips(lab).filter_map(place => read_tag(picture, place)) == [1, 2, 3, 4][..count]
    expect reading(tab, "pieces") == "{count} pieces"
  }
}

test "a dab shows its veins and gets a tag at once, while time is paused" with test_tabs {
  set_time_limit(3m)
  tab = open_sharp()
  before = blank()
  var lab = copy before
  place = point(-350.0, 0.0)
  tab.click("Blank")
  tab.click("Dab")
  bare = next_picture(tab)
  dab(edit lab, place)
  patch = lab.figure.strands(lab.dish).filter(one => one.width > 0.0 and one.middle.x < -250.0)
  expect patch.all(strand => bare.at(strand.middle).a == 0)

  click_at(tab, place)
  picture = next_picture(tab)
  expect reading(tab, "pieces") == "2 pieces"
  expect reading(tab, "veins") == "{living_count(before) + patch.size} veins"
  expect tag_tips(lab).filter_map(tip => read_tag(picture, tip)) == [1, 2]
  expect patch.size >= 20 and patch.all(strand => picture.at(strand.middle).a > 60)
}
