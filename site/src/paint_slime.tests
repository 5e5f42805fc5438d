import random
import test_tabs { BrowserTab, wait }
import ./geometry { distance, polar }
import ./helpers/dishes { bottom, top, twin, vein_ids }
import ./helpers/page {
  Picture, drag_pointer, is_slime_yellow, move_to, next_picture, open_paused, open_sharp,
}
import ./lab { Lab }

with test_tabs

// The tracks whose middles no flake or lens is painted over.
fn uncovered_tracks(lab: Lab) -> List<Size> {
  covered =
    (lab.dish.flakes.map(flake => flake.junction) + [lab.watched]).map(j => lab.figure.place(j))
  vein_ids(lab.dish).filter(id => {
    covered.all(place => distance(place, lab.figure.strand(lab.dish, id).middle) > 45.0)
  })
}

test "every living vein is painted, however faint, and no empty track is" {
  set_time_limit(3m)
  (picture, lab) = (next_picture(open_sharp()), twin())
  (ids, strands) = (uncovered_tracks(lab), lab.figure.strands(lab.dish))
  expect ids.any(id => 0.0 < strands[id].width < 0.4) and ids.any(id => strands[id].width == 0.0)
  for id in ids {
    seen = picture.at(strands[id].middle)
    if lab.dish.web.veins[id].is_living() {
      expect seen.a >= 60 and is_slime_yellow(seen)
    } else {
      expect seen.a == 0
    }
  }
}

// Adds up the paint along a line across the strand's middle.
fn painted_width(picture: Picture, strand: Strand) -> F64 {
  step = 0.5
  side = (strand.end - strand.start).perpendicular().normalize_or_zero()
  reach = ((strand.width / 2.0 + 2.0) / step).to_int_clamped(0, 100)
  var width = 0.0
  for i in -reach..=reach {
    width += step * F64(picture.at(strand.middle + side * (step * F64(i))).a) / 255.0
  }

  width
}

test "a vein of each size is painted as wide as it is" {
  set_time_limit(3m)
  (picture, lab) = (next_picture(open_sharp()), twin())
  strands = uncovered_tracks(lab).map(id => lab.figure.strand(lab.dish, id))
  for size in 2..=12 {
    // The longest has its middle furthest from other veins.
    alike = strands.filter(strand => strand.width.round() == F64(size))
    longest = alike.max_by(strand => distance(strand.start, strand.end)) else panic("none so wide")
    expect (painted_width(picture, longest) - longest.width).abs() < 0.5
  }
}

// Takes hold of a vein's middle and pulls it, both on the page and in its twin.
fn drag(tab: BrowserTab, edit lab: Lab, id: Size, pull: Point) {
  middle = lab.figure.strand(lab.dish, id).middle
  move_to(tab, middle)
  tab.pointer_down()
  move_to(tab, middle + pull)
  wait(300ms)
  lab.pinch(1, middle)
  lab.slide(1, middle + pull)

  // A tab gets a frame after each step too, with no time passing.
  for seconds in [0.0, 0.1, 0.1, 0.1] { lab.advance(seconds, 0.0) }
}

// Looks all along a strand, and halfway out to each of its edges.
fn count_bare_spots(picture: Picture, strand: Strand) -> Int {
  List.filled_by(9, i => 0.1 * F64(i + 1)).sum(part => {
    side = (strand.at(part + 0.01) - strand.at(part - 0.01)).perpendicular().normalize_or_zero()
    [-0.25, 0.0, 0.25].count(
      out => picture.at(strand.at(part) + side * (out * strand.width)).a < 200
    )
  })
}

test "a trunk that's dragged sideways is painted whole, all the way to the finger" {
  set_time_limit(3m)
  tab = open_sharp()
  var lab = twin()
  strands = lab.figure.strands(lab.dish)
  id = uncovered_tracks(lab).max_by(one => strands[one].width) else panic("there are no veins")
  side = (strands[id].end - strands[id].start).perpendicular().normalize_or_zero()
  drag(tab, edit lab, id, side * 250.0)
  expect count_bare_spots(Picture(tab), lab.figure.strand(lab.dish, id)) == 0
}

test "every stout vein near a finger is painted whole, whichever way it drags the web" {
  set_time_limit(4m)
  tab = open_sharp()
  var lab = twin(), rng = random.new(1)
  trunks = uncovered_tracks(lab).filter(id => lab.figure.strand(lab.dish, id).width > 9.0)
  for turn, id in rng.sample(trunks, 6) {
    held = lab.figure.strand(lab.dish, id)
    along = (held.end - held.start).normalize_or_zero()
    drag(tab, edit lab, id, along.rotate(polar(200.0, tau * F64(turn) / 6.0)))
    (picture, strands) = (Picture(tab), lab.figure.strands(lab.dish))
    stout = strands.filter(strand => strand.width > 3.0)
    for strand in stout.sorted_by(one => distance(one.middle, strands[id].middle))[..5] {
      expect count_bare_spots(picture, strand) == 0
    }

    tab.pointer_up()
    lab.lift(1)
  }
}

// Of about 110 spots in a disc a centimeter across, how many have paint that's over `alpha`.
fn count_slime_near(picture: Picture, center: Point, alpha: Int) -> Int {
  List
    .filled_by(13 * 13, i => point(F64(i % 13 - 6), F64(i / 13 - 6)) * 8.0)
    .count(spot => spot.length() < 48.0 and picture.at(center + spot).a > alpha)
}

test "a dragged pinch is painted with its ring around the fingertip, and leaves no hole behind" {
  set_time_limit(4m)
  (tab, fingertip) = (open_paused(), point(0.0, 150.0))
  tab.click("Live")
  move_to(tab, point(0.0, 320.0))
  tab.pointer_down()
  move_to(tab, fingertip)
  wait(10s)
  picture = Picture(tab)

  // The tips of the ring's veins poke in under the glass, as they do around a still finger.
  expect count_slime_near(picture, fingertip, 230) <= 5
  for eighth in 0..8 {
    spots =
      List.filled_by(40, i => polar(70.0 + 8.0 * F64(i % 4), tau * F64(10 * eighth + i / 4) / 80.0))
    expect spots.count(spot => picture.at(fingertip + spot).a > 230) >= 3
  }

  // Stretched veins are thin, but a hole's flattened ones would be fainter still.
  for y in [220.0, 250.0, 280.0] { expect count_slime_near(picture, point(0.0, y), 128) > 5 }
}

test "a trunk is dimmed while a pinch is dragged over it, and is bright again afterward" {
  set_time_limit(3m)
  (tab, lab) = (open_paused(), twin())
  trunks = uncovered_tracks(lab)
    .map(id => lab.figure.strand(lab.dish, id))
    .filter(one => one.width > 4.0 and one.middle.x < -150.0)
  passed = trunks.min_by(one => distance(one.middle, point(-210.0, 190.0)))
    else panic("there are no trunks")
  tab.click("Cut")
  drag_pointer(tab, top, bottom)
  tab.click("Pinch")
  tab.click("Live")
  move_to(tab, point(-50.0, 300.0))
  tab.pointer_down()
  wait(400ms)
  tab.press_in("Pause", "enter")
  expect next_picture(tab).at(passed.middle).a == 255

  // The trunk is just ahead of the fingertip, and the wound keeps the ring off it.
  move_to(tab, passed.middle + point(50.0, 0.0))
  wait(1s)
  expect 20 < Picture(tab).at(passed.middle).a < 128
  tab.pointer_up()
  wait(1s)
  expect Picture(tab).at(passed.middle).a == 255
}

// How far along a strand its pale grain is, from 0 to 1.
fn find_grain(picture: Picture, strand: Strand) -> F64 {
  side = (strand.end - strand.start).perpendicular().normalize_or_zero()
  parts = List.filled_by(36, i => 0.15 + 0.02 * F64(i)).filter(part => {
    [-1.0, 0.0, 1.0].any(across => picture.at(strand.at(part) + side * across).b > 150)
  })

  expect not parts.is_empty()
  parts[parts.size / 2]
}

test "the painted grains move the way that the fluid goes" {
  set_time_limit(3m)
  (tab, lab) = (open_sharp(), twin())
  (strands, flows) = (lab.figure.strands(lab.dish), lab.dish.web.flows)

  // Each of these has just one grain, near its middle.
  easy = uncovered_tracks(lab).filter(id => {
    3.0 < strands[id].width < 4.5 and 0.4 < lab.figure.streams[id].floor_mod(1.0) < 0.6
  })

  by_flow = easy.sorted_by(id => flows[id].at_to)
  ids = by_flow[..2] + by_flow[by_flow.size - 2..]
  expect ids.map(id => flows[id].at_to > 0) == [false, false, true, true]

  picture = next_picture(tab)
  before = ids.map(id => find_grain(picture, strands[id]))
  tab.set_frame_rate(50)
  wait(110ms)
  tab.click("Live")
  wait(40ms)
  for index, id in ids {
    moved = find_grain(picture, strands[id]) - before[index]
    expect if flows[id].at_to > 0 { moved > 0.0 } else { moved < 0.0 }
  }
}
