import math { tau }
import random
import ./fence { TooManyFences }
import ./geometry { point, polar }
import ./helpers/dishes { bottom, fence_lines, halfway, top, twin, two_flakes }
import ./helpers/gestures { click_fence, draw_fence, live_for, pieces_after }
import ./helpers/models {
  expect_clear_of_fences, expect_only_rounding_mended, expect_true_to_its_walls,
}
import ./lab { Lab }
import ./scene { Scene }
import ./shelf { Experiment, Shelf }

fn fence_ids(lab: Lab) -> List<Int> { lab.dish.fences.standing.keys() }

fn total_length(lab: Lab) -> F64 { fence_lines(lab).sum(line => distance(line.start, line.end)) }

test "a wall across the opening dish halves it at once, for as long as it stands" {
  set_time_limit(3m)
  var lab = twin()
  draw_fence(edit lab, [top, bottom])
  expect lab.dish.web.piece_count() == 2
  expect_only_rounding_mended(lab.dish)
  for _ in 0..30 {
    expect pieces_after(edit lab, 10s) == 2
    expect_clear_of_fences(lab.dish, lab.figure)
  }

  click_fence(edit lab, halfway)
  expect fence_ids(lab).is_empty() and pieces_after(edit lab, 10s) == 1
}

test "that wall makes just two pieces however slowly it's drawn, and wherever the pixels fall" {
  set_time_limit(2m)
  var lab = twin()
  (steps, x) = (each(1, 7, 50, 700), each(-91.0, -90.0, -89.0))
  draw_fence(
    edit lab,
    List.filled_by(steps + 1, i => point(x, -490.0 + 980.0 * F64(i) / F64(steps))),
  )
  expect lab.dish.web.piece_count() == 2
  expect total_length(lab).is_near(980.0, 0.001) and fence_lines(lab).size <= 123
}

test "a wall that's drawn twice takes two clicks to open" {
  set_time_limit(2m)
  var lab = twin()
  for _ in 0..2 { draw_fence(edit lab, [top, bottom]) }
  click_fence(edit lab, halfway)
  expect fence_ids(lab).size == 1 and pieces_after(edit lab, 60s) == 2
  click_fence(edit lab, halfway)
  expect pieces_after(edit lab, 10s) == 1
}

// A vein is drawn wider or narrower than its girth, as it swells and is squeezed.
fn widest_drawn_near(lab: Lab, place: Point) -> F64 {
  strands = lab.figure.strands(lab.dish).filter(strand => distance(strand.middle, place) < 60.0)
  strands.map(strand => strand.width).max() else 0.0
}

test "with its road walled, the maze's slime joins up again by the long way round the top" {
  set_time_limit(2m)
  var lab = Lab(Scene.maze.grow(1))
  live_for(edit lab, 60s)
  draw_fence(edit lab, [point(-150.0, 170.0), point(-230.0, 430.0)])
  expect lab.dish.web.piece_count() >= 2 and widest_drawn_near(lab, point(0.0, -425.0)) < 2.0
  expect pieces_after(edit lab, 60s) == 1 and widest_drawn_near(lab, point(0.0, -425.0)) > 4.0
  before = copy lab.dish
  click_fence(edit lab, point(0.0, -360.0))
  expect lab.dish.web == before.web and lab.dish.fences == before.fences
}

test "a wall spares a vein that's dragged over it, and cuts it where it rests" {
  var lab = twin()
  lab.pinch(1, point(0.0, 320.0))
  lab.slide(1, point(0.0, 150.0))
  lab.advance(1.0, each(0.0, 1.0))
  held = lab.dish.pinches[0].id
  draw_fence(edit lab, [point(8.0, 120.0), point(8.0, 180.0)])
  lab.advance(0.1, 1.0)
  expect lab.dish.web.veins[held].is_living() and lab.fingers.map(finger => finger.id) == [1]
  expect distance(lab.figure.strand(lab.dish, held).middle, point(0.0, 150.0)) < 20.0
  draw_fence(edit lab, [point(8.0, 250.0), point(8.0, 390.0)])
  expect not lab.dish.web.veins[held].is_living()
  expect lab.fingers.is_empty() and lab.dish.pinches.is_empty()
}

test "the shortest stroke across any vein cuts it, however far it rests from its track" {
  set_time_limit(3m)
  var whole = twin(), rng = random.new(1)
  live_for(edit whole, 30s)
  for id, strand in whole.figure.strands(whole.dish) {
    if strand.width == 0.0 { continue }
    var lab = copy whole
    (place, step) = (strand.at(rng.float()), polar(4.1, tau * rng.float()))
    draw_fence(edit lab, [place - step, place + step])
    expect lab.dish.web.veins[id].state == :vacant and lab.wounds == whole.wounds
  }
}

test "a press is a click until it has strayed 0.8 mm, and a stroke even if it then comes back" {
  var lab = Lab(two_flakes())
  draw_fence(edit lab, [point(0.0, 300.0), point(7.9, 300.0), point(-7.9, 300.0)])
  expect fence_ids(lab).is_empty() and lab.is_touched
  draw_fence(edit lab, [point(0.0, 300.0), point(8.0, 300.0), point(0.0, 300.0)])
  expect fence_ids(lab).size == 1
  draw_fence(edit lab, [point(0.0, 300.0), point(7.9, 300.0)])
  expect fence_ids(lab).is_empty()
}

test "a click takes the nearest wall within 3 mm, or the newest of two that are as near" {
  var lab = Lab(two_flakes())
  (start, end) = (point(-100.0, 200.0), point(300.0, 333.0))
  draw_fence(edit lab, [start, end])
  draw_fence(edit lab, List.filled_by(8, i => end.mix(start, F64(i) / 7.0)))
  draw_fence(edit lab, [point(-200.0, -300.0), point(200.0, -300.0)])
  draw_fence(edit lab, [point(-200.0, -260.0), point(200.0, -260.0)])
  for (place, gone) in [
    (point(0.0, -330.1), 0),
    (point(0.0, -330.0), 3),
    (point(0.0, -281.0), 3),
    (point(0.0, -280.0), 4),
    (start.mix(end, each(0.1, 0.3, 0.5, 0.7)) + 9.0, 2),
  ] {
    var clicked = copy lab
    click_fence(edit clicked, place)
    expect fence_ids(clicked) == [1, 2, 3, 4].filter(id => id != gone)
  }
}

test "an interrupted press removes nothing, and an interrupted stroke keeps what it drew" {
  var lab = Lab(two_flakes())
  lab.start_fence(1, top)
  lab.slide(1, halfway)
  lab.start_fence(2, halfway)
  lab.lift_all()
  lab.slide(1, bottom)
  for finger in 1..=2 { lab.finish(finger) }
  expect fence_lines(lab) == [Segment { start: top, end: halfway }]
}

test "two fingers draw a wall each, and a stroke ends if its wall is clicked away" {
  var lab = Lab(two_flakes())
  for finger in 1..=2 { lab.start_fence(finger, point(100.0 * F64(finger), 0.0)) }
  for y in [50.0, 100.0, 150.0] {
    for finger in 1..=2 { lab.slide(finger, point(100.0 * F64(finger), y)) }
    if y == 100.0 { click_fence(edit lab, point(100.0, 20.0)) }
  }

  expect total_length(lab) == 150.0 and fence_lines(lab).all(line => line.end.x == 200.0)
}

test "a stroke ends by itself after 40 cm, and letting go afterward is no click" {
  var lab = Lab(two_flakes())
  lab.start_fence(1, point(-300.0, 0.0))
  for i in 1..=9 {
    lab.slide(1, point(if i % 2 == 1 { 300.0 } else { -300.0 }, 0.0))
    expect lab.fingers.is_empty() == (i >= 7)
  }

  lab.finish(1)
  expect total_length(lab).is_near(4000.0, 0.001)
  expect distance(fence_lines(lab)[6].end, point(100.0, 0.0)) < 0.001
}

test "a stroke lays nothing beyond the rim, and is still one wall when it comes back" {
  var lab = Lab(two_flakes())
  draw_fence(edit lab, [point(-480.0, -480.0), point(-300.0, -490.0)])
  expect fence_ids(lab).is_empty() and not lab.is_touched
  draw_fence(edit lab, [
    point(900.0, 0.0), point(0.0, 0.0), point(0.0, 900.0), point(-900.0, 900.0), point(-900.0, 0.0),
    point(-400.0, 0.0),
  ])
  expect fence_ids(lab).size == 1 and total_length(lab).is_near(1100.0, 0.001) and lab.is_touched
}

test "of two fingers that both draw a fortieth wall, the second is refused and cuts nothing" {
  var lab = Lab(two_flakes())
  for i in 0..39 {
    draw_fence(edit lab, [point(F64(i), 300.0), point(F64(i), 320.0)])
  }

  lab.start_fence(1, point(0.0, 300.0))
  lab.start_fence(2, point(0.0, -300.0))
  lab.slide(2, point(0.0, -250.0))
  before = copy lab.dish
  expect lab.slide(1, point(0.0, -100.0)) fails TooManyFences {}
  lab.slide(1, point(0.0, 300.0))
  lab.finish(1)
  expect lab.dish.web == before.web
    and lab.dish.fences == before.fences
    and fence_ids(lab).size == 40
}

test "a dish that's put aside in mid stroke keeps what was drawn, and one that's pressed loses nothing" {
  var lab = Lab(two_flakes()), shelf = Shelf()
  lab.start_fence(1, top)
  lab.slide(1, halfway)
  lab.start_fence(2, halfway)
  shelf.put_aside(Experiment { scene: :wild, lab })
  var back = shelf.swap(Experiment { scene: :wild, lab }).lab
  draw_fence(edit back, [point(100.0, 0.0), point(200.0, 0.0)])
  expect fence_ids(back).size == 2 and fence_lines(back)[0] == Segment { start: top, end: halfway }
}

test "whatever three fingers draw, take away, cut, feed and drag, the readings are true" {
  set_time_limit(3m)
  var lab = Lab(each(Scene.wild, Scene.maze, Scene.tokyo, Scene.blank).grow(1))
  var rng = random.new(each(1, 2)), most_walled_off = 0
  for _ in 0..150 {
    (finger, place) = (rng.below(3), polar(600.0 * rng.float().sqrt(), tau * rng.float()))
    match rng.below(13) {
      0 | 1 => lab.start_fence(finger, place)
      2..=4 => lab.slide(finger, place)
      5 => lab.finish(finger)
      6 => if rng.sample(fence_lines(lab), min(fence_lines(lab).size, 1)) is [line] {
        click_fence(edit lab, line.end)
      }
      7 => lab.start_cut(finger, place)
      8 => lab.pinch(finger, place)
      9 => lab.toggle_flake(place) catch _ {}
      10 => if rng.sample(lab.dish.flakes, min(lab.dish.flakes.size, 1)) is [flake] {
        (center, radius) = (lab.figure.place(flake.junction), 10.0 + 40.0 * rng.float())
        draw_fence(edit lab, List.filled_by(7, i => center + polar(radius, tau * F64(i) / 6.0)))
      }
      else => {
        // The slime never gets to a flake that's said to be walled off.
        shut_out = lab.dish.walled_off_flakes()
        live_for(edit lab, 2s)
        expect shut_out.all(flake => not lab.dish.is_alive_at(flake.junction))
      }
    }

    most_walled_off = max(most_walled_off, expect_true_to_its_walls(lab))
    var resting = copy lab
    resting.put_down()
    expect_clear_of_fences(resting.dish, resting.figure)
  }

  expect most_walled_off > 0
}
