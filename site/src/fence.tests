import math { tau }
import random
import ./agar
import ./geometry { distance, point, polar }
import ./helpers/dishes { blank, newest_flake, square, walled_off_count }
import ./helpers/gestures { click_fence, draw_fence, live_for, swipe }
import ./helpers/models { expect_clear_of_fences }

fn upright(x: F64) -> Segment { Segment { start: point(x, -50.0), end: point(x, 50.0) } }

// Three tracks in a row, with their ends at 0, 30, 60 and 90.
fn row() -> Fences {
  Fences([0.0, 30.0, 60.0].map(x => Segment { start: point(x, 0.0), end: point(x + 30.0, 0.0) }))
}

fn Fences.shut_tracks(self) -> List<Int> { [0, 1, 2].filter(id => @shut(id)) }

test "a fence shuts the tracks that it crosses or comes close to" {
  var fences = row()
  fences.lay(1, upright(38.5))
  expect fences.gaps == [8, 0, 21] and fences.shut_tracks() == [1]
  fences.lay(1, upright(52.5))
  expect fences.gaps == [8, 0, 7] and fences.shut_tracks() == [1, 2]
}

test "a track that two fences shut only opens once both have gone" {
  var fences = row()
  fences.lay(1, upright(45.0))
  fences.lay(2, upright(60.0))
  fences.remove(2)
  expect fences.gaps == [15, 0, 15]
  fences.remove(1)
  expect fences == row()
}

test "a forty-first fence is refused, though any of the forty can still be made longer" {
  var fences = row()
  for id in 0..40 { fences.lay(id, upright(15.0)) }
  expect fences.lay(40, upright(75.0)) fails TooManyFences {}
  fences.lay(3, upright(45.0))
  expect fences.shut_tracks() == [0, 1]
  fences.remove(7)
  fences.lay(40, upright(75.0))
  expect fences.standing.keys().last() == 40
}

test "a flake behind an open wall isn't walled off, and is found by going round its end" {
  set_time_limit(2m)
  var lab = blank()
  draw_fence(edit lab, [point(250.0, -200.0), point(250.0, 200.0)])
  lab.toggle_flake(point(380.0, 0.0))
  expect walled_off_count(lab) == 0 and lab.dish.found_flake_count() == 1
  live_for(edit lab, 40s)
  expect lab.dish.found_flake_count() == 2 and lab.dish.web.piece_count() == 1
  expect_clear_of_fences(lab.dish, lab.figure)
}

test "a flake that's dropped in a pen is walled off until the pen is opened, and is then found" {
  set_time_limit(2m)
  var lab = blank()
  pen = point(350.0, 0.0)
  draw_fence(edit lab, square(pen, 100.0))
  lab.toggle_flake(pen)
  expect distance(newest_flake(lab), pen) < 30.0
  for time in [0s, 120s] {
    live_for(edit lab, time)
    expect lab.dish.walled_off_flakes() == [lab.dish.flakes[1]]
      and lab.dish.found_flake_count() == 1
  }

  click_fence(edit lab, point(250.0, 0.0))
  expect walled_off_count(lab) == 0
  live_for(edit lab, 30s)
  expect lab.dish.found_flake_count() == 2
}

test "a wound doesn't wall a flake off, and nor does a pen that has slime in it" {
  var lab = blank()
  lab.toggle_flake(point(350.0, 0.0))
  swipe(edit lab, point(250.0, -490.0), point(250.0, 490.0))
  draw_fence(edit lab, square(Point.zero(), 70.0))
  expect lab.dish.web.piece_count() > 1 and walled_off_count(lab) == 0
}

test "a flake stays under a wall that's drawn over it, and is walled off while there's slime" {
  set_time_limit(2m)
  var lab = blank()
  oat = newest_flake(lab)
  draw_fence(edit lab, [oat - point(30.0, 0.0), oat + point(30.0, 0.0)])
  expect walled_off_count(lab) == 1 and lab.dish.found_flake_count() == 0
  live_for(edit lab, 60s)
  expect distance(newest_flake(lab), oat) < 11.1
  expect lab.dish.web.piece_count() == 0 and walled_off_count(lab) == 0
}

// The widths here are between center lines, which leaves 1.4 mm less than the README asks for.
test "a doorway or a long corridor that's 12 mm wide is open, anywhere and at any angle" {
  set_time_limit(2m)
  var rng = random.new(each(1..=10))
  poured = agar.pour(edit rng, [])
  for _ in 0..100 {
    var fences = Fences(poured.track_lines())
    (center, ahead) = (polar(150.0 * rng.float(), tau * rng.float()), polar(1.0, tau * rng.float()))
    half = ahead * [0.0, 300.0][rng.below(2)]
    for out in [ahead.perpendicular(), -ahead.perpendicular()] {
      jamb = center + out * 60.0
      fences.lay(1, Segment { start: jamb - half, end: jamb + half })
      fences.lay(1, Segment { start: jamb, end: jamb + out * 1000.0 })
    }

    reached = poured.reached_from(
      poured.nearest_junction(center - half - ahead * 30.0),
      id => not fences.shut(id),
    )
    expect reached.has(poured.nearest_junction(center + half + ahead * 30.0))
  }
}

test "the slime solves a drawn maze whose way is 12 mm wide and winds all round the dish" {
  set_time_limit(2m)
  var lab = blank()
  spiral = List.filled_by(200, i => {
    turns = F64(i) / 100.0
    polar(140.0 + 120.0 * turns, tau * turns)
  })

  draw_fence(edit lab, spiral)
  lab.toggle_flake(point(-440.0, 0.0))
  expect walled_off_count(lab) == 0
  live_for(edit lab, 240s)
  expect lab.dish.found_flake_count() == 2
  expect_clear_of_fences(lab.dish, lab.figure)
}
