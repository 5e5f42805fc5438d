import ./helpers/dishes { two_flakes, vein_at }
import ./helpers/gestures { tick_for }
import ./pulse { tick_seconds, ticks_per_second }
import ./scene { Scene }

fn grown(seed: Int) -> Dish {
  var dish = Scene.wild.grow(seed)
  tick_for(edit dish, 25s)
  dish
}

test "a vein is drawn just if it's living" {
  set_time_limit(2m)
  dish = grown(1)
  for id, strand in Figure(dish).strands(dish) {
    expect (strand.width > 0.0) == dish.web.veins[id].is_living()
  }
}

test "straightening never lays one vein across another" {
  set_time_limit(2m)
  dish = grown(each(1, 2, 3))
  strands = Figure(dish).strands(dish).filter(strand => strand.width > 0.0)
  for index, a in strands {
    for b in strands[..index] {
      do_meet = a.start == b.start or a.start == b.end or a.end == b.start or a.end == b.end
      if do_meet or distance(a.middle, b.middle) > 80.0 { continue }
      expect Strand { ..a, width: 0.0 }.gap_to(Segment { start: b.start, end: b.end }) > 0.0
    }
  }
}

test "grains drift the way that the fluid goes, and not at all in a cut vein" {
  var dish = two_flakes(), figure = Figure(dish)
  dish.cut([200, 201, 202])
  before = copy figure.streams
  figure.follow(dish, 0.1)
  for id, flow in dish.web.flows {
    forward = flow.at_from + flow.at_to
    expect (figure.streams[id] > before[id]) == (forward > 0)
    expect (figure.streams[id] < before[id]) == (forward < 0)
  }
}

// How wide a vein is drawn at each tick, as a multiple of its width at rest.
fn swellings(take dish: Dish, id: Size, seconds: Int) -> List<F64> {
  var figure = Figure(dish), seen = List<F64>()
  for _ in 0..seconds * ticks_per_second {
    dish.tick()
    figure.follow(dish, tick_seconds)
    seen.push(figure.strand(dish, id).width / dish.girth(id))
  }

  seen
}

test "in each beat, a vein is drawn both swollen and squeezed" {
  dish = two_flakes()
  seen = swellings(dish, vein_at(dish, 15.0, 0.0), 5)
  expect seen.any(swelling => swelling > 1.2) and seen.any(swelling => swelling < 0.8)
}

test "the neighbors of a pinched vein are drawn bulging, wider than any wave makes them" {
  var dish = two_flakes()
  dish.press(1, vein_at(dish, 15.0, 0.0))
  for (x, y) in [(-15.0, 0.0), (45.0, 0.0), (0.0, 15.0), (30.0, -15.0)] {
    expect swellings(dish, vein_at(dish, x, y), 2).any(swelling => swelling > 1.7)
  }
}

test "a thread that's pinched flat is still wide enough to see" {
  var dish = two_flakes()
  thread = vein_at(dish, 15.0, 60.0)
  dish.press(1, thread)
  tick_for(edit dish, 20s)
  expect dish.width(thread) < 0.2 and Figure(dish).strand(dish, thread).width >= 0.3
}
