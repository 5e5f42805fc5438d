import ./dish { run, two_flakes }
import ./scene { Scene }

fn grown(seed: Int) -> Dish {
  var dish = Scene.wild.grow(seed)
  run(edit dish, 25)
  dish
}

test "a vein is drawn just if it's living" {
  set_time_limit(2m)
  dish = grown(1)
  for id, strand in Figure(dish).strands(dish) {
    expect (strand.width > 0.0) == dish.web.veins[id].is_living()
  }
}

test "straightening never lays one vein across another" {
  set_time_limit(2m)
  dish = grown(each(1, 2, 3))
  strands = Figure(dish).strands(dish).filter(strand => strand.width > 0.0)
  for index, a in strands {
    for b in strands[..index] {
      do_meet = a.start == b.start or a.start == b.end or a.end == b.start or a.end == b.end
      if do_meet or distance(a.middle, b.middle) > 80.0 { continue }
      expect Strand { ..a, width: 0.0 }.gap_to(Segment { start: b.start, end: b.end }) > 0.0
    }
  }
}

test "grains drift the way that the fluid goes, and not at all in a cut vein" {
  var dish = two_flakes(), figure = Figure(dish)
  dish.cut([200, 201, 202])
  before = copy figure.streams
  figure.follow(dish, 0.1)
  for id, flow in dish.web.flows {
    forward = flow.at_from + flow.at_to
    expect (figure.streams[id] > before[id]) == (forward > 0)
    expect (figure.streams[id] < before[id]) == (forward < 0)
  }
}
