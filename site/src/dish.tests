// How the slime lives when it's left alone. The last two tests, of a pinch and a fence, are here
// because they read a dish's private fields.
import math { tau }
import ./geometry { point, polar }
import ./helpers/dishes { divide, grid, two_flakes, vein_at, vein_ids }
import ./helpers/gestures { swipe, tick_for }
import ./helpers/models { flood }
import ./lab { Lab }
import ./scene { Scene }

test "a trunk forms on the straight way between two flakes, and the rest stays thin" {
  dish = two_flakes()
  expect dish.girth(vein_at(dish, 15.0, 0.0)) > 7.0
  expect dish.girth(vein_at(dish, 15.0, 150.0)) < 2.5
}

test "the trunk's flow turns round twice in each beat" {
  var dish = two_flakes(), turns = List<F64>()
  trunk = vein_at(dish, 15.0, 0.0)
  for _ in 0..15 * ticks_per_second {
    was_forward = dish.web.flows[trunk].at_to > 0
    dish.tick()
    if was_forward != (dish.web.flows[trunk].at_to > 0) { turns.push(dish.seconds()) }
  }

  // A flake's own tempo may be a tenth faster or slower than the beat of five seconds.
  expect turns.size >= 5
  for i in 1..turns.size { expect 2.25 <= turns[i] - turns[i - 1] <= 2.8 }
}

test "the squeeze travels across the web as a wave, and doesn't come everywhere at once" {
  var dish = two_flakes()

  // By now the waves come from the bottom of the dish, and take about five ticks to cross a vein.
  upward = List.filled_by(8, i => vein_at(dish, 0.0, 105.0 - 30.0 * F64(i)))
  var fullest = List.filled(upward.size, (0.0, 0))
  for tick in 0..5 * ticks_per_second {
    dish.tick()
    for i, id in upward {
      if dish.fills[id] > fullest[i].0 { fullest[i] = (dish.fills[id], tick) }
    }
  }

  crests = fullest.map(((_, tick)) => tick)
  for i in 1..crests.size {
    expect 3 <= (crests[i] - crests[i - 1]).floor_mod(5 * ticks_per_second) <= 8
  }
}

test "balancing only has to mend the solver's rounding" {
  var dish = two_flakes()
  tubes = dish.next_tubes()
  proposed = hydraulics.flows(dish.web.veins, tubes, dish.web.junction_count)
  dish.circulate()
  for id, flow in dish.web.flows {
    expect (flow.at_from - proposed[id].at_from).abs() <= 2
    expect (flow.at_to - proposed[id].at_to).abs() <= 2
  }
}

test "the slime creeps across bare agar to a flake, and builds a trunk to it" {
  var dish = grid(place => place.x < -240.0)
  dish.add_flake_near(point(-270.0, 0.0))
  dish.add_flake_near(point(270.0, 0.0))
  far = dish.flakes[1].junction
  tick_for(edit dish, 1s)
  expect not dish.is_alive_at(far)
  tick_for(edit dish, 40s)
  expect dish.is_alive_at(far) and dish.web.piece_count() == 1
  expect List
    .filled_by(11, row => dish.girth(vein_at(dish, 15.0, 30.0 * F64(row - 5))))
    .any(g => g > 7.0)
}

test "idle veins stay as threads near food, and vanish far from it" {
  var dish = grid(_ => true)
  dish.add_flake_near(point(-270.0, 0.0))
  tick_for(edit dish, 90s)
  for id, track in dish.agar.tracks {
    away = distance(track.middle, point(-270.0, 0.0))
    if away < 100.0 { expect dish.web.veins[id].is_living() }
    if away > 450.0 { expect not dish.web.veins[id].is_living() }
  }
}

test "with no food the slime withers away, and stays in one piece while it does" {
  var dish = two_flakes()
  for flake in copy dish.flakes { dish.remove_flake(flake.junction) }
  for _ in 0..90 * ticks_per_second {
    dish.tick()
    expect dish.web.piece_count() <= 1
  }

  expect dish.web.piece_count() == 0
}

// The count alone wouldn't show one piece parting just as another died, or as two others met.
test "no piece of a shredded slime comes apart by itself, while others wither and join" {
  set_time_limit(2m)
  var lab = Lab(each(Scene.wild, Scene.maze).grow(1)), rng = random.new(1)
  for _ in 0..12 {
    swipe(edit lab, polar(500.0, tau * rng.float()), polar(500.0, tau * rng.float()))
  }

  var dish = copy lab.dish
  expect dish.web.piece_count() > 10
  for _ in 0..800 {
    before = copy dish.web
    dish.tick()
    var became = Map<Size, Size>()
    for id, vein in before.veins {
      if not vein.is_living() or not dish.web.veins[id].is_living() { continue }
      head = dish.web.pieces.head_of[vein.from]
      expect became.get_or_insert(before.pieces.head_of[vein.from], head) == head
    }
  }
}

// The junctions that living veins lead to from a pinched one, without going 2 cm from a finger.
fn walk_from_pinches(dish: Dish) -> Set<Size> {
  is_near = List.filled_by(dish.web.veins.size, id => {
    dish.web.veins[id].is_living()
      and dish.pinches.any(held => distance(held.center, dish.agar.tracks[id].middle) < 200.0)
  })

  flood(dish, dish.pinches.map(held => dish.web.veins[held.id].from), is_near)
}

test "a pinch is only felt a short way along living veins, whatever barriers and wounds are near" {
  set_time_limit(2m)
  whole = each(Scene.wild, Scene.maze).grow(1)
  var rng = random.new(1)
  for _ in 0..100 {
    var untouched = copy whole
    ids = vein_ids(whole)
    untouched.cut(rng.sample(ids, rng.below(ids.size / 2)))

    var pressed = copy untouched
    living = ids.filter(id => pressed.web.veins[id].is_living())
    for finger, id in rng.sample(living, rng.between(1, 2)) { pressed.press(finger, id) }
    for edit held in pressed.pinches { held.seconds = 0.1 + 10.0 * rng.float() }
    pressed.circulate()
    untouched.circulate()

    nearby = walk_from_pinches(pressed)
    stirred = living.filter(id => pressed.tubes[id] != untouched.tubes[id])
    expect pressed.pinches.all(held => stirred.has(held.id))
    expect stirred.count(id => not nearby.has(pressed.web.veins[id].from)) == 0
  }
}

test "a flake behind a fence isn't smelled" {
  var plain = grid(place => place.x < -240.0)
  plain.add_flake_near(point(-270.0, 0.0))
  plain.lay_fence(1, divide, [])
  var baited = copy plain
  baited.add_flake_near(point(60.0, 0.0))
  for _ in 0..100 {
    plain.tick()
    baited.tick()
    expect baited.vigors == plain.vigors
  }
}
