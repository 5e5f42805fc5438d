import ./figure { Figure }
import ./geometry { Segment, point }
import ./helpers/gestures { click_fence, draw_fence, live_for, pieces_after, tick_for }
import ./lab { Lab }

test "each dish starts as one organism, with no way through a barrier" {
  set_time_limit(2m)
  scene = each(Scene.wild, Scene.maze, Scene.tokyo, Scene.blank)
  dish = scene.grow(each(1, 2, 3))
  barriers = scene.layout().barrier_segments()
  expect dish.web.piece_count() == 1
  for track in dish.agar.tracks {
    line = Segment { start: dish.agar.places[track.from], end: dish.agar.places[track.to] }
    expect barriers.all(barrier => barrier.gap_to(line) > 0.0)
  }
}

// Feed and Dab take any junction that isn't in the sea to be one that the slime could get to.
test "in each dish, tracks lead from the slime to every junction on land, and to none in the sea" {
  set_time_limit(2m)
  dish = each(Scene.wild, Scene.maze, Scene.tokyo, Scene.blank).grow(each(1, 2, 3))
  reached = Set.of(dish.agar.reached_from(dish.flakes[0].junction, _ => true))
  for junction, place in dish.agar.places {
    expect reached.has(junction) != dish.agar.has_sea_at(place)
  }
}

fn greatest_girth_near(dish: Dish, place: Point) -> F64 {
  var girth = 0.0
  for id, track in dish.agar.tracks {
    if distance(track.middle, place) < 60.0 { girth = max(girth, dish.girth(id)) }
  }

  girth
}

test "in the maze, the slime keeps the short way and gives up the long one" {
  set_time_limit(2m)
  var dish = Scene.maze.grow(1)
  tick_for(edit dish, 70s)
  expect greatest_girth_near(dish, point(-115.0, 275.0)) > 9.0
  expect greatest_girth_near(dish, point(0.0, -425.0)) < 1.5
}

// A vein is drawn wider or narrower than its girth, as it swells and is squeezed.
fn widest_drawn_near(lab: Lab, place: Point) -> F64 {
  strands = lab.figure.strands(lab.dish).filter(strand => distance(strand.middle, place) < 60.0)
  strands.map(strand => strand.width).max() else 0.0
}

test "with its road fenced, the maze's slime joins up again by the long way round the top" {
  set_time_limit(2m)
  var lab = Lab(Scene.maze.grow(1))
  live_for(edit lab, 60s)
  draw_fence(edit lab, [point(-150.0, 170.0), point(-230.0, 430.0)])
  expect lab.dish.web.piece_count() >= 2 and widest_drawn_near(lab, point(0.0, -425.0)) < 2.0
  expect pieces_after(edit lab, 60s) == 1 and widest_drawn_near(lab, point(0.0, -425.0)) > 4.0
  before = copy lab.dish
  click_fence(edit lab, point(0.0, -360.0))
  expect lab.dish.web == before.web and lab.dish.fences == before.fences
}

test "the slime spreads from Tokyo to every city" {
  set_time_limit(2m)
  var dish = Scene.tokyo.grow(1)
  expect dish.found_flake_count() < 5
  tick_for(edit dish, 30s)
  expect dish.found_flake_count() == 17 and dish.web.piece_count() == 1
}

test "as the slime spreads from Tokyo, no vein vanishes while it's thickening" {
  set_time_limit(2m)
  var dish = Scene.tokyo.grow(1), earlier = copy dish.web.walls, vanished = 0
  for _ in 0..120 * ticks_per_second {
    before = copy dish.web
    dish.tick()
    for id, vein in before.veins {
      if not vein.is_living() or dish.web.veins[id].is_living() { continue }
      expect before.walls[id].girth <= earlier[id].girth
      vanished += 1
    }

    earlier = before.walls
  }

  expect vanished > 0
}

test "the blank dish is always the same patch around one flake, and lives on if it's left alone" {
  set_time_limit(2m)
  var dish = Scene.blank.grow(1)
  other = Scene.blank.grow(2)
  expect dish.agar.places == other.agar.places and dish.web == other.web
  expect dish.flakes.size == 1 and dish.agar.places[dish.flakes[0].junction].length() < 20.0
  for strand in Figure(dish).strands(dish).filter(one => one.width > 0.0) {
    expect [strand.start, strand.middle, strand.end].all(place => place.length() < 190.0)
  }

  for _ in 0..30 {
    expect dish.web.piece_count() == 1 and dish.found_flake_count() == 1
    tick_for(edit dish, 10s)
  }
}
