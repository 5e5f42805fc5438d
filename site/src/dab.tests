// Dab: where a patch goes, what it leaves alone, and how it lives on.
import math { tau }
import test_tabs { css }
import ./figure { Strand }
import ./geometry { dish_radius, point, polar }
import ./helpers/dishes {
  blank, divide, grid, starved, tag_tips, twin, two_flakes, vein_at, vein_ids,
}
import ./helpers/gestures { click_fence, dab, draw_fence, live_for, swipe, tick_for }
import ./helpers/models {
  expect_clear_of_fences, expect_only_rounding_mended, expect_true_to_its_fences, flood, is_at_sea,
}
import ./helpers/page { click_at, open_paused, reading }
import ./lab { AtSea, Lab }
import ./scene { Scene }
import ./wall { Wall }

// The veins that have come alive, as they're drawn.
fn new_strands(before: Lab, after: Lab) -> List<Strand> {
  vein_ids(after.dish)
    .filter(
      id => after.dish.web.veins[id].is_living() and not before.dish.web.veins[id].is_living()
    )
    .map(id => after.figure.strand(after.dish, id))
}

fn is_within_reach(strand: Strand, place: Point) -> Bool {
  [0.0, 0.25, 0.5, 0.75, 1.0].all(part => distance(strand.at(part), place) <= 100.0)
}

fn dab_at(edit dish: Dish, place: Point) -> List<Size> {
  dish.dab(Patch { press: place, start: dish.agar.nearest_junction(place) })
}

test "a dab on bare agar is one piece of the thinnest threads, through which fluid moves at once" {
  var dish = grid(_ => false)

  // It covers five junctions by five, some of whose corners are 84.9 away.
  fresh = dab_at(edit dish, Point.zero())
  expect fresh.size == 40 and dish.web.veins.count(Vein.is_living) == 40
  expect dish.web.piece_count() == 1 and fresh.all(id => dish.width(id) == 0.5)
  expect fresh.any(id => dish.web.flows[id] != Flow {})
  expect_only_rounding_mended(dish)
}

test "a dab joins all the slime that it meets, and no other" {
  var dish = grid(place => place.x.abs() > 60.0)
  expect dish.web.piece_count() == 2
  _ = dab_at(edit dish, point(-30.0, 0.0))
  expect dish.web.piece_count() == 2
  _ = dab_at(edit dish, point(30.0, 0.0))
  expect dish.web.piece_count() == 1
}

test "a dab that can add nothing doesn't even stir a starving slime up" {
  var dish = grid(_ => true)
  tick_for(edit dish, 5s)
  before = copy dish
  expect dab_at(edit dish, Point.zero()).is_empty() and dish.vigors == before.vigors
  expect dish.web == before.web and dish.fills == before.fills and dish.tubes == before.tubes
}

test "a patch stops at a fence or a wound, and the wound still heals on time" {
  var dish = grid(_ => false)
  across = List.filled_by(11, row => vein_at(dish, 15.0, 30.0 * F64(row - 5)))
  is_cut = each(true, false)
  if is_cut { dish.cut(across) } else { dish.lay_fence(1, divide, []) }
  fresh = dab_at(edit dish, Point.zero())
  expect fresh.size == 22 and fresh.all(id => dish.agar.tracks[id].middle.x <= 0.0)
  for tick in 0..=20 * ticks_per_second {
    expect (dish.web.veins[across[5]].state == :cut) == (is_cut and tick < 20 * ticks_per_second)
    dish.tick()
  }
}

test "a dab where a swollen trunk has just been ended has neither its width nor its flow" {
  var dish = two_flakes()
  trunk = vein_at(dish, 15.0, 0.0)
  dish.press(1, vein_at(dish, -15.0, 0.0))
  tick_for(edit dish, 1s)
  expect dish.fills[trunk] > 1.5 and dish.girth(trunk) > 7.0
  dish.lay_fence(1, divide, [])
  dish.remove_fence(1)
  expect dab_at(edit dish, Point.zero()).has(trunk) and dish.width(trunk) == 0.5
  expect dish.tubes[trunk].conductance < 100_000.0
  expect_only_rounding_mended(dish)
}

test "a dab beside the blank dish's slime is a second piece, until it grows to meet the first" {
  set_time_limit(2m)
  var lab = blank()
  place = point(-350.0, 0.0)
  dab(edit lab, place)
  patch = new_strands(blank(), lab)
  expect lab.dish.web.piece_count() == 2
    and tag_tips(lab).count(tag => distance(tag, place) < 30.0) == 1
  expect patch.size >= 20 and patch.all(one => one.width > 0.45 and is_within_reach(one, place))

  // The count would also fall if the patch died.
  junction = lab.dish.agar.nearest_junction(place)
  for _ in 0..30 {
    if lab.dish.web.piece_count() == 2 { live_for(edit lab, 1s) }
  }

  expect lab.dish.web.piece_count() == 1 and lab.dish.is_alive_at(junction)
}

test "a dab brings a starved dish back to life, and goes round a fence for food" {
  set_time_limit(2m)
  var lab = starved()
  dab(edit lab, Point.zero())
  expect lab.dish.web.piece_count() == 1 and lab.dish.fences.standing.size == 1
  lab.toggle_flake(point(380.0, 0.0))
  live_for(edit lab, 40s)
  expect lab.dish.found_flake_count() == 1
}

test "food can be laid out in a starved dish, and a dab then finds it" {
  set_time_limit(2m)
  var lab = starved()
  click_fence(edit lab, point(250.0, 0.0))
  lab.toggle_flake(point(100.0, 100.0))
  expect lab.dish.flakes.size == 1 and lab.dish.found_flake_count() == 0
  expect lab.dish.fenced_off_flakes().is_empty()
  dab(edit lab, point(-100.0, 0.0))
  live_for(edit lab, 30s)
  expect lab.dish.found_flake_count() == 1
}

test "a dab with no food pulses for a while, and then starves" {
  set_time_limit(2m)
  var lab = starved()
  dab(edit lab, Point.zero())
  id = lab.figure.nearest_vein(lab.dish, Point.zero(), 30.0) else panic("there's no patch")
  var fills = List<F64>()
  for _ in 0..5 {
    live_for(edit lab, 1s)
    fills.push(lab.dish.fills[id])
  }

  expect lab.dish.web.piece_count() == 1
    and fills.any(fill => fill > 1.1)
    and fills.any(fill => fill < 0.9)
  live_for(edit lab, 55s)
  expect lab.dish.web.piece_count() == 0
}

test "a flake is no longer fenced off once there's a dab on its side, and is then found" {
  set_time_limit(2m)
  var lab = blank()
  draw_fence(edit lab, [point(180.0, -490.0), point(180.0, 490.0)])
  lab.toggle_flake(point(350.0, 200.0))
  expect lab.dish.fenced_off_flakes().size == 1
  dab(edit lab, point(350.0, -100.0))
  expect lab.dish.web.piece_count() == 2 and lab.dish.fenced_off_flakes().is_empty()
  live_for(edit lab, 30s)
  expect lab.dish.found_flake_count() == 2
}

test "a dab on the opening web leaves each of its veins drawn just as it was" {
  before = twin()
  var lab = copy before
  dab(edit lab, each(point(0.0, 320.0), point(-330.0, 100.0)))
  expect lab.dish.web.piece_count() == 1 and lab.dish.flakes == before.dish.flakes
  for id, strand in before.figure.strands(before.dish) {
    if strand.width > 0.0 { expect lab.figure.strand(lab.dish, id) == strand }
  }
}

test "a dab in the sea is refused, and one on Takasaki finds its flake" {
  before = Lab(Scene.tokyo.grow(1))
  var lab = copy before
  expect lab.dab(1, each(point(350.0, 300.0), point(63.0, 102.0))) fails AtSea {}
  expect lab.is_touched and lab.dish.web == before.dish.web
  lab.dab(1, point(-324.0, -260.0))
  expect lab.dish.web.piece_count() == 2
    and lab.dish.found_flake_count() == before.dish.found_flake_count() + 1
}

test "a dab beyond the rim does nothing, even over the sea, and one on the rim takes" {
  before = Lab(Scene.tokyo.grow(1))
  var lab = copy before
  lab.dab(1, each(point(-500.1, 0.0), point(360.0, 360.0)))
  expect not lab.is_touched and lab.dish.web == before.dish.web
  lab.dab(1, point(-500.0, 0.0))
  expect lab.is_touched and lab.dish.web.piece_count() == 2
}

test "holding or dragging a dab adds no more, even by a finger whose blade was never heard to lift" {
  var lab = blank()
  lab.start_cut(1, point(350.0, 0.0))
  lab.dab(1, point(-350.0, 0.0))
  dabbed = copy lab.dish.web
  lab.advance(2.0, 0.0)
  lab.slide(1, point(-350.0, 250.0))
  lab.finish(1)
  expect lab.dish.web.piece_count() == 2 and lab.dish.web == dabbed
}

test "a dab that's made twice adds nothing more, and one on a full web only touches the dish" {
  var lab = blank(), maze = Lab(Scene.maze.grow(1))
  dab(edit lab, point(-350.0, 0.0))
  (once, full) = (copy lab.dish.web, copy maze.dish.web)
  dab(edit lab, point(-350.0, 0.0))
  dab(edit maze, point(-300.0, 0.0))
  expect lab.dish.web == once and maze.dish.web == full and maze.is_touched
}

test "a dab anywhere on bare agar is one piece, within 1 cm, and of 20 veins if it's clear of the rim" {
  set_time_limit(2m)
  bare = starved()
  var rng = random.new(1)
  for _ in 0..300 {
    var lab = copy bare
    place = polar(dish_radius * rng.float().sqrt(), tau * rng.float())
    dab(edit lab, place)
    patch = new_strands(bare, lab)
    expect lab.dish.web.piece_count() == 1 and patch.all(strand => is_within_reach(strand, place))
    if place.length() < 400.0 and (place.x - 250.0).abs() > 100.0 { expect patch.size >= 20 }
  }
}

test "a dab stays on the side of a fence or a scratch where it's pressed, however near that is" {
  set_time_limit(2m)
  bare = blank()
  is_cut = each(true, false)
  var rng = random.new(1)
  for _ in 0..150 {
    var before = copy bare
    out = polar(1.0, tau * rng.float())
    (center, along) = (out * (280.0 + 100.0 * rng.float()), out.perpendicular())
    (start, end) = (center - along * 900.0, center + along * 900.0)
    if is_cut { swipe(edit before, start, end) } else { draw_fence(edit before, [start, end]) }
    var lab = copy before
    side = if rng.chance(0.5) { out } else { -out }
    dab(edit lab, center + side * (0.1 + 15.0 * rng.float()))
    patch = new_strands(before, lab)
    expect patch.size >= 5 and patch.all(strand => (strand.middle - center).dot(side) > 0.0)
    expect_clear_of_fences(lab.dish, lab.figure)
  }
}

test "a dab beside a cut goes on the bare side where it's pressed, and leaves the wound alone" {
  (scene, start, place, least) = each(
    (Scene.blank, point(-160.0, -390.0), point(-180.0, -220.0), 10),
    (Scene.wild, point(-320.0, -490.0), point(-340.0, 130.0), 1),
  )

  var before = Lab(scene.grow(1))
  swipe(edit before, start, point(start.x, -start.y))
  var lab = copy before
  dab(edit lab, place)
  expect expect_only_a_patch_added(before, lab, place) >= least
  expect new_strands(before, lab).all(strand => max(strand.start.x, strand.end.x) < start.x)
}

test "a dab in a sliver by the rim goes beyond the scratch only if no track on its side is free" {
  (scratch, press, count, side) = each((-485.0, -495.0, 12, 1.0), (-440.0, -490.0, 7, -1.0))
  var before = blank()
  swipe(edit before, point(scratch, -200.0), point(scratch, 200.0))
  var lab = copy before
  dab(edit lab, point(press, 0.0))
  patch = new_strands(before, lab)
  expect patch.size == count
  expect patch.all(strand => is_on_side(strand, point(scratch, 0.0), point(side, 0.0)))
}

// The most bare tracks in one connected group, of those that are `usable`.
fn most_room(lab: Lab, usable: [Bool]) -> Int {
  veins = lab.dish.web.veins
  bare = List
    .filled_by(veins.size, id => Size(id))
    .filter(id => { usable[id] and veins[id].state == :vacant })

  bare
      .map(id => {
        group = lab.dish.agar.reached_from(veins[id].from, other => usable[other])
        bare.count(other => group.has(veins[other].from))
      })
      .max()
    else 0
}

test "beside any cut, new or old and of a still or a dragged web, a dab fills the room on its side" {
  set_time_limit(3m)
  whole = each(twin(), blank())
  (is_dragged, age) = each((false, 0s), (false, 3s), (true, 0s))
  var rng = random.new(1), roomy = 0
  for _ in 0..12 {
    var before = copy whole
    if is_dragged {
      before.pinch(2, polar(100.0 * rng.float(), tau * rng.float()))
      before.slide(2, polar(300.0, tau * rng.float()))
      before.advance(0.5, 1.0)
    }

    out = polar(1.0, tau * rng.float())
    (center, along) = (out * (420.0 * rng.float()), out.perpendicular())
    swipe(edit before, center - along * 900.0, center + along * 900.0)
    before.put_down()
    live_for(edit before, age)
    (dish, strands) = (before.dish, before.figure.strands(before.dish))
    for _ in 0..40 {
      side = if rng.chance(0.5) { out } else { -out }
      place = center + along * (900.0 * rng.float() - 450.0) + side * (0.1 + 20.0 * rng.float())
      if place.length() > dish_radius { continue }
      usable = List.filled_by(strands.size, id => {
        vein = dish.web.veins[id]
        vein.state != :cut
          and [vein.from, vein.to].all(end => distance(dish.agar.places[end], place) <= 85.0)
          and is_on_side(strands[id], center, side)
      })

      if not usable.has(true) { continue }
      var lab = copy before
      dab(edit lab, place)
      (patch, room) = (new_strands(before, lab), most_room(before, usable))
      expect patch.all(strand => is_on_side(strand, center, side))

      // A stray track or two at the edge of a dab's reach is no room for a patch.
      if room >= 3 {
        expect patch.size == room
        roomy += 1
      }
    }
  }

  expect roomy > 20
}

fn is_on_side(strand: Strand, center: Point, side: Point) -> Bool {
  [strand.start, strand.middle, strand.end].all(place => (place - center).dot(side) > 0.0)
}

test "a dab doesn't get out of a pen, even one that has no room for it" {
  var before = blank()
  (pen, radius) = (point(-350.0, 0.0), each(10.0, 60.0))
  draw_fence(edit before, List.filled_by(13, i => pen + polar(radius, tau * F64(i) / 12.0)))
  var lab = copy before
  dab(edit lab, pen)
  patch = new_strands(before, lab)
  expect patch.is_empty() == (radius == 10.0)
  expect patch.all(strand => distance(strand.middle, pen) < radius)
}

test "a dab by the coast or right on it never puts slime in the sea, and is only refused there" {
  set_time_limit(2m)
  (whole, coast) = (Lab(Scene.tokyo.grow(1)), Scene.tokyo.layout().barrier_segments())
  agar = whole.dish.agar
  land = Set.of(agar.reached_from(whole.dish.flakes[0].junction, _ => true))
  var rng = random.new(1), landed = 0
  for _ in 0..600 {
    var lab = copy whole
    (shore, away) = (coast[rng.below(coast.size)], [0.0, 3.0, 25.0][rng.below(3)])
    part = if rng.chance(0.2) { 0.0 } else { rng.float() }
    place = shore.start.mix(shore.end, part) + polar(away, tau * rng.float())
    if place.length() > dish_radius { continue }
    is_wet = is_at_sea(:tokyo, place)
    lab.dab(1, place) catch _ {
      expect is_wet or away == 0.0
      continue
    }

    expect not is_wet or away == 0.0
    expect lab.dish.web.veins.all(vein => not vein.is_living() or land.has(vein.from))
    if lab.dish.web != whole.dish.web { landed += 1 }
  }

  expect landed > 150
}

test "a dab in an empty maze starts on the side of its barriers where it's pressed" {
  set_time_limit(2m)
  var bare = Lab(Scene.maze.grow(1)), rng = random.new(1)
  for site in Scene.maze.layout().sites { bare.toggle_flake(site.place) }
  live_for(edit bare, 90s)
  expect bare.dish.web.piece_count() == 0

  // The outer ring of barriers has no gap for 1 cm beyond these angles.
  for _ in 0..100 {
    var lab = copy bare
    place = polar(345.0 + 30.0 * rng.float(), (170.0 + 110.0 * rng.float()).to_radians())
    if (place.length() - 360.0).abs() < 0.5 { continue }
    lab.dab(1, place)
    expect lab.dish.web.piece_count() == 1
    expect new_strands(bare, lab)
      .all(strand => (strand.middle.length() < 360.0) == (place.length() < 360.0))
  }
}

test "a patch that joins a dragged web starts where it's pressed, and the drag goes on" {
  var lab = blank()
  lab.pinch(1, point(-100.0, 0.0))
  lab.slide(1, point(-100.0, 200.0))
  lab.advance(1.0, 0.0)
  before = copy lab
  place = point(-190.0, 0.0)
  lab.dab(2, place)
  lab.advance(0.001, 0.0)
  middle = lab.dish.agar.nearest_junction(place - point(40.0, 0.0))
  expect lab.dish.web.piece_count() == 1
    and not before.dish.is_alive_at(middle)
    and lab.dish.is_alive_at(middle)
  expect distance(lab.figure.place(middle), before.figure.place(middle)) < 1.0
  expect lab.fingers.map(finger => finger.id) == [1] and lab.dish.pinches == before.dish.pinches
}

// Checks one dab against the rules in the README, and returns how many veins it added.
fn expect_only_a_patch_added(before: Lab, after: Lab, place: Point) -> Int {
  (was, now) = (before.dish, after.dish)
  expect now.flakes == was.flakes and now.fences == was.fences and after.wounds == before.wounds
  var patch = List<Size>()
  for id, vein in was.web.veins {
    if now.web.veins[id] == vein {
      expect now.web.walls[id] == was.web.walls[id] and now.width(id) == was.width(id)
      expect after.figure.strand(now, id) == before.figure.strand(was, id)
    } else {
      expect vein.state == :vacant and now.web.veins[id].state == :living
      expect now.web.walls[id] == Wall { girth: 500, recent_flow: 0 } and now.width(id) == 0.5
      patch.push(id)
    }
  }

  first = patch.first() else {
    expect now.web == was.web
    return 0
  }

  // It holds together without the help of any slime that's further off.
  is_near = now.web.veins.map(vein => {
    vein.is_living()
      and [vein.from, vein.to].all(end => distance(now.agar.places[end], place) <= 100.0)
  })

  joined = flood(now, [now.web.veins[first].from], is_near)
  var resting = copy after
  resting.put_down()
  expect_clear_of_fences(resting.dish, resting.figure)
  for id in patch {
    expect joined.has(now.web.veins[id].from)
    expect is_within_reach(resting.figure.strand(resting.dish, id), place)
  }

  patch.size
}

test "whatever three fingers do between them, a dab only adds a patch, and the readings are true" {
  set_time_limit(3m)
  scene = each(Scene.wild, Scene.maze, Scene.tokyo, Scene.blank)
  var lab = Lab(scene.grow(1)), rng = random.new(each(1, 2)), patches = 0
  for _ in 0..150 {
    (finger, place) = (rng.below(3), polar(530.0 * rng.float().sqrt(), tau * rng.float()))
    match rng.below(14) {
      0 => lab.start_fence(finger, place)
      1 => lab.start_cut(finger, place)
      2 => lab.pinch(finger, place)
      3..=5 => lab.slide(finger, place)
      6 => if lab.dish.fences.standing.values().last() is some(fence) {
        click_fence(edit lab, fence.lines[0].end)
      }
      7 => lab.toggle_flake(place) catch _ {}
      8 | 9 => live_for(edit lab, 3s)
      else => {
        before = copy lab
        lab.dab(finger, place) catch _ { expect scene == :tokyo }
        if expect_only_a_patch_added(before, lab, place) > 0 { patches += 1 }
      }
    }

    _ = expect_true_to_its_fences(lab)
  }

  expect patches > 0
}

test "a dab in the sea gets a message, one beyond the rim doesn't, and one on a city finds it"
    with test_tabs {
  set_time_limit(2m)
  tab = open_paused()
  refusal = "Slime can't live in the sea."
  tab.click("Tokyo")
  tab.click("Dab")
  before = tab.texts(css(".census"))
  click_at(tab, point(420.0, 420.0))
  expect not tab.is_visible(refusal)
  click_at(tab, point(350.0, 300.0))
  expect tab.is_visible(refusal) and tab.texts(css(".census")) == before
  click_at(tab, point(-324.0, -260.0))
  found = Scene.tokyo.grow(1).found_flake_count() + 1
  expect reading(tab, "pieces") == "2 pieces"
    and reading(tab, "flakes") == "{found} of 17 flakes found"
}
