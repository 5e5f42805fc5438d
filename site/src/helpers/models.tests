// Slow, plain models and checks that tests of several subjects share. They work their answers out
// afresh, so don't have them call the code that they check.
import ../dish { Dish }
import ../figure { Figure, Strand }
import ../geometry { Point, Segment }
import ../lab { Lab }
import ../scene { Scene }
import ./dishes { fence_lines, vein_ids }

// Spreads out from some junctions along the tracks that are `passable`, until it gets no further.
pub fn flood(dish: Dish, from: [Size], passable: [Bool]) -> Set<Size> {
  var reached = Set.of(from)
  loop {
    count = reached.size
    for id, track in dish.agar.tracks {
      if passable[id] and (reached.has(track.from) or reached.has(track.to)) {
        reached.add(track.from)
        reached.add(track.to)
      }
    }

    if reached.size == count { return reached }
  }
}

// Counts pieces by flooding out from each vein, which isn't how the page does it.
pub fn flooded_count(lab: Lab) -> Int {
  is_living = lab.dish.web.veins.map(vein => vein.state == :living)
  var counted = Set<Size>(), count = 0
  for id, vein in lab.dish.web.veins {
    if not is_living[id] or counted.has(vein.from) { continue }
    count += 1
    for junction in flood(lab.dish, [vein.from], is_living) { counted.add(junction) }
  }

  count
}

// The middle of the dish is on land, so the way there from the sea crosses the coast an odd number
// of times.
pub fn is_at_sea(scene: Scene, place: Point) -> Bool {
  inland = Segment { start: place, end: Point.zero() }
  scene == :tokyo
    and scene.layout().barrier_segments().count(coast => coast.gap_to(inland) == 0.0) % 2 == 1
}

// Each flow is rounded by up to half a picoliter, so a junction can be out by half as many as it
// has veins.
pub fn expect_only_rounding_mended(dish: Dish) {
  for id, solved in dish.solved_flows() {
    (vein, flow) = (dish.web.veins[id], dish.web.flows[id])
    expect (flow.at_from - solved.at_from).abs() <= dish.agar.exits[vein.from].size / 2
    expect (flow.at_to - solved.at_to).abs() <= dish.agar.exits[vein.to].size / 2
  }
}

// Works everything out afresh from the fences' lines, and returns how many flakes are fenced off.
pub fn expect_true_to_its_fences(lab: Lab) -> Int {
  (dish, lines) = (lab.dish, fence_lines(lab))
  is_open = dish.agar.tracks.map(track => {
    along = Segment { start: dish.agar.places[track.from], end: dish.agar.places[track.to] }
    lines.all(line => line.gap_to(along) >= 8.0)
  })

  is_living = dish.web.veins.map(vein => vein.state == :living)
  for id in vein_ids(dish) { expect is_open[id] or not is_living[id] }
  pieces = flooded_count(lab)
  reachable =
    flood(dish, dish.web.veins.filter(vein => vein.state == :living).map(vein => vein.to), is_open)
  fenced_off = dish.flakes.filter(flake => pieces > 0 and not reachable.has(flake.junction))
  expect dish.fenced_off_flakes() == fenced_off and dish.web.piece_count() == pieces
  expect dish.pinches.all(held => is_living[held.id])
  expect_only_rounding_mended(dish)
  fenced_off.size
}

// Each vein keeps its middle line out of every fence, and its edge on its own side of it.
pub fn expect_clear_of_fences(dish: Dish, figure: Figure) {
  strands = figure.strands(dish).filter(strand => strand.width > 0.0)
  for _, standing in dish.fences.standing {
    for line in standing.lines {
      for strand in strands {
        expect closest_approach(strand, line) >= max(7.0, strand.width / 2.0 - 0.01)
      }
    }
  }
}

// How near the curve of a strand comes to a line.
fn closest_approach(strand: Strand, line: Segment) -> F64 {
  var closest = line.distance_to(strand.middle)
  if closest > 100.0 { return closest }
  for i in 0..12 {
    chord = Segment { start: strand.at(F64(i) / 12.0), end: strand.at(F64(i + 1) / 12.0) }
    closest = min(closest, line.gap_to(chord))
  }

  closest
}
