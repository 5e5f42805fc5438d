// Vigor says where the slime wants to be. It's 1 at food, and falls to 0 with distance along the
// veins. A vigorous part of the web pulses and spreads, and a part with none goes still.
import ./agar { Agar }
import ./fence { Fences }
import ./geometry { Point, ramp }
import ./pulse { tick_seconds }
import ./web { Web }

const seconds_to_fade = 16.0

// Vigor runs out after this distance along threads, and goes much further along trunks.
const thread_reach = 135.0
const trunk_reach = 3000.0

pub fn spread(edit vigor: [F64], agar: Agar, web: Web) {
  for edit level in vigor { level = max(level - tick_seconds / seconds_to_fade, 0.0) }
  for id, vein in web.veins {
    if not vein.is_living() { continue }
    track = agar.tracks[id]
    stoutness = ramp(F64(web.walls[id].girth), 3500.0, 10_000.0)
    loss = track.length / (thread_reach * dampness(track.middle) + trunk_reach * stoutness)
    vigor[vein.to] = max(vigor[vein.to], vigor[vein.from] - loss)
    vigor[vein.from] = max(vigor[vein.from], vigor[vein.to] - loss)
  }
}

// Some patches of agar suit the slime better than others, which gives its edge lobes.
fn dampness(place: Point) -> F64 { 1.0 + 0.5 * (place.x / 47.0).sin() * (place.y / 39.0).cos() }

// The living junction that's fewest tracks from a flake, leaving out the piece that already has the
// flake. A scent doesn't cross a wound or a fence.
pub fn first_to_smell(flake: Size, agar: Agar, web: Web, fences: Fences) -> Size? {
  reached = agar.reached_from(flake, id => web.veins[id].state != :cut and not fences.shut(id))
  reached.first_where(junction => {
    web.pieces.head_of[junction] != web.pieces.head_of[flake] and is_alive(junction, agar, web)
  })
}

pub fn is_alive(junction: Size, agar: Agar, web: Web) -> Bool {
  agar.exits[junction].any(exit => web.veins[exit.id].is_living())
}
