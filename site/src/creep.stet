// How the web's edge moves. Threads sprout where the slime is vigorous, and idle ones wither away
// where it isn't.
import random { Rng }
import ./agar { Agar }
import ./vein { State }
import ./wall { thinnest }
import ./web { Web }

// The gap between these keeps the edge from flickering.
const vigor_to_sprout = 0.22
const vigor_to_last = 0.08

// A vein has to have faded to this before it can go.
const withering_girth = 2 * thinnest

// These are for one vein in one tick.
const sprouting_chance = 0.05
const withering_chance = 0.08

// Each vein's state after one more tick.
pub fn next_states(agar: Agar, web: Web, vigor: [F64], edit rng: Rng) -> List<State> {
  claim result.size == web.veins.size
  claim every id, vein in web.veins { (result[id] == :cut) == (vein.state == :cut) }

  var states = web.states()
  for id, vein in web.veins {
    match vein.state {
      :vacant => {
        has_parent = [vein.from, vein.to].any(end => {
          vigor[end] > vigor_to_sprout and living_exits(agar, states, end) > 0
        })

        if has_parent and rng.chance(sprouting_chance) { states[id] = :living }
      }
      :living => {
        is_weak = max(vigor[vein.from], vigor[vein.to]) < vigor_to_last
        is_due = is_weak and web.walls[id].girth <= withering_girth and rng.chance(withering_chance)
        if is_due and is_spare(agar, states, id) { states[id] = :vacant }
      }
      :cut => {}
    }
  }

  states
}

fn living_exits(agar: Agar, states: [State], junction: Size) -> Int {
  agar.exits[junction].count(exit => states[exit.id] == :living)
}

// The slime never tears itself in two, so it only gives up a dead end or a vein with a way round.
fn is_spare(agar: Agar, states: [State], id: Size) -> Bool {
  track = agar.tracks[id]
  [track.from, track.to].any(end => living_exits(agar, states, end) == 1)
    or agar
      .reached_from(track.from, other => other != id and states[other] == :living)
      .has(track.to)
}
