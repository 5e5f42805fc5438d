// How the web's edge moves. Threads sprout where the slime is vigorous, and idle ones wither away
// where it isn't.
import random { Rng }
import ./agar { Agar, a_search_follows_walks }
import ./fence { Fences }
import ./vein { State, Vein, with_states }
import ./walks { are_joined, has_living_vein, living_veins_join, walks_combine }
import ./wall { Wall, thinnest, upkeep }
import ./web { Web }
import ./wholeness { has_at_most_pieces }

part proofs/creep

// The gap between these keeps the edge from flickering.
const vigor_to_sprout = 0.22
const vigor_to_last = 0.08

// A vein has to have faded to this before it can go.
const withering_girth = 2 * thinnest

// These are for one vein in one tick.
const sprouting_chance = 0.05
const withering_chance = 0.08

// Each vein's state after one more tick.
pub fn next_states(
  agar: Agar,
  web: Web,
  fences: Fences,
  vigor: [F64],
  edit rng: Rng,
) -> List<State> {
  proved require agar.underlies(web.veins) and fences.tracks.size == web.veins.size
  claim result.size == web.veins.size
  claim every id, vein in web.veins { (result[id] == :cut) == (vein.state == :cut) }
  claim every id, vein in web.veins {
    if fences.shut(id) and vein.state != :living { result[id] != :living }
  }

  claim every id, vein in web.veins {
    if vein.state == :living and not has_faded(web.walls[id]) { result[id] == :living }
  }

  claim has_at_most_pieces(with_states(web.veins, result), web.pieces.heads.size)

  var states = web.states()
  spec count = web.pieces.heads.size
  proof wholeness.the_heads_are_enough(web.veins, web.pieces.heads)
  for id, vein in web.veins {
    // Veins change one at a time, so two can't each count on the other as their way round.
    invariant has_at_most_pieces(with_states(web.veins, states), count)

    match vein.state {
      :vacant => {
        if fences.shut(id) { continue }
        has_parent = [vein.from, vein.to].any(end => {
          vigor[end] > vigor_to_sprout and living_exits(agar, states, end) > 0
        })

        if has_parent and rng.chance(sprouting_chance) {
          proof a_sprout_has_a_parent(agar, web.veins, states, id, count)
          states[id] = :living
        }
      }
      :living => {
        is_weak = max(vigor[vein.from], vigor[vein.to]) < vigor_to_last
        is_due = is_weak and has_faded(web.walls[id]) and rng.chance(withering_chance)
        if is_due and is_spare(agar, web.veins, states, id) {
          spec rest = with_states(web.veins, states.with_item_at(id, :vacant))
          proof wholeness.withering(with_states(web.veins, states), rest, id, count)
          states[id] = :vacant
        }
      }
      :cut => {}
    }
  }

  states
}

fn has_faded(wall: Wall) -> Bool {
  wall.girth <= withering_girth and wall.recent_flow <= upkeep(wall.girth)
}

fn living_exits(agar: Agar, states: [State], junction: Size) -> Int {
  agar.exits[junction].count(exit => states[exit.id] == :living)
}

// The slime never tears itself in two, so it only gives up a dead end or a vein with a way round.
fn is_spare(agar: Agar, veins: [Vein], states: [State], id: Size) -> Bool {
  proved require agar.underlies(veins) and id < states.size == veins.size and states[id] == :living
  spec rest = with_states(veins, states.with_item_at(id, :vacant))
  claim if result {
    are_joined(rest, veins[id].from, veins[id].to)
      or not has_living_vein(rest, veins[id].from)
      or not has_living_vein(rest, veins[id].to)
  }

  (from, to) = (veins[id].from, veins[id].to)
  if [from, to].any(end => living_exits(agar, states, end) == 1) { return true }
  reached = agar.reached_from(from, other => other != id and states[other] == :living)
  proof a_search_follows_walks(agar, rest, reached, reached.size)
  reached.has(to)
}
