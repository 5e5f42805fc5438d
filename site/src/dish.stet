// The whole living dish, which goes forward a tick at a time.
import random { Rng }
import ./agar { Agar, a_search_follows_walks }
import ./creep
import ./fence { Fences }
import ./flow { Flow }
import ./geometry { Point, Segment, distance, ramp }
import ./hydraulics { Tube }
import ./muscle { Muscle }
import ./pieces
import ./pinch { Pinch, Touch }
import ./pulse { Flake, tick_seconds, ticks_per_second }
import ./vein { State, Vein, with_states }
import ./vigor
import ./walks { are_joined, has_living_vein, walks_combine, living_veins_join }
import ./wall { thinnest, upkeep }
import ./web { Web, traffic }
import ./wholeness

part dab, proofs/dab

// This part of a vein's pressure seeps through its wall in a tick. Without it, a scrap that was cut
// off while it was swollen would stay so.
const seepage = 0.01

// A vein braces itself when it's drained to this fill. That leaves a margin for what it still gives
// and for seepage, so that it's never half a veinful below empty.
const bracing_fill = -0.45

const healing_ticks = 20 * ticks_per_second
pub const healing_seconds = F64(healing_ticks) * tick_seconds

pub const most_flakes = 24

// Flakes lie at least this far apart.
const flake_room = 48.0

// Slime that has just been put down is this vigorous.
const fresh_vigor = 0.75

pub type NoRoom = too_many | too_close | out_of_reach | hemmed_in | stretched

// A vein's fill is the fluid in it, as a part of what it holds at rest. Each junction has a vigor,
// and each cut vein has a tick when it heals. The tubes are those that drove the last tick's flow.
pub type Dish {
  pub readonly agar: Agar,
  pub readonly web: Web,
  pub readonly fences: Fences,
  pub readonly fills: List<F64>,
  pub readonly flakes: List<Flake> = [],
  pub readonly pinches: List<Pinch> = [],
  pub readonly ticks: Int = 0,
  tubes: List<Tube>,
  vigors: List<F64>,
  heals_at: List<Int>,
  rng: Rng,
}
  claim @agar.underlies(@web.veins)
  claim @heals_at.size == @web.veins.size
  claim every id, vein in @web.veins { (vein.state == :cut) == (@ticks < @heals_at[id]) }
  claim @flakes.size <= most_flakes
  claim identical(@fences.tracks, @agar.track_lines())
  claim every id, vein in @web.veins { not (vein.state == :living and @fences.shut(id)) }

// How many more ticks a vein will stay cut for.
pub spec fn Dish.ticks_to_heal(self, id: Int) -> Int {
  require 0 <= id < @web.veins.size
  claim (result > 0) == (@web.veins[id].state == :cut)

  max(@heals_at[id] - @ticks, 0)
}

// Starts with threads on the tracks whose middles are `is_covered`.
pub fn Dish.new(take agar: Agar, take rng: Rng, is_covered: fn(Point) -> Bool) -> Dish {
  veins = agar.tracks.map(track => {
    Vein {
      from: track.from,
      to: track.to,
      state: if is_covered(track.middle) { :living } else { :vacant },
    }
  })

  Dish {
    web: Web(veins, agar.places.size),
    fences: Fences(agar.track_lines()),
    fills: List.filled(veins.size, 1.0),
    tubes: List.filled(veins.size, Tube { pressure: 0.0, conductance: 1.0, give: 1.0 }),
    vigors: agar.places.map(place => if is_covered(place) { fresh_vigor } else { 0.0 }),
    heals_at: List.filled(veins.size, 0),
    agar,
    rng,
  }
}

pub fn Dish.seconds(self) -> F64 { F64(@ticks) * tick_seconds }

// How wide a vein is at rest, in the dish's units.
pub fn Dish.girth(self, id: Size) -> F64 { F64(@web.walls[id].girth) / 1000.0 }

// How wide a vein is at this moment. The fill counts for more than it would in a round tube, so
// that the pulse is easy to see.
pub fn Dish.width(self, id: Size) -> F64 { @girth(id) * (0.2 + 0.8 * @fills[id].clamp(0.0, 3.0)) }

pub fn Dish.is_alive_at(self, junction: Size) -> Bool { vigor.is_alive(junction, @agar, @web) }

pub fn Dish.found_flake_count(self) -> Int { @flakes.count(flake => @is_alive_at(flake.junction)) }

// The web as it would be if the slime had grown along every track that the fences leave open.
fn Dish.open_ways(self) -> List<Vein> {
  List.filled_by(@web.veins.size, id => {
    Vein { ..@web.veins[id], state: if @fences.shut(id) { :vacant } else { :living } }
  })
}

// There's slime, but the fences leave no way from this junction to any of it.
spec fn Dish.is_fenced_off(self, ways: [Vein], junction: Size) -> Bool {
  not @fences.standing.is_empty()
    and (any vein in @web.veins { vein.state == :living })
    and every vein in @web.veins {
      vein.state != :living or not are_joined(ways, junction, vein.from)
    }
}

pub fn Dish.fenced_off_flakes(self) -> List<Flake> {
  claim identical(result, @flakes.filter(flake => @is_fenced_off(@open_ways(), flake.junction)))

  // So one that the slime has found is never among them.
  claim every flake in result { not has_living_vein(@web.veins, flake.junction) }

  if @fences.standing.is_empty() or not @web.veins.any(Vein.is_living) { return [] }
  proof walks_combine(@open_ways())
  proof living_veins_join(@open_ways())
  pen_of = pieces.find(@open_ways(), @web.junction_count).head_of
  @flakes.filter(flake => {
    not @web.veins.any(vein => vein.is_living() and pen_of[vein.from] == pen_of[flake.junction])
  })
}

pub fn Dish.has_flake_near(self, junction: Size) -> Bool {
  @flakes.any(flake => distance(@agar.places[flake.junction], @agar.places[junction]) < flake_room)
}

// A new flake starts in step with the wave where it lies.
pub fn Dish.add_flake(edit self, junction: Size) {
  claim identical(self, Dish { ..old self, flakes: @flakes })

  place = @agar.places[junction]
  if @flakes.size >= most_flakes { fail NoRoom.too_many }
  if @has_flake_near(junction) { fail NoRoom.too_close }
  if @agar.has_sea_at(place) { fail NoRoom.out_of_reach }
  @flakes.push(Flake { junction, lag: pulse.lag_at(place, @seconds()) })
}

// This is for laying out a dish. The flake settles on the nearest junction, but keeps the timing of
// the place that was asked for, which all of that dish's growth then depends on.
pub fn Dish.add_flake_near(edit self, place: Point) {
  claim identical(self, Dish { ..old self, flakes: @flakes })

  @add_flake(@agar.nearest_junction(place))
  @flakes[@flakes.size - 1].lag = pulse.lag_at(place, @seconds())
}

pub fn Dish.remove_flake(edit self, junction: Size) {
  claim identical(self, Dish { ..old self, flakes: @flakes })

  @flakes.retain(flake => flake.junction != junction)
}

pub spec fn Dish.differs_only_in_pinches(self, other: Dish) -> Bool {
  identical(self, Dish { ..other, pinches: @pinches })
}

pub fn Dish.press(edit self, finger: Int, id: Size) {
  claim @differs_only_in_pinches(old self)

  @release(finger)
  @pinches.push(Pinch { finger, id, center: @agar.tracks[id].middle })
}

pub fn Dish.release(edit self, finger: Int) {
  claim @differs_only_in_pinches(old self)

  @pinches.retain(held => held.finger != finger)
}

// Empty tracks are cut as well, or the slime would grow straight back across the wound.
pub fn Dish.cut(edit self, ids: [Size]) {
  claim @web.veins.size == old @web.veins.size
  claim every id in ids { @web.veins[id].state == :cut and @web.flows[id] == Flow {} }
  claim every id in ids { @ticks_to_heal(id) == 20 * ticks_per_second }

  // Every other vein is left as it was, and so is any older wound.
  claim every id in 0..@web.veins.size {
    ids.has(id)
      or (@web.veins[id] == (old @web).veins[id]
        and @web.walls[id] == (old @web).walls[id]
        and @ticks_to_heal(id) == (old self).ticks_to_heal(id))
  }

  hits_slime = ids.any(id => @web.veins[id].is_living())
  var states = @web.states()
  for at, id in ids {
    invariant every done in ids[..at] {
      done < states.size and states[done] == :cut and @heals_at[done] == @ticks + healing_ticks
    }

    invariant every other in 0..states.size {
      ids[..at].has(other)
        or (states[other] == @web.veins[other].state and @heals_at[other] == (old @heals_at)[other])
    }

    states[id] = :cut
    @heals_at[id] = @ticks + healing_ticks
  }

  @web.rewire(states)

  // The next tick may be long in coming, since time can be paused.
  if hits_slime { @web.reroute(@solved_flows()) }
}

// Adds a line to a fence, which ends the veins on the tracks that it shuts. It also ends any that
// it has `struck`, since a vein rests a little to one side of its track.
pub fn Dish.lay_fence(edit self, fence_id: Int, line: Segment, struck: [Size]) {
  spec before = old @fences.standing
  claim fails == (before.size == 40 and not before.has(fence_id))
  claim if fails { identical(self, old self) }
  claim if succeeds {
    identical(@fences.standing[fence_id].lines.last(), some(line))
  }

  claim identical(@flakes, old @flakes)
  claim @web.veins.size == old @web.veins.size
  claim every id, vein in old @web.veins {
    if succeeds and vein.state == :living and (@fences.shut(id) or struck.has(id)) {
      @web.veins[id].state == :vacant and @web.flows[id] == Flow {}
    } else {
      @web.veins[id] == vein and @web.walls[id] == (old @web).walls[id]
    }
  }

  // It makes no wound, and neither heals nor prolongs one.
  claim every id in 0..@web.veins.size { @ticks_to_heal(id) == (old self).ticks_to_heal(id) }

  @fences.lay(fence_id, line)
  states = List.filled_by(@web.veins.size, id => {
    is_ended = @web.veins[id].is_living() and (@fences.shut(id) or struck.has(id))
    if is_ended { State.vacant } else { @web.veins[id].state }
  })

  if states == @web.states() { return }
  @web.rewire(states)
  @web.reroute(@solved_flows())
}

pub fn Dish.remove_fence(edit self, fence_id: Int) {
  claim identical(self, Dish { ..old self, fences: @fences })
  claim not @fences.standing.has(fence_id)

  @fences.remove(fence_id)
}

// No living vein crosses a fence, whatever has been done to the dish.
pub proof fn fences_are_never_crossed(dish: Dish) {
  claim every _, fence in dish.fences.standing {
    every line in fence.lines {
      every vein in dish.web.veins {
        track = Segment { start: dish.agar.places[vein.from], end: dish.agar.places[vein.to] }
        not (vein.state == :living and line.crosses(track))
      }
    }
  }
}

pub fn Dish.tick(edit self) {
  claim identical(@fences, old @fences)

  // Passing time never raises the count of pieces.
  claim @web.piece_count() <= old @web.piece_count()

  // Each vein that lasts adapts just once, to the flow that it's left with.
  claim @web.veins.size == old @web.veins.size
  claim every id, vein in @web.veins {
    if vein == (old @web).veins[id] {
      @web.walls[id] == (old @web).walls[id].adapted(traffic(@web.flows[id]))
    }
  }

  // A vein has to fade before it goes, so one over a tenth of a millimeter wide always lasts.
  claim every id, vein in old @web.veins {
    if vein.state == :living and (old @web).walls[id].girth > 1000 { @web.veins[id] == vein }
  }

  // So does a busy one, however thin it is.
  claim every id, vein in old @web.veins {
    wall = (old @web).walls[id]
    if vein.state == :living and wall.recent_flow > upkeep(wall.girth) { @web.veins[id] == vein }
  }

  // Each wound comes one tick nearer to healing, and no new one opens.
  claim @ticks == old @ticks + 1
  claim every id in 0..@web.veins.size {
    @ticks_to_heal(id) == max((old self).ticks_to_heal(id) - 1, 0)
  }

  for edit held in @pinches { held.seconds += tick_seconds }
  pulse.take_turns(edit @flakes, @web.pieces.head_of)
  @nourish()
  @creep_and_heal()
  @circulate()
}

fn Dish.nourish(edit self) {
  for flake in @flakes {
    if @is_alive_at(flake.junction) { @vigors[flake.junction] = 1.0 }
  }

  // Being pinched stirs the slime up as food does.
  for held in @pinches { @vigors[@web.veins[held.id].from] = 1.0 }

  // Following a scent takes a search, so the flakes get a tick each in turn.
  if not @flakes.is_empty() {
    flake = @flakes[(@ticks + 1) % @flakes.size]
    if vigor.first_to_smell(flake.junction, @agar, @web, @fences) is some(tip) {
      @vigors[tip] = max(@vigors[tip], 0.7)
    }
  }

  vigor.spread(edit @vigors, @agar, @web)
}

// The clock moves on here, since a wound has to close in the very tick that it's due.
fn Dish.creep_and_heal(edit self) {
  claim @web.piece_count() <= old @web.piece_count()

  var states = creep.next_states(@agar, @web, @fences, @vigors, edit @rng)
  spec crept = states
  @ticks += 1
  for id, due in @heals_at {
    if states[id] == :cut and due <= @ticks { states[id] = :vacant }
  }

  if states != @web.states() { @web.rewire(states) }

  // The new web can be reached from as many junctions as the old one had pieces.
  spec count = old @web.pieces.heads.size
  proof wholeness.healing(with_states(old @web.veins, crept), @web.veins, count)
  proof wholeness.no_fewer_are_enough(@web.veins, @web.pieces.heads, count)
}

fn Dish.circulate(edit self) {
  // These repeat what Web.carry claims, since the prover can't prove a tick's claims without them.
  claim @web.veins == old @web.veins
  claim every id, wall in @web.walls {
    wall == (old @web).walls[id].adapted(traffic(@web.flows[id]))
  }

  (tubes, spares) = (@next_tubes(), @fills.map(fill => fill - bracing_fill))
  (flows, braced) = hydraulics.flows_within(@web.veins, tubes, spares, @web.junction_count)
  @web.carry(flows)

  // Bracing only holds a flow back. A vein still has its own volume and pressure.
  for id, ends in @web.flows {
    @fills[id] += F64(ends.at_from - ends.at_to) / tubes[id].give - seepage * tubes[id].pressure
  }

  // A cut, a fence or a dab solves this tick's flows again, and needs the same braces.
  @tubes = hydraulics.with_braced(tubes, braced)
}

// The solver's own answer, before the web has mended its rounding.
pub fn Dish.solved_flows(self) -> List<Flow> {
  hydraulics.flows(@web.veins, @tubes, @web.junction_count)
}

fn Dish.next_tubes(self) -> List<Tube> {
  touches = pinch.touches(@pinches, @agar, @web)
  List.filled_by(@fills.size, id => @tube(id, touches[id]))
}

fn Dish.tube(self, id: Size, touch: Touch) -> Tube {
  track = @agar.tracks[id]
  sac = @flakes.first_where(flake => @web.veins[id].touches(flake.junction))
  lag = sac?.lag else pulse.lag_at(track.middle, @seconds())
  strength = ramp(max(@vigors[track.from], @vigors[track.to]), 0.05, 0.35)
  muscle = Muscle {
    girth: @girth(id),
    length: track.length,
    is_sac: sac is not none,
    slackness: strength * pulse.slackness(lag, @seconds()),
    touch,
  }

  muscle.tube(@fills[id])
}
