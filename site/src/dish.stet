// The whole living dish, which goes forward a tick at a time.
import ./agar { Agar }
import ./geometry { Point }
import ./hydraulics { Tube }
import ./pulse { Flake, tick_seconds }
import ./vein { Vein }
import ./web { Web }

// A wave changes a vein's volume by this part, either way.
const wave_depth = 0.42
const sac_volume = 2_400_000.0

// A vein's fill is the fluid in it, as a part of what it holds at rest.
pub type Dish {
  pub readonly agar: Agar,
  pub readonly web: Web,
  pub readonly fills: List<F64>,
  pub readonly flakes: List<Flake> = [],
  pub readonly ticks: Int = 0,
}

pub fn Dish.new(take agar: Agar) -> Dish {
  veins = agar.tracks.map(track => Vein { from: track.from, to: track.to })
  Dish { web: Web(veins, agar.places.size), fills: List.filled(veins.size, 1.0), agar }
}

pub fn Dish.seconds(self) -> F64 { F64(@ticks) * tick_seconds }

// How wide a vein is at rest, in the dish's units.
pub fn Dish.girth(self, id: Size) -> F64 { F64(@web.walls[id].girth) / 1000.0 }

pub fn Dish.add_flake(edit self, place: Point) {
  @flakes.push(Flake {
    junction: @agar.nearest_junction(place),
    lag: pulse.lag_at(place, @seconds()),
  })
}

pub fn Dish.tick(edit self) {
  @ticks += 1
  pulse.take_turns(edit @flakes, @web.pieces.head_of)
  @circulate()
}

fn Dish.circulate(edit self) {
  tubes = List.filled_by(@fills.size, id => @tube(id))
  @web.carry(hydraulics.flows(@web.veins, tubes, @web.junction_count))
  for id, flow in @web.flows {
    @fills[id] += F64(flow.at_from - flow.at_to) / tubes[id].give
  }
}

fn Dish.tube(self, id: Size) -> Tube {
  (track, girth) = (@agar.tracks[id], @girth(id))
  sac = @flakes.first_where(flake => @web.veins[id].touches(flake.junction))
  lag = sac?.lag else pulse.lag_at(track.middle, @seconds())
  volume = if sac is none { 70.0 * girth * track.length } else { sac_volume }
  Tube {
    pressure: @fills[id] - (1.0 + wave_depth * pulse.slackness(lag, @seconds())),
    conductance: 4e7 * girth.pow(3.7) / track.length,
    give: volume / tick_seconds,
  }
}

// How wide a vein is at this moment. The fill counts for more than it would in a round tube, so
// that the pulse is easy to see.
pub fn Dish.width(self, id: Size) -> F64 { @girth(id) * (0.2 + 0.8 * @fills[id].clamp(0.0, 3.0)) }
