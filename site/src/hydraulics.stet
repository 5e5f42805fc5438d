// Works out where fluid goes. Each vein is an elastic tube, which pushes fluid out of its ends when
// it's fuller than it wants to be. A junction holds nothing, so its pressure is whatever makes the
// flows there cancel.
import ./equations { Equations }
import ./flow { Flow }
import ./vein { Vein }

// A tube that has given up all that it can spare is this many times harder to drain any further.
const bracing = 1000.0

// - `pressure`: how much fuller it is than it wants to be, as a part of its volume
// - `conductance`: the flow through either end, for each unit of pressure across that end
// - `give`: the flow into it that would raise its pressure by one unit in this tick
pub data Tube { pressure: F64, conductance: F64, give: F64 }

// How far a tube's pressure follows that of the junction at either end, within one tick.
fn Tube.coupling(self) -> F64 { @conductance / (@give + 2.0 * @conductance) }

// The flows for one tick. They're rounded, so they balance only to within a few picoliters.
pub fn flows(veins: [Vein], tubes: [Tube], junction_count: Size) -> List<Flow> {
  pressures = junction_pressures(veins, tubes, junction_count)
  List.filled_by(veins.size, id => {
    vein = veins[id]
    if not vein.is_living() { return Flow {} }
    flow_through(tubes[id], pressures[vein.from], pressures[vein.to])
  })
}

// The flows for one tick, when each tube can only spare so much of its volume, and the stiffer
// tubes that stood in for any that would have given more. Bracing one draws harder on the rest, so
// this goes on until none is overdrawn.
pub fn flows_within(
  veins: [Vein],
  tubes: [Tube],
  spares: [F64],
  junction_count: Size,
) -> (List<Flow>, Map<Size, Tube>) {
  var found = flows(veins, tubes, junction_count), braced = Map<Size, Tube>()
  loop {
    count = braced.size
    for id, flow in found {
      is_overdrawn = F64(flow.at_to - flow.at_from) > spares[id] * tubes[id].give
      if not is_overdrawn or not veins[id].is_living() or braced.has(id) { continue }
      braced[id] = tubes[id].braced(spares[id])
    }

    if braced.size == count { return (found, braced) }
    found = flows(veins, with_braced(copy tubes, braced), junction_count)
  }
}

pub fn with_braced(take tubes: List<Tube>, braced: Map<Size, Tube>) -> List<Tube> {
  for id, tube in braced { tubes[id] = tube }
  tubes
}

// A stiffer tube, whose pressure comes down to the same as this one's once it has given up `spare`.
fn Tube.braced(self, spare: F64) -> Tube {
  Tube { ..self, pressure: @pressure + (bracing - 1.0) * spare, give: @give / bracing }
}

// This uses the tube's pressure at the end of the tick, which is stable however stiff it is.
fn flow_through(tube: Tube, at_from: F64, at_to: F64) -> Flow {
  inside = tube.pressure + tube.coupling() * (at_from + at_to - 2.0 * tube.pressure)
  Flow {
    at_from: whole(tube.conductance * (at_from - inside)),
    at_to: whole(tube.conductance * (inside - at_to)),
  }
}

fn whole(amount: F64) -> Int { amount.round().to_int() else panic("a flow isn't a number") }

fn junction_pressures(veins: [Vein], tubes: [Tube], junction_count: Size) -> List<F64> {
  var equations = Equations(lowest_neighbors(veins, junction_count))
  for id, vein in veins {
    if not vein.is_living() { continue }
    tube = tubes[id]
    across = tube.conductance * tube.coupling()
    equations.add(vein.from, vein.to, -across)
    for junction in [vein.from, vein.to] {
      equations.add(junction, junction, tube.conductance - across)
      equations.add_to_total(junction, tube.coupling() * tube.give * tube.pressure)
    }
  }

  equations.solve()
}

fn lowest_neighbors(veins: [Vein], junction_count: Size) -> List<Size> {
  var lowest = List.filled_by(junction_count, junction => Size(junction))
  for vein in veins {
    if not vein.is_living() { continue }
    lowest[vein.from] = min(lowest[vein.from], vein.to)
    lowest[vein.to] = min(lowest[vein.to], vein.from)
  }

  lowest
}
