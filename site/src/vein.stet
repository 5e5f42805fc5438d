// A vein's place in the web. Junctions and veins are both known by their positions in a list.

// A vacant vein is only a track on the agar, along which the slime may grow. A cut one is a wound,
// which has to heal before anything grows there again.
pub type State = vacant | living | cut

pub data Vein { from: Size, to: Size, state: State = :living }

pub fn Vein.is_living(self) -> Bool { @state == :living }

pub fn Vein.touches(self, junction: Int) -> Bool { @from == junction or @to == junction }

pub spec fn all_end_within(veins: [Vein], junction_count: Int) -> Bool {
  every vein in veins { vein.from < junction_count and vein.to < junction_count }
}

pub spec fn with_states(veins: [Vein], states: [State]) -> [Vein] {
  require states.size == veins.size
  claim result.size == veins.size
  claim every id, state in states { result[id] == Vein { ..veins[id], state } }

  range_list(0, veins.size).map(id => Vein { ..veins[id], state: states[id] })
}
