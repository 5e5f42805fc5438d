// The web of veins, as a type that can't break the page's rules. Other files decide what to pump,
// sprout and cut, but they can only do it through here.
import ./flow { Flow }
import ./pieces { Pieces }
import ./vein { State, Vein, all_end_within }
import ./wall { Traffic, Wall, most_traffic }

pub type Web {
  pub readonly junction_count: Size,
  pub readonly veins: List<Vein>,
  pub readonly flows: List<Flow>,
  pub readonly walls: List<Wall>,
  pub readonly pieces: Pieces,
}
  claim all_end_within(@veins, @junction_count) and @walls.size == @veins.size
  claim flow.is_balanced(@veins, @flows, @junction_count)
  claim flow.only_living_carry(@veins, @flows)
  claim pieces.is_one_per_piece(@veins, @pieces.heads)
  claim pieces.has_true_heads(@veins, @pieces, @junction_count)

pub fn Web.new(veins: [Vein], junction_count: Size) -> Web {
  require veins.all(vein => vein.from < junction_count and vein.to < junction_count)

  Web {
    junction_count,
    veins,
    flows: flow.balance(veins, List.filled(veins.size, Flow {}), junction_count),
    walls: List.filled(veins.size, Wall {}),
    pieces: pieces.find(veins, junction_count),
  }
}

pub fn Web.piece_count(self) -> Int {
  claim any heads: List<Size> {
    pieces.is_one_per_piece(@veins, heads) and result == heads.size
  }

  @pieces.heads.size
}

// What passes a vein's middle, in either direction.
pub fn traffic(through: Flow) -> Traffic {
  // It's the average of the two ends, to within a picoliter, unless that's more than a wall can
  // feel.
  spec both_ends = min((through.at_from + through.at_to).abs(), 2 * most_traffic)
  claim both_ends - 1 <= 2 * result <= both_ends

  min(((through.at_from + through.at_to) / 2).abs(), most_traffic)
}

// Changes where the fluid goes, with no time passing.
pub fn Web.reroute(edit self, proposed: [Flow]) {
  require proposed.size == @veins.size
  claim @veins == old @veins and @walls == old @walls and @pieces == old @pieces
  claim @flows == flow.balance(@veins, proposed, @junction_count)

  @flows = flow.balance(@veins, proposed, @junction_count)
}

// Lets one tick's fluid through, and has each wall adapt to what its own vein really carried.
pub fn Web.carry(edit self, proposed: [Flow]) {
  require proposed.size == @veins.size
  claim @veins == old @veins
  claim @flows == flow.balance(@veins, proposed, @junction_count)
  claim every id in 0..@veins.size { @walls[id] == (old @walls)[id].adapted(traffic(@flows[id])) }

  @reroute(proposed)
  @walls = List.filled_by(@veins.size, id => @walls[id].adapted(traffic(@flows[id])))
}

// Gives each vein a new state. One whose state changes starts again as the thinnest of threads.
// The old flows are only patched to keep the rules, so propose new ones if a living vein has gone.
pub fn Web.rewire(edit self, states: [State]) {
  require states.size == @veins.size
  claim @veins.size == states.size
  claim every id, state in states { @veins[id] == Vein { ..(old @veins)[id], state } }
  claim every id, state in states {
    @walls[id] == if state == (old @veins)[id].state { (old @walls)[id] } else { Wall {} }
  }

  @walls = List.filled_by(states.size, id => {
    if states[id] == @veins[id].state { @walls[id] } else { Wall {} }
  })

  @veins = List.filled_by(states.size, id => Vein { ..@veins[id], state: states[id] })
  @flows = flow.balance(@veins, @flows, @junction_count)
  @pieces = pieces.find(@veins, @junction_count)
}

pub fn Web.states(self) -> List<State> { @veins.map(vein => vein.state) }

pub fn Web.tally(self, junction: Size) -> flow.Tally {
  require junction < @junction_count
  claim result.entering == result.leaving
  claim result.entering == flow.inflow(@veins, @flows, junction)

  flow.tally(@veins, @flows, junction)
}
