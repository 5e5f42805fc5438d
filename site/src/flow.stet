// The rules of flow: a junction passes on all that it gets, and only a living vein carries fluid.
// Flows are whole picoliters a second, so that "equal" can mean exactly equal.
import ./vein { Vein, all_end_within }

// The flow at each end of a vein, which is positive from its `from` toward its `to`. The two differ
// while the vein swells or squeezes.
pub data Flow { at_from: Int = 0, at_to: Int = 0 }

// What a vein brings to a junction. It's negative if the vein takes fluid away.
spec fn brought(vein: Vein, flow: Flow, junction: Int) -> Int {
  (if vein.to == junction { flow.at_to } else { 0 })
    - (if vein.from == junction { flow.at_from } else { 0 })
}

// All that enters a junction, less all that leaves it, through the first `count` veins.
spec fn surplus(veins: [Vein], flows: [Flow], junction: Int, count: Int) -> Int {
  require 0 <= count <= veins.size and count <= flows.size
  decreases count

  if count == 0 { return 0 }
  surplus(veins, flows, junction, count - 1) + brought(veins[count - 1], flows[count - 1], junction)
}

pub spec fn is_balanced(veins: [Vein], flows: [Flow], junction_count: Int) -> Bool {
  flows.size == veins.size
    and every junction in 0..junction_count { surplus(veins, flows, junction, veins.size) == 0 }
}

pub spec fn only_living_carry(veins: [Vein], flows: [Flow]) -> Bool {
  flows.size == veins.size
    and every id in 0..veins.size { veins[id].state == :living or flows[id] == Flow {} }
}

spec fn in_living_veins(veins: [Vein], flows: [Flow]) -> [Flow] {
  require flows.size == veins.size

  range_list(0, veins.size).map(id => if veins[id].state == :living { flows[id] } else { Flow {} })
}

// Neither end of a vein differs from the proposal by more than the proposal is out at that
// junction.
spec fn stays_close(veins: [Vein], flows: [Flow], proposed: [Flow]) -> Bool {
  flows.size == veins.size and proposed.size == veins.size and every id, vein in veins {
    (flows[id].at_from - proposed[id].at_from).abs()
        <= surplus(veins, proposed, vein.from, veins.size).abs()
      and (flows[id].at_to - proposed[id].at_to).abs()
        <= surplus(veins, proposed, vein.to, veins.size).abs()
  }
}

// Turns any proposal into flows that keep both rules. Whatever is left over at a junction, which is
// normally just rounding, goes into the first living vein there.
pub fn balance(veins: [Vein], proposed: [Flow], junction_count: Size) -> List<Flow> {
  proved require all_end_within(veins, junction_count)
  require proposed.size == veins.size
  claim is_balanced(veins, result, junction_count)
  claim only_living_carry(veins, result)

  // Stopping all the fluid would keep the rules too, so a sound proposal has to be left alone.
  spec is_sound =
    is_balanced(veins, proposed, junction_count) and only_living_carry(veins, proposed)
  claim if is_sound { result == proposed }

  // Any other is changed only where it's out, and by no more than that.
  claim stays_close(veins, result, in_living_veins(veins, proposed))

  var flows =
    List.filled_by(veins.size, id => if veins[id].is_living() { proposed[id] } else { Flow {} })
  var left_over = surpluses(veins, flows, junction_count)
  spec unmended = flows
  spec errors = left_over
  prove unmended == in_living_veins(veins, proposed)
  for id, vein in veins {
    invariant every j in 0..junction_count { left_over[j] == surplus(veins, flows, j, veins.size) }

    // A junction that still has something left over hasn't met a living vein yet.
    invariant every j in 0..junction_count {
      left_over[j] == 0 or surplus(veins, flows, j, id) == 0
    }

    // What is left over at a junction goes all at once.
    invariant every j in 0..junction_count { left_over[j] == 0 or left_over[j] == errors[j] }

    if not vein.is_living() { continue }
    at_from = flows[id].at_from + replace(edit left_over[vein.from], 0)
    at_to = flows[id].at_to - replace(edit left_over[vein.to], 0)
    proof changing_one_flow(veins, flows, id, Flow { at_from, at_to }, veins.size)
    flows[id] = Flow { at_from, at_to }
  }

  flows
}

fn surpluses(veins: [Vein], flows: [Flow], junction_count: Size) -> List<Int> {
  proved require all_end_within(veins, junction_count) and flows.size == veins.size
  claim result.size == junction_count
  claim every j in 0..junction_count { result[j] == surplus(veins, flows, j, veins.size) }

  var totals = List.filled(junction_count, 0)
  for id, vein in veins {
    totals[vein.from] -= flows[id].at_from
    totals[vein.to] += flows[id].at_to
  }

  totals
}

proof fn changing_one_flow(veins: [Vein], flows: [Flow], id: Int, flow: Flow, count: Int) {
  require flows.size == veins.size and 0 <= id < veins.size and 0 <= count <= veins.size
  claim every j: Int {
    change = brought(veins[id], flow, j) - brought(veins[id], flows[id], j)
    surplus(veins, flows.with_item_at(id, flow), j, count)
      == surplus(veins, flows, j, count) + (if id < count { change } else { 0 })
  }

  if count > 0 { changing_one_flow(veins, flows, id, flow, count - 1) }
}

// All that flows into a junction, with nothing taken off for what flows out.
pub spec fn inflow(veins: [Vein], flows: [Flow], junction: Int) -> Int {
  require flows.size == veins.size

  range_list(0, veins.size).sum(id => max(brought(veins[id], flows[id], junction), 0))
}

pub data Tally { entering: Int = 0, leaving: Int = 0 }

// Adds up what enters a junction, and separately what leaves it.
pub fn tally(veins: [Vein], flows: [Flow], junction: Size) -> Tally {
  require flows.size == veins.size
  claim result.entering == inflow(veins, flows, junction)
  claim result.entering - result.leaving == surplus(veins, flows, junction, veins.size)

  var sums = Tally {}
  for id, vein in veins {
    amount = flows[id].toward(vein, junction)
    if amount > 0 { sums.entering += amount } else { sums.leaving -= amount }
  }

  sums
}

pub fn Flow.toward(self, vein: Vein, junction: Size) -> Int {
  var amount = 0
  if vein.to == junction { amount += @at_to }
  if vein.from == junction { amount -= @at_from }
  amount
}
