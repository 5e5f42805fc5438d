// The rule of pieces: two junctions are in the same piece just when living veins lead from one to
// the other.
import ./vein { Vein, all_end_within }

// Each piece is known by its head, which is one of its junctions. A junction with no living vein is
// its own head, but isn't a piece, so it's left out of `heads`.
pub data Pieces { heads: List<Size>, head_of: List<Size> }

spec data Steps { count: Int }

// Whether a walk along at most `steps` living veins leads from `start` to `end`.
spec fn leads(veins: [Vein], start: Int, end: Int, steps: Int) -> Bool {
  decreases max(steps, 0)

  if start == end { return true }
  steps > 0 and any vein in veins {
    vein.state == :living
      and ((vein.to == end and leads(veins, start, vein.from, steps - 1))
        or (vein.from == end and leads(veins, start, vein.to, steps - 1)))
  }
}

spec fn are_joined(veins: [Vein], start: Int, end: Int) -> Bool {
  any steps: Steps { steps.count >= 0 and leads(veins, start, end, steps.count) }
}

spec fn has_living_vein(veins: [Vein], junction: Int) -> Bool {
  any vein in veins {
    vein.state == :living and (vein.from == junction or vein.to == junction)
  }
}

// There is exactly one head for each piece, so counting the heads counts the pieces.
pub spec fn is_one_per_piece(veins: [Vein], heads: [Size]) -> Bool {
  (every head in heads { has_living_vein(veins, head) })
    and (every vein in veins {
      vein.state != :living or any head in heads { are_joined(veins, head, vein.from) }
    })
    and (every i in 0..heads.size {
      every k in 0..heads.size { i == k or not are_joined(veins, heads[i], heads[k]) }
    })
}

pub fn find(veins: [Vein], junction_count: Size) -> Pieces {
  proved require all_end_within(veins, junction_count)
  claim is_one_per_piece(veins, result.heads)

  head_of = spread_lowest(veins, junction_count)
  is_alive = living_junctions(veins, junction_count)
  var heads = List<Size>()
  for junction in 0..junction_count {
    invariant every head in heads { head < junction and is_alive[head] and head_of[head] == head }
    invariant every j in 0..junction {
      if is_alive[j] and head_of[j] == j { heads.has(j) }
    }

    invariant every k in 0..heads.size {
      every i in 0..k { heads[i] < heads[k] }
    }

    if is_alive[junction] and head_of[junction] == junction { heads.push(junction) }
  }

  // So a head has its own label, and two heads can't be joined.
  proof joined_junctions_are_alike(veins, head_of)
  prove every vein in veins {
    if vein.state == :living { heads.has(head_of[vein.from]) }
  }

  Pieces { heads, head_of }
}

spec fn is_settled(veins: [Vein], labels: [Size]) -> Bool {
  every vein in veins {
    vein.from < labels.size
      and vein.to < labels.size
      and (vein.state != :living or labels[vein.from] == labels[vein.to])
  }
}

// Labels each junction with its own number, and passes the lower label along each living vein until
// nothing changes.
fn spread_lowest(veins: [Vein], junction_count: Size) -> List<Size> {
  proved require all_end_within(veins, junction_count)
  claim result.size == junction_count and is_settled(veins, result)
  claim every j in 0..junction_count { result[j] <= j and are_joined(veins, result[j], j) }

  var labels = List.filled_by(junction_count, junction => Size(junction))
  loop {
    // A label only travels along living veins, so it always names a junction in the same piece.
    invariant every j in 0..junction_count { labels[j] <= j and are_joined(veins, labels[j], j) }

    var has_changed = false
    for id, vein in veins {
      invariant has_changed or is_settled(veins[..id], labels)

      if not vein.is_living() or labels[vein.from] == labels[vein.to] { continue }
      lowest = min(labels[vein.from], labels[vein.to])
      proof a_vein_extends_a_walk(veins, lowest, id)
      labels[vein.from] = lowest
      labels[vein.to] = lowest
      has_changed = true
    }

    if not has_changed { return labels }
  }
}

fn living_junctions(veins: [Vein], junction_count: Size) -> List<Bool> {
  proved require all_end_within(veins, junction_count)
  claim result.size == junction_count
  claim every j in 0..junction_count { result[j] == has_living_vein(veins, j) }

  var is_alive = List.filled(junction_count, false)
  for vein in veins {
    if not vein.is_living() { continue }
    is_alive[vein.from] = true
    is_alive[vein.to] = true
  }

  is_alive
}

proof fn a_vein_extends_a_walk(veins: [Vein], start: Int, id: Int) {
  require 0 <= id < veins.size and veins[id].state == :living
  claim are_joined(veins, start, veins[id].from) == are_joined(veins, start, veins[id].to)

  (from, to) = (veins[id].from, veins[id].to)
  prove every steps: Steps {
    more = Steps { count: steps.count + 1 }
    if steps.count >= 0 {
      (if leads(veins, start, from, steps.count) { leads(veins, start, to, more.count) })
        and (if leads(veins, start, to, steps.count) { leads(veins, start, from, more.count) })
    }
  }
}

spec fn are_alike(veins: [Vein], labels: [Size], a: Int, b: Int) -> Bool {
  a == b or (labels.get(a) == labels.get(b) and has_living_vein(veins, a))
}

proof fn joined_junctions_are_alike(veins: [Vein], labels: [Size]) {
  require is_settled(veins, labels)
  claim every a: Int {
    every b: Int {
      if are_joined(veins, a, b) { are_alike(veins, labels, a, b) }
    }
  }

  prove every steps: Steps {
    every a: Int {
      every b: Int {
        if leads(veins, a, b, steps.count) { are_alike(veins, labels, a, b) }
      }
    }
  } by {
    a_walk_keeps_its_label(veins, labels, steps.count)
  }
}

proof fn a_walk_keeps_its_label(veins: [Vein], labels: [Size], steps: Int) {
  require is_settled(veins, labels)
  claim every a: Int {
    every b: Int {
      if leads(veins, a, b, steps) { are_alike(veins, labels, a, b) }
    }
  }

  if steps > 0 { a_walk_keeps_its_label(veins, labels, steps - 1) }
}
