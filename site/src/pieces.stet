// The rule of pieces: two junctions are in the same piece just when living veins lead from one to
// the other.
import ./vein { Vein, all_end_within }
import ./walks { Steps, a_vein_extends_a_walk, are_joined, has_living_vein, leads, walks_combine }

// Each piece is known by its head, which is one of its junctions. A junction with no living vein is
// its own head, but isn't a piece, so it's left out of `heads`.
pub data Pieces { heads: List<Size>, head_of: List<Size> }

// There is exactly one head for each piece, so counting the heads counts the pieces.
pub spec fn is_one_per_piece(veins: [Vein], heads: [Size]) -> Bool {
  (every head in heads { has_living_vein(veins, head) })
    and (every vein in veins {
      vein.state != :living or any head in heads { are_joined(veins, head, vein.from) }
    })
    and (every i in 0..heads.size {
      every k in 0..heads.size { i == k or not are_joined(veins, heads[i], heads[k]) }
    })
}

// Two junctions have the same head just if they're joined. That head is among them, and is listed
// just if they're alive.
pub spec fn has_true_heads(veins: [Vein], found: Pieces, junction_count: Int) -> Bool {
  head_of = found.head_of
  head_of.size == junction_count
    and (every a in 0..junction_count {
      every b in 0..junction_count { (head_of[a] == head_of[b]) == are_joined(veins, a, b) }
    })
    and (every j in 0..junction_count { are_joined(veins, head_of[j], j) })
    and (every j in 0..junction_count { found.heads.has(head_of[j]) == has_living_vein(veins, j) })
    and (every head in found.heads { head < junction_count and head_of[head] == head })
}

pub fn find(veins: [Vein], junction_count: Size) -> Pieces {
  proved require all_end_within(veins, junction_count)
  claim is_one_per_piece(veins, result.heads)
  claim has_true_heads(veins, result, junction_count)

  head_of = spread_lowest(veins, junction_count)
  is_alive = living_junctions(veins, junction_count)
  var heads = List<Size>()
  for junction in 0..junction_count {
    invariant every head in heads { head < junction and is_alive[head] and head_of[head] == head }
    invariant every j in 0..junction {
      if is_alive[j] and head_of[j] == j { heads.has(j) }
    }

    invariant every k in 0..heads.size {
      every i in 0..k { heads[i] < heads[k] }
    }

    if is_alive[junction] and head_of[junction] == junction { heads.push(junction) }
  }

  // So a head has its own label, and two heads can't be joined.
  proof joined_junctions_are_alike(veins, head_of)
  prove every vein in veins {
    if vein.state == :living { heads.has(head_of[vein.from]) }
  }

  proof walks_combine(veins)
  Pieces { heads, head_of }
}

spec fn is_settled(veins: [Vein], labels: [Size]) -> Bool {
  every vein in veins {
    vein.from < labels.size
      and vein.to < labels.size
      and (vein.state != :living or labels[vein.from] == labels[vein.to])
  }
}

// Labels each junction with its own number, and passes the lower label along each living vein until
// nothing changes.
fn spread_lowest(veins: [Vein], junction_count: Size) -> List<Size> {
  proved require all_end_within(veins, junction_count)
  claim result.size == junction_count and is_settled(veins, result)
  claim every j in 0..junction_count { result[j] <= j and are_joined(veins, result[j], j) }

  var labels = List.filled_by(junction_count, junction => Size(junction))
  loop {
    // A label only travels along living veins, so it always names a junction in the same piece.
    invariant every j in 0..junction_count { labels[j] <= j and are_joined(veins, labels[j], j) }

    var has_changed = false
    for id, vein in veins {
      invariant has_changed or is_settled(veins[..id], labels)

      if not vein.is_living() or labels[vein.from] == labels[vein.to] { continue }
      lowest = min(labels[vein.from], labels[vein.to])
      proof a_vein_extends_a_walk(veins, lowest, id)
      labels[vein.from] = lowest
      labels[vein.to] = lowest
      has_changed = true
    }

    if not has_changed { return labels }
  }
}

fn living_junctions(veins: [Vein], junction_count: Size) -> List<Bool> {
  proved require all_end_within(veins, junction_count)
  claim result.size == junction_count
  claim every j in 0..junction_count { result[j] == has_living_vein(veins, j) }

  var is_alive = List.filled(junction_count, false)
  for vein in veins {
    if not vein.is_living() { continue }
    is_alive[vein.from] = true
    is_alive[vein.to] = true
  }

  is_alive
}

spec fn are_alike(veins: [Vein], labels: [Size], a: Int, b: Int) -> Bool {
  a == b or (labels.get(a) == labels.get(b) and has_living_vein(veins, a))
}

proof fn joined_junctions_are_alike(veins: [Vein], labels: [Size]) {
  require is_settled(veins, labels)
  claim every a: Int {
    every b: Int {
      if are_joined(veins, a, b) { are_alike(veins, labels, a, b) }
    }
  }

  prove every steps: Steps {
    every a: Int {
      every b: Int {
        if leads(veins, a, b, steps.count) { are_alike(veins, labels, a, b) }
      }
    }
  } by {
    a_walk_keeps_its_label(veins, labels, steps.count)
  }
}

proof fn a_walk_keeps_its_label(veins: [Vein], labels: [Size], steps: Int) {
  require is_settled(veins, labels)
  claim every a: Int {
    every b: Int {
      if leads(veins, a, b, steps) { are_alike(veins, labels, a, b) }
    }
  }

  if steps > 0 { a_walk_keeps_its_label(veins, labels, steps - 1) }
}
