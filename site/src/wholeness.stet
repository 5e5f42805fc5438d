// How many pieces each change to the veins can make. Nothing here runs: it's for claims and proofs.
import ./pieces { is_one_per_piece }
import ./vein { Vein }
import ./walks { Steps, are_joined, has_living_vein, leads, living_veins_join, walks_combine }

spec data Roots { junctions: [Size] }

spec fn reach_all(veins: [Vein], roots: Roots) -> Bool {
  every vein in veins {
    vein.state != :living or any root in roots.junctions { are_joined(veins, root, vein.from) }
  }
}

// Whether all of the slime can be reached from that many junctions.
pub spec fn has_at_most_pieces(veins: [Vein], count: Int) -> Bool {
  opaque

  any roots: Roots { roots.junctions.size == count and reach_all(veins, roots) }
}

pub proof fn the_heads_are_enough(veins: [Vein], heads: [Size]) {
  require is_one_per_piece(veins, heads)
  claim has_at_most_pieces(veins, heads.size)

  prove reach_all(veins, Roots { junctions: heads })
}

pub proof fn no_fewer_are_enough(veins: [Vein], heads: [Size], count: Int) {
  require is_one_per_piece(veins, heads) and has_at_most_pieces(veins, count)
  claim heads.size <= count

  prove every roots: Roots {
    if reach_all(veins, roots) { heads.size <= roots.junctions.size }
  } by {
    each_head_needs_a_root(veins, heads, roots)
  }
}

spec fn root_of(veins: [Vein], roots: Roots, junction: Int) -> Size {
  roots.junctions.first_where(root => are_joined(veins, root, junction)) else 0
}

proof fn each_head_needs_a_root(veins: [Vein], heads: [Size], roots: Roots) {
  require is_one_per_piece(veins, heads) and reach_all(veins, roots)
  claim heads.size <= roots.junctions.size

  walks_combine(veins)
  living_veins_join(veins)

  // Two heads that shared a root would be joined.
  pigeonhole(heads, head => root_of(veins, roots, head), roots.junctions)
}

// Whether `fewer` is just `more` without the living vein `id`.
spec fn lacks_only(fewer: [Vein], more: [Vein], id: Int) -> Bool {
  0 <= id < more.size
    and fewer.size == more.size
    and more[id].state == :living
    and fewer[id].state != :living
    and every other in 0..more.size { other == id or fewer[other] == more[other] }
}

// A vein may sprout if one of its ends is alive already.
pub proof fn sprouting(before: [Vein], after: [Vein], id: Int, count: Int) {
  require lacks_only(before, after, id) and has_at_most_pieces(before, count)
  require has_living_vein(before, after[id].from) or has_living_vein(before, after[id].to)
  claim has_at_most_pieces(after, count)

  walks_combine(after)
  living_veins_join(after)
  joins_carry_over(before, after, 0, 0)
  prove every roots: Roots {
    if reach_all(before, roots) { reach_all(after, roots) }
  }
}

// A vein may wither if it's a dead end, or if there's a way round it.
pub proof fn withering(before: [Vein], after: [Vein], id: Int, count: Int) {
  require lacks_only(after, before, id) and has_at_most_pieces(before, count)
  require are_joined(after, before[id].from, before[id].to)
    or not has_living_vein(after, before[id].from)
    or not has_living_vein(after, before[id].to)
  claim has_at_most_pieces(after, count)

  // A root at the tip of a dead end moves back to its base.
  (from, to) = (before[id].from, before[id].to)
  (tip, base) = if are_joined(after, from, to) {
    (from, from)
  } else if has_living_vein(after, from) {
    (to, from)
  } else {
    (from, to)
  }

  living_veins_join(after)
  joins_carry_over(before, after, tip, base)
  prove every roots: Roots {
    kept = Roots { junctions: roots.junctions.map(root => if root == tip { base } else { root }) }
    if reach_all(before, roots) { reach_all(after, kept) }
  }
}

// Only living veins count, so a wound may turn into an empty track.
pub proof fn healing(before: [Vein], after: [Vein], count: Int) {
  require before.size == after.size and has_at_most_pieces(before, count)
  require every id in 0..after.size {
    before[id] == after[id] or (before[id].state != :living and after[id].state != :living)
  }

  claim has_at_most_pieces(after, count)

  living_veins_join(after)
  joins_carry_over(before, after, 0, 0)
}

// New veins that are all joined to one junction make at most one more piece.
pub proof fn dabbing(before: [Vein], after: [Vein], start: Size, count: Int) {
  require before.size == after.size and has_at_most_pieces(before, count)
  require every id in 0..after.size {
    before[id] == after[id]
      or (before[id].state != :living and are_joined(after, start, after[id].from))
  }

  claim has_at_most_pieces(after, count + 1)

  living_veins_join(after)
  joins_carry_over(before, after, 0, 0)
  prove every roots: Roots {
    if reach_all(before, roots) {
      reach_all(after, Roots { junctions: roots.junctions + [start] })
    }
  }
}

spec fn moved(junction: Int, tip: Size, base: Size) -> Int {
  if junction == tip { base } else { junction }
}

spec fn keeps_ends_joined(before: [Vein], after: [Vein], tip: Size, base: Size) -> Bool {
  every vein in before {
    vein.state != :living
      or are_joined(after, moved(vein.from, tip, base), moved(vein.to, tip, base))
  }
}

// If the ends of each vein stay joined, so does all that was joined, with `base` standing in for
// `tip`. Make those two the same if no junction has to move.
proof fn joins_carry_over(before: [Vein], after: [Vein], tip: Size, base: Size) {
  require keeps_ends_joined(before, after, tip, base)
  claim every a: Int {
    every b: Int {
      if are_joined(before, a, b) { are_joined(after, moved(a, tip, base), moved(b, tip, base)) }
    }
  }

  prove every steps: Steps {
    every a: Int {
      every b: Int {
        if leads(before, a, b, steps.count) {
          are_joined(after, moved(a, tip, base), moved(b, tip, base))
        }
      }
    }
  } by {
    a_walk_carries_over(before, after, tip, base, steps.count)
  }
}

proof fn a_walk_carries_over(before: [Vein], after: [Vein], tip: Size, base: Size, steps: Int) {
  require keeps_ends_joined(before, after, tip, base)
  claim every a: Int {
    every b: Int {
      if leads(before, a, b, steps) { are_joined(after, moved(a, tip, base), moved(b, tip, base)) }
    }
  }

  walks_combine(after)

  if steps > 0 { a_walk_carries_over(before, after, tip, base, steps - 1) }
}
