// What it means for living veins to join two junctions. Nothing here runs: it's for claims and
// proofs.
import ./vein { Vein }

pub spec data Steps { count: Int }

// Whether a walk along at most `steps` living veins leads from `start` to `end`.
pub spec fn leads(veins: [Vein], start: Int, end: Int, steps: Int) -> Bool {
  decreases max(steps, 0)

  if start == end { return true }
  steps > 0 and any vein in veins {
    vein.state == :living
      and ((vein.to == end and leads(veins, start, vein.from, steps - 1))
        or (vein.from == end and leads(veins, start, vein.to, steps - 1)))
  }
}

pub spec fn are_joined(veins: [Vein], start: Int, end: Int) -> Bool {
  any steps: Steps { steps.count >= 0 and leads(veins, start, end, steps.count) }
}

pub spec fn has_living_vein(veins: [Vein], junction: Int) -> Bool {
  any vein in veins {
    vein.state == :living and (vein.from == junction or vein.to == junction)
  }
}

pub proof fn a_vein_extends_a_walk(veins: [Vein], start: Int, id: Int) {
  require 0 <= id < veins.size and veins[id].state == :living
  claim are_joined(veins, start, veins[id].from) == are_joined(veins, start, veins[id].to)

  (from, to) = (veins[id].from, veins[id].to)
  prove every steps: Steps {
    more = Steps { count: steps.count + 1 }
    if steps.count >= 0 {
      (if leads(veins, start, from, steps.count) { leads(veins, start, to, more.count) })
        and (if leads(veins, start, to, steps.count) { leads(veins, start, from, more.count) })
    }
  }
}

// A walk can be taken backward, and two walks can be put end to end.
pub proof fn walks_combine(veins: [Vein]) {
  claim every a: Int { are_joined(veins, a, a) }
  claim every a: Int {
    every b: Int {
      every c: Int {
        if are_joined(veins, b, c) { are_joined(veins, a, b) == are_joined(veins, a, c) }
      }
    }
  }

  claim every a: Int {
    every b: Int { are_joined(veins, a, b) == are_joined(veins, b, a) }
  }

  prove every steps: Steps {
    every a: Int {
      every b: Int {
        every c: Int {
          if leads(veins, b, c, steps.count) { are_joined(veins, a, b) == are_joined(veins, a, c) }
        }
      }
    }
  } by {
    a_walk_extends_a_walk(veins, steps.count)
  }
}

proof fn a_walk_extends_a_walk(veins: [Vein], steps: Int) {
  claim every a: Int {
    every b: Int {
      every c: Int {
        if leads(veins, b, c, steps) { are_joined(veins, a, b) == are_joined(veins, a, c) }
      }
    }
  }

  prove every a: Int {
    every id in 0..veins.size {
      if veins[id].state == :living {
        are_joined(veins, a, veins[id].from) == are_joined(veins, a, veins[id].to)
      }
    }
  } by {
    a_vein_extends_a_walk(veins, a, id)
  }

  if steps > 0 { a_walk_extends_a_walk(veins, steps - 1) }
}

pub proof fn living_veins_join(veins: [Vein]) {
  claim every vein in veins {
    vein.state != :living or are_joined(veins, vein.from, vein.to)
  }

  one_step = Steps { count: 1 }
  prove every vein in veins {
    vein.state != :living or leads(veins, vein.from, vein.to, one_step.count)
  }
}
