// What a blade leaves behind: a scratch in the agar, and the two stumps of each vein. Stumps are
// only for show, but scratches also decide which side of a cut a dab goes on.
import ./dish { Dish, healing_seconds }
import ./figure { Strand }
import ./geometry { Segment, distance, ramp }

const stump_seconds = 5.0

// Times are by the dish's clock.
pub data Scratch { line: Segment, made_at: F64 }
data Severed { id: Size, width: F64, made_at: F64 }

pub type Wounds { pub readonly scratches: List<Scratch> = [], severed: List<Severed> = [] }

pub fn Wounds.new() -> Wounds { Wounds {} }

pub fn Wounds.scratch(edit self, line: Segment, now: F64) {
  @scratches.push(Scratch { line, made_at: now })
}

pub fn Wounds.sever(edit self, id: Size, width: F64, now: F64) {
  @severed.push(Severed { id, width, made_at: now })
}

pub fn Wounds.heal(edit self, now: F64) {
  @scratches.retain(scratch => now - scratch.made_at < healing_seconds)
  @severed.retain(cut => now - cut.made_at < stump_seconds)
}

// Each stump snaps back toward its junction, and then shrivels. One with nothing to hang from is
// left out, since it would look like a piece that hadn't been counted. So is one that could
// reach across a fence.
pub fn Wounds.stumps(self, dish: Dish, strands: [Strand]) -> List<Strand> {
  var stumps = List<Strand>()
  for cut in @severed {
    if dish.fences.shut(cut.id) { continue }
    (vein, strand) = (dish.web.veins[cut.id], strands[cut.id])
    age = dish.seconds() - cut.made_at
    left = ramp(age, stump_seconds, 0.0)
    reach = 0.12 * left + 0.14 * (-5.0 * age).exp()

    // The round tips of a short, stout vein would otherwise meet, and it would still look whole.
    width = min(0.8 * left * cut.width, 0.5 * distance(strand.at(reach), strand.at(1.0 - reach)))
    for (junction, root, tip) in [(vein.from, 0.0, reach), (vein.to, 1.0, 1.0 - reach)] {
      if not dish.is_alive_at(junction) { continue }
      (start, end) = (strand.at(root), strand.at(tip))
      stumps.push(Strand { start, middle: start.mix(end, 0.5), end, width })
    }
  }

  stumps
}
