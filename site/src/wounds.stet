// What a blade leaves to be seen: a scratch in the agar, and the two stumps of each vein.
import ./dish { healing_seconds }
import ./figure { Strand }
import ./geometry { Segment, ramp }

const stump_seconds = 5.0

// Times are by the dish's clock.
pub data Scratch { line: Segment, made_at: F64 }
data Severed { strand: Strand, made_at: F64 }

pub type Wounds { pub readonly scratches: List<Scratch> = [], severed: List<Severed> = [] }

pub fn Wounds.new() -> Wounds { Wounds {} }

pub fn Wounds.scratch(edit self, line: Segment, now: F64) {
  @scratches.push(Scratch { line, made_at: now })
}

pub fn Wounds.sever(edit self, strand: Strand, now: F64) {
  @severed.push(Severed { strand, made_at: now })
}

pub fn Wounds.heal(edit self, now: F64) {
  @scratches.retain(scratch => now - scratch.made_at < healing_seconds)
  @severed.retain(cut => now - cut.made_at < stump_seconds)
}

// Each stump snaps back toward its junction, and then shrivels.
pub fn Wounds.stumps(self, now: F64) -> List<Strand> {
  var stumps = List<Strand>()
  for cut in @severed {
    age = now - cut.made_at
    left = ramp(age, stump_seconds, 0.0)
    reach = 0.12 * left + 0.14 * (-5.0 * age).exp()
    for (root, tip) in [(0.0, reach), (1.0, 1.0 - reach)] {
      (start, end) = (cut.strand.at(root), cut.strand.at(tip))
      stumps.push(Strand {
        start,
        middle: start.mix(end, 0.5),
        end,
        width: 0.8 * left * cut.strand.width,
      })
    }
  }

  stumps
}
