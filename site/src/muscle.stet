// How one vein answers the wave and any finger: what it wants to hold, and how well it conducts.
import ./geometry { ramp }
import ./hydraulics { Tube }
import ./pinch { Touch }
import ./pulse { tick_seconds }

// A wave changes a vein's volume by this part, either way.
const wave_depth = 0.42
const bulge_depth = 1.7
const flat_fill = 0.05

// In picoliters. A vein holds the first for each unit of its girth times its length.
const vein_volume = 230.0
const sac_volume = 2_400_000.0
const throbbing_volume = 800_000.0

// A rigid pipe conducts as the fourth power of its width. A little less than that lets a shortcut
// win against an old trunk, so the web keeps its loops and can change its mind.
const conductance_power = 3.8
const conductivity = 4e7

pub data Muscle { girth: F64, length: F64, is_sac: Bool, slackness: F64, touch: Touch }

pub fn Muscle.tube(self, fill: F64) -> Tube {
  wanted = @wanted_fill()

  // A pinched vein stays open until it has drained, and then shuts.
  openness = if @touch.flattening > 0.0 { ramp(max(fill, wanted), 0.1, 0.4) } else { 1.0 }
  Tube {
    pressure: fill - wanted,
    conductance: max(openness * conductivity * @girth.pow(conductance_power) / @length, 1.0),
    give: @volume() / tick_seconds,
  }
}

// The first bulge eases as the veins take up the throb, and thicken for good.
fn Muscle.wanted_fill(self) -> F64 {
  free = 1.0 + wave_depth * @slackness + bulge_depth * @touch.bulge * (1.0 - 0.8 * @touch.throb)
  free + (flat_fill - free) * @touch.flattening
}

fn Muscle.volume(self) -> F64 {
  if @is_sac { return sac_volume }
  vein_volume * @girth * @length + throbbing_volume * @touch.throb
}
