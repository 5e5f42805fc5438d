// What a pinch takes along when it's dragged: the veins that it flattens, and the ring around them.
import ./agar { Agar }
import ./geometry { Point, ramp }
import ./pinch { Pinch, flat_edge }
import ./web { Web }

// The ring is carried firmly for this far, and the grasp then fades out over the skirt.
const firm_ring = 30.0
const skirt = 50.0

// A place goes along with the `held` vein, with a firmness from 0 to 1. At rest, it lies `gap`
// beyond that vein's fingertip.
pub data Grasp { held: Size, gap: F64, firmness: F64 }

// The grasps on junctions, and on the middles of veins.
pub data Load { junctions: Map<Size, Grasp> = Map(), middles: Map<Size, Grasp> = Map() }

pub fn Load.new(pinches: [Pinch], agar: Agar, web: Web) -> Load {
  var load = Load {}
  for pinch in pinches {
    // A spreading pinch can find a way round a barrier or a fence, and then flattens what's behind
    // it at once.
    for junction in pinch.fully_spread().reach(agar, web) {
      // Until the pinch has sunk in, the held vein's ends trail behind, so that it stretches.
      var on_junction = grasp_on(agar.places[junction], pinch)
      on_junction.firmness *= pinch.depth()
      offer(edit load.junctions, junction, on_junction)
      for exit in agar.exits[junction] {
        if not web.veins[exit.id].is_living() { continue }
        offer(edit load.middles, exit.id, grasp_on(agar.tracks[exit.id].middle, pinch))
      }
    }
  }

  load
}

// The grasp runs ahead of the flattening, so a vein is already in place when its turn comes.
fn grasp_on(place: Point, pinch: Pinch) -> Grasp {
  gap = pinch.gap_to(place)
  firm_edge = flat_edge + firm_ring * pinch.depth()
  loose_edge = firm_edge + max(skirt * pinch.depth(), 1.0)
  Grasp { held: pinch.id, gap, firmness: ramp(gap, loose_edge, firm_edge) }
}

// What two pinches could both carry goes with the nearer fingertip.
fn offer(edit grasps: Map<Size, Grasp>, index: Size, grasp: Grasp) {
  if grasp.firmness == 0.0 { return }
  if grasps.get(index) is some(rival) and rival.gap <= grasp.gap { return }
  grasps[index] = grasp
}
