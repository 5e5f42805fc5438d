// A fingertip on the web. It flattens the veins beneath it, and those around it go slack and take
// the fluid. The longer it stays, the wider it spreads and the harder the ring around it throbs.
import ./agar { Agar, Track }
import ./geometry { Point, distance, ramp }
import ./web { Web }

// A pinch is centered where its vein lies on the agar, so it keeps the same veins if it's dragged.
pub data Pinch { finger: Int, id: Size, center: Point, seconds: F64 = 0.0 }

const ring_width = 120.0

// The flattening fades out within this distance, either side of a pinch's radius.
pub const flat_edge = 4.0

const spreading_seconds = 8.0

pub fn Pinch.radius(self) -> F64 { 15.0 + 45.0 * ramp(@seconds, 1.0, spreading_seconds) }

pub fn Pinch.fully_spread(self) -> Pinch { Pinch { ..self, seconds: spreading_seconds } }

// How far the finger has sunk in, from 0 to 1.
pub fn Pinch.depth(self) -> F64 { ramp(@seconds, 0.0, 0.3) }

// What a vein feels, each from 0 to 1.
pub data Touch { flattening: F64 = 0.0, bulge: F64 = 0.0, throb: F64 = 0.0 }

pub fn touches(pinches: [Pinch], agar: Agar, web: Web) -> List<Touch> {
  reaches = pinches.map(pinch => pinch.reach(agar, web))
  agar.tracks.map(track => touch_on(track, pinches, reaches))
}

// The junctions that feel a pinch. It only spreads along living veins, as the fluid does, so it
// doesn't cross a wound, a barrier or a fence.
pub fn Pinch.reach(self, agar: Agar, web: Web) -> Set<Size> {
  Set.of(agar.reached_from(web.veins[@id].from, id => {
    web.veins[id].is_living() and @gap_to(agar.tracks[id].middle) < ring_width
  }))
}

pub fn Pinch.gap_to(self, place: Point) -> F64 { distance(place, @center) - @radius() }

fn touch_on(track: Track, pinches: [Pinch], reaches: [Set<Size>]) -> Touch {
  var flattening = 0.0, bulge = 0.0, throb = 0.0
  for index, pinch in pinches {
    if not reaches[index].has(track.from) and not reaches[index].has(track.to) { continue }
    beyond = pinch.gap_to(track.middle)
    depth = pinch.depth()
    flattening = max(flattening, depth * ramp(beyond, flat_edge, -flat_edge))
    bulge = max(bulge, depth * ramp(beyond, ring_width, 0.0))
    throb = max(throb, ramp(pinch.seconds, 1.5, 7.0) * ramp(beyond, 45.0, 15.0))
  }

  Touch { flattening, bulge: bulge * (1.0 - flattening), throb: throb * (1.0 - flattening) }
}
