// A fingertip on the web. It flattens the veins beneath it, and those around it go slack and take
// the fluid. The longer it stays, the wider it spreads and the harder the ring around it throbs.
import ./geometry { Point, distance, ramp }

// A pinch is centered where its vein lies on the agar, so it keeps the same veins if it's dragged.
pub data Pinch { finger: Int, id: Size, center: Point, seconds: F64 = 0.0 }

const ring_width = 120.0

pub fn Pinch.radius(self) -> F64 { 15.0 + 45.0 * ramp(@seconds, 1.0, 8.0) }

// What a vein feels, each from 0 to 1.
pub data Touch { flattening: F64 = 0.0, bulge: F64 = 0.0, throb: F64 = 0.0 }

pub fn touch_at(pinches: [Pinch], place: Point) -> Touch {
  var flattening = 0.0, bulge = 0.0, throb = 0.0
  for pinch in pinches {
    beyond = distance(place, pinch.center) - pinch.radius()
    depth = ramp(pinch.seconds, 0.0, 0.3)
    flattening = max(flattening, depth * ramp(beyond, 4.0, -4.0))
    bulge = max(bulge, depth * ramp(beyond, ring_width, 0.0))
    throb = max(throb, ramp(pinch.seconds, 1.5, 7.0) * ramp(beyond, 45.0, 15.0))
  }

  Touch { flattening, bulge: bulge * (1.0 - flattening), throb: throb * (1.0 - flattening) }
}
