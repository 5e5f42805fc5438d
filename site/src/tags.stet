// Where the pieces' numbered tags stand. Each is on a pin, so as not to hide a small piece.
import math { tau }
import ./geometry { Point, polar }

// A tag leans at an angle from its `tip` to the center of its round head.
pub data Tag { tip: Point, lean: F64, length: F64 }

pub fn Tag.head(self) -> Point { @tip + polar(@length, @lean) }

// A tag for each place, given the radius of their heads.
pub fn stand(places: [Point], radius: F64) -> List<Tag> {
  places.map(tip => {
    // Near the rim, a tag leans inward to stay on the canvas.
    lean = if tip.length() > 400.0 { (-tip.y).atan2(-tip.x) } else { -tau / 4.0 }
    Tag { tip, lean, length: 1.8 * radius }
  })
}
