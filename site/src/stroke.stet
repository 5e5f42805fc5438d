// Turns the path of a finger that's drawing a fence into straight lines.
import ./geometry { Point, Segment, distance }

const longest_fence = 4000.0

// With Cut or Wall, a finger that has moved less than this is only unsteady, and its press is still
// a click.
const unsteadiness = 8.0

pub fn has_strayed(from: Point, to: Point) -> Bool { distance(from, to) >= unsteadiness }

// The `tip` is where the last step ended, or else where the press began. Only what has been laid
// within the rim counts toward the `length`.
pub type Stroke {
  pub readonly fence_id: Int,
  pub readonly tip: Point,
  pub readonly has_moved: Bool = false,
  length: F64 = 0.0,
}

pub fn Stroke.new(fence_id: Int, place: Point) -> Stroke { Stroke { fence_id, tip: place } }

// Every step has to stray as far as the first, so that a slow or shaky finger doesn't make
// thousands of lines.
pub fn Stroke.follows_to(self, place: Point) -> Bool { has_strayed(@tip, place) }

pub fn Stroke.has_run_out(self) -> Bool { @length >= longest_fence }

// Returns the line that this step lays, if there's one.
pub fn Stroke.step_to(edit self, place: Point) -> Segment? {
  @has_moved = true
  line = try Segment { start: replace(edit @tip, place), end: place }.within_rim()
  (left, span) = (longest_fence - @length, distance(line.start, line.end))
  @length += span
  if span <= left {
    line
  } else {
    Segment { ..line, end: line.start.mix(line.end, left / span) }
  }
}
