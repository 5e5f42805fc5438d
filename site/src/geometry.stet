// Places in the dish, in tenths of a millimeter from its center, with y pointing down.
import vectors { Vec2 }

pub type Point = Vec2<F64>

pub const dish_radius = 500.0

pub fn point(x: F64, y: F64) -> Point { Point { x, y } }

pub fn polar(radius: F64, angle: F64) -> Point { point(angle.cos(), angle.sin()) * radius }

pub fn distance(a: Point, b: Point) -> F64 { (a - b).length() }

// The nearest place to `place` that's no further than `radius` from `center`.
pub fn kept_within(place: Point, center: Point, radius: F64) -> Point {
  away = distance(place, center)
  if away <= radius { place } else { center.mix(place, radius / away) }
}

pub fn in_dish(place: Point) -> Point { kept_within(place, Point.zero(), dish_radius - 8.0) }

// The position in `places` of the one that's nearest to `target`.
pub fn nearest_of(places: [Point], target: Point) -> Size {
  var nearest: Size = 0
  for index, place in places {
    if distance(place, target) < distance(places[nearest], target) { nearest = index }
  }

  nearest
}

pub data Segment { start: Point, end: Point }

pub fn Segment.nearest_to(self, place: Point) -> Point {
  span = @end - @start
  if span.length_squared() == 0.0 { return @start }
  along = (place - @start).dot(span) / span.length_squared()
  @start + span * along.clamp(0.0, 1.0)
}

pub fn Segment.distance_to(self, place: Point) -> F64 { distance(@nearest_to(place), place) }

// The part that's in the dish, unless that has no length.
pub fn Segment.within_rim(self) -> Segment? {
  if @start == @end { return none }
  if max(@start.length(), @end.length()) <= dish_radius { return self }

  // These are all in parts of the way from the start to the end.
  span = @end - @start
  closest = -@start.dot(span) / span.length_squared()
  depth = dish_radius * dish_radius - (@start + span * closest).length_squared()
  half_chord = (max(depth, 0.0) / span.length_squared()).sqrt()
  (first, last) = (max(closest - half_chord, 0.0), min(closest + half_chord, 1.0))
  if first >= last { return none }
  Segment { start: @start + span * first, end: @start + span * last }
}

fn Segment.separates(self, a: Point, b: Point) -> Bool {
  span = @end - @start
  span.cross(a - @start) * span.cross(b - @start) < 0.0
}

pub fn Segment.crosses(self, other: Segment) -> Bool {
  @separates(other.start, other.end) and other.separates(@start, @end)
}

// How close two segments come, which is zero if they cross.
pub fn Segment.gap_to(self, other: Segment) -> F64 {
  if @crosses(other) { return 0.0 }
  from_mine = min(other.distance_to(@start), other.distance_to(@end))
  from_theirs = min(@distance_to(other.start), @distance_to(other.end))
  min(from_mine, from_theirs)
}

// Whether a place is inside an outline, whose last corner is joined to its first.
pub fn is_inside(place: Point, outline: [Point]) -> Bool {
  var crossings = 0
  for i, start in outline {
    end = outline[(i + 1) % outline.size]
    if (start.y > place.y) == (end.y > place.y) { continue }
    if start.mix(end, (place.y - start.y) / (end.y - start.y)).x > place.x { crossings += 1 }
  }

  crossings % 2 == 1
}

// Rises smoothly from 0 where `value` is `low`, to 1 where it's `high`.
pub fn ramp(value: F64, low: F64, high: F64) -> F64 {
  part = ((value - low) / (high - low)).clamp(0.0, 1.0)
  part * part * (3.0 - 2.0 * part)
}
