const ruler = Segment { start: point(0.0, 0.0), end: point(10.0, 0.0) }

expect ruler.distance_to(point(4.0, 2.0)) == 2.0
expect ruler.distance_to(point(13.0, 4.0)) == 5.0

expect ruler.gap_to(Segment { start: point(5.0, -9.0), end: point(5.0, 9.0) }) == 0.0
expect ruler.gap_to(Segment { start: point(5.0, 3.0), end: point(5.0, 9.0) }) == 3.0
expect ruler.gap_to(Segment { start: point(12.0, -9.0), end: point(12.0, 9.0) }) == 2.0
expect ruler.gap_to(Segment { start: point(5.0, 1.0), end: point(5.0, 1.0) }) == 1.0

expect kept_within(point(6.0, 8.0), point(0.0, 0.0), 5.0) == point(3.0, 4.0)
expect kept_within(point(6.0, 8.0), point(0.0, 0.0), 50.0) == point(6.0, 8.0)

fn clipped(from_x: F64, to_x: F64, y: F64) -> (Int, Int)? {
  line = try Segment { start: point(from_x, y), end: point(to_x, y) }.within_rim()
  (line.start.x.round().to_int_clamped(), line.end.x.round().to_int_clamped())
}

test clipped {
  -10.0, 20.0, 300.0   => some((-10, 20))
  -10.0, 900.0, 300.0  => some((-10, 400))
  900.0, -10.0, 300.0  => some((400, -10))
  -900.0, 700.0, 300.0 => some((-400, 400))
  450.0, 900.0, 300.0  => none
  -900.0, 900.0, 501.0 => none
  20.0, 20.0, 0.0      => none
}

test "a place is inside an outline or not, even if it's level with a corner" {
  notched = [(0.0, 0.0), (20.0, 20.0), (40.0, 0.0), (50.0, 20.0), (40.0, 40.0), (0.0, 40.0)].map(
    ((x, y)) => point(x, y)
  )
  expect [-1.0, 10.0, 49.0, 51.0].map(x => is_inside(point(x, 20.0), notched))
    == [false, true, true, false]
  expect not is_inside(point(20.0, 10.0), notched) and not is_inside(point(-5.0, 0.0), notched)
}
