const ruler = Segment { start: point(0.0, 0.0), end: point(10.0, 0.0) }

expect ruler.distance_to(point(4.0, 2.0)) == 2.0
expect ruler.distance_to(point(13.0, 4.0)) == 5.0

expect ruler.gap_to(Segment { start: point(5.0, -9.0), end: point(5.0, 9.0) }) == 0.0
expect ruler.gap_to(Segment { start: point(5.0, 3.0), end: point(5.0, 9.0) }) == 3.0
expect ruler.gap_to(Segment { start: point(12.0, -9.0), end: point(12.0, 9.0) }) == 2.0
expect ruler.gap_to(Segment { start: point(5.0, 1.0), end: point(5.0, 1.0) }) == 1.0

expect kept_within(point(6.0, 8.0), point(0.0, 0.0), 5.0) == point(3.0, 4.0)
expect kept_within(point(6.0, 8.0), point(0.0, 0.0), 50.0) == point(6.0, 8.0)
