// Where the flakes, the barriers and the sea go in each kind of dish.
import ./geometry { Point, Segment, dish_radius, point, polar }

pub data Site { name: Text = "", place: Point }

// A barrier is a line through its points, which no vein can cross. The `sea` is an outline, whose
// coast has to be among the barriers too.
pub data Layout { sites: List<Site>, barriers: List<List<Point>> = [], sea: List<Point> = [] }

pub fn Layout.barrier_segments(self) -> List<Segment> {
  @barriers.flat_map(line => {
    List.filled_by(line.size - 1, i => Segment { start: line[i], end: line[i + 1] })
  })
}

pub const wild = Layout {
  sites: [
    Site { place: point(-300.0, -160.0) },
    Site { place: point(40.0, -340.0) },
    Site { place: point(330.0, -90.0) },
    Site { place: point(200.0, 280.0) },
    Site { place: point(-210.0, 250.0) },
    Site { place: point(10.0, -10.0) },
  ],
}

pub const blank = Layout { sites: [Site { place: point(0.0, 0.0) }] }

// There's a short way to the middle round the bottom, and a long way round the top.
pub const maze = Layout {
  sites: [Site { place: point(-430.0, 0.0) }, Site { place: point(0.0, 0.0) }],
  barriers: [
    arc(110.0, 32, 328),
    arc(235.0, 106, 218),
    arc(235.0, 250, 434),
    arc(360.0, 40, 124),
    arc(360.0, 146, 310),
    arc(360.0, 332, 380),
    spoke(160, 110.0, 235.0),
    spoke(56, 235.0, 360.0),
    spoke(186, 235.0, 360.0),
    spoke(96, 360.0, dish_radius),
    spoke(350, 360.0, dish_radius),
  ],
}

// Angles are in degrees, clockwise from the right.
fn arc(radius: F64, from: Int, to: Int) -> List<Point> {
  List.filled_by((to - from) / 4 + 1, i => polar(radius, F64(from + 4 * i).to_radians()))
}

fn spoke(angle: Int, inner: F64, outer: F64) -> List<Point> {
  [inner, outer].map(radius => polar(radius, F64(angle).to_radians()))
}

// This is a sketch of the region. Ports are moved inland a little, to keep their flakes dry.
pub const tokyo = Layout {
  sites: [
    city("Tokyo", 35.71, 139.75),
    city("Yokohama", 35.45, 139.57),
    city("Chiba", 35.64, 140.16),
    city("Omiya", 35.91, 139.62),
    city("Hachioji", 35.66, 139.32),
    city("Odawara", 35.3, 139.13),
    city("Narita", 35.8, 140.34),
    city("Choshi", 35.76, 140.74),
    city("Kisarazu", 35.35, 139.99),
    city("Katsuura", 35.2, 140.28),
    city("Tsukuba", 36.08, 140.1),
    city("Mito", 36.37, 140.45),
    city("Oyama", 36.31, 139.8),
    city("Utsunomiya", 36.56, 139.88),
    city("Kumagaya", 36.15, 139.39),
    city("Takasaki", 36.32, 139.0),
    city("Chichibu", 35.99, 139.09),
  ],
  barriers: [coast],
  sea: coast,
}

const coast: List<Point> = [
  (37.1, 141.0), (36.85, 140.8), (36.5, 140.63), (36.25, 140.58), (35.95, 140.72), (35.72, 140.92),
  (35.62, 140.65), (35.42, 140.45), (35.15, 140.42), (35.05, 140.15), (34.9, 139.92),
  (34.97, 139.77), (35.3, 139.82), (35.42, 139.92), (35.55, 140.07), (35.66, 139.98),
  (35.62, 139.82), (35.45, 139.7), (35.25, 139.73), (35.13, 139.63), (35.3, 139.53), (35.28, 139.3),
  (35.15, 139.15), (34.6, 139.1), (34.6, 141.3),
].map(((north, east)) => on_map(north, east))

fn city(name: Str, north: F64, east: F64) -> Site { Site { name, place: on_map(north, east) } }

fn on_map(north: F64, east: F64) -> Point { point(405.0 * (east - 139.8), 500.0 * (35.8 - north)) }
