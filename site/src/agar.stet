// The agar is laid out with junctions, and with the tracks between them that veins can grow along.
import math { tau }
import random { Rng }
import ./geometry { Point, Segment, dish_radius, distance, is_inside, nearest_of, polar }
import ./vein { Vein }
import ./walks { are_joined, living_veins_join, walks_combine }

part proofs/agar

// No two junctions are closer than this.
const spacing = 25.0
const longest_track = 2.6 * spacing
const barrier_clearance = 8.0
const darts = 10_000

const usable_radius = dish_radius - 14.0

pub data Track { from: Size, to: Size, middle: Point, length: F64 }

// A way out of a junction. A track has the same id as its vein.
pub data Exit { id: Size, to: Size }

pub type Agar {
  pub readonly places: List<Point>,
  pub readonly tracks: List<Track>,
  pub readonly exits: List<List<Exit>>,
  barriers: List<Segment>,
  sea: List<Point>,
}
  claim @exits.size == @places.size
  claim each_track_has_exits(@tracks, @exits) and each_exit_has_a_track(@tracks, @exits)

spec fn each_track_has_exits(tracks: [Track], exits: [List<Exit>]) -> Bool {
  every id, track in tracks {
    track.from < track.to < exits.size
      and exits[track.from].has(Exit { id, to: track.to })
      and exits[track.to].has(Exit { id, to: track.from })
  }
}

spec fn each_exit_has_a_track(tracks: [Track], exits: [List<Exit>]) -> Bool {
  every junction, ways_out in exits {
    every exit in ways_out {
      exit.id < tracks.size
        and tracks[exit.id].from == min(junction, exit.to)
        and tracks[exit.id].to == max(junction, exit.to)
    }
  }
}

// Whether each vein lies along the track that has its id.
pub spec fn Agar.underlies(self, veins: [Vein]) -> Bool {
  veins.size == @tracks.size
    and every id, vein in veins { vein.from == @tracks[id].from and vein.to == @tracks[id].to }
}

pub fn pour(edit rng: Rng, barriers: [Segment], sea: [Point] = []) -> Agar {
  places =
    scatter(edit rng).filter(place => is_clear(Segment { start: place, end: place }, barriers))
  join_up(places, barriers, sea: sea)
}

fn is_clear(line: Segment, barriers: [Segment]) -> Bool {
  barriers.all(barrier => barrier.gap_to(line) > barrier_clearance)
}

// Throws darts at the dish, and keeps those that have room. They come back sorted from top to
// bottom, so that neighbors have close numbers, which makes the pressures quick to solve.
fn scatter(edit rng: Rng) -> List<Point> {
  var places = List<Point>()
  for _ in 0..darts {
    dart = polar(usable_radius * rng.float().sqrt(), tau * rng.float())
    if band(places, dart.y, spacing).all(place => distance(place, dart) >= spacing) {
      places.insert(places.partition_point(place => place.y < dart.y), dart)
    }
  }

  places
}

// The sorted places that are within `reach` of the height `y`.
fn band(places: [Point], y: F64, reach: F64) -> [Point] {
  first = places.partition_point(place => place.y < y - reach)
  places[first..places.partition_point(place => place.y <= y + reach)]
}

// Lays tracks between neighboring places, which have to be sorted from top to bottom.
pub fn join_up(places: [Point], barriers: [Segment], sea: [Point] = []) -> Agar {
  var tracks = List<Track>(), exits = List.filled(places.size, List<Exit>())
  for from, start in places {
    nearby = band(places, start.y, longest_track).filter(p => distance(p, start) <= longest_track)
    for to in from + 1..places.size {
      end = places[to]
      if end.y > start.y + longest_track { break }
      length = distance(start, end)
      if length > longest_track or nearby.any(place => is_between(place, start, end)) { continue }
      if not is_clear(Segment { start, end }, barriers) { continue }
      exits[from].push(Exit { id: tracks.size, to })
      exits[to].push(Exit { id: tracks.size, to: from })
      tracks.push(Track { from, to, middle: start.mix(end, 0.5), length })
    }
  }

  Agar { places, tracks, exits, barriers, sea }
}

// A place is in a track's way if it sees the two ends over 78° apart. Leaving such tracks out keeps
// any two from crossing, and gives the web its uneven cells.
fn is_between(place: Point, start: Point, end: Point) -> Bool {
  (start - place).dot(end - place) < 0.2 * distance(start, place) * distance(end, place)
}

pub fn Agar.track_lines(self) -> List<Segment> {
  @tracks.map(track => Segment { start: @places[track.from], end: @places[track.to] })
}

pub fn Agar.nearest_junction(self, place: Point) -> Size { nearest_of(@places, place) }

pub fn Agar.has_barrier_across(self, line: Segment) -> Bool {
  @barriers.any(barrier => barrier.crosses(line))
}

// There are junctions and tracks in the sea too, but the coast cuts them off from those on land.
pub fn Agar.has_sea_at(self, place: Point) -> Bool { is_inside(place, @sea) }

// Every junction that open tracks lead to from `start`, with the nearest first.
pub fn Agar.reached_from(self, start: Size, is_open: fn(Size) -> Bool) -> List<Size> {
  claim result.size > 0 and result[0] == start
  claim every junction in result { junction < @places.size }
  claim every later in 1..result.size {
    any earlier in 0..later {
      any exit in @exits[result[earlier]] { is_open(exit.id) and exit.to == result[later] }
    }
  }

  claim every junction in result {
    every exit in @exits[junction] { not is_open(exit.id) or result.has(exit.to) }
  }

  var reached: List<Size> = [start], is_reached = List.filled(@places.size, false), next = 0
  is_reached[start] = true
  while next < reached.size {
    invariant every junction, is_in in is_reached { is_in == reached.has(junction) }
    invariant every junction in reached[..next] {
      every exit in @exits[junction] { not is_open(exit.id) or is_reached[exit.to] }
    }

    for at, exit in @exits[reached[next]] {
      invariant every done in @exits[reached[next]][..at] {
        not is_open(done.id) or is_reached[done.to]
      }

      if is_reached[exit.to] or not is_open(exit.id) { continue }
      is_reached[exit.to] = true
      reached.push(exit.to)
    }

    next += 1
  }

  reached
}
