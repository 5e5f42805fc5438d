// The fences that someone has drawn, and the tracks that they shut. The page calls them walls, but
// in the code a wall is always a vein's, and those of the maze are barriers.
import ./geometry { Point, Segment }

pub const most_fences = 40

pub type TooManyFences {}

// How far a track is from a fence's center line, rounded down. Any that's further counts as `far`.
pub const far = 80
pub type Gap = u8 where it <= far

pub const thickness = 14.0

// A fence shuts each track that comes closer than this to its center line.
pub const clearance = 8

// The same line can be drawn in different steps, and its distances then differ by up to this much.
const rounding = 1e-6

// A fence is made of straight lines, and has a gap for each track.
pub data Fence { lines: List<Segment> = [], gaps: List<Gap> }

// Fences are known by ids of the caller's choosing, and the oldest comes first. Each track's gap is
// the least that any of them leaves it.
pub type Fences {
  pub readonly tracks: List<Segment>,
  pub readonly standing: Map<Int, Fence> = Map(),
  pub readonly gaps: List<Gap>,
}
  claim @standing.size <= most_fences and @gaps.size == @tracks.size
  claim every _, fence in @standing { is_measured(fence, @tracks) }
  claim every id, gap in @gaps {
    (gap < clearance) == any _, fence in @standing { fence.gaps[id] < clearance }
  }

spec fn is_measured(fence: Fence, tracks: [Segment]) -> Bool {
  fence.gaps.size == tracks.size and every id, track in tracks {
    (fence.gaps[id] < clearance) == any line in fence.lines { gap_between(line, track) < clearance }
  }
}

fn gap_between(line: Segment, track: Segment) -> Gap {
  claim if line.crosses(track) { result == 0 }

  Gap(line.gap_to(track).to_int_clamped(0, far))
}

pub fn Fences.new(take tracks: List<Segment>) -> Fences {
  Fences { gaps: List.filled(tracks.size, Gap(far)), tracks }
}

pub fn Fences.shut(self, id: Size) -> Bool {
  require id < @tracks.size
  claim result == any _, fence in @standing {
    any line in fence.lines { gap_between(line, @tracks[id]) < clearance }
  }

  @gaps[id] < clearance
}

// How far a vein may stray from its track and keep clear, if that's open but has a fence near it.
pub fn Fences.leeway(self, id: Size) -> F64? {
  if @shut(id) or @gaps[id] == far { return none }
  F64(@gaps[id] - clearance)
}

// The nearest fence that's within reach, or the newest of those that are as near as each other.
pub fn Fences.nearest(self, place: Point, reach: F64) -> Int? {
  var nearest: Int? = none, least = reach
  for fence_id, fence in @standing {
    for line in fence.lines {
      away = line.distance_to(place)
      if away <= least + rounding { (nearest, least) = (fence_id, min(away, least)) }
    }
  }

  nearest
}

// Adds a line to a fence, or starts the fence with it.
pub fn Fences.lay(edit self, fence_id: Int, line: Segment) {
  spec before = old @standing
  claim fails == (before.size == most_fences and not before.has(fence_id))
  claim if fails { identical(self, old self) }
  claim if succeeds {
    identical(@standing[fence_id].lines, (before.get(fence_id)?.lines else []) + [line])
  }

  claim every other: Int {
    other == fence_id or identical(@standing.get(other), before.get(other))
  }

  claim identical(@tracks, old @tracks)

  if @standing.size == most_fences and not @standing.has(fence_id) { fail TooManyFences {} }
  gaps = @tracks.map(track => gap_between(line, track))
  edit fence = @standing.get_or_insert(fence_id, Fence { gaps })
  fence.lines.push(line)
  fence.gaps = least_of(fence.gaps, gaps)
  @gaps = least_of(@gaps, gaps)
}

fn least_of(some_gaps: [Gap], others: [Gap]) -> List<Gap> {
  List.filled_by(some_gaps.size, id => min(some_gaps[id], others[id]))
}

pub fn Fences.remove(edit self, fence_id: Int) {
  claim not @standing.has(fence_id) and identical(@tracks, old @tracks)
  claim every other: Int {
    other == fence_id or identical(@standing.get(other), (old @standing).get(other))
  }

  claim every id in 0..@tracks.size {
    if @shut(id) { (old self).shut(id) }
  }

  @standing.retain((other, _) => other != fence_id)
  @gaps.fill(far)
  for _, fence in @standing { @gaps = least_of(@gaps, fence.gaps) }
}
