// What's in plain view from one place, with no barrier or fence in the way. A new flake and a dab's
// patch both go by this, to stay on the side where someone has pressed.
import ./agar { Agar }
import ./fence { Fences, thickness }
import ./geometry { Point, Segment }

// A line of sight can't pass through a fence's thickness. So it keeps a `berth` from their `lines`,
// which is half of that, or as far as the eye is if it's on top of one.
pub type Outlook { eye: Point, agar: read Agar, lines: List<Segment>, berth: F64 }

pub fn Outlook.new(eye: Point, agar: Agar, fences: Fences) -> Outlook {
  claim every _, fence in fences.standing {
    every line in fence.lines {
      any seen in result.lines { identical(seen, line) }
    }
  }

  // The nearest lines hide the most, so it's quickest to try them first.
  lines =
    fences.standing.values().flat_map(fence => fence.lines).sorted_by(line => line.distance_to(eye))
  berth = min(lines.first()?.distance_to(eye) else thickness, thickness / 2.0)
  Outlook { eye, agar, lines, berth }
}

// Whether a place is on the eye's side of every barrier and fence, and clear of the fences for
// `radius` around it.
pub fn Outlook.shows(self, place: Point, radius: F64 = 0.0) -> Bool {
  sight = Segment { start: @eye, end: place }
  not @agar.has_barrier_across(sight) and @lines.all(line => {
    not line.crosses(sight)
      and line.gap_to(sight) >= @berth
      and line.distance_to(place) > thickness / 2.0 + radius
  })
}
