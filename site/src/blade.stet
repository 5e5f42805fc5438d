// Turns the path of a finger that's cutting into lines, and finds what each of them meets.
import ./figure { Strand }
import ./geometry { Point, Segment }
import ./stroke { has_strayed }

// A blade cuts whatever has its edge this near.
const reach = 2.0

// The `tip` is where the last move ended, or else where the press began. The `strands` are as they
// lay when it got there.
pub type Blade { tip: Point, strands: List<Strand>, is_swiping: Bool = false }

// One move of a blade, and the tracks that it has `met`.
pub data Slash { line: Segment, met: List<Size> }

pub fn Blade.new(place: Point, take strands: List<Strand>) -> Blade {
  Blade { tip: place, strands }
}

// A blade stays where it came down for as long as its press is only an unsteady click.
pub fn Blade.follows_to(self, place: Point) -> Bool { @is_swiping or has_strayed(@tip, place) }

// A blade meets what lies along its line, and what has slipped under it while it stood at the
// line's start. So nothing gets from one side of a swipe to the other, however the web moves.
pub fn Blade.move_to(edit self, place: Point, take strands: List<Strand>) -> Slash {
  line = Segment { start: @tip, end: place }
  var met = List<Size>()
  for id, strand in strands {
    if strand.gap_to(line) < reach or strand.has_passed_over(@tip, @strands[id]) { met.push(id) }
  }

  self = Blade { tip: place, strands, is_swiping: true }
  Slash { line, met }
}
