// The web as a net of springs. There's a knot at each junction and at the middle of each vein, and
// each is also tied loosely to the agar, so that the web springs back when it's let go.
import ./geometry { Point, kept_within }
import ./load { Grasp, Load }
import ./vein { Vein }
import ./web { Web }

// The stiffest springs would blow up with a step much longer than this.
const longest_step = 1.0 / 180.0

const thread_stiffness = 1100.0
const stiffness_per_girth = 0.24
const agar_stiffness = 16.0
const drag = 4.5

// A knot that's grasped out of place glides into it, at this rate and no faster than this speed.
const gliding_rate = 12.0
const fastest_glide = 600.0

// The drag toward that glide, on a knot that's grasped with half firmness.
const grasp_drag = 150.0

// The springs aren't worked out once every knot is this close to rest.
const stillness = 0.05

// An offset is how far a knot is from where it rests.
data Knot { offset: Point = Point.zero(), velocity: Point = Point.zero() }

// Holds the middle of a vein at an offset.
pub data Pull { id: Size, offset: Point }

pub type Elastic { junctions: List<Knot>, middles: List<Knot>, is_still: Bool = true }

pub fn Elastic.new(web: Web) -> Elastic {
  Elastic {
    junctions: List.filled(web.junction_count, Knot {}),
    middles: List.filled(web.veins.size, Knot {}),
  }
}

pub fn Elastic.at_junction(self, junction: Size) -> Point { @junctions[junction].offset }

pub fn Elastic.at_middle(self, id: Size) -> Point { @middles[id].offset }

// Has one junction be pulled just as another is.
pub fn Elastic.align(edit self, junction: Size, other: Size) {
  @junctions[junction] = @junctions[other]
}

// Puts a vein's middle halfway between its ends.
pub fn Elastic.center(edit self, id: Size, vein: Vein) {
  @middles[id] = Knot { offset: @at_junction(vein.from).mix(@at_junction(vein.to), 0.5) }
}

// Brings a vein's middle into a grasp at once, without gliding.
pub fn Elastic.gather(edit self, id: Size, grasp: Grasp) {
  @middles[id].offset = @at_middle(id).mix(@at_middle(grasp.held), grasp.firmness)
}

pub fn Elastic.advance(edit self, web: Web, pulls: [Pull], load: Load, seconds: F64) {
  if @is_still and pulls.is_empty() { return }
  @carry(pulls, load)
  steps = (seconds / longest_step).ceil().to_int_clamped(1, 1000)
  for _ in 0..steps { @step(web, pulls, load, seconds / F64(steps)) }
  @is_still = @junctions.all(Knot.is_still) and @middles.all(Knot.is_still)
}

// Moves each held vein to its finger, and its load by as much, so that the load never lags.
fn Elastic.carry(edit self, pulls: [Pull], load: Load) {
  moves = Map.of(pulls, pull => (pull.id, pull.offset - @at_middle(pull.id)))
  for junction, grasp in load.junctions {
    @junctions[junction].offset += moves[grasp.held] * grasp.firmness
  }

  for id, grasp in load.middles { @middles[id].offset += moves[grasp.held] * grasp.firmness }
  @pin(pulls)
}

fn Elastic.pin(edit self, pulls: [Pull]) {
  for pull in pulls { @middles[pull.id] = Knot { offset: pull.offset } }
}

fn Elastic.step(edit self, web: Web, pulls: [Pull], load: Load, seconds: F64) {
  for id, vein in web.veins {
    if not vein.is_living() {
      // An empty track keeps up with its ends, in case a vein grows there.
      @center(id, vein)
      continue
    }

    stiffness = thread_stiffness + stiffness_per_girth * F64(web.walls[id].girth)
    tug(edit @junctions[vein.from], edit @middles[id], stiffness * seconds)
    tug(edit @junctions[vein.to], edit @middles[id], stiffness * seconds)
  }

  for edit knot in @junctions { knot.feel_agar(seconds) }
  for edit knot in @middles { knot.feel_agar(seconds) }
  for junction, grasp in load.junctions {
    @junctions[junction].steer(@at_middle(grasp.held), grasp.firmness, seconds)
  }

  for id, grasp in load.middles {
    @middles[id].steer(@at_middle(grasp.held), grasp.firmness, seconds)
  }

  for edit knot in @junctions { knot.coast(seconds) }
  for edit knot in @middles { knot.coast(seconds) }
  @pin(pulls)
}

fn tug(edit a: Knot, edit b: Knot, strength: F64) {
  impulse = (b.offset - a.offset) * strength
  a.velocity += impulse
  b.velocity -= impulse
}

fn Knot.feel_agar(edit self, seconds: F64) {
  @velocity -= (@offset * agar_stiffness + @velocity * drag) * seconds
}

// A firm grasp overrules the springs. A looser one is a drag against them, whose balance with them
// doesn't depend on the step's length, or the web would shiver as the frame rate varied.
fn Knot.steer(edit self, target: Point, firmness: F64, seconds: F64) {
  glide = kept_within((target - @offset) * gliding_rate, Point.zero(), fastest_glide)
  if firmness == 1.0 {
    @velocity = glide
  } else {
    strength = grasp_drag * seconds * firmness / (1.0 - firmness)
    @velocity = (@velocity + glide * strength) / (1.0 + strength)
  }
}

fn Knot.coast(edit self, seconds: F64) { @offset += @velocity * seconds }

fn Knot.is_still(self) -> Bool { @offset.length() + @velocity.length() < stillness }
