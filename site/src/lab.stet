// A dish, with the fingers that are on it. This turns gestures into changes to the slime.
import ./dish { Dish }
import ./elastic { Pull }
import ./figure { Figure }
import ./geometry { Point, in_dish, kept_within }
import ./pulse { tick_seconds }

// A press takes hold of a vein that's within this distance.
const pinch_reach = 30.0
const longest_stretch = 260.0

pub type Grip = vein(id: Size, grabbed_at: Point)

pub data Finger { id: Int, place: Point, grip: Grip }

// `spare_seconds` have passed, but are too few for a tick.
pub type Lab {
  pub readonly dish: Dish,
  pub readonly figure: Figure,
  pub readonly fingers: List<Finger> = [],
  spare_seconds: F64 = 0.0,
}

pub fn Lab.new(take dish: Dish) -> Lab { Lab { figure: Figure(dish), dish } }

// The slime lives `speed` times as fast as the clock, but its springs always keep real time.
pub fn Lab.advance(edit self, seconds: F64, speed: F64) {
  @spare_seconds += seconds * speed
  while @spare_seconds >= tick_seconds {
    @spare_seconds -= tick_seconds
    @dish.tick()
  }

  @figure.follow(@dish, seconds * speed)
  @figure.stretch(@dish, @fingers.filter_map(Finger.pull), seconds)
}

fn Finger.pull(self) -> Pull? {
  :vein(id, grabbed_at) = @grip
  Pull { id, offset: kept_within(in_dish(@place), grabbed_at, longest_stretch) - grabbed_at }
}

// The vein that a press at this place would take hold of.
pub fn Lab.vein_to_pinch(self, place: Point) -> Size? {
  @figure.nearest_vein(@dish, place, pinch_reach)
}

pub fn Lab.pinch(edit self, finger: Int, place: Point) {
  @lift(finger)
  id = @vein_to_pinch(place) else return
  @dish.press(finger, id)
  @fingers.push(Finger { id: finger, place, grip: :vein(id, place) })
}

pub fn Lab.slide(edit self, finger: Int, place: Point) {
  at = @fingers.find_where(down => down.id == finger) else return
  @fingers[at].place = place
}

pub fn Lab.lift(edit self, finger: Int) {
  @fingers.retain(down => down.id != finger)
  @dish.release(finger)
}

pub fn Lab.lift_all(edit self) {
  while @fingers.last() is some(finger) { @lift(finger.id) }
}
