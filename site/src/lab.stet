// A dish, with the fingers that are on it. This turns gestures into changes to the slime.
import ./blade { Blade }
import ./dish { Dish }
import ./elastic { Pull }
import ./figure { Figure }
import ./foothold
import ./geometry { Point, dish_radius, distance, in_dish, kept_within }
import ./landing
import ./lens
import ./pulse { tick_seconds }
import ./stroke { Stroke }
import ./wounds { Wounds }

// How near something has to be for each kind of touch to catch it.
const pinch_reach = 30.0
const nick_reach = 10.0
const flake_reach = 30.0
const fence_reach = 30.0

const longest_stretch = 260.0

pub type AtSea {}

// A held vein would be at rest if its finger were at `slack_at`.
pub type Grip = vein(id: Size, slack_at: Point) | blade(Blade) | trowel(Stroke) | lens

pub data Finger { id: Int, place: Point, grip: Grip }

// The lens is over the `watched` junction. `spare_seconds` have passed, but are too few for a tick.
// A dish is touched once someone has pressed on it to pinch, cut, feed, build or dab.
pub type Lab {
  pub readonly dish: Dish,
  pub readonly figure: Figure,
  pub readonly watched: Size,
  pub readonly fingers: List<Finger> = [],
  pub readonly wounds: Wounds = Wounds(),
  pub readonly is_touched: Bool = false,
  spare_seconds: F64 = 0.0,
  stroke_count: Int = 0,
}

pub fn Lab.new(take dish: Dish) -> Lab {
  Lab { figure: Figure(dish), watched: lens.stoutest_fork(dish), dish }
}

// The slime lives `speed` times as fast as the clock, but its springs always keep real time.
pub fn Lab.advance(edit self, seconds: F64, speed: F64) {
  claim @dish.web.piece_count() <= old @dish.web.piece_count()
  claim @is_touched == old @is_touched

  @spare_seconds += seconds * speed
  while @spare_seconds >= tick_seconds {
    @spare_seconds -= tick_seconds
    @dish.tick()
  }

  @wounds.heal(@dish.seconds())
  @figure.stretch(@dish, @fingers.filter_map(Finger.pull), seconds)
  @figure.follow(@dish, seconds * speed)
}

fn Finger.pull(self) -> Pull? {
  :vein(id, slack_at) = @grip else return none
  Pull { id, offset: kept_within(in_dish(@place), slack_at, longest_stretch) - slack_at }
}

// A press beyond the rim only counts if it catches something.
fn Lab.note_press(edit self, place: Point) {
  if place.length() <= dish_radius { @is_touched = true }
}

pub fn Lab.pinch(edit self, finger: Int, place: Point) {
  claim @dish.web == old @dish.web

  @lift(finger)
  @note_press(place)
  id = @figure.nearest_vein(@dish, place, pinch_reach) else return
  @is_touched = true
  @dish.press(finger, id)
  slack_at = in_dish(place) - @figure.displacement(id)
  @fingers.push(Finger { id: finger, place, grip: :vein(id, slack_at) })
}

// Putting the blade down nicks the nearest vein, so that a click cuts just that one.
pub fn Lab.start_cut(edit self, finger: Int, place: Point) {
  spec before = old @dish.web.veins
  claim @dish.web.veins.size == before.size
  claim every a in 0..before.size {
    every b in 0..a {
      @dish.web.veins[a] == before[a] or @dish.web.veins[b] == before[b]
    }
  }

  claim @is_touched or @dish.web == old @dish.web

  @lift(finger)
  @note_press(place)
  @fingers.push(Finger { id: finger, place, grip: :blade(Blade(place, @figure.strands(@dish))) })
  if @figure.nearest_vein(@dish, place, nick_reach) is some(id) { @sever([id]) }
}

// Nothing is laid or taken away until it's known whether this is a stroke or a click.
pub fn Lab.start_fence(edit self, finger: Int, place: Point) {
  claim @dish.differs_only_in_pinches(old @dish)

  @lift(finger)
  @note_press(place)
  @stroke_count += 1
  @fingers.push(Finger { id: finger, place, grip: :trowel(Stroke(@stroke_count, place)) })
}

pub fn Lab.start_look(edit self, finger: Int, place: Point) {
  claim @dish.web == old @dish.web

  @lift(finger)
  @fingers.push(Finger { id: finger, place, grip: :lens })
  @watched = @figure.nearest_junction(place)
}

// Takes away the flake at this place, or drops one if there's none.
pub fn Lab.toggle_flake(edit self, place: Point) {
  claim @dish.web == old @dish.web
  claim @is_touched or identical(@dish, old @dish)
  claim every flake in @dish.flakes {
    (old @dish.flakes).any(other => other.junction == flake.junction)
      or landing.is_where_clicked(@dish, @figure, flake.junction, place)
  }

  // A click on the dish is either refused, or adds or takes away a flake.
  claim if fails {
    identical(@dish, old @dish)
  } else if place.length() <= dish_radius {
    @dish.flakes.size != old @dish.flakes.size
  }

  @note_press(place)
  if @flake_at(place) is some(junction) {
    @is_touched = true
    @dish.remove_flake(junction)
  } else if place.length() <= dish_radius {
    @dish.add_flake(landing.find(@dish, @figure, place))
  }
}

// The junction of the flake that's at this place.
fn Lab.flake_at(self, place: Point) -> Size? {
  nearest = try @dish.flakes.min_by(flake => distance(@figure.place(flake.junction), place))
  if distance(@figure.place(nearest.junction), place) >= flake_reach { return none }
  nearest.junction
}

// The finger holds nothing afterward, so holding it down or dragging it adds no more.
pub fn Lab.dab(edit self, finger: Int, place: Point) {
  spec is_beyond_rim = place.length() > dish_radius
  claim @dish.has_lost_nothing_of(old @dish)
  claim @dish.web.piece_count() <= old @dish.web.piece_count() + 1
  claim fails == (not is_beyond_rim and (old @dish).agar.has_sea_at(place))
  claim if fails or is_beyond_rim { @dish.differs_only_in_pinches(old @dish) }
  claim @is_touched == (old @is_touched or not is_beyond_rim)
  claim every down in @fingers { down.id != finger }

  @lift(finger)
  if place.length() > dish_radius { return }
  @is_touched = true

  // A patch can start well away from the press, so it's the press that has to be on land. Feed asks
  // about the junction that a flake would go on, and has other refusals that come first.
  if @dish.agar.has_sea_at(place) { fail AtSea {} }
  patch = foothold.find(@dish, @figure, @wounds.scratches, place) else return
  fresh = @dish.dab(patch)
  @figure.show(@dish, fresh)
}

pub fn Lab.slide(edit self, finger: Int, place: Point) {
  // However far a vein is dragged, it doesn't tear.
  spec has_tool = any down in old @fingers {
    down.id == finger and down.grip is :blade(_) | :trowel(_)
  }

  claim has_tool or identical(@dish, old @dish)
  claim @is_touched or identical(@dish, old @dish)

  at = @fingers.find_where(down => down.id == finger) else return
  @fingers[at].place = place
  match @fingers[at].grip {
    :blade(blade) => if blade.follows_to(place) { @swipe(at) }
    :trowel(stroke) => if stroke.follows_to(place) { @draw(at) }
    :lens => @watched = @figure.nearest_junction(place)
    :vein(_, _) => {}
  }
}

// Takes a blade on to where its finger is.
fn Lab.swipe(edit self, at: Size) {
  edit finger = @fingers[at]
  :blade(blade) = edit finger.grip else panic("that finger isn't cutting")
  slash = blade.move_to(finger.place, @figure.strands(@dish))
  if slash.met.is_empty() and slash.line.distance_to(Point.zero()) > dish_radius { return }
  @wounds.scratch(slash.line, @dish.seconds())
  @sever(slash.met)
}

fn Lab.sever(edit self, ids: [Size]) {
  @is_touched = true
  for id in ids {
    if @dish.web.veins[id].is_living() {
      @wounds.sever(id, @figure.strand(@dish, id).width, @dish.seconds())
    }
  }

  @dish.cut(ids)
  @let_go_of_lost_veins()
}

// Takes a stroke on to where its finger is. It ends there if it has run out, or is refused.
fn Lab.draw(edit self, at: Size) {
  finger = @fingers[at]
  :trowel(so_far) = finger.grip else panic("that finger isn't drawing")
  var stroke = so_far
  laid = stroke.step_to(finger.place)
  @fingers[at].grip = :trowel(stroke)
  line = laid else return
  if stroke.has_run_out() { @lift(finger.id) }

  @is_touched = true
  @dish.lay_fence(stroke.fence_id, line, @figure.resting_under(@dish, line)) catch refusal {
    @lift(finger.id)
    fail refusal
  }

  @figure.make_way(@dish)
  @let_go_of_lost_veins()
}

// A held vein never withers, so only a blade or a fence can take one from a finger.
fn Lab.let_go_of_lost_veins(edit self) {
  for pinch in @dish.pinches.filter(held => not @dish.web.veins[held.id].is_living()) {
    @lift(pinch.finger)
  }
}

fn Lab.take_fence_away(edit self, place: Point) {
  fence_id = @dish.fences.nearest(place, fence_reach) else return
  @is_touched = true
  @dish.remove_fence(fence_id)
  @figure.make_way(@dish)

  // Another finger may still be drawing it.
  @fingers.retain(down => not (down.grip is :trowel(stroke) and stroke.fence_id == fence_id))
}

// Lifts a finger that was let go on purpose, which completes its click or its stroke.
pub fn Lab.finish(edit self, finger: Int) {
  spec has_trowel = any down in old @fingers { down.id == finger and down.grip is :trowel(_) }
  claim has_trowel or @dish.differs_only_in_pinches(old @dish)
  claim @is_touched or @dish.differs_only_in_pinches(old @dish)

  if @fingers.find_where(down => down.id == finger) is some(at)
      and @fingers[at].grip is :trowel(stroke) {
    if stroke.has_moved { @draw(at) } else { @take_fence_away(stroke.tip) }
  }

  @lift(finger)
}

// By itself, this is for a touch that was interrupted.
pub fn Lab.lift(edit self, finger: Int) {
  claim @dish.differs_only_in_pinches(old @dish)

  @fingers.retain(down => down.id != finger)
  @dish.release(finger)
}

pub fn Lab.lift_all(edit self) {
  claim @is_let_go_from(old self)

  while @fingers.last() is some(finger) { @lift(finger.id) }
}

// Leaves it as it would be some time after every finger had let go, with time paused.
pub fn Lab.put_down(edit self) {
  claim @is_let_go_from(old self)

  @lift_all()
  @figure.settle(@dish)
}

// Whether no finger is down, and nothing else differs but the pinches and the picture.
pub spec fn Lab.is_let_go_from(self, held: Lab) -> Bool {
  @fingers.is_empty()
    and @dish.differs_only_in_pinches(held.dish)
    and identical(self, Lab { ..held, dish: @dish, figure: @figure, fingers: @fingers })
}
