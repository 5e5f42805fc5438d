// Where the slime lies and how it looks, from frame to frame. A tick never reads this, but gestures
// do. So it decides what a press catches or cuts, and where a flake or a patch goes.
import math { tau }
import ./dish { Dish }
import ./elastic { Elastic, Pull }
import ./fence
import ./geometry { Point, Segment, distance, in_dish, is_inside, kept_within, nearest_of, ramp }
import ./load { Load }

// A junction may shift this far from its place on the agar, which lets a trunk pull itself smooth.
const most_shift = 11.0

// Every living vein has to show, or the count of pieces would look wrong.
const faintest_width = 0.3
const faintest_opacity = 0.12

// A vein as it's drawn: a curve through three points. One that isn't living has no width.
pub data Strand { start: Point, middle: Point, end: Point, width: F64, opacity: F64 = 1.0 }

pub fn Strand.control(self) -> Point { @middle * 2.0 - @start.mix(@end, 0.5) }

// The point that's `part` of the way along the curve.
pub fn Strand.at(self, part: F64) -> Point {
  control = @control()
  @start.mix(control, part).mix(control.mix(@end, part), part)
}

fn Strand.length(self) -> F64 { distance(@start, @middle) + distance(@middle, @end) }

// How far a line is from the strand's edge. It's negative if they overlap.
pub fn Strand.gap_to(self, line: Segment) -> F64 {
  first_half = line.gap_to(Segment { start: @start, end: @middle })
  second_half = line.gap_to(Segment { start: @middle, end: @end })
  min(first_half, second_half) - @width / 2.0
}

pub fn Strand.crosses(self, line: Segment) -> Bool {
  line.crosses(Segment { start: @start, end: @middle })
    or line.crosses(Segment { start: @middle, end: @end })
}

// Whether the strand went over a place in moving straight here from where it lay `earlier`.
pub fn Strand.has_passed_over(self, place: Point, earlier: Strand) -> Bool {
  is_inside(place, [earlier.start, earlier.middle, earlier.end, @end, @middle, @start])
}

// - `rests`: where each junction lies when nothing is pulling at it
// - `corners`: how far each junction juts out from a straight line through its neighbors
// - `widths`: each vein's width, which follows the dish's smoothly between ticks
// - `shades`: how far each vein is dimmed by a pinch that's dragged over it, from 0 to 1
// - `streams`: how far the grains in each vein have been carried, in lengths of that vein
pub type Figure {
  rests: List<Point>,
  corners: List<Point>,
  widths: List<F64>,
  shades: List<F64>,
  elastic: Elastic,
  pub readonly streams: List<F64>,
}

pub fn Figure.new(dish: Dish) -> Figure {
  vein_count = dish.web.veins.size
  var figure = Figure {
    rests: dish.agar.places,
    corners: List.filled(dish.agar.places.size, Point.zero()),
    widths: List.filled(vein_count, 0.0),
    shades: List.filled(vein_count, 0.0),
    elastic: Elastic(dish.web),
    streams: List.filled_by(vein_count, id => quirk(id)),
  }

  for _ in 0..12 { figure.follow(dish, 1.0) }
  figure
}

// A number from -1 to 1 that looks random, but is always the same for one `seed`.
pub fn quirk(seed: Int) -> F64 { (F64(seed * seed % 9973) * tau * 0.618034).sin() }

// Catches up with a dish that has lived for `seconds` more.
pub fn Figure.follow(edit self, dish: Dish, seconds: F64) {
  @straighten(dish, 1.0 - (-2.0 * seconds).exp())
  easing = 1.0 - (-14.0 * seconds).exp()
  for id, vein in dish.web.veins {
    if not vein.is_living() {
      @widths[id] = 0.0
      continue
    }

    @widths[id] += (dish.width(id) - @widths[id]) * easing
    @streams[id] += stream_speed(dish, id) * seconds / dish.agar.tracks[id].length
  }
}

// The fluid's speed, with the fastest held back so that the eye can follow it.
fn stream_speed(dish: Dish, id: Size) -> F64 {
  flow = dish.web.flows[id]
  speed = F64(flow.at_from + flow.at_to) / (dish.girth(id) * dish.girth(id))
  110.0 * speed / (speed.abs() + 14_000.0)
}

// Draws each junction toward its neighbors, and most strongly along its thickest veins.
fn Figure.straighten(edit self, dish: Dish, easing: F64) {
  for junction, home in dish.agar.places {
    var weight = 3.0, sum = home * weight
    for exit in dish.agar.exits[junction] {
      pull = dish.girth(exit.id) * dish.girth(exit.id)
      sum += @rests[exit.to] * pull
      weight += pull
    }

    target = kept_within(sum / weight, home, shift_limit(dish, junction))
    @rests[junction] = @rests[junction].mix(target, easing)
    @corners[junction] = @corners[junction].mix(@rests[junction] - sum / weight, easing)
  }
}

// A junction has to keep each of its tracks' veins clear of the fences. One that they've left no
// track stays at home.
fn shift_limit(dish: Dish, junction: Size) -> F64 {
  if dish.fences.standing.is_empty() { return most_shift }
  var limit = most_shift, is_shut_in = true
  for exit in dish.agar.exits[junction] {
    if dish.fences.leeway(exit.id) is some(leeway) { limit = min(limit, leeway) }
    if not dish.fences.shut(exit.id) { is_shut_in = false }
  }

  if is_shut_in { 0.0 } else { limit }
}

// Catches up with a change to the fences at once, since time may be paused.
pub fn Figure.make_way(edit self, dish: Dish) {
  for junction, home in dish.agar.places {
    @rests[junction] = kept_within(@rests[junction], home, shift_limit(dish, junction))
  }
}

// Shows dabbed veins at once, since time may be paused. They're then not taken for sprouts, which
// would be moved to wherever the web that they join has been dragged.
pub fn Figure.show(edit self, dish: Dish, ids: [Size]) {
  for id in ids { @widths[id] = dish.width(id) }
}

// This has to come before `follow`, while the veins that have just sprouted still have no width.
pub fn Figure.stretch(edit self, dish: Dish, pulls: [Pull], seconds: F64) {
  load = Load(dish.pinches, dish.agar, dish.web)
  @place_sprouts(dish, load)
  @elastic.advance(dish.web, pulls, load, seconds)
  easing = 1.0 - (-10.0 * seconds).exp()
  for id, width in @widths {
    // A vein that wasn't drawn has no shade to fade from.
    @shades[id] += (@shadow_on(dish, id) - @shades[id]) * if width > 0.0 { easing } else { 1.0 }
  }
}

// A dragged pinch casts a shadow on the nearby veins that haven't come along with it.
fn Figure.shadow_on(self, dish: Dish, id: Size) -> F64 {
  var shadow = 0.0
  for pinch in dish.pinches {
    (pull, own_pull) = (@displacement(pinch.id), @displacement(id))
    place = in_dish(dish.agar.tracks[id].middle + own_pull)
    gap = distance(place, in_dish(pinch.center + pull)) - pinch.radius()
    height = pull.length() - own_pull.length()
    shadow = max(shadow, pinch.depth() * ramp(height, 30.0, 90.0) * ramp(gap, 110.0, 50.0))
  }

  shadow
}

// A new thread starts out pulled as far as what it grew from, or it would be seen to leap there.
fn Figure.place_sprouts(edit self, dish: Dish, load: Load) {
  for id, vein in dish.web.veins {
    if not @is_sprout(dish, id) { continue }
    for tip in [vein.from, vein.to] {
      // A flake is in view already, so it has to be drawn over by the springs.
      if @has_drawn_vein(dish, tip) or dish.flakes.any(flake => flake.junction == tip) { continue }
      chain = dish.agar.reached_from(tip, other => @is_sprout(dish, other))
      root = chain.first_where(junction => @has_drawn_vein(dish, junction)) else continue
      @elastic.align(tip, root)
    }

    @elastic.center(id, vein)
    if load.middles.get(id) is some(grasp) { @elastic.gather(id, grasp) }
  }
}

fn Figure.is_sprout(self, dish: Dish, id: Size) -> Bool {
  @widths[id] == 0.0 and dish.web.veins[id].is_living()
}

fn Figure.has_drawn_vein(self, dish: Dish, junction: Size) -> Bool {
  dish.agar.exits[junction].any(
    exit => @widths[exit.id] > 0.0 and dish.web.veins[exit.id].is_living()
  )
}

// Has the web spring all the way back at once.
pub fn Figure.settle(edit self, dish: Dish) {
  @elastic = Elastic(dish.web)
  @shades.fill(0.0)
}

// How far the middle of a vein has been pulled from where it rests.
pub fn Figure.displacement(self, id: Size) -> Point { @elastic.at_middle(id) }

pub fn Figure.resting_place(self, junction: Size) -> Point { @rests[junction] }

pub fn Figure.place(self, junction: Size) -> Point {
  in_dish(@rests[junction] + @elastic.at_junction(junction))
}

// How a vein lies when nothing is pulling at it. Its width is the most that it has room for. A
// fence cuts by this, and a dab tells the sides of a scratch by it.
pub fn Figure.bed(self, dish: Dish, id: Size) -> Strand {
  vein = dish.web.veins[id]
  (start, end) = (@rests[vein.from], @rests[vein.to])

  // A thread meanders, and a trunk bows just enough to round off the corners at its ends.
  meander = (end - start).perpendicular() * (0.17 * quirk(id) / (1.0 + dish.girth(id)))
  bend = meander + (@corners[vein.from] + @corners[vein.to]) * 0.2
  var bed = Strand { start, middle: start.mix(end, 0.5) + bend, end, width: F64.infinity() }
  leeway = dish.fences.leeway(id) else return bed

  // A curve strays no further from a straight track than its ends and its control point do.
  track = dish.fences.tracks[id]
  control = kept_within(bed.control(), track.nearest_to(bed.control()), leeway)
  stray = max(track.distance_to(control), max(track.distance_to(start), track.distance_to(end)))
  bed.middle = start.mix(end, 0.5).mix(control, 0.5)
  bed.width = 2.0 * (F64(fence.clearance) + leeway - stray)
  bed
}

// The living veins whose middle lines would rest under this line of a fence.
pub fn Figure.resting_under(self, dish: Dish, line: Segment) -> List<Size> {
  var under = List<Size>()
  for id, vein in dish.web.veins {
    if not vein.is_living() { continue }
    if Strand { ..@bed(dish, id), width: fence.thickness }.gap_to(line) < 0.0 { under.push(id) }
  }

  under
}

pub fn Figure.strand(self, dish: Dish, id: Size) -> Strand {
  (vein, bed) = (dish.web.veins[id], @bed(dish, id))
  var strand = Strand {
    start: @place(vein.from),
    middle: in_dish(bed.middle + @elastic.at_middle(id)),
    end: @place(vein.to),
    width: 0.0,
    opacity: 1.0 - (1.0 - faintest_opacity) * @shades[id],
  }

  if vein.is_living() {
    stretch = max(strand.length() / dish.agar.tracks[id].length, 1.0)

    // A vein that's been pinched flat still has its wall, which shows once it's pulled taut.
    wall = dish.girth(id) * ramp(stretch, 1.3, 2.2)
    strand.width = max(min(max(@widths[id], wall) / stretch.sqrt(), bed.width), faintest_width)
  }

  strand
}

pub fn Figure.strands(self, dish: Dish) -> List<Strand> {
  List.filled_by(@widths.size, id => @strand(dish, id))
}

// The living vein whose edge is nearest to a place, if there's one within reach.
pub fn Figure.nearest_vein(self, dish: Dish, place: Point, reach: F64) -> Size? {
  var nearest: Size? = none, least_gap = reach
  for id, vein in dish.web.veins {
    if not vein.is_living() { continue }
    gap = @strand(dish, id).gap_to(Segment { start: place, end: place })
    if gap < least_gap { (nearest, least_gap) = (id, gap) }
  }

  nearest
}

pub fn Figure.nearest_junction(self, place: Point) -> Size {
  nearest_of(List.filled_by(@rests.size, junction => @place(junction)), place)
}
