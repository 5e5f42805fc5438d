// Paints the veins, and the grains that stream through them.
import browser
import math { tau }
import ./dish { Dish }
import ./figure { Figure, Strand, quirk }
import ./geometry { Point, point }

// A vein that's narrower than this is drawn as a plain line.
const thread_width = 2.2
const thread_shades = 9

// A wider vein gets each of these coats in turn, which makes it look round and wet.
data Coat { color: Text, scale: F64, lift: F64 }

// How far a coat is shifted toward the light, for each unit of its radius.
fn Coat.light(self) -> Point { point(-0.6, -0.8) * (@lift / @scale) }

const coats = [
  Coat { color: "#bd7d05", scale: 1.0, lift: 0.0 },
  Coat { color: "#f2bb0c", scale: 0.74, lift: 0.1 },
  Coat { color: "#ffdb45", scale: 0.36, lift: 0.24 },
]

pub fn paint(pen: CanvasRenderingContext2D, dish: Dish, figure: Figure, strands: [Strand]) {
  pen.line_cap = :round
  paint_threads(pen, strands)
  radii = junction_radii(dish, strands)
  for coat in coats {
    pen.fill_style = coat.color
    pen.stroke_style = coat.color
    narrowest = max(thread_width, 1.0 / coat.scale)
    for id, strand in strands {
      if strand.width < narrowest { continue }
      vein = dish.web.veins[id]
      pen.global_alpha = strand.opacity
      paint_tube(pen, strand, radii[vein.from], radii[vein.to], coat)
      if is_bent(strand) { paint_bend(pen, strand, coat) }
    }
  }

  paint_grains(pen, figure, strands)
  pen.global_alpha = 1.0
}

// Threads are sorted into a few shades, since one long path is much quicker than many short ones.
fn paint_threads(pen: CanvasRenderingContext2D, strands: [Strand]) {
  step = thread_width / F64(thread_shades)
  for shade in 0..thread_shades {
    width = step * F64(shade + 1)
    pen.begin_path()
    for strand in strands {
      // A dimmed thread is painted as a finer one.
      strength = strand.width * strand.opacity
      if strand.width > thread_width or strength <= width - step or strength > width { continue }
      control = strand.control()
      pen.move_to(strand.start.x, strand.start.y)
      pen.quadratic_curve_to(control.x, control.y, strand.end.x, strand.end.y)
    }

    pen.line_width = max(width, 1.0)
    pen.stroke_style = "rgb(232 176 14 / {0.18 + 0.5 * width})"
    pen.stroke()
  }
}

// A junction is as wide as the average of its two widest veins, so that a trunk tapers smoothly.
fn junction_radii(dish: Dish, strands: [Strand]) -> List<F64> {
  dish.agar.exits.map(exits => {
    var widest = 0.0, second = 0.0
    for exit in exits {
      second = max(second, min(widest, strands[exit.id].width))
      widest = max(widest, strands[exit.id].width)
    }

    0.27 * (widest + second)
  })
}

// A tube has round ends, and flares where it meets a wider junction.
fn paint_tube(
  pen: CanvasRenderingContext2D,
  strand: Strand,
  start_radius: F64,
  end_radius: F64,
  coat: Coat,
) {
  first = min(start_radius, strand.width) * coat.scale
  last = min(end_radius, strand.width) * coat.scale
  waist = strand.width * coat.scale - (first + last) / 2.0
  light = coat.light()
  (start, end) = (strand.start + light * first, strand.end + light * last)
  control = strand.control() + light * waist
  side = (end - start).perpendicular().normalize_or_zero()
  angle = side.y.atan2(side.x)

  pen.begin_path()
  pen.arc(start.x, start.y, first, angle, angle + tau / 2.0)
  curve_to(pen, control - side * waist, end - side * last)
  pen.arc(end.x, end.y, last, angle + tau / 2.0, angle + tau)
  curve_to(pen, control + side * waist, start + side * first)
  pen.fill()
}

// Whether either end points over 25° away from the straight line between them.
fn is_bent(strand: Strand) -> Bool {
  straight = (strand.end - strand.start).normalize_or_zero()
  control = strand.control()
  [control - strand.start, strand.end - control].any(leg => leg.dot(straight) < 0.9 * leg.length())
}

// A tube's width is set across the straight line between its ends, so it dwindles to nothing where
// a vein turns away from that line. This fills it out again.
fn paint_bend(pen: CanvasRenderingContext2D, strand: Strand, coat: Coat) {
  width = strand.width * coat.scale
  shift = coat.light() * (width / 2.0)
  pen.begin_path()
  pen.move_to(strand.start.x + shift.x, strand.start.y + shift.y)
  curve_to(pen, strand.control() + shift, strand.end + shift)
  pen.line_width = width
  pen.stroke()
}

fn curve_to(pen: CanvasRenderingContext2D, control: Point, end: Point) {
  pen.quadratic_curve_to(control.x, control.y, end.x, end.y)
}

fn paint_grains(pen: CanvasRenderingContext2D, figure: Figure, strands: [Strand]) {
  pen.fill_style = "#fffbdc"
  for id, strand in strands {
    count = (strand.width / 3.0 + 0.25).to_int_clamped(0, 4)
    if count > 0 { pen.global_alpha = strand.opacity }
    for grain in 0..count {
      part = (figure.streams[id] + 0.382 * F64(grain)).floor_mod(1.0)
      side = (strand.end - strand.start).perpendicular().normalize_or_zero()
      place = strand.at(part) + side * (0.27 * strand.width * quirk(id + 31 * grain))

      // A grain dwindles toward each end, so that it isn't seen to jump back to the other.
      radius = (1.05 + 0.05 * strand.width) * min(6.0 * part * (1.0 - part), 1.0)
      pen.begin_path()
      pen.arc(place.x, place.y, radius, 0, tau)
      pen.fill()
    }
  }
}

pub fn paint_stumps(pen: CanvasRenderingContext2D, stumps: [Strand]) {
  pen.stroke_style = "#e8790f"
  for stump in stumps {
    pen.begin_path()
    pen.move_to(stump.start.x, stump.start.y)
    pen.line_to(stump.end.x, stump.end.y)
    pen.line_width = stump.width
    pen.stroke()
  }
}
