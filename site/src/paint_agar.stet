// Paints what lies on the agar besides the veins.
import browser
import math { tau }
import ./dish { Dish, healing_seconds }
import ./figure { Strand, quirk }
import ./geometry { Point, dish_radius, polar, ramp }
import ./wounds { Scratch }

// The film of slime between the veins is worked out on a grid of this many cells each way, and
// the browser blurs it by scaling it up.
pub const film_cells = 72

pub fn paint_film(pen: CanvasRenderingContext2D, dish: Dish, strands: [Strand]) {
  var pixels = List<u8>()
  for amount in film_glow(strands, dish.fills) {
    pixels.extend([240, 196, 20, u8((150.0 * amount / (amount + 2.2)).to_int_clamped(0, 255))])
  }

  pen.put_image_data(ImageData(Uint8ClampedArray(pixels), film_cells), 0, 0)
}

// The film glows where the veins are full, so that the waves can be seen to travel.
fn film_glow(strands: [Strand], fills: [F64]) -> List<F64> {
  var glow = List.filled(film_cells * film_cells, 0.0)
  for id, strand in strands {
    if strand.width == 0.0 { continue }
    brightness = (0.2 + ramp(fills[id], 0.6, 1.8)) * strand.opacity
    for place in [strand.start, strand.middle, strand.end] {
      glow[cell(place.y) * film_cells + cell(place.x)] += brightness * strand.width.sqrt()
    }
  }

  for stride in [1, film_cells, 1, film_cells] { glow = blurred(glow, stride) }
  glow
}

fn cell(coordinate: F64) -> Int {
  ((coordinate / dish_radius + 1.0) / 2.0 * F64(film_cells)).to_int_clamped(0, film_cells - 1)
}

// Blurs along the rows if `stride` is 1, and down the columns if it's a row's length.
fn blurred(values: [F64], stride: Int) -> List<F64> {
  List.filled_by(values.size, i => {
    along = i / stride % film_cells
    before = if along > 0 { values[i - stride] } else { 0.0 }
    after = if along < film_cells - 1 { values[i + stride] } else { 0.0 }
    (before + values[i] + after) / 3.0
  })
}

// A rolled oat, whose outline and slant come from `seed`.
pub fn paint_flake(pen: CanvasRenderingContext2D, place: Point, seed: Int) {
  pen.save()
  pen.translate(place.x, place.y)
  pen.rotate(1.5 * quirk(seed))
  pen.begin_path()
  for corner in 0..22 {
    edge = polar(1.0 + 0.045 * quirk(seed + 7 * corner), tau * F64(corner) / 22.0)
    pen.line_to(22.0 * edge.x, 15.0 * edge.y)
  }

  pen.close_path()
  meal = pen.create_radial_gradient(-4, -4, 2, 0, 0, 24)
  meal.add_color_stop(0, "#fbf3df")
  meal.add_color_stop(1, "#d9bd88")
  pen.fill_style = meal
  pen.fill()
  pen.line_width = 1.4
  pen.stroke_style = "#8f6a2c"
  pen.stroke()

  pen.begin_path()
  pen.move_to(-17, 1)
  pen.quadratic_curve_to(0, 4.0 * quirk(seed + 1), 17, -1)
  pen.line_width = 2.4
  pen.stroke_style = "#b58d4ecc"
  pen.stroke()
  pen.restore()
}

pub fn paint_scratches(pen: CanvasRenderingContext2D, scratches: [Scratch], now: F64) {
  pen.save()
  pen.begin_path()
  pen.arc(0, 0, dish_radius, 0, tau)
  pen.clip()
  pen.line_cap = :butt
  pen.stroke_style = "#ff8a6e80"
  for scratch in scratches {
    pen.begin_path()
    pen.move_to(scratch.line.start.x, scratch.line.start.y)
    pen.line_to(scratch.line.end.x, scratch.line.end.y)
    pen.line_width = 3.5 * (1.0 - (now - scratch.made_at) / healing_seconds)
    pen.stroke()
  }

  pen.restore()
}
