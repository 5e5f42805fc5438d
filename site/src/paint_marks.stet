// Paints the marks that the page adds to the dish, to show what someone is doing.
import browser
import math { tau }
import ./figure { Strand }
import ./geometry { Point }
import ./lab { Lab }
import ./tags

pub fn paint(pen: CanvasRenderingContext2D, lab: Lab, strands: [Strand], text_size: F64) {
  for flake in lab.dish.fenced_off_flakes() {
    paint_no_entry(pen, lab.figure.place(flake.junction))
  }

  paint_lens(pen, lab.figure.place(lab.watched))
  if lab.dish.web.piece_count() > 1 {
    paint_tags(pen, tags.tips(lab.dish.web, lab.figure), text_size)
  }

  for pinch in lab.dish.pinches {
    paint_fingertip(pen, strands[pinch.id].middle, pinch.radius() + 4.0)
  }
}

// A ring with a slash, which is edged in black so that it shows on a flake or a fence.
fn paint_no_entry(pen: CanvasRenderingContext2D, place: Point) {
  pen.begin_path()
  pen.arc(place.x, place.y, 30, 0, tau)
  pen.move_to(place.x - 21.0, place.y - 21.0)
  pen.line_to(place.x + 21.0, place.y + 21.0)
  pen.line_width = 8
  pen.stroke_style = "#0b100b"
  pen.stroke()
  pen.line_width = 5
  pen.stroke_style = "#ff7ad9"
  pen.stroke()
}

fn paint_fingertip(pen: CanvasRenderingContext2D, place: Point, radius: F64) {
  glass = pen.create_radial_gradient(place.x, place.y, 0, place.x, place.y, radius)
  glass.add_color_stop(0, "#0b100b70")
  glass.add_color_stop(0.75, "#40483c50")
  glass.add_color_stop(1, "#ffffff50")
  pen.fill_style = glass
  paint_ring(pen, place, radius, "#ffffffd0")
  pen.fill()
}

pub fn paint_ring(pen: CanvasRenderingContext2D, place: Point, radius: F64, color: Str) {
  pen.begin_path()
  pen.arc(place.x, place.y, radius, 0, tau)
  pen.line_width = 2
  pen.stroke_style = color
  pen.stroke()
}

// Numbers the pieces, so that even a scrap of one thread can be found.
fn paint_tags(pen: CanvasRenderingContext2D, places: [Point], text_size: F64) {
  pen.font = "700 {1.2 * text_size}px system-ui, sans-serif"
  pen.text_align = :center
  pen.text_baseline = :middle
  standing = tags.stand(places, text_size)
  pen.fill_style = "#f4f1e4"
  for tag in standing {
    head = tag.head()
    pen.begin_path()
    pen.move_to(tag.tip.x, tag.tip.y)
    pen.arc(head.x, head.y, text_size, tag.lean - 0.35 * tau, tag.lean + 0.35 * tau)
    pen.fill()
  }

  // The numbers go on last, since one tag's pin may cross another's head.
  pen.fill_style = "#171a12"
  for index, tag in standing {
    head = tag.head()
    pen.fill_text("{index + 1}", head.x, head.y + 1.0)
  }
}

fn paint_lens(pen: CanvasRenderingContext2D, place: Point) {
  paint_ring(pen, place, 19.0, "#8fd8ff")
  pen.begin_path()
  pen.move_to(place.x + 15.0, place.y + 15.0)
  pen.line_to(place.x + 25.0, place.y + 25.0)
  pen.line_width = 4.5
  pen.stroke()
}
