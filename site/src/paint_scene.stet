// Paints the maze's walls and the drawn ones, and the map's sea and names.
import browser
import math { tau }
import ./fence { Fences, thickness }
import ./geometry { Point, dish_radius }
import ./lab { Lab }
import ./scene { Scene }

pub fn paint_barriers(pen: CanvasRenderingContext2D, scene: Scene) {
  pen.save()
  prepare_for_walls(pen)
  trace_lines(pen, scene.layout().barriers)
  if scene == :tokyo {
    pen.fill_style = "#0c2230"
    pen.fill()
    stroke(pen, 2.5, "#3f7a96")
  } else {
    stroke(pen, 14.0, "#7d8f86")
    stroke(pen, 10.5, "#2b3733")
  }

  pen.restore()
}

pub fn paint_fences(pen: CanvasRenderingContext2D, fences: Fences) {
  if fences.standing.is_empty() { return }
  pen.save()
  prepare_for_walls(pen)
  pen.begin_path()
  for _, fence in fences.standing {
    for i, line in fence.lines {
      if i == 0 or line.start != fence.lines[i - 1].end { pen.move_to(line.start.x, line.start.y) }
      pen.line_to(line.end.x, line.end.y)
    }
  }

  stroke(pen, thickness, "#a795e0")
  stroke(pen, thickness - 3.5, "#3a2f63")
  pen.restore()
}

fn prepare_for_walls(pen: CanvasRenderingContext2D) {
  pen.begin_path()
  pen.arc(0, 0, dish_radius, 0, tau)
  pen.clip()
  pen.line_cap = :round
  pen.line_join = :round
}

// The corners are rounded off.
fn trace_lines(pen: CanvasRenderingContext2D, lines: [List<Point>]) {
  pen.begin_path()
  for line in lines {
    pen.move_to(line[0].x, line[0].y)
    for i in 1..line.size {
      onward = line[i].mix(line[min(i + 1, line.size - 1)], 0.5)
      pen.quadratic_curve_to(line[i].x, line[i].y, onward.x, onward.y)
    }
  }
}

fn stroke(pen: CanvasRenderingContext2D, width: F64, color: Str) {
  pen.line_width = width
  pen.stroke_style = color
  pen.stroke()
}

pub fn paint_names(pen: CanvasRenderingContext2D, scene: Scene, lab: Lab, text_size: F64) {
  pen.font = "600 {text_size}px system-ui, sans-serif"
  pen.text_align = :center
  pen.text_baseline = :middle
  pen.line_join = :round
  pen.line_width = 5
  pen.stroke_style = "#0b100bdd"
  pen.fill_style = "#f1eddc"
  for site in scene.layout().sites {
    if site.name.is_empty() { continue }
    place = lab.figure.place(lab.dish.agar.nearest_junction(site.place))
    pen.stroke_text(site.name, place.x, place.y + 18.0 + text_size)
    pen.fill_text(site.name, place.x, place.y + 18.0 + text_size)
  }
}
