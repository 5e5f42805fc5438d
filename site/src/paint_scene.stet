// Paints the barriers and the fences, and the map's sea and names.
import browser
import math { tau }
import ./fence { Fences, thickness }
import ./geometry { Point, Segment, dish_radius }
import ./lab { Lab }
import ./scene { Scene }

pub fn paint_barriers(pen: CanvasRenderingContext2D, scene: Scene) {
  pen.save()
  prepare_pen(pen)
  trace_lines(pen, scene.layout().barriers)
  if scene == :tokyo {
    pen.fill_style = "#0c2230"
    pen.fill()
    stroke(pen, 2.5, "#3f7a96")
  } else {
    stroke(pen, 14.0, "#7d8f86")
    stroke(pen, 10.5, "#2b3733")
  }

  pen.restore()
}

// Stroking forty long fences takes several frames' time, so they're kept on a canvas of their own.
// It remembers the lines that it has of each one.
pub type FenceLayer { pen: CanvasRenderingContext2D, painted: Map<Int, List<Segment>> = Map() }

pub fn FenceLayer.new(pen: CanvasRenderingContext2D) -> FenceLayer { FenceLayer { pen } }

pub fn FenceLayer.paint_onto(edit self, pen: CanvasRenderingContext2D, fences: Fences) {
  if fences.standing.is_empty() { return }
  size = pen.canvas.width

  // A browser that's short of memory may wipe a canvas, which shows in its pen being reset.
  is_wiped = @pen.line_cap != :round
  if is_wiped or @pen.canvas.width != size or not @is_part_of(fences) {
    // Setting the size wipes it too.
    @pen.canvas.width = size
    @pen.canvas.height = size
    half = F64(size) / 2.0
    @pen.set_transform(half / dish_radius, 0, 0, half / dish_radius, half, half)
    prepare_pen(@pen)
    @painted.clear()
  }

  for id, fence in fences.standing {
    edit done = @painted.get_or_insert(id, [])
    if done.size == fence.lines.size { continue }
    add_to_fences(@pen, fence.lines[done.size..])
    done.extend(fence.lines[done.size..])
  }

  pen.draw_image(@pen.canvas, -dish_radius, -dish_radius, 2.0 * dish_radius, 2.0 * dish_radius)
}

// Whether all that's painted still stands. Another dish's fences can have the same ids.
fn FenceLayer.is_part_of(self, fences: Fences) -> Bool {
  @painted.all((id, lines) => {
    fences.standing.get(id) is some(fence) and fence.lines.starts_with(lines)
  })
}

// The pale edge goes behind all that's there already, so that fences merge where they meet.
fn add_to_fences(pen: CanvasRenderingContext2D, lines: [Segment]) {
  pen.begin_path()
  for i, line in lines {
    if i == 0 or line.start != lines[i - 1].end { pen.move_to(line.start.x, line.start.y) }
    pen.line_to(line.end.x, line.end.y)
  }

  pen.global_composite_operation = :destination_over
  stroke(pen, thickness, "#a795e0")
  pen.global_composite_operation = :source_over
  stroke(pen, thickness - 3.5, "#3a2f63")
}

// Barriers and fences both stop at the rim, and have round ends and corners.
fn prepare_pen(pen: CanvasRenderingContext2D) {
  pen.begin_path()
  pen.arc(0, 0, dish_radius, 0, tau)
  pen.clip()
  pen.line_cap = :round
  pen.line_join = :round
}

// The corners are rounded off.
fn trace_lines(pen: CanvasRenderingContext2D, lines: [List<Point>]) {
  pen.begin_path()
  for line in lines {
    pen.move_to(line[0].x, line[0].y)
    for i in 1..line.size {
      onward = line[i].mix(line[min(i + 1, line.size - 1)], 0.5)
      pen.quadratic_curve_to(line[i].x, line[i].y, onward.x, onward.y)
    }
  }
}

fn stroke(pen: CanvasRenderingContext2D, width: F64, color: Str) {
  pen.line_width = width
  pen.stroke_style = color
  pen.stroke()
}

pub fn paint_names(pen: CanvasRenderingContext2D, scene: Scene, lab: Lab, text_size: F64) {
  pen.font = "600 {text_size}px system-ui, sans-serif"
  pen.text_align = :center
  pen.text_baseline = :middle
  pen.line_join = :round
  pen.line_width = 5
  pen.stroke_style = "#0b100bdd"
  pen.fill_style = "#f1eddc"
  for site in scene.layout().sites {
    if site.name.is_empty() { continue }
    place = lab.figure.place(lab.dish.agar.nearest_junction(site.place))
    pen.stroke_text(site.name, place.x, place.y + 18.0 + text_size)
    pen.fill_text(site.name, place.x, place.y + 18.0 + text_size)
  }
}
