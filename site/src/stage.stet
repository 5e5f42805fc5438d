// The dish on the page, and the loop that paints it.
import browser
import ./bench
import ./geometry { dish_radius }
import ./paint_agar { film_cells }
import ./paint_slime

pub view Stage() {
  <div class="dish">
    <canvas id="film" width={film_cells} height={film_cells} aria-hidden="true"></canvas>
    <canvas id="slime" role="img" aria-label="The dish" on.mount={await animate(element)}></canvas>
  </div>
}

fn animate(canvas: HTMLCanvasElement) {
  pen = canvas.get_context("2d") else return
  film_pen = document.element("canvas#film").get_context("2d") else return
  var last_frame = await Window.next_frame()
  loop {
    fit(canvas, pen)
    paint(pen, film_pen)
    now = await Window.next_frame()

    // A hidden tab gets no frames, so a long gap counts as a short one.
    bench.advance(min(now - last_frame, 100.0) / 1000.0)
    last_frame = now
  }
}

// Gives the canvas as many pixels as it covers, and has the pen work in the dish's units.
fn fit(canvas: HTMLCanvasElement, pen: CanvasRenderingContext2D) {
  size = (F64(canvas.client_width) * window.device_pixel_ratio).to_int_clamped(1, 1800)
  if canvas.width != size or canvas.height != size {
    canvas.width = size
    canvas.height = size
  }

  half = F64(size) / 2.0
  pen.set_transform(half / dish_radius, 0, 0, half / dish_radius, half, half)
}

fn paint(pen: CanvasRenderingContext2D, film_pen: CanvasRenderingContext2D) {
  strands = bench.figure.strands(bench.dish)
  paint_agar.paint_film(film_pen, bench.dish, strands)
  pen.clear_rect(-dish_radius, -dish_radius, 2.0 * dish_radius, 2.0 * dish_radius)
  paint_slime.paint(pen, bench.dish, bench.figure, strands)
  for flake in bench.dish.flakes {
    paint_agar.paint_flake(pen, bench.figure.place(flake.junction), flake.junction)
  }
}
