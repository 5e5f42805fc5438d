// The dish on the page, and the loop that paints it.
import browser
import ./bench
import ./geometry { Point, dish_radius, point }
import ./keyboard
import ./lab { Lab }
import ./paint_marks
import ./paint_agar { film_cells }
import ./paint_scene { FenceLayer }
import ./paint_slime

pub view Stage() {
  <div class="dish">
    <canvas id="film" width={film_cells} height={film_cells} aria-hidden="true"></canvas>
    <canvas id="fences" hidden></canvas>
    <div
      class="surface"
      on.pointerdown={if event.button == 0 { bench.press(event.id, place_of(event)) }}
      on.pointermove={bench.slide(event.id, place_of(event))}
      on.pointerup={bench.finish(event.id)}
      on.pointercancel={bench.lift(event.id)}
      on.contextmenu={event.prevent_default()}
    >
      // A press here mustn't take the focus from the canvas, or the keyboard's finger would let go.
      <div class="glass" on.mousedown={event.prevent_default()}></div>
      <canvas
        id="slime"
        class="with-{bench.tool.name}"
        class.held={not bench.lab.fingers.is_empty()}
        role="application"
        tabindex="0"
        aria-describedby="hint"
        aria-label="The dish"
        on.mount={await animate(element)}
        on.keydown={keyboard.key_down(event)}
        on.keyup={keyboard.key_up(event)}
        on.blur={keyboard.put_away()}
      ></canvas>
    </div>
    if bench.lab.dish.web.piece_count() == 0 {
      <div class="epitaph">
        <p><span>"There's no slime left."</span> <small>"Put down some more with Dab."</small></p>
        <button class="primary" on.click={bench.start(bench.scene)}>"Start again"</button>
      </div>
    }
  </div>
}

fn place_of(event: PointerEvent) -> Point {
  point(event.x / event.width - 0.5, event.y / event.height - 0.5) * (2.0 * dish_radius)
}

fn animate(canvas: HTMLCanvasElement) {
  pen = canvas.get_context("2d") else return
  film_pen = document.element("canvas#film").get_context("2d") else return
  var fence_layer = FenceLayer(document.element("canvas#fences").get_context("2d") else return)
  var last_frame = await Window.next_frame()
  loop {
    fit(canvas, pen)
    paint(pen, film_pen, edit fence_layer, bench.lab, readable_text_size(canvas))
    now = await Window.next_frame()

    // A hidden tab gets no frames, so a long gap counts as a short one.
    bench.advance(min(now - last_frame, 100.0) / 1000.0)
    last_frame = now
  }
}

// Gives the canvas as many pixels as it covers, and has the pen work in the dish's units.
fn fit(canvas: HTMLCanvasElement, pen: CanvasRenderingContext2D) {
  size = (F64(canvas.client_width) * window.device_pixel_ratio).to_int_clamped(1, 1800)
  if canvas.width != size or canvas.height != size {
    canvas.width = size
    canvas.height = size
  }

  half = F64(size) / 2.0
  pen.set_transform(half / dish_radius, 0, 0, half / dish_radius, half, half)
}

// Text shrinks with the dish, but not below nine pixels.
fn readable_text_size(canvas: HTMLCanvasElement) -> F64 {
  max(17.0, 9.0 * 2.0 * dish_radius / F64(max(canvas.client_width, 1)))
}

fn paint(
  pen: CanvasRenderingContext2D,
  film_pen: CanvasRenderingContext2D,
  edit fence_layer: FenceLayer,
  lab: Lab,
  text_size: F64,
) {
  strands = lab.figure.strands(lab.dish)
  paint_agar.paint_film(film_pen, lab.dish, strands)
  pen.clear_rect(-dish_radius, -dish_radius, 2.0 * dish_radius, 2.0 * dish_radius)
  paint_scene.paint_barriers(pen, bench.scene)
  paint_agar.paint_scratches(pen, lab.wounds.scratches, lab.dish.seconds())
  fence_layer.paint_onto(pen, lab.dish.fences)
  paint_slime.paint(pen, lab.dish, lab.figure, strands)
  paint_slime.paint_stumps(pen, lab.wounds.stumps(lab.dish, strands))
  for flake in lab.dish.flakes {
    paint_agar.paint_flake(pen, lab.figure.place(flake.junction), flake.junction)
  }

  paint_scene.paint_names(pen, bench.scene, lab, text_size)
  paint_marks.paint(pen, lab, strands, text_size)
  if keyboard.is_in_use { paint_marks.paint_ring(pen, keyboard.cursor, 9.0, "#ffffff") }
}
