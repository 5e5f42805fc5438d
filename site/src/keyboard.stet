// The keyboard works as one more finger: the arrows move it, and Space or Enter holds it down.
import ./bench
import ./geometry { Point, in_dish, point }

// Browsers give no pointer this id.
const finger = -2
const stride = 14.0

// With Shift, a step is small enough to pick out a thread between two trunks.
const fine_stride = 2.0

pub var cursor: Point = Point.zero()
pub var is_in_use = false

pub fn key_down(event: KeyEvent) {
  if event.ctrl or event.alt or event.meta { return }
  length = if event.shift { fine_stride } else { stride }
  match event.key {
    "ArrowLeft" => step(-length, 0.0)
    "ArrowRight" => step(length, 0.0)
    "ArrowUp" => step(0.0, -length)
    "ArrowDown" => step(0.0, length)
    " " | "Enter" => if not event.repeat { bench.press(finger, @cursor) }
    else => return
  }

  @is_in_use = true
  event.prevent_default()
}

pub fn key_up(event: KeyEvent) {
  if event.key is " " | "Enter" { bench.finish(finger) }
}

pub fn put_away() {
  @is_in_use = false
  bench.lift(finger)
}

fn step(x: F64, y: F64) {
  @cursor = in_dish(@cursor + point(x, y))
  bench.slide(finger, @cursor)
}
