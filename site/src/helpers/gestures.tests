// Passes time, and makes whole gestures, for tests that need no page.
import ../dish { Dish }
import ../geometry { Point }
import ../lab { Lab }
import ../pulse { ticks_per_second }

// A dish by itself has ticks, but no frames.
pub fn tick_for(edit dish: Dish, time: Duration) {
  for _ in 0..time.ms() * ticks_per_second / 1000 { dish.tick() }
}

// Passes time by the clock, as the page does. The usual frame is the longest that the page allows,
// which is the quickest to test. Ask for a shorter one only where it matters what the springs do
// between two moves of a finger. At a speed of 0, time is paused and only the springs move.
pub fn live_for(edit lab: Lab, time: Duration, speed: F64 = 1.0, frame: Duration = 100ms) {
  require time.ms() % frame.ms() == 0

  for _ in 0..time.ms() / frame.ms() { lab.advance(F64(frame.ms()) / 1000.0, speed) }
}

pub fn pieces_after(edit lab: Lab, time: Duration) -> Int {
  live_for(edit lab, time)
  lab.dish.web.piece_count()
}

// These gestures have a finger of their own, so they leave a test's other fingers down.
const spare_finger = 9

pub fn swipe(edit lab: Lab, start: Point, end: Point) {
  lab.start_cut(spare_finger, start)
  lab.slide(spare_finger, end)
  lab.finish(spare_finger)
}

pub fn draw_fence(edit lab: Lab, path: [Point]) {
  lab.start_fence(spare_finger, path[0])
  for place in path[1..] { lab.slide(spare_finger, place) }
  lab.finish(spare_finger)
}

pub fn click_fence(edit lab: Lab, place: Point) { draw_fence(edit lab, [place]) }

pub fn dab(edit lab: Lab, place: Point) { lab.dab(spare_finger, place) }
