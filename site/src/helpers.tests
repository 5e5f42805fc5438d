// Helpers for tests that work on a lab directly.
import ./geometry { Point }
import ./lab { Lab }
import ./scene { Scene }

// The same dish as the page opens with.
pub fn twin() -> Lab { Lab(Scene.wild.grow(1)) }

pub fn live_for(edit lab: Lab, seconds: Int) {
  for _ in 0..seconds * 4 { lab.advance(0.25, 1.0) }
}

pub fn draw_fence(edit lab: Lab, path: [Point]) {
  lab.start_fence(9, path[0])
  for place in path[1..] { lab.slide(9, place) }
  lab.finish(9)
}

pub fn click_fence(edit lab: Lab, place: Point) { draw_fence(edit lab, [place]) }

// This is for a dish that has no sea.
pub fn dab(edit lab: Lab, place: Point) { lab.dab(9, place, :blank) }
