// The page's state, and all that its handlers can do to it.
import ./geometry { Point }
import ./lab { Lab }
import ./scene

pub var lab = Lab(scene.grow(1))

pub fn advance(seconds: F64) { @lab.advance(seconds, 1.0) }

pub fn press(finger: Int, place: Point) { @lab.pinch(finger, place) }

pub fn slide(finger: Int, place: Point) { @lab.slide(finger, place) }

pub fn lift(finger: Int) { @lab.lift(finger) }

// A button that's let go in another window is never reported.
task let_go_on_blur {
  loop {
    await Window.wait_for(["blur"])
    @lab.lift_all()
  }
}
