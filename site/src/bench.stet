// The page's state, and all that its handlers can do to it.
import widgets/toasts
import ./dish { most_flakes }
import ./fence { most_fences }
import ./geometry { Point }
import ./lab { Lab }
import ./scene { Scene }
import ./shelf { Experiment, Shelf }

pub table Tool | label: Str | shortcut: Str {
  pinch        | "Pinch"    | "p"
  cut          | "Cut"      | "c"
  feed         | "Feed"     | "f"
  fence        | "Wall"     | "w"
  dab          | "Dab"      | "d"
  look         | "Look"     | "l"
}

pub table Pace | label: Str | speed: F64 {
  paused       | "Pause"    | 0.0
  live         | "Live"     | 1.0
  fast         | "Fast"     | 4.0
}

var seed = 1
pub var scene = Scene.wild
pub var lab = Lab(@scene.grow(@seed))
pub var tool = Tool.pinch
var shelf = Shelf()
pub live can_go_back = @shelf.kept is not none

pub var pace = if Window.matches_media("(prefers-reduced-motion: reduce)") {
  Pace.paused
} else {
  Pace.live
}

pub fn advance(seconds: F64) { @lab.advance(seconds, @pace.speed) }

pub fn start(chosen: Scene) {
  @shelf.put_aside(Experiment { scene: @scene, lab: @lab })
  @seed += 1
  @scene = chosen
  @lab = Lab(chosen.grow(@seed))
}

pub fn go_back() {
  last = @shelf.swap(Experiment { scene: @scene, lab: @lab })
  @scene = last.scene
  @lab = last.lab
}

pub fn choose_tool(chosen: Tool) { @tool = chosen }

pub fn choose_pace(chosen: Pace) { @pace = chosen }

// A finger keeps the tool that it came down with, so one can pinch while another cuts.
pub fn press(finger: Int, place: Point) {
  match @tool {
    :pinch => @lab.pinch(finger, place)
    :cut => @lab.start_cut(finger, place)
    :feed => feed(place)
    :fence => @lab.start_fence(finger, place)
    :dab => dab(finger, place)
    :look => @lab.start_look(finger, place)
  }
}

fn feed(place: Point) {
  @lab.toggle_flake(place) catch no_room {
    toasts.show(match no_room {
      :too_many => "The dish holds {most_flakes} flakes. Take one away first."
      :too_close => "That's too close to another flake."
      :out_of_reach => "The slime can't get there."
      :hemmed_in => "There's no room for a flake between those walls."
      :stretched => "The web is stretched there. Let it settle before you drop a flake."
    })
  }
}

fn dab(finger: Int, place: Point) {
  @lab.dab(finger, place) catch _ { toasts.show("Slime can't live in the sea.") }
}

pub fn slide(finger: Int, place: Point) {
  @lab.slide(finger, place) catch _ { refuse_fence() }
}

fn refuse_fence() {
  toasts.show("The dish holds {most_fences} of your walls. Take one away first.")
}

pub fn finish(finger: Int) {
  @lab.finish(finger) catch _ { refuse_fence() }
}

// This is for a touch that was interrupted, and so isn't a click.
pub fn lift(finger: Int) { @lab.lift(finger) }

// A button that's let go in another window is never reported.
task let_go_on_blur {
  loop {
    await Window.wait_for(["blur"])
    @lab.lift_all()
  }
}
