// The one dish that's kept aside, so that there's a way back to it.
import ./lab { Lab }
import ./scene { Scene }

pub data Experiment { scene: Scene, lab: Lab }

// Only this file can change what's kept, and nothing here lets time pass for it.
pub type Shelf { pub readonly kept: Experiment? = none }

pub fn Shelf.new() -> Shelf { Shelf {} }

// Whether it holds this experiment just as it was left, but for the fingers having let go.
spec fn Shelf.holds(self, left: Experiment) -> Bool {
  @kept is some(kept) and kept.scene == left.scene and kept.lab.is_let_go_from(left.lab)
}

fn Shelf.has_touched_dish(self) -> Bool {
  claim result == (@kept is some(kept) and kept.lab.is_touched)

  @kept?.lab.is_touched else false
}

// Takes the dish that a new one replaces, unless that would lose someone's work for nobody's.
pub fn Shelf.put_aside(edit self, take last: Experiment) {
  spec is_thrown_away = (old self).has_touched_dish() and not (old last).lab.is_touched
  claim if is_thrown_away { identical(self, old self) } else { @holds(old last) }

  // However many dishes are started, there's always a touched one to go back to once there was.
  claim if (old self).has_touched_dish() or (old last).lab.is_touched { @has_touched_dish() }

  if last.lab.is_touched or not @has_touched_dish() { @keep(last) }
}

// Gives back the dish that was kept, and keeps the present one in its place.
pub fn Shelf.swap(edit self, take present: Experiment) -> Experiment {
  require @kept is not none
  claim identical(some(result), old @kept) and @holds(old present)

  last = @kept.take() else panic("no dish has been put aside")
  @keep(present)
  last
}

fn Shelf.keep(edit self, take left: Experiment) {
  left.lab.put_down()
  @kept = left
}
