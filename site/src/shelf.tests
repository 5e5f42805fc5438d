import random
import ./agar
import ./dish { Dish }
import ./geometry { point }
import ./helpers/dishes { bottom, top, twin }
import ./helpers/gestures { live_for }

fn Shelf.kept_ticks(self) -> Int? { @kept?.lab.dish.ticks }

type Step = start | go_back | touch

// Dishes are told apart by their ages. The model has each one's age, and whether it's touched.
test "any mix of starting, touching and going back keeps the dish that it should" (
  steps: [Step; 12],
) {
  one_track = agar.join_up([point(0.0, 0.0), point(30.0, 0.0)], [])
  var fresh = Experiment { scene: :wild, lab: Lab(Dish(one_track, random.new(1), _ => true)) }
  var present = copy fresh, shelf = Shelf()
  var shown = (fresh.lab.dish.ticks, false), aside: (Int, Bool)? = none
  for step in steps {
    match step {
      :start => {
        fresh.lab.advance(0.1, 1.0)
        shelf.put_aside(replace(edit present, fresh))
        if aside is not some((_, true)) or shown.1 { aside = shown }
        shown = (fresh.lab.dish.ticks, false)
      }
      :go_back => {
        last = aside else continue
        present = shelf.swap(present)
        (shown, aside) = (last, some(shown))
      }
      :touch => {
        present.lab.pinch(1, point(15.0, 0.0))
        shown.1 = true
      }
    }

    expect present.lab.dish.ticks == shown.0 and shelf.kept_ticks() == aside.map(one => one.0)
  }
}

test "a dish that's put aside in mid drag goes on just as one that was let go and paused" {
  set_time_limit(2m)
  var paused = twin(), shelf = Shelf()

  // The blade is left down too.
  paused.start_cut(1, top)
  paused.slide(1, bottom)
  paused.toggle_flake(point(300.0, 100.0))
  paused.start_look(2, point(100.0, 100.0))
  paused.pinch(3, point(0.0, 320.0))
  paused.slide(3, point(-250.0, 250.0))
  for _ in 0..31 { paused.advance(0.07, 1.0) }

  shelf.put_aside(Experiment { scene: :wild, lab: paused })
  var back = shelf.swap(Experiment { scene: :wild, lab: twin() }).lab
  expect back.fingers.is_empty() and back.dish.pinches.is_empty()
  paused.lift_all()
  live_for(edit paused, 10s, speed: 0.0)

  // This is long enough for the wound to heal, and for the halves to grow together.
  for _ in 0..100 {
    expect back.dish.web == paused.dish.web and back.dish.fills == paused.dish.fills
    expect back.dish.flakes == paused.dish.flakes and back.wounds == paused.wounds
    expect back.watched == paused.watched and back.figure.streams == paused.figure.streams
    for id, strand in back.figure.strands(back.dish) {
      other = paused.figure.strand(paused.dish, id)
      expect (strand.middle - other.middle).length() < 0.1
      expect (strand.width - other.width).abs() < 0.1
        and (strand.opacity - other.opacity).abs() < 0.01
    }

    back.advance(0.07, 4.0)
    paused.advance(0.07, 4.0)
  }

  expect back.dish.web.piece_count() == 1
}
