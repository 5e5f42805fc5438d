import random
import ./geometry { point }
import ./helpers/dishes { twin }
import ./helpers/gestures { swipe }
import ./lab { Lab }
import ./scene { Scene }

const phone_radius = 27.0

fn expect_all_in_view(places: [Point], radius: F64) {
  heads = stand(places, radius).map(Tag.head)
  for index, head in heads {
    expect head.max_abs_component() + radius <= dish_radius
    for other in heads[..index] { expect distance(head, other) >= 2.0 * radius }
  }
}

test "on a phone, no tag covers another after five swipes side by side" {
  var lab = twin()
  for x in [-90.0, -50.0, -10.0, 30.0, 70.0] { swipe(edit lab, point(x, -490.0), point(x, 490.0)) }
  expect_all_in_view(lab.piece_places(), phone_radius)
}

test "every tag is in full view through eight random swipes, on a laptop or a phone" {
  set_time_limit(2m)
  whole = Lab(each(Scene.wild, Scene.maze).grow(1))
  var rng = random.new(1)
  for _ in 0..50 {
    var lab = copy whole
    for _ in 0..8 {
      swipe(edit lab, polar(dish_radius, tau * rng.float()), polar(dish_radius, tau * rng.float()))
      for radius in [17.0, phone_radius] { expect_all_in_view(lab.piece_places(), radius) }
    }
  }
}
