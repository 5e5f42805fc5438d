import ./geometry { point }
import ./helpers { twin }
import ./lab { Lab }

const trunk = point(0.0, 320.0)
const inward = point(0.0, 150.0)

fn hold(edit lab: Lab, seconds: Int) {
  for _ in 0..seconds * 10 { lab.advance(0.1, 1.0) }
}

// Where the middles are drawn of the veins that are at least half flattened.
fn flattened(lab: Lab) -> List<Point> {
  var middles = List<Point>()
  for id, touch in touches(lab.dish.pinches, lab.dish.agar, lab.dish.web) {
    if touch.flattening >= 0.5 and lab.dish.web.veins[id].is_living() {
      middles.push(lab.figure.strand(lab.dish, id).middle)
    }
  }

  middles
}

test "a pinch that's dragged and then held has what it flattens under the finger" {
  set_time_limit(2m)
  var lab = twin()
  lab.pinch(1, trunk)
  lab.slide(1, inward)
  hold(edit lab, 10)
  expect flattened(lab).size == 22
  expect flattened(lab).count(middle => distance(middle, inward) < 70.0) >= 20
}

test "a pinch that's held and then dragged takes its hole along, and lets it spring back" {
  set_time_limit(2m)
  var lab = twin()
  lab.pinch(1, trunk)
  hold(edit lab, 10)
  lab.slide(1, inward)
  hold(edit lab, 1)
  expect flattened(lab).size == 22
  expect flattened(lab).count(middle => distance(middle, inward) < 70.0) >= 20

  var still = twin()
  still.pinch(1, trunk)
  hold(edit still, 11)
  lab.lift(1)
  for _ in 0..50 { lab.advance(0.1, 0.0) }
  for id, strand in still.figure.strands(still.dish) {
    expect distance(lab.figure.strand(lab.dish, id).middle, strand.middle) < 0.1
  }
}
