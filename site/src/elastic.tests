import ./geometry { point }

const upward = [Pull { id: 0, offset: point(0.0, -100.0) }]

fn chain() -> Web { Web(List.filled_by(8, i => Vein { from: i, to: i + 1 }), 9) }

test "a pull moves near junctions more than far ones, and they all spring back" {
  var elastic = Elastic(chain())
  elastic.advance(chain(), upward, Load {}, 3.0)
  for j in 1..8 {
    expect -100.0 < elastic.at_junction(j).y < elastic.at_junction(j + 1).y < 0.0
  }

  elastic.advance(chain(), [], Load {}, 5.0)
  expect elastic.is_still
}

test "a pull doesn't cross a cut" {
  var web = chain(), states = web.states(), elastic = Elastic(web)
  states[2] = :cut
  web.rewire(states)
  elastic.advance(web, upward, Load {}, 3.0)
  expect elastic.at_junction(2).y < -50.0 and elastic.at_junction(3).y == 0.0
}
