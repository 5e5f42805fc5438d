import ./geometry { point }

fn upright(x: F64) -> Segment { Segment { start: point(x, -50.0), end: point(x, 50.0) } }

// Three tracks in a row, with their ends at 0, 30, 60 and 90.
fn row() -> Fences {
  Fences([0.0, 30.0, 60.0].map(x => Segment { start: point(x, 0.0), end: point(x + 30.0, 0.0) }))
}

fn Fences.shut_tracks(self) -> List<Int> { [0, 1, 2].filter(id => @shut(id)) }

test "a fence shuts the tracks that it crosses or comes close to" {
  var fences = row()
  fences.lay(1, upright(38.5))
  expect fences.gaps == [8, 0, 21] and fences.shut_tracks() == [1]
  fences.lay(1, upright(52.5))
  expect fences.gaps == [8, 0, 7] and fences.shut_tracks() == [1, 2]
}

test "a track that two fences shut only opens once both have gone" {
  var fences = row()
  fences.lay(1, upright(45.0))
  fences.lay(2, upright(60.0))
  fences.remove(2)
  expect fences.gaps == [15, 0, 15]
  fences.remove(1)
  expect fences == row()
}

test "a forty-first fence is refused, though any of the forty can still be made longer" {
  var fences = row()
  for id in 0..40 { fences.lay(id, upright(15.0)) }
  expect fences.lay(40, upright(75.0)) fails TooManyFences {}
  fences.lay(3, upright(45.0))
  expect fences.shut_tracks() == [0, 1]
  fences.remove(7)
  fences.lay(40, upright(75.0))
  expect fences.standing.keys().last() == 40
}
