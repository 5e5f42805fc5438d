import ./pieces

fn poured(seed: Int) -> Agar {
  var rng = random.new(seed)
  pour(edit rng, [])
}

test "the tracks reach every junction" {
  agar = poured(each(1..6))
  veins = agar.tracks.map(track => Vein { from: track.from, to: track.to })
  expect agar.places.size > 700
  expect pieces.find(veins, agar.places.size).head_of.all(head => head == 0)
}

test "tracks only meet at junctions, so veins that look joined are joined" {
  agar = poured(7)
  lines = agar.tracks.map(t => Segment { start: agar.places[t.from], end: agar.places[t.to] })
  for id, a in agar.tracks {
    for other, b in agar.tracks[..id] {
      if distance(a.middle, b.middle) > longest_track { continue }
      do_meet = a.from == b.from or a.from == b.to or a.to == b.from or a.to == b.to
      expect do_meet or lines[id].gap_to(lines[other]) > 10.0
    }
  }
}
