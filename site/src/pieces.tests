import ./vein { State }

fn count(veins: [Vein]) -> Int {
  require veins.all(vein => vein.from < 9 and vein.to < 9)

  find(veins, 9).heads.size
}

expect count([]) == 0

test "a ring survives one cut, and falls in two at the second" {
  var ring = List.filled_by(6, i => Vein { from: i, to: (i + 1) % 6 })
  expect count(ring) == 1
  ring[0].state = :cut
  expect count(ring) == 1
  ring[3].state = :cut
  expect count(ring) == 2
}

test "a junction that has lost all its veins isn't a piece" {
  expect count([Vein { from: 0, to: 1, state: :cut }, Vein { from: 1, to: 2 }]) == 1
}

test "the count matches merging the veins' ends one vein at a time" (rows: List<(u8, u8, State)>) {
  veins = rows.map(row => Vein { from: row.0 % 9, to: row.1 % 9, state: row.2 })
  var groups = List<List<Size>>()
  for vein in veins.filter(Vein.is_living) {
    var merged: List<Size> = [vein.from, vein.to]
    for group in groups {
      if group.has(vein.from) or group.has(vein.to) { merged.extend(group) }
    }

    groups.retain(group => not group.has(vein.from) and not group.has(vein.to))
    groups.push(merged)
  }

  expect count(veins) == groups.size
}
