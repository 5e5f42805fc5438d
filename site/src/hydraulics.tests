const slack = Tube { pressure: 0.0, conductance: 1000.0, give: 1000.0 }
const squeezed = Tube { ..slack, pressure: 1.0 }

test "a squeezed vein empties into its neighbor" {
  veins = [Vein { from: 0, to: 1 }, Vein { from: 1, to: 2 }]

  // The two gives and the two half tubes are four resistances of 1/1000 in a row.
  expect flows(veins, [squeezed, slack], 3) == [Flow { at_to: 250 }, Flow { at_from: 250 }]
}

test "a squeeze doesn't get past a cut" {
  veins = [Vein { from: 0, to: 1 }, Vein { from: 1, to: 2, state: :cut }, Vein { from: 2, to: 3 }]
  expect flows(veins, [squeezed, slack, slack], 4) == [Flow {}, Flow {}, Flow {}]
}

test "two routes share the flow by how well each conducts" {
  veins = [(0, 1), (1, 2), (1, 2), (2, 3)].map(((from, to)) => Vein { from, to })
  narrow = Tube { pressure: 0.0, conductance: 500.0, give: 0.001 }
  wide = Tube { ..narrow, conductance: 1500.0 }
  found = flows(veins, [squeezed, narrow, wide, slack], 4)
  expect found.map(flow => flow.at_to) == [200, 50, 150, 0]
}

test "a tube gives up no more than it can spare, and its neighbors make up some of the rest" {
  veins = [Vein { from: 0, to: 1 }, Vein { from: 1, to: 2 }, Vein { from: 1, to: 3 }]
  tubes = [Tube { ..slack, pressure: -3.0 }, slack, slack]
  for (spares, given) in [
    ([9.0, 9.0, 9.0], [500, 500]),
    ([9.0, 0.1, 9.0], [101, 699]),
    ([9.0, 0.1, 0.6], [101, 600]),
  ] {
    (found, _) = flows_within(veins, tubes, spares, 4)
    expect found[1..].map(flow => flow.at_to - flow.at_from) == given
  }
}
