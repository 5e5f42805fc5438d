test "the answer is the one that the totals were made from" (links: List<(u8, u8, u16)>) {
  answer = [3.0, -1.0, 4.0, 1.5, -5.0, 9.0]
  var firsts = List.filled_by(6, row => Size(row))
  for (a, b, _) in links {
    row = max(a % 6, b % 6)
    firsts[row] = min(firsts[row], min(a % 6, b % 6))
  }

  var equations = Equations(firsts)
  for row, value in answer {
    equations.add(row, row, 1.0)
    equations.add_to_total(row, value)
  }

  for link in links {
    (a, b, weight) = (link.0 % 6, link.1 % 6, F64(link.2))
    if a == b { continue }
    equations.add(a, b, -weight)
    for (row, other) in [(a, b), (b, a)] {
      equations.add(row, row, weight)
      equations.add_to_total(row, weight * (answer[row] - answer[other]))
    }
  }

  for row, value in equations.solve() { expect value.is_near(answer[row], 1e-6) }
}

test "an unknown that no equation mentions is zero" {
  var equations = Equations([0, 1])
  equations.add(1, 1, 4.0)
  equations.add_to_total(1, 8.0)
  expect equations.solve() == [0.0, 2.0]
}
