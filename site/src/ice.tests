// Bare rock whose first cells have these altitudes, and whose others are at 0.
fn rock(altitudes: [Int]) -> Ice {
  Ice(List.filled_by(cell_count, cell => altitudes.get(cell) else 0))
}

test "melting stops at the rock, and only counts the ice that was there" {
  var ice = rock([500])
  ice.add_snow(0, 70)
  ice.add_snow(1, 40)
  ice.melt(0, 100)
  expect (ice.depth(0), ice.depth(1)) == (0, 40)
  expect (ice.fallen, ice.melted, ice.volume()) == (110, 70, 40)
}

test "ice climbs a rising bed if its own surface falls that way" {
  var ice = rock([0, 600]), gates = [Gate(0, 1, whole_drop / 4)]
  ice.add_snow(0, 1000)
  ice.flow(edit gates)
  expect (ice.depth(0), ice.depth(1), gates[0].passed) == (900, 100, 100)
}

test "deep ice doesn't move toward a surface that's level with it or higher" {
  var ice = rock([0, each(1000, 1001, 9000)])
  var gates = [Gate(0, 1, whole_drop / 2)]
  ice.add_snow(0, 1000)
  ice.flow(edit gates)
  expect (ice.depth(0), ice.depth(1), gates[0].passed) == (1000, 0, 0)
}

test "a cliff sheds no more ice than it holds" {
  var ice = rock([9000]), gates = [Gate(0, 1, whole_drop / 2)]
  ice.add_snow(0, 30)
  ice.flow(edit gates)
  expect (ice.depth(0), ice.depth(1)) == (0, 30)
}
