fn node(angle: F64, take children: List<Node> = []) -> Node {
  Node { item: radial.Item { width: 64.0, height: 28.0, angle }, children }
}

fn outcome_of(roots: [Node], directions: [F64], options: Options = Options {}) -> Outcome {
  var flicks = Flicks(roots, options), outcome = Outcome.going
  for direction in directions { outcome = flicks.follow(roots, direction, options.max_wedge) }
  outcome
}

test "a tie, within a billionth of a degree, goes to the earlier item" {
  roots = [node(90.0), node(0.0)]
  expect outcome_of(roots, [each(46.0, 45.0, 45.0 - 4e-10)]) == :picked([0])
  expect outcome_of(roots, [each(45.0 - 6e-10, 359.0)]) == :picked([1])
}

test "a flick reaches half of max_wedge to either side" {
  expect outcome_of([node(0.1)], [each(60.1, 300.1)]) == :picked([0])
  expect outcome_of([node(0.1)], [each(60.100001, 300.099999)]) == :cancelled
  expect outcome_of([], [0.0]) == :cancelled
}

test "a child's home direction is its label's angle, and not the one that it prefers" {
  roots = [node(90.0, List.filled(3, node(0.0))), node(270.0)]
  expect outcome_of(roots, [90.0]) == :going
  for child, direction in [60.0, 90.0, 120.0] {
    expect outcome_of(roots, [90.0, direction]) == :picked([0, child])
  }

  expect outcome_of(roots, [90.0, 270.0]) == :cancelled
}

test "an item that overflows on the endless screen can't be flicked" {
  roots = [node(0.0, [node(0.0), node(50.0)])]
  expect outcome_of(roots, [0.0, 50.0]) == :picked([0, 1])
  expect outcome_of(roots, [0.0, 50.0], Options { max_fan: 0.0 }) == :picked([0, 0])
}

test "the endless screen is larger than any that a caller can give" {
  roots = [node(0.0, [node(0.0)])]
  options = Options { min_radius: 1e9, max_radius: 1e9 }
  expect outcome_of(roots, [0.0, 0.0], options) == :picked([0, 0])
}
