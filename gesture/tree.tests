fn node(width: F64, take children: List<Node> = []) -> Node {
  Node { item: Item { width, height: 28.0 }, children }
}

test "a path leads to its item's children" {
  roots = [node(1.0), node(2.0, [node(3.0, [node(4.0)]), node(5.0)])]
  expect items(roots, []).map(item => item.width) == [1.0, 2.0]
  expect items(roots, [1]).map(item => item.width) == [3.0, 5.0]
  expect items(roots, [1, 0]).map(item => item.width) == [4.0]
  expect items(roots, [1, each(1, 2)]).is_empty()
}

test "a bad number is found wherever it is" {
  paths: List<List<Size>> = [[0], [0, 0], [0, 0, 0], [0, 1], [1], [2], [2, 0]]
  bad = each(0..7)
  var widths = List.filled(7, 64.0)
  widths[bad] = each(-1.0, 2e9, F64.nan())
  roots = [
    node(widths[0], [node(widths[1], [node(widths[2])]), node(widths[3])]),
    node(widths[4]),
    node(widths[5], [node(widths[6])]),
  ]

  expect check(roots) fails :bad_node(path) and path == paths[bad]
}

fn chain(depth: Size, last_width: F64) -> Node {
  var top = node(last_width)
  for _ in 1..depth { top = node(64.0, [top]) }
  top
}

test "a tree may be empty, or 100,000 levels deep" {
  check([])
  check([chain(100_000, 64.0)])
  expect check([chain(100_000, -1.0)]) fails :bad_node(path) and path.size == 100_000
}
