import ./samples { puzzle_of }

test "labels get their preferred angles only if they clear each other" {
  expect puzzle_of([0.0, 30.0]).as_preferred(100.0) is some([a, b])
    and (a.angle, b.angle) == (0.0, 30.0)
  expect puzzle_of([0.0, 30.0]).as_preferred(20.0) is none
  expect puzzle_of([5.0, 355.0]).as_preferred(100.0) is none
}
