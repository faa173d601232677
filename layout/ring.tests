import ./geometry { Rect, wrap }
import ./samples { open_screen, puzzle_of }

fn solved(given: Puzzle, radii: [F64]) -> List<F64> {
  spots = solve(given, radii, Search {}, :plain, :plain) else panic("they should fit")
  spots.map(spot => spot.angle.round())
}

test "labels that want one angle spread evenly around it" {
  expect solved(puzzle_of([90.0, 90.0, 90.0]), [100.0]) == [70.0, 90.0, 110.0]
}

test "labels push each other apart across the top of the circle" {
  expect solved(puzzle_of([2.0, 358.0]), [100.0]) == [10.0, 350.0]
}

test "labels leave a blocked arc by its nearer end" {
  screen = Rect { ..open_screen, left: -5.0 }
  expect solved(puzzle_of([260.0, 280.0], screen), [100.0]) == [180.0, 360.0]
}

test "a second ring holds labels that one can't" {
  crowd = puzzle_of(List.filled(20, 0.0))
  expect solve(crowd, [100.0], Search {}, :plain, :plain) is none
  expect solve(crowd, [100.0, 150.0], Search {}, :plain, :plain) is some(spots)
    and spots.count(s => s.radius == 100.0) == 10
}

test "a label with nothing in its way stays at exactly its angle while others move" {
  screen = Rect { ..open_screen, left: -5.0 }
  given = puzzle_of([33.3, 90.0, 100.0, 250.0], screen)
  expect solve(given, [100.0], Search {}, :plain, :plain) is some(spots)
    and spots[0].angle == 33.3
    and spots[3].angle.round() == 180.0
}

test "a lone label that's blocked goes to the nearest free angle" {
  screen = Rect { ..open_screen, top: -5.0 }
  expect solved(puzzle_of([10.0], screen), [100.0]).map(angle => wrap(angle)) == [90.0]
  expect solved(puzzle_of([350.0], screen), [100.0]).map(angle => wrap(angle)) == [270.0]
}

test "a label that's blocked at one end of a wide fan goes to the other, which is nearer" {
  blocked = puzzle_of([170.0], Rect { ..open_screen, right: 5.0 })
  expect solved(Puzzle { ..blocked, fan: Fan { start: -175.0, end: 175.0 } }, [100.0]) == [-175.0]
}
