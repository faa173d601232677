import ./geometry { Point }

const center = Point { x: 0.0, y: 0.0 }
const open_screen = Rect { left: -500.0, top: -500.0, right: 500.0, bottom: 500.0 }

fn puzzle(angles: [F64], screen: Rect = open_screen) -> Puzzle {
  taken: List<Rect> = [Rect.around(center, 20.0, 20.0)]
  var wishes = List<Wish>()
  for item, angle in angles { wishes.push(Wish { item, width: 10.0, height: 10.0, angle }) }
  Puzzle { room: Room { center, screen, hand: none, taken, gap: 2.0 }, wishes, min_wedge: 20.0 }
}

fn solved(given: Puzzle, radii: [F64]) -> List<F64> {
  spots = given.solve(radii, Search {}, :plain, :plain) else panic("they should fit")
  spots.map(spot => spot.angle.round())
}

test "labels get their preferred angles only if they clear each other" {
  expect puzzle([0.0, 30.0]).as_preferred(100.0) is some([a, b])
    and (a.angle, b.angle) == (0.0, 30.0)
  expect puzzle([0.0, 30.0]).as_preferred(20.0) is none
  expect puzzle([5.0, 355.0]).as_preferred(100.0) is none
}

test "labels that want one angle spread evenly around it" {
  expect solved(puzzle([90.0, 90.0, 90.0]), [100.0]) == [70.0, 90.0, 110.0]
}

test "labels push each other apart across the top of the circle" {
  expect solved(puzzle([2.0, 358.0]), [100.0]) == [10.0, 350.0]
}

test "labels leave a blocked arc by its nearer end" {
  screen = Rect { ..open_screen, left: -5.0 }
  expect solved(puzzle([260.0, 280.0], screen), [100.0]) == [180.0, 360.0]
}

test "a second ring holds labels that one can't" {
  crowd = puzzle(List.filled(20, 0.0))
  expect crowd.solve([100.0], Search {}, :plain, :plain) is none
  expect crowd.solve([100.0, 150.0], Search {}, :plain, :plain) is some(spots)
    and spots.count(s => s.radius == 100.0) == 10
}

test "a label with nothing in its way stays at exactly its angle while others move" {
  screen = Rect { ..open_screen, left: -5.0 }
  expect puzzle([33.3, 90.0, 100.0, 250.0], screen).solve([100.0], Search {}, :plain, :plain)
      is some(spots)
    and spots[0].angle == 33.3
    and spots[3].angle.round() == 180.0
}

test "a lone label that's blocked goes to the nearest free angle" {
  screen = Rect { ..open_screen, top: -5.0 }
  expect solved(puzzle([10.0], screen), [100.0]).map(angle => wrap(angle)) == [90.0]
  expect solved(puzzle([350.0], screen), [100.0]).map(angle => wrap(angle)) == [270.0]
}

test "a label that's blocked at one end of a wide fan goes to the other, which is nearer" {
  blocked = puzzle([170.0], Rect { ..open_screen, right: 5.0 })
  expect solved(Puzzle { ..blocked, fan: Fan { start: -175.0, end: 175.0 } }, [100.0]) == [-175.0]
}

// Returns each item that's shown and its angle, after starting with just these at their own angles.
fn filled(given: Puzzle, items: [Size]) -> List<(Size, F64)> {
  var shown = copy items
  var spots = given.only(shown).as_preferred(100.0) else panic("they should fit")
  given.fill_gaps(Search {}, edit shown, edit spots)
  spots.map(spot => (spot.item, spot.angle.round()))
}

test "a hidden item goes in a free gap, and moves no other" {
  expect filled(puzzle([0.0, 90.0, 95.0]), [0, 2]) == [(0, 0.0), (1, 75.0), (2, 95.0)]
}

test "an item with no room doesn't rule out a smaller one, or one between other neighbors" {
  var given = puzzle([0.0, 30.0, 15.0, 90.0, 90.0])
  given.wishes[3].width = 2000.0
  given.wishes.sort_by(wish => wish.angle)
  expect filled(given, [0, 1]) == [(0, 0.0), (1, 30.0), (4, 90.0)]
}

test "a hidden item with no gap takes a later item's place, but not an earlier one's" {
  narrow = Puzzle { ..puzzle([90.0, 92.0, 95.0]), fan: Fan.around(90.0, 15.0) }
  expect filled(narrow, [2]) == [(0, 90.0)]
}
