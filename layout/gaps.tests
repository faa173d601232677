import ./puzzle { Fan }
import ./samples { puzzle_of }

// Returns each item that's shown and its angle, after starting with just these at their own angles.
fn filled(given: Puzzle, items: [Size]) -> List<(Size, F64)> {
  var shown = copy items
  var spots = given.only(shown).as_preferred(100.0) else panic("they should fit")
  fill_gaps(given, Search {}, edit shown, edit spots)
  spots.map(spot => (spot.item, spot.angle.round()))
}

test "a hidden item goes in a free gap, and moves no other" {
  expect filled(puzzle_of([0.0, 90.0, 95.0]), [0, 2]) == [(0, 0.0), (1, 75.0), (2, 95.0)]
}

test "an item with no room doesn't rule out a smaller one, or one between other neighbors" {
  var given = puzzle_of([0.0, 30.0, 15.0, 90.0, 90.0])
  given.wishes[3].width = 2000.0
  given.wishes.sort_by(wish => wish.angle)
  expect filled(given, [0, 1]) == [(0, 0.0), (1, 30.0), (4, 90.0)]
}

test "a hidden item with no gap takes a later item's place, but not an earlier one's" {
  narrow = Puzzle { ..puzzle_of([90.0, 92.0, 95.0]), fan: Fan.around(90.0, 15.0) }
  expect filled(narrow, [2]) == [(0, 90.0)]
}
