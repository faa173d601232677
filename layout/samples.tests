// Small puzzles for the layout's tests.

import ./geometry { Point, Rect }
import ./puzzle { Puzzle, Wish }
import ./room { Room }

const center = Point { x: 0.0, y: 0.0 }
pub const open_screen = Rect { left: -500.0, top: -500.0, right: 500.0, bottom: 500.0 }

pub fn puzzle_of(angles: [F64], screen: Rect = open_screen) -> Puzzle {
  taken: List<Rect> = [Rect.around(center, 20.0, 20.0)]
  var wishes = List<Wish>()
  for item, angle in angles { wishes.push(Wish { item, width: 10.0, height: 10.0, angle }) }
  Puzzle { room: Room { center, screen, hand: none, taken, gap: 2.0 }, wishes, min_wedge: 20.0 }
}
