import ./geometry { Point, Rect }
import ./puzzle { Fan, Wish }
import ./room { Hand }

// Returns the turn, and the angles of tiny children in a fan that points up, beside a hand.
fn beside(hand: Hand, width: F64, angles: [F64]) -> (F64, List<F64>) {
  center = Point { x: 0.0, y: 0.0 }
  screen = Rect.around(center, 1000.0, 1000.0)
  room = Room { center, screen, hand, taken: [Rect.around(center, 20.0, 20.0)], gap: 0.0 }
  var wishes = List<Wish>()
  for item, angle in angles { wishes.push(Wish { item, width: 0.1, height: 0.1, angle }) }
  found = place(Puzzle { room, wishes, min_wedge: 20.0, fan: Fan.around(0.0, width) }, [100.0])
  (found.fan.turn, found.placement.spots.map(spot => spot.angle.round()))
}

test "of two turns that are as good and as small, the clockwise one is taken" {
  expect beside(Hand { direction: 0.0, width: 100.0 }, 60.0, [0.0]) == (30.0, [50.0])
}

test "a smaller turn comes before a clockwise one" {
  expect beside(Hand { direction: 10.0, width: 100.0 }, 60.0, [0.0]) == (-15.0, [-40.0])
}

test "a turn that shows more children comes before a smaller one" {
  expect beside(Hand { direction: 0.0, width: 100.0 }, 60.0, [0.0, 0.0, 0.0, 0.0])
    == (60.0, [50.0, 60.0, 70.0, 80.0])
}

test "a fan can turn to face away from its parent" {
  expect beside(Hand { direction: 0.0, width: 350.0 }, 0.0, [0.0]) == (180.0, [180.0])
}

test "a child can reach the far end of a fan that turned away from its angle" {
  hand = Hand { direction: 357.0, width: 334.0 }
  expect beside(hand, 30.0, [-179.0, -179.0, -179.0]).0 == 180.0
}
