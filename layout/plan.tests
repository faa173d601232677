import ./geometry { Point, Rect }
import ./puzzle { by_angle }
import ./radii { radii_between }
import ./room { Room }

const center = Point { x: 0.0, y: 0.0 }

// Each label is 20 high, and is given as its width and its angle.
fn placed(labels: [(F64, F64)], min_wedge: F64 = 10.0) -> Placement {
  var wishes = List<Wish>()
  for item, (width, angle) in labels { wishes.push(Wish { item, width, height: 20.0, angle }) }
  screen = Rect.around(center, 1000.0, 1000.0)
  room = Room { center, screen, hand: none, taken: [Rect.around(center, 20.0, 20.0)], gap: 0.0 }
  place(Puzzle { room, wishes: by_angle(wishes), min_wedge }, radii_between(50.0, 200.0))
}

test "the ring grows just until the labels clear one another" {
  expect placed([(20.0, 0.0), (20.0, 30.0)]).spots.all(spot => spot.radius == 50.0)

  // These are 60 apart across the screen at a radius of 120.
  spots = placed([(60.0, 0.0), (60.0, 30.0)]).spots
  expect spots.map(spot => spot.angle) == [0.0, 30.0]
  expect spots.all(spot => 120.0 <= spot.radius < 126.0)
}

test "labels that share an angle keep the order of the list" {
  expect placed(List.filled(3, (20.0, 90.0))).spots.map(spot => spot.item) == [0, 1, 2]
}

test "an item that fits nowhere overflows alone" {
  placement = placed([(20.0, 0.0), (2000.0, 90.0), (20.0, 180.0)])
  expect placement.overflow == [1]
  expect placement.spots.map(spot => spot.angle) == [0.0, 180.0]
}

test "later items overflow before earlier ones" {
  labels = List.filled_by(10, i => (20.0, 300.0 - F64(i) * 30.0))
  expect placed(labels, min_wedge: 100.0).overflow == [6, 7, 8, 9]
}

test "a menu may have no items" { expect placed([]) == Placement { spots: [], overflow: [] } }

test "a long list in which no item is larger than another is still shared out" {
  var wishes = List<Wish>()
  for item in 0..150 {
    wishes.push(Wish {
      item,
      width: 40.0 + F64(item) / 10.0,
      height: 60.0 - F64(item) / 10.0,
      angle: F64(item * 37 % 360),
    })
  }

  screen = Rect { left: 0.0, top: -500.0, right: 500.0, bottom: 500.0 }
  room = Room { center, screen, hand: none, taken: [Rect.around(center, 20.0, 20.0)], gap: 0.0 }
  placement =
    place(Puzzle { room, wishes: by_angle(wishes), min_wedge: 10.0 }, radii_between(50.0, 200.0))
  expect placement.spots.size >= 16 and placement.spots.size + placement.overflow.size == 150
}
