// Adds and removes the items of first menus that have no edge or hand in their way.

import radial { Gesture, Item, Node, Options, Point, Rect }
import ./scenes { compass, phone }

const desktop = Rect { left: 0.0, top: 0.0, right: 1920.0, bottom: 1080.0 }

test "an odd number of items is wholly shown, as one more would be" {
  set_time_limit(120s)
  (count, width, height, min_wedge) = each(
    (7, 64.0, 28.0, 60.0),
    (5, 64.0, 28.0, 90.0),
    (11, 44.0, 44.0, 45.0),
    (23, 64.0, 28.0, 30.0),
    (55, 24.0, 24.0, 10.0),
  )

  items = compass(count + each(0, 1), width).map(item => Item { ..item, height })
  expect overflow(items, Options { min_wedge }) == []
}

test "so a flick toward the last one picks it" {
  roots = compass(7, width: 64.0).map(item => Node { item })
  var gesture = Gesture(roots, phone.center(), 0.0, phone, options: Options { min_wedge: 60.0 })
  gesture.release(Point { x: 41.0, y: 299.0 }, 100.0)
  expect gesture.outcome() == :picked([6])
}

fn overflow(items: [Item], options: Options, screen: Rect = desktop) -> List<Size> {
  radial.open(items, screen.center(), screen, options: options).overflow.map(choice => choice.item)
}
