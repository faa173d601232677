// Opens menus on screens so thin that a label may have no place but its own.

import radial { Choice, Item, Menu, Options, Point, Rect }
import ./scenes { compass }

const toolbar = Rect { left: 0.0, top: 400.0, right: 390.0, bottom: 428.0 }
const in_toolbar = Point { x: 195.0, y: 414.0 }

fn shown(menu: Menu) -> List<(Size, F64)> {
  menu.labels.map(label => (label.choice.item, label.angle))
}

test "a strip that's one label tall shows a label on each side" {
  menu = radial.open(compass(4, width: 64.0), in_toolbar, toolbar)
  expect shown(menu) == [(1, 90.0), (3, 270.0)]
  expect menu.overflow == [Choice { item: 0 }, Choice { item: 2 }]
}

test "even if their only ring lies between two steps" {
  strip = Rect.around(in_toolbar, 390.0, each(28.0, 30.0))
  expect shown(radial.open(compass(4, width: 175.0), in_toolbar, strip)) == [(1, 90.0), (3, 270.0)]
}

test "or beyond max_radius" {
  options = Options { max_radius: 60.0 }
  menu = radial.open(compass(4, width: 100.0), in_toolbar, toolbar, none, options)
  expect shown(menu) == [(1, 90.0), (3, 270.0)]
}

test "the ring grows for a label that fills the strip, beside one that had to move" {
  items = [Item { width: 64.0, height: 20.0 }, Item { width: 100.0, height: 28.0, angle: 90.0 }]
  expect shown(radial.open(items, in_toolbar, toolbar)) is [_, second] and second == (1, 90.0)
}
