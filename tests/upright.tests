// Opens crowded menus on a phone, and looks for one that's needlessly turned around.

import radial { Hand, Item, Options, Point }
import ./measure { drift }
import ./scenes { compass, open_scene, phone, rings }

const left_hand = Hand { direction: 220.0, width: 60.0 }

test "a crowded menu opens the right way up, on a smaller ring if need be" {
  items = evenly_spaced([60, 160, 140, 100, 160, 120, 60, 120], height: 44.0)
  expect_upright(items, Point { x: 210.0, y: 460.0 }, left_hand)
}

test "it does so without a hand" {
  items = evenly_spaced([120, 140, 60, 120, 160, 160, 140, 160, 160, 100, 60, 80], height: 32.0)
  expect_upright(items, Point { x: 150.0, y: 430.0 }, none)
}

test "and when its last item was put in a gap" {
  items = evenly_spaced([160, 80, 100, 60, 160, 60, 100, 140, 60], height: 28.0)
  expect_upright(items, Point { x: 181.0, y: 825.0 }, left_hand)
}

fn evenly_spaced(widths: [Int], height: F64) -> List<Item> {
  var items = compass(widths.size)
  for i, width in widths { items[i] = Item { ..items[i], width: F64(width), height } }
  items
}

fn expect_upright(items: [Item], at: Point, hand: Hand?) {
  scene = open_scene(items, at, phone, hand, Options {})
  expect scene.menu.overflow.is_empty() and rings(scene.menu).size == 1
  for label in scene.menu.labels { expect drift(scene, label) <= 90.0 }
}
