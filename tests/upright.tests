// Opens crowded menus on a phone, and looks for one that's needlessly turned around.

import radial { Hand, Item, Options, Point }
import random { Rng }
import ./common { compass, phone, rings }
import ./measure { drift, radii_of }
import ./packing { Packing }
import ./scenes { Scene, open_scene }

const left_hand = Hand { direction: 220.0, width: 60.0 }

test "a crowded menu opens the right way up, on a smaller ring if need be" {
  items = evenly_spaced([60, 160, 140, 100, 160, 120, 60, 120], height: 44.0)
  expect_upright(items, Point { x: 210.0, y: 460.0 }, left_hand)
}

test "a crowded menu opens the right way up without a hand" {
  items = evenly_spaced([120, 140, 60, 120, 160, 160, 140, 160, 160, 100, 60, 80], height: 32.0)
  expect_upright(items, Point { x: 150.0, y: 430.0 }, none)
}

test "a crowded menu opens upright when its first label has to go further for the others to fit" {
  items = evenly_spaced([160, 80, 100, 60, 160, 60, 100, 140, 60], height: 28.0)
  expect_upright(items, Point { x: 181.0, y: 825.0 }, left_hand)
}

test "a crowded menu opens upright when it only fits with a label near the bottom pinned" {
  items = evenly_spaced([160, 61, 94, 152, 60, 80, 65, 132, 80, 92, 140, 140], height: 32.0)
  expect_upright(items, Point { x: 168.0, y: 726.0 }, none)
}

test "a crowded menu opens upright when another item overflows" {
  items = evenly_spaced([60, 160, 140, 100, 160, 120, 60, 120], height: 44.0)
  too_wide = Item { width: 2000.0, height: 44.0 }
  scene = open_scene(items + [too_wide], Point { x: 210.0, y: 460.0 }, phone, left_hand, Options {})
  expect scene.menu.labels.size == 8
  for label in scene.menu.labels { expect drift(scene, label) <= 90.0 }
}

// One label may go far to spare the others, so this goes by their mean.
test "labels aren't left much further from their directions than one ring holds them" (seed: u32) {
  set_time_limit(120s)
  var rng = random.new(seed)
  for _ in 0..10 {
    at = Point { x: F64(140 + rng.below(110)), y: F64(100 + rng.below(644)) }
    hand: Hand? = if rng.chance(0.5) { left_hand } else { none }
    packed = packed_ring(edit rng, open_scene([], at, phone, hand, Options {}))
    shift = F64(rng.below(121) - 60)
    items = packed.map(item => Item { ..item, angle: item.angle + shift })

    scene = open_scene(items, at, phone, hand, Options {})
    var total = 0.0
    for label in scene.menu.labels { total += drift(scene, label) }
    expect total / F64(scene.menu.labels.size) <= shift.abs() + 30.0
  }
}

// Returns wide items at angles where they fill one of the rings that are tried.
fn packed_ring(edit rng: Rng, scene: Scene) -> List<Item> {
  var packing = Packing { radius: radii_of(scene, 0)[14 + rng.below(7)] }
  height = F64(28 + rng.below(17))
  var width = F64(60 + rng.below(101))
  for degree in 0..360 {
    item = Item { width, height, angle: F64(degree) }
    if packing.offer(scene, item) { width = F64(60 + rng.below(101)) }
  }

  packing.items
}

fn evenly_spaced(widths: [Int], height: F64) -> List<Item> {
  var items = compass(widths.size)
  for i, width in widths { items[i] = Item { ..items[i], width: F64(width), height } }
  items
}

fn expect_upright(items: [Item], at: Point, hand: Hand?) {
  scene = open_scene(items, at, phone, hand, Options {})
  expect scene.menu.overflow.is_empty() and rings(scene.menu.labels).size == 1
  for label in scene.menu.labels { expect drift(scene, label) <= 90.0 }
}
