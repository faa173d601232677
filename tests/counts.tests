// Adds and removes the items of first menus that have no edge or hand in their way.

import radial { Gesture, Item, Node, Options, Point, Rect }
import random { Rng }
import ./common { compass, phone }
import ./scenes { between, random_options }

const desktop = Rect { left: 0.0, top: 0.0, right: 1920.0, bottom: 1080.0 }
const wall = Rect { left: 0.0, top: 0.0, right: 4000.0, bottom: 4000.0 }
const most_items = 20

test "two rings hold an odd number of items, as they do one more" {
  set_time_limit(120s)
  (count, width, height, min_wedge) = each(
    (7, 64.0, 28.0, 60.0),
    (5, 64.0, 28.0, 90.0),
    (11, 44.0, 44.0, 45.0),
    (23, 64.0, 28.0, 30.0),
    (55, 24.0, 24.0, 10.0),
  )

  items = compass(count + each(0, 1), width).map(item => Item { ..item, height })
  expect overflow(items, Options { min_wedge }) == []
}

test "a flick picks the last of an odd number of items on two rings" {
  roots = compass(7, width: 64.0).map(item => Node { item })
  var gesture = Gesture(roots, phone.center(), 0.0, phone, options: Options { min_wedge: 60.0 })
  gesture.release(Point { x: 41.0, y: 299.0 }, 100.0)
  expect gesture.outcome() == :picked([6])
}

test "if evenly spaced labels of one size are wholly shown, so are fewer" (seed: u32) {
  set_time_limit(120s)
  var rng = random.new(seed)
  options = tight_options(edit rng)
  (width, height) = (between(edit rng, 0.0, 200.0), between(edit rng, 0.0, 100.0))
  var has_overflowed = false
  for count in 1..=most_items {
    first = between(edit rng, 0.0, 360.0)
    items = compass(count).map(item => Item { width, height, angle: first + item.angle })
    is_whole = overflow(items, options, wall).is_empty()
    expect not (is_whole and has_overflowed)
    has_overflowed = not is_whole
  }
}

test "a ninth item doesn't cost the seventh and eighth their places" {
  options = Options { min_wedge: 60.0 }
  items = compass(7, width: 64.0) + [item_at(335.0)]
  expect overflow(items, options) == []
  expect overflow(items + [item_at(350.0, width: each(64.0, 2000.0))], options) is [] | [8]
}

test "a 55th item doesn't cost the two before it their places" {
  set_time_limit(120s)
  items = compass(54, width: 64.0)
  expect overflow(items, Options {}) == []
  expect overflow(items + [item_at(20.0)], Options {}) is [] | [54]
}

test "a new item doesn't cost those that only fit because a later one widened the rings" {
  options = Options { max_radius: 60.0 }
  items = compass(32, width: 64.0) + [item_at(20.0, width: 160.0)]
  expect overflow(items, options) == []
  expect overflow(items + [item_at(350.0, width: 2000.0)], options) == [33]
}

test "adding an item to a menu that's wholly shown overflows no other" (seed: u32) {
  set_time_limit(120s)
  var rng = random.new(seed)
  var options = tight_options(edit rng)
  if rng.chance(0.7) { options.min_wedge = between(edit rng, 1.0, 30.0) }
  var items = List<Item>(), was_whole = true
  for last in 0..=most_items {
    // Some are wide enough to move the second ring, and a few are too wide for the screen.
    stretch = if rng.below(60) >= last { 1.0 } else if rng.chance(0.8) { 2.5 } else { 50.0 }
    (width, height) = (stretch * between(edit rng, 120.0, 160.0), between(edit rng, 80.0, 120.0))
    items.push(Item { width, height, angle: F64(5 * rng.below(72)) })
    lost = overflow(items, options, wall)
    expect not was_whole or lost.all(item => item == last)
    was_whole = lost.is_empty()
  }
}

fn item_at(angle: F64, width: F64 = 64.0) -> Item { Item { width, height: 28.0, angle } }

// Two rings hold no more than most_items with these, which keeps the tests quick.
fn tight_options(edit rng: Rng) -> Options {
  options = random_options(edit rng)
  min_wedge = 720.0 / (F64(4 + rng.below(most_items - 4)) + between(edit rng, 0.0, 1.0))
  max_radius = options.min_radius * between(edit rng, 1.0, 1.3)
  Options { ..options, max_radius, min_wedge, max_wedge: 180.0 }
}

fn overflow(items: [Item], options: Options, screen: Rect = desktop) -> List<Size> {
  radial.open(items, screen.center(), screen, options: options).overflow.map(choice => choice.item)
}
