// Inputs that the tests share.

import radial { Hand, Item, Menu, Options, Point, Rect }
import random { Rng }

pub const screen = Rect { left: 0.0, top: 0.0, right: 800.0, bottom: 600.0 }
pub const middle = Point { x: 400.0, y: 300.0 }

// Returns items of one size, evenly spaced from straight up.
pub fn compass(count: Size, width: F64 = 72.0) -> List<Item> {
  List.filled_by(count, i => Item { width, height: 28.0, angle: 360.0 * F64(i) / F64(count) })
}

pub fn angles(menu: Menu) -> List<F64> { menu.labels.map(label => label.angle) }

// Returns the radius of each ring, from the inside out.
pub fn rings(menu: Menu) -> List<F64> {
  var radii = menu.labels.map(label => label.radius).sorted_by(radius => radius)
  radii.dedup()
  radii
}

// A menu with up to two submenus, and everything that it was made from.
pub data Scene { menu: Menu, screen: Rect, hand: Hand?, options: Options, levels: List<Level> }

// Its items' angles are measured from the direction, which is 0 for the first menu.
pub data Level { items: List<Item>, direction: F64 }

// Favors what's awkward: edges and corners, points off the screen, tied angles and empty labels.
pub fn random_scene(seed: Int) -> Scene {
  var rng = random.new(seed)
  (width, height) = (between(edit rng, 150.0, 1200.0), between(edit rng, 150.0, 900.0))
  bounds = Rect { left: -100.0, top: 50.0, right: width - 100.0, bottom: height + 50.0 }
  at = Point {
    x: between(edit rng, bounds.left, bounds.right) + (if rng.chance(0.2) { 30.0 } else { 0.0 }),
    y: between(edit rng, bounds.top, bounds.bottom),
  }

  sector = Hand { direction: rng.float() * 720.0 - 360.0, width: between(edit rng, 0.0, 220.0) }
  hand: Hand? = if rng.chance(0.6) { sector } else { none }
  options = Options {
    max_radius: between(edit rng, 60.0, 260.0),
    gap: between(edit rng, 0.0, 10.0),
    min_wedge: between(edit rng, 1.0, 30.0),
    max_wedge: between(edit rng, 30.0, 180.0),
    max_fan: between(edit rng, 0.0, 360.0),
  }

  var levels: List<Level> = [Level { items: random_items(edit rng, 14), direction: 0.0 }]
  var menu = radial.open(levels[0].items, at, bounds, hand, options) catch e { panic("{e}") }
  for depth in 0..rng.below(3) {
    parent = rng.choice(menu.labels.filter(label => label.choice.level == depth)) else break
    items = random_items(edit rng, 7)
    menu.open_submenu(parent.choice, items) catch e { panic("{e}") }
    levels.push(Level { items, direction: parent.angle })
  }

  Scene { menu, screen: bounds, hand, options, levels }
}

fn random_items(edit rng: Rng, most: Int) -> List<Item> {
  var items = List<Item>()
  for _ in 0..rng.below(most + 1) {
    items.push(Item {
      width: between(edit rng, 0.0, 140.0),
      height: between(edit rng, 0.0, 50.0),
      angle: if rng.chance(0.5) { F64(rng.below(16) - 8) * 45.0 } else { rng.float() * 360.0 },
    })
  }

  items
}

// Returns one of the two ends a quarter of the time.
fn between(edit rng: Rng, low: F64, high: F64) -> F64 {
  if rng.chance(0.25) {
    return if rng.chance(0.5) { low } else { high }
  }

  low + rng.float() * (high - low)
}
