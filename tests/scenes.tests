// Inputs that the tests share.

import radial { Item, Menu, Point, Rect }

pub const screen = Rect { left: 0.0, top: 0.0, right: 800.0, bottom: 600.0 }
pub const middle = Point { x: 400.0, y: 300.0 }

// Returns items of one size, evenly spaced from straight up.
pub fn compass(count: Size, width: F64 = 72.0) -> List<Item> {
  List.filled_by(count, i => Item { width, height: 28.0, angle: 360.0 * F64(i) / F64(count) })
}

pub fn angles(menu: Menu) -> List<F64> { menu.labels.map(label => label.angle) }

// Returns the radius of each ring, from the inside out.
pub fn rings(menu: Menu) -> List<F64> {
  var radii = menu.labels.map(label => label.radius).sorted_by(radius => radius)
  radii.dedup()
  radii
}
