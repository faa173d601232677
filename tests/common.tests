// Screens, items and ways to read a menu, which the tests share.

import radial { Choice, Item, Label, Menu, Options, Point, Rect }

pub const screen = Rect { left: 0.0, top: 0.0, right: 800.0, bottom: 600.0 }
pub const middle = Point { x: 400.0, y: 300.0 }
pub const phone = Rect { left: 0.0, top: 0.0, right: 390.0, bottom: 844.0 }

// It's exactly one label tall.
pub const strip = Rect { left: 0.0, top: 400.0, right: 390.0, bottom: 428.0 }

pub const largest_screen = Rect { left: -1e9, top: -1e9, right: 1e9, bottom: 1e9 }

// It prefers to be straight outward.
pub const child = Item { width: 64.0, height: 28.0 }

pub fn at(x: Int, y: Int) -> Point { Point { x: F64(x), y: F64(y) } }

// Returns items of one size, evenly spaced from straight up.
pub fn compass(count: Size, width: F64 = 72.0) -> List<Item> {
  List.filled_by(count, i => Item { width, height: 28.0, angle: 360.0 * F64(i) / F64(count) })
}

// The submenu is of three children, under item 0.
pub fn menu_of_four(
  center: Point = phone.center(),
  bounds: Rect = phone,
  has_submenu: Bool = false,
  reach: F64? = none,
) -> Menu {
  var menu = radial.open(compass(4, width: 64.0), center, bounds, options: Options { reach })
  if has_submenu { menu.open_submenu(Choice { item: 0 }, [child; 3]) }
  menu
}

pub fn angles(menu: Menu) -> List<F64> { menu.labels.map(label => label.angle) }

pub fn labels_of(menu: Menu, level: Size) -> List<Label> {
  menu.labels.filter(label => label.choice.level == level)
}

// Returns the radius of each ring that the labels are on, from the inside out.
pub fn rings(labels: [Label]) -> List<F64> {
  var radii = labels.map(label => label.radius).sorted_by(radius => radius)
  radii.dedup()
  radii
}
