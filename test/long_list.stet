// Opens 100,000 children of mixed widths near a corner, where the fan has to try every turn.

import radial { Choice, Item, Point, Rect }

fn main() -> u8 {
  phone = Rect { left: 0.0, top: 0.0, right: 390.0, bottom: 844.0 }
  items = [0.0, 90.0, 180.0, 270.0].map(angle => Item { width: 64.0, height: 28.0, angle })
  children = List.filled_by(100_000, i => Item { width: F64(40 + i * 37 % 80), height: 28.0 })
  var menu = radial.open(items, Point { x: 320.0, y: 80.0 }, phone)

  start = Clock.monotonic()
  menu.open_submenu(Choice { item: 1 }, children)
  shown = menu.labels.size - items.size
  Console.print("{shown} children were shown, in {(Clock.monotonic() - start).ms()} ms")
  if shown >= 12 and shown + menu.overflow.size == children.size { 0 } else { 1 }
}
