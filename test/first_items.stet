// Opens long lists of items that are all one size, and checks that just the first few are shown.

import radial { Choice, Hand, Item, Menu, Point, Rect }

const phone = Rect { left: 0.0, top: 0.0, right: 390.0, bottom: 844.0 }
const right_hand = Hand { direction: 140.0, width: 60.0 }
const child = Item { width: 64.0, height: 28.0 }

fn main() {
  check(submenu(40.0, 60.0, right_hand, parent: 1, count: 100_000), shown: 8, of: 100_000)
  check(submenu(40.0, 60.0, right_hand, parent: 1, count: 1000), shown: 8, of: 1000)
  check(submenu(195.0, 200.0, right_hand, parent: 2, count: 10_000), shown: 10, of: 10_000)
  check(submenu(40.0, 800.0, none, parent: 1, count: 100_000), shown: 17, of: 100_000)
  check(first_menu(40.0, 60.0, right_hand, count: 100_000), shown: 8, of: 100_000)
  check(submenu(195.0, 422.0, none, parent: 0, count: 100_000), shown: 18, of: 100_000)
}

fn first_menu(x: F64, y: F64, hand: Hand?, count: Size) -> Menu {
  items = List.filled_by(count, i => Item { ..child, angle: 360.0 * F64(i) / F64(count) })
  radial.open(items, Point { x, y }, phone, hand)
}

fn submenu(x: F64, y: F64, hand: Hand?, parent: Size, count: Size) -> Menu {
  var menu = first_menu(x, y, hand, 4)
  menu.open_submenu(Choice { item: parent }, List.filled(count, child))
  menu
}

// Panics unless the last level shows the start of its list, and the rest of that overflows.
fn check(menu: Menu, shown: Size, of: Size) {
  level = menu.labels[menu.labels.size - 1].choice.level
  choices = List.filled_by(of, item => Choice { level, item })
  labeled = menu.labels.map(label => label.choice).filter(choice => choice.level == level)
  if labeled != choices[..shown] or menu.overflow != choices[shown..] {
    panic("the first {shown} of {of} should be shown, and the rest overflow")
  }
}
