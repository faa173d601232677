// Opens one menu and prints it, for speed.py to measure.
//
//     open_menu WIDTH HEIGHT X Y HAND PARENT ITEMS COUNT
//
// The first four give the screen and the opening point, and HAND is a direction or "none". ITEMS is
// one of the kinds below. If PARENT is "none", they're the first menu. Otherwise they're a submenu
// in a menu of four, and PARENT counts around its labels that are shown, from 0.

import radial { Hand, Item, Menu, Point, Rect }
import random

const label = Item { width: 64.0, height: 28.0 }

type Kind = alike | large | spaced | widths | random | tapered

fn items_of(kind: Kind, count: Size) -> List<Item> {
  var rng = random.new(1)
  List.filled_by(count, i => {
    share = F64(i) / F64(count)
    match kind {
      :alike => label
      :large => Item { width: 256.0, height: 112.0 }
      :spaced => Item { ..label, angle: 360.0 * share }
      :widths => Item { ..label, width: F64(40 + i * 37 % 80) }
      :random => Item {
        width: 40.0 + 80.0 * rng.float(),
        height: 20.0 + 24.0 * rng.float(),
        angle: 360.0 * rng.float(),
      }
      // Each is narrower than all those before it, so every one has to be tried.
      :tapered => Item { ..label, width: 80.0 - 16.0 * share }
    }
  })
}

fn number(word: Str) -> Int { word.to_int() else panic("a number was expected") }

fn main() {
  [width, height, x, y, direction, parent, kind, count] =
    Env.args() else panic("six arguments were expected")
  screen = Rect { left: 0.0, top: 0.0, right: F64(number(width)), bottom: F64(number(height)) }
  at = Point { x: F64(number(x)), y: F64(number(y)) }
  hand: Hand? = if direction == "none" {
    none
  } else {
    Hand { direction: F64(number(direction)), width: 60.0 }
  }

  items = items_of(Kind.from_name(kind) else panic("there's no such kind"), number(count))
  if parent == "none" { return print_menu(radial.open(items, at, screen, hand)) }

  var menu = radial.open(items_of(:spaced, 4), at, screen, hand)
  if not menu.labels.is_empty() {
    menu.open_submenu(menu.labels[number(parent) % menu.labels.size].choice, items)
  }

  print_menu(menu)
}

// Printing every item that overflows would water down the layout's cost, so they get a checksum.
fn print_menu(menu: Menu) {
  for shown in menu.labels { Console.print("{shown}") }
  var checksum: u64 = 0
  for choice in menu.overflow { checksum = checksum *% 31 +% u64(choice.item) }
  Console.print("{menu.overflow.size} overflow, with checksum {checksum}")
}
