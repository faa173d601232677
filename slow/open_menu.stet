// Opens one menu on a phone and prints it, for speed.py to measure.
//
//     open_menu X Y HAND PARENT ITEMS COUNT
//
// HAND is a direction or "none". The items are the children of a PARENT from 0 to 3, in a first
// menu of four, or with "none" they're the first menu. ITEMS is one of the kinds below.

import radial { Choice, Hand, Item, Menu, Point, Rect }
import random

const phone = Rect { left: 0.0, top: 0.0, right: 390.0, bottom: 844.0 }
const label = Item { width: 64.0, height: 28.0 }

type Kind = alike | spaced | widths | random | tapered

fn items_of(kind: Kind, count: Size) -> List<Item> {
  var rng = random.new(1)
  List.filled_by(count, i => {
    share = F64(i) / F64(count)
    match kind {
      :alike => label
      :spaced => Item { ..label, angle: 360.0 * share }
      :widths => Item { ..label, width: F64(40 + i * 37 % 80) }
      :random => Item {
        width: 40.0 + 80.0 * rng.float(),
        height: 20.0 + 24.0 * rng.float(),
        angle: 360.0 * rng.float(),
      }
      // Each is narrower than all those before it, so every one has to be tried.
      :tapered => Item { ..label, width: 80.0 - 16.0 * share }
    }
  })
}

fn number(word: Str) -> Int { word.to_int() else panic("a number was expected") }

fn main() {
  [x, y, direction, parent, kind, count] = Env.args() else panic("six arguments were expected")
  at = Point { x: F64(number(x)), y: F64(number(y)) }
  hand: Hand? = if direction == "none" {
    none
  } else {
    Hand { direction: F64(number(direction)), width: 60.0 }
  }

  items = items_of(Kind.from_name(kind) else panic("there's no such kind"), number(count))
  if parent == "none" { return print_menu(radial.open(items, at, phone, hand)) }

  var menu = radial.open(items_of(:spaced, 4), at, phone, hand)
  menu.open_submenu(Choice { item: number(parent) }, items)
  print_menu(menu)
}

// Printing every item that overflows would water down the layout's cost, so they get a checksum.
fn print_menu(menu: Menu) {
  for shown in menu.labels { Console.print("{shown}") }
  var checksum: u64 = 0
  for choice in menu.overflow { checksum = checksum *% 31 +% u64(choice.item) }
  Console.print("{menu.overflow.size} overflow, with checksum {checksum}")
}
