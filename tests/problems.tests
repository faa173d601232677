// Reads the problems that calls are refused with.

import radial { Choice, Gesture, Hand, Item, Node, Options, Problem, Rect }
import ./common { at, child, menu_of_four, phone, strip }

const bad_item = Item { ..child, width: -1.0 }

fn refusal(call: fn() fails Problem) -> Text {
  call() catch problem { return "{problem}" }
  "it wasn't refused"
}

test "a problem reads as a sentence" {
  expect refusal(() => _ = radial.open([child, bad_item], phone.center(), phone))
    == "item 1 needs a size from 0 to 1e9, and an angle from -1e9 to 1e9"

  parent = Node { item: child, children: [child, child, bad_item].map(item => Node { item }) }
  expect refusal(() => _ = Gesture([parent], phone.center(), 0.0, phone))
    == "item [0, 2] needs a size from 0 to 1e9, and an angle from -1e9 to 1e9"

  options = Options { gap: -1.0 }
  expect refusal(() => _ = radial.open([child], phone.center(), phone, none, options))
    == "the option gap is outside its range"
}

test "open checks the items, the point, the screen, the hand and then the options" {
  (far, reversed) = (at(2_000_000_000, 0), Rect { left: 9.0, top: 0.0, right: 0.0, bottom: 9.0 })
  (hand, options) = (Hand { direction: 0.0, width: 361.0 }, Options { gap: -1.0 })
  expect radial.open([bad_item], far, reversed, hand, options) fails :bad_item(0)
  expect radial.open([child], far, reversed, hand, options) fails :bad_point
  expect radial.open([child], phone.center(), reversed, hand, options) fails :bad_screen
  expect radial.open([child], phone.center(), phone, hand, options) fails :bad_hand
  expect radial.open([child], phone.center(), phone, none, options) fails :bad_option("gap")
}

test "open_submenu checks the children before the parent" {
  var menu = menu_of_four()
  expect menu.open_submenu(Choice { item: 4 }, [bad_item]) fails :bad_item(0)
}

test "a submenu is refused if its parent overflowed" {
  var menu = menu_of_four(at(195, 414), strip)
  expect menu.overflow.has(Choice { item: 0 })
  expect refusal(() => menu.open_submenu(Choice { item: 0 }, [child; 3]))
    == "a submenu can only open from an item that's shown"
}
