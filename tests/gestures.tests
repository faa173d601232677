// Follows gestures on a phone, one report at a time.

import radial { Choice, Gesture, Hand, Item, Node, Options, Point, Rect }
import ./common { at, child, compass, menu_of_four, phone, strip }

const hand = Hand { direction: 140.0, width: 60.0 }

// Item 0 has three children, and the others are commands.
fn tree_of(count: Size) -> List<Node> {
  var roots = compass(count, width: 64.0).map(item => Node { item })
  roots[0].children = List.filled(3, Node { item: child })
  roots
}

test "a flick picks the item whose home it points to, though its label has moved" {
  var gesture = Gesture(tree_of(8), at(40, 300), 0.0, phone, hand)
  expect gesture.menu() is none and gesture.outcome() == :going
  gesture.release(at(110, 300), 120.0)
  expect gesture.menu() is none and gesture.outcome() == :picked([2])

  menu = radial.open(compass(8, width: 64.0), at(40, 300), phone, hand)
  expect menu.select(at(110, 300)) == Choice { item: 3 }
}

test "a pause shows the menu under the pen, and lifting leaves it open for a tap" {
  var gesture = Gesture(tree_of(8), at(40, 300), 0.0, phone, hand)
  gesture.move(at(110, 300), 100.0)
  gesture.move(at(118, 300), 399.0)
  expect gesture.menu() is none
  gesture.tick(400.0)
  expect gesture.menu() is not none and gesture.highlighted() is none
  gesture.release(at(110, 300), 450.0)
  expect gesture.menu() is not none and gesture.outcome() == :going
  gesture.press(at(110, 300), 600.0)
  expect gesture.highlighted() == Choice { item: 3 }
  gesture.release(at(110, 300), 650.0)
  expect gesture.outcome() == :picked([3])
}

fn released_in_strip(point: Point, max_wedge: F64 = 120.0) -> Gesture {
  var gesture = Gesture(tree_of(4), at(195, 414), 0.0, strip, options: Options { max_wedge })
  gesture.release(point, 100.0)
  gesture
}

test "a release beyond the dead zone is a flick, even toward an item that would overflow" {
  expect released_in_strip(at(195, 431)).outcome() == :picked([2])
  tapped = released_in_strip(at(195, 430))
  expect tapped.outcome() == :going
  expect tapped.menu() == menu_of_four(at(195, 414), strip, has_submenu: false)
  expect released_in_strip(at(245, 464)).outcome() == :picked([1])
  expect released_in_strip(at(245, 464), max_wedge: 60.0).outcome() == :cancelled
}

fn flicked_up_at_the_top() -> Gesture {
  var gesture = Gesture(tree_of(4), at(100, 40), 0.0, phone)
  gesture.release(at(100, 10), 100.0)
  expect gesture.menu() is none and gesture.open_parents() == [] and gesture.outcome() == :going
  gesture
}

test "a second flick, from anywhere, chooses among the children" {
  var gesture = flicked_up_at_the_top()
  gesture.press(at(200, 500), 250.0)
  gesture.release(at(240, 460), 350.0)
  expect gesture.outcome() == :picked([0, 2])
}

test "a pause or a tap after a flick shows the menu at the first press, with that submenu open" {
  var gesture = flicked_up_at_the_top()
  gesture.tick(399.0)
  expect gesture.menu() is none
  if each(true, false) {
    gesture.tick(400.0)
  } else {
    gesture.press(at(200, 500), 400.0)
    gesture.release(at(200, 500), 450.0)
  }

  expect gesture.menu() == menu_of_four(at(100, 40), phone, has_submenu: true)
  expect gesture.menu()?.labels.size == 7 and gesture.open_parents() == [0]
}

test "a flick is forgotten if its parent overflows" {
  var gesture = released_in_strip(at(195, 384))
  gesture.tick(400.0)
  expect gesture.menu() == menu_of_four(at(195, 414), strip, has_submenu: false)
  expect gesture.open_parents() == []
  gesture.press(at(255, 414), 500.0)
  gesture.release(at(255, 414), 550.0)
  expect gesture.outcome() == :picked([1])
}

fn paused_on_the_parent() -> Gesture {
  var gesture = Gesture(tree_of(4), at(195, 422), 0.0, phone)
  gesture.tick(300.0)
  gesture.move(at(195, 325), 400.0)
  expect gesture.highlighted() == Choice { item: 0 } and gesture.open_parents() == []
  gesture.tick(700.0)
  expect gesture.highlighted() is none and gesture.open_parents() == [0]
  expect gesture.menu()?.select(at(195, 325)) == Choice { level: 1, item: 1 }
  gesture
}

test "a child that opens under the pen is only picked once the pen has gone over the jitter" {
  var still = paused_on_the_parent(), moved = paused_on_the_parent()
  still.release(at(each(195, 203), 325), 750.0)
  expect still.menu() == menu_of_four(at(195, 422), phone, has_submenu: true)
  moved.release(at(204, 325), 750.0)
  expect moved.outcome() == :picked([0, 1])
  expect moved.menu() is none and moved.open_parents() == [] and moved.highlighted() is none
}

test "the jitter is measured from where the pen was when a pause opened the submenu" {
  (y, is_picked) = each((321, false), (314, false), (313, true), (331, true))
  var gesture = Gesture(tree_of(4), at(195, 422), 0.0, phone)
  gesture.tick(300.0)
  gesture.move(at(195, 330), 400.0)
  gesture.move(at(195, 322), 420.0)
  gesture.tick(700.0)
  expect gesture.open_parents() == [0]
  gesture.release(at(195, y), 750.0)
  expect gesture.outcome() == if is_picked { :picked([0, 1]) } else { :going }
  expect is_picked or gesture.open_parents() == [0]
}

test "the jitter is measured from the move whose pause showed the menu" {
  (x, is_picked) = each((264, false), (271, false), (272, true))
  var gesture = Gesture(tree_of(4), at(195, 422), 0.0, phone)
  gesture.move(at(255, 422), 100.0)
  gesture.move(at(263, 422), 400.0)
  expect gesture.menu() is not none
  gesture.release(at(x, 422), 450.0)
  expect gesture.outcome() == if is_picked { :picked([1]) } else { :going }
}

test "pausing on a command closes the submenu, and keeps the highlight" {
  var gesture = paused_on_the_parent()
  gesture.move(at(255, 422), 800.0)
  expect gesture.highlighted() == Choice { item: 1 } and gesture.open_parents() == [0]
  gesture.tick(1100.0)
  expect gesture.highlighted() == Choice { item: 1 } and gesture.open_parents() == []
  expect gesture.menu() == menu_of_four(at(195, 422), phone, has_submenu: false)

  var returned = copy gesture
  gesture.release(at(255, 422), 1200.0)
  returned.release(at(195, 422), 1200.0)
  expect gesture.outcome() == :picked([1]) and returned.outcome() == :cancelled
}

test "pausing on a parent whose submenu is already open counts as opening it" {
  var gesture = Gesture(tree_of(4), at(195, 422), 0.0, phone)
  gesture.tick(300.0)
  gesture.move(at(195, 362), 400.0)
  gesture.tick(700.0)
  expect gesture.open_parents() == [0]
  gesture.move(at(205, 362), 800.0)
  expect gesture.highlighted() == Choice { item: 0 }
  gesture.tick(1100.0)
  expect gesture.highlighted() is none and gesture.open_parents() == [0]
  gesture.release(at(205, 362), 1150.0)
  expect gesture.outcome() == :going and gesture.menu() == menu_of_four(has_submenu: true)
}

test "with no items, a flick cancels" {
  var gesture = Gesture([], at(195, 422), 0.0, phone)
  gesture.release(at(255, 422), 100.0)
  expect gesture.outcome() == :cancelled
}

test "with no items, a tap shows a menu with no labels, and the next tap cancels" {
  var gesture = Gesture([], at(195, 422), 0.0, phone)
  gesture.release(at(195, 422), 100.0)
  expect gesture.menu()?.labels.size == 0 and gesture.outcome() == :going
  gesture.press(at(255, 422), 200.0)
  gesture.release(at(255, 422), 250.0)
  expect gesture.outcome() == :cancelled
}

test "with a pause of 0, the first move shows the menu, and one over the jitter highlights" {
  var gesture = Gesture(tree_of(4), at(195, 422), 0.0, phone, options: Options { pause: 0.0 })
  gesture.move(at(255, 422), 0.0)
  expect gesture.menu() is not none and gesture.highlighted() is none
  gesture.move(at(264, 422), 10.0)
  expect gesture.highlighted() == Choice { item: 1 }
  gesture.release(at(264, 422), 20.0)
  expect gesture.outcome() == :picked([1])
}

fn with_reach(reach: F64?) -> Gesture {
  Gesture(tree_of(4), at(195, 422), 0.0, phone, options: Options { reach })
}

test "a tap beyond the limit cancels, where without a reach it picks" {
  reach: F64? = each(some(50.0), none)
  var gesture = with_reach(reach)
  gesture.release(at(195, 422), 80.0)
  expect gesture.menu() is not none
  gesture.press(at(195, 800), 900.0)
  expect gesture.highlighted() == if reach is none { Choice { item: 2 } } else { none }
  gesture.release(at(195, 800), 980.0)
  expect gesture.outcome() == if reach is none { :picked([2]) } else { :cancelled }
}

test "a pause beyond the limit opens and closes nothing, and the pen can come back in" {
  var gesture = with_reach(50.0)
  gesture.tick(300.0)
  gesture.move(at(195, 280), 400.0)
  expect gesture.menu() is not none and gesture.highlighted() is none
  gesture.tick(700.0)
  expect gesture.highlighted() is none and gesture.open_parents() == []
  gesture.move(at(195, 362), 800.0)
  gesture.tick(1100.0)
  expect gesture.open_parents() == [0]
  gesture.move(at(195, 200), 1200.0)
  gesture.tick(1500.0)
  expect gesture.highlighted() is none and gesture.open_parents() == [0]
  gesture.move(at(195, 280), 1600.0)
  gesture.release(at(195, 280), 1700.0)
  expect gesture.outcome() == :picked([0, 1])
}

test "a flick picks from beyond the limit that a reach sets" {
  var gesture = with_reach(50.0)
  gesture.release(at(195, 800), 100.0)
  expect gesture.outcome() == :picked([2])
}

test "lifting beyond the limit, where a pause showed the menu, leaves it open" {
  var gesture = with_reach(50.0)
  gesture.move(at(195, 800), 100.0)
  gesture.tick(400.0)
  expect gesture.menu() is not none
  gesture.release(at(195, 800), 450.0)
  expect gesture.menu() is not none and gesture.outcome() == :going
}

test "a pause on a command leaves the submenu open, if closing it would lose the highlight" {
  (pen, stays_open) = each((at(195, 540), true), (at(195, 532), false))
  var roots = tree_of(4)
  roots[0].children = [-20.0, 0.0, 20.0].map(angle => Node { item: Item { ..child, angle } })
  var gesture = Gesture(roots, at(195, 422), 0.0, phone, options: Options { reach: 50.0 })
  gesture.tick(300.0)
  gesture.move(at(195, 362), 400.0)
  gesture.tick(700.0)
  gesture.move(pen, 800.0)
  expect gesture.highlighted() == Choice { item: 2 } and gesture.open_parents() == [0]
  gesture.tick(1100.0)
  expect gesture.highlighted() == Choice { item: 2 }
  expect (gesture.open_parents() == [0]) == stays_open
  gesture.release(pen, 1200.0)
  expect gesture.outcome() == :picked([2])
}

test "a pause on a command's label closes the submenu, even beyond the new limit" {
  (pen, is_on_label) = each((at(265, 422), true), (at(265, 442), false))
  var gesture = with_reach(0.0)
  gesture.release(at(195, 362), 100.0)
  gesture.tick(400.0)
  gesture.press(pen, 500.0)
  expect gesture.highlighted() == Choice { item: 1 } and gesture.open_parents() == [0]
  gesture.tick(800.0)
  expect gesture.highlighted() == Choice { item: 1 }
  expect (gesture.open_parents() == []) == is_on_label
  gesture.release(pen, 900.0)
  expect gesture.outcome() == :picked([1])
}

test "a refused report changes nothing, and a slow release is still a flick" {
  start = 1_800_000_000_000.0
  var gesture = Gesture(tree_of(4), at(195, 422), start, phone)
  expect gesture.tick(start - 1.0) fails :bad_time
  expect gesture.press(at(195, 422), start + 9000.0) fails :already_down
  gesture.release(at(125, 422), start + 5000.0)
  expect gesture.outcome() == :picked([3])

  // Even a report that would have been refused is now ignored.
  (point, time) = (at(each(195, 2_000_000_000), 422), each(start + 6000.0, 0.0, F64.nan()))
  gesture.release(point, time)
  gesture.press(point, time)
  gesture.move(point, time + 500.0)
  gesture.tick(time + 1000.0)
  gesture.release(at(255, 422), time + 1000.0)
  expect gesture.outcome() == :picked([3]) and gesture.menu() is none
}

test "a gesture refuses bad numbers at its start" {
  (roots, point) = (tree_of(4), at(195, 422))
  var bad = copy roots
  bad[0].children[2].item.angle = F64.infinity()
  expect Gesture(bad, point, 0.0, phone) fails :bad_node([0, 2])
  expect Gesture(roots, at(2_000_000_000, 0), 0.0, phone) fails :bad_point
  expect Gesture(roots, point, each(F64.nan(), -F64.infinity()), phone) fails :bad_time
  expect Gesture(roots, point, 0.0, Rect { ..phone, right: -1.0 }) fails :bad_screen
  expect Gesture(roots, point, 0.0, phone, Hand { ..hand, width: -1.0 }) fails :bad_hand
  expect Gesture(roots, point, 0.0, phone, hand, Options { gap: -1.0 }) fails :bad_option("gap")
}

test "a bad jitter or pause is refused by a gesture, and not by open" {
  number = each(-1.0, 2e9, F64.nan())
  (options, name) =
    each((Options { jitter: number }, "jitter"), (Options { pause: number }, "pause"))
  expect Gesture([], at(0, 0), 0.0, phone, hand, options) fails :bad_option(found) and found == name
  expect radial.open([child], at(195, 422), phone, hand, options).labels.size == 1
}

fn chain(depth: Size, item: Item) -> List<Node> {
  var nodes = List<Node>()
  for _ in 0..depth { nodes = [Node { item, children: nodes }] }
  nodes
}

fn flick_up(edit gesture: Gesture, count: Size) {
  for _ in 0..count {
    gesture.release(at(195, 400), 0.0)
    gesture.press(at(195, 422), 0.0)
  }
}

test "flicks reach deeper than any screen could show, with labels of any size" {
  size = each(0.0, 28.0, 1e9)
  var gesture = Gesture(chain(400, Item { width: size, height: size }), at(195, 422), 0.0, phone)
  flick_up(edit gesture, 400)
  expect gesture.outcome() == :picked(List.filled(400, 0))
}

test "in a very deep tree, a pause keeps the flicks before the first parent that overflows" {
  var gesture = Gesture(chain(100_000, child), at(195, 422), 0.0, phone)
  flick_up(edit gesture, 30)
  gesture.tick(300.0)
  depth = gesture.open_parents().size
  expect 0 < depth < 30 and gesture.menu()?.overflow == [Choice { level: depth, item: 0 }]
}
