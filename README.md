# radial

This package lays out radial menus for pen and touch interfaces. Such a menu puts its commands in a ring
around the finger, so that people learn them by direction. You supply measured labels with preferred
directions, the opening point, the screen and the sector that the hand hides. You get a box and a selection
wedge for each item, and a list of any that didn't fit. The package can also follow the pen, so that a flick
that you've learned works anywhere. Drawing is up to you.

The ring grows until every label can have its preferred direction. If an edge or the hand is in the way,
labels slide into the arcs that are left, keeping their order. If one ring can't hold them, a second opens,
and if two can't, later items in your list overflow to make way for earlier ones. A submenu fans outward
around its parent. If an edge or the hand would cost it some children, the fan turns to show more of them,
and they gather toward the parent's end of it.

## Open a menu

Add the package to your project:

    stet add path/to/radial ui/radial

Then save this as menu.stet, and run it with `stet run menu.stet`. The screen's y grows downward, and angles
are in degrees, clockwise from straight up.

```stet
import ui/radial { Choice, Hand, Item, Point, Rect }

fn main() {
  names = ["Copy", "Brush", "Paste", "Undo"]
  items = [0.0, 90.0, 180.0, 270.0].map(angle => Item { width: 64.0, height: 28.0, angle })
  screen = Rect { left: 0.0, top: 0.0, right: 800.0, bottom: 600.0 }
  hand = Hand { direction: 135.0, width: 30.0 }

  // This is too near the left edge for Undo to keep its direction.
  var menu = radial.open(items, Point { x: 40.0, y: 300.0 }, screen, hand)
  for label in menu.labels {
    Console.print("{names[label.choice.item]} is at {label.angle.round()} degrees")
  }

  for choice in menu.overflow { Console.print("{names[choice.item]} didn't fit") }

  // A stroke to the right selects Brush, whose submenu then fans outward.
  if menu.select(Point { x: 90.0, y: 300.0 }) is some(choice) {
    menu.open_submenu(choice, List.filled(3, Item { width: 64.0, height: 28.0 }))
    middle = menu.label(Choice { level: 1, item: 1 }) else return
    Console.print("{names[choice.item]}'s middle child is at {middle.angle.round()} degrees")
  }
}
```

It prints:

    Copy is at 0 degrees
    Brush is at 90 degrees
    Paste is at 161 degrees
    Undo is at 182 degrees
    Brush's middle child is at 90 degrees

| Call | What it does |
|-|-|
| `open(items, at, screen, hand, options)` | Lays out a menu. The last two are optional. It fails with a `Problem` if a number is out of range. |
| `menu.labels`, `menu.overflow` | Each label's `choice`, `box`, `angle`, `radius` and `wedge`, and the choices that didn't fit. |
| `menu.label(choice)` | One item's label, or none if it isn't shown. |
| `menu.select(pointer)` | The choice whose label is under the pointer, or else whose wedge is, or none. |
| `menu.open_submenu(parent, items)` | Adds a level around the same center, replacing any beyond the parent's. Its items' angles are measured from the parent's direction, even if the fan turns, and default to straight outward. |
| `menu.close_submenus(level)` | Closes the levels beyond this one, which defaults to 0. |

A `Choice` is a `level`, which is 0 for the first menu, and an `item`, which is a position in that
level's list. The way out from an inner ring crosses the outer one, so open submenus on a tap or a
pause rather than on hover.

| Option | Default | Meaning |
|-|-|-|
| `dead_zone` | 16 | A pointer this close to the center selects nothing. |
| `min_radius`, `max_radius` | 60, 200 | The range of the first ring. A second ring and submenus lie beyond it. |
| `gap` | 4 | The least space between labels. For a margin at the edges, pass a smaller screen. |
| `min_wedge`, `max_wedge` | 10, 120 | The narrowest and widest wedge, in degrees. |
| `max_fan` | 180 | The widest that a submenu spreads, in degrees, however its fan turns. |
| `reach` | unset | How far the wedges go beyond the outermost ring, from 0 to a billion. Unset, they have no end. |
| `jitter` | 8 | In a gesture, the pen is resting until it moves further than this. |
| `pause` | 300 | In a gesture, a rest of this many milliseconds is a pause. |

To let a tap away from the menu dismiss it, pass `options: radial.Options { reach: 50.0 }`. The menu's *limit*
is then `reach` plus the radius of its outermost ring that has a label, on any open level. A pointer that's
further from the center selects nothing, unless it's on a label that sticks out past the limit.

To see one menu in six places, with its wedges, run this in the package's folder and open tmp/menus.svg:

    stet build demo/main.stet -o tmp/demo && tmp/demo > tmp/menus.svg

## Follow a gesture

Start a `Gesture` at the first press, with a tree of `Node`s of any depth, and report what the pen does.
A node without children is a command. Times are in milliseconds. A gesture has no clock, so keep
sending it ticks, even while the pen is up.

```stet
import ui/radial { Gesture, Item, Node, Point, Rect }

fn main() {
  screen = Rect { left: 0.0, top: 0.0, right: 390.0, bottom: 844.0 }
  label = Item { width: 64.0, height: 28.0 }
  var tree = [0.0, 90.0, 180.0, 270.0].map(angle => Node { item: Item { ..label, angle } })
  tree[0].children = List.filled(3, Node { item: label })

  // A flick to the left picks item 3, though there's no room for its label on that side.
  var flick = Gesture(tree, Point { x: 40.0, y: 300.0 }, 0.0, screen)
  flick.release(Point { x: 10.0, y: 300.0 }, 120.0)
  if flick.outcome() is :picked(path) { Console.print("the flick picked {path}") }

  // A drag waits for the menu, pauses on item 0 to open its submenu, and lifts on child 2.
  var drag = Gesture(tree, Point { x: 195.0, y: 422.0 }, 0.0, screen)
  drag.tick(300.0)
  drag.move(Point { x: 195.0, y: 362.0 }, 400.0)
  drag.tick(700.0)
  drag.move(Point { x: 263.0, y: 353.0 }, 800.0)
  if drag.menu() is some(menu) and drag.highlighted() is some(choice) {
    Console.print("draw {menu.labels.size} labels, and highlight child {choice.item}")
  }

  drag.release(Point { x: 263.0, y: 353.0 }, 900.0)
  if drag.outcome() is :picked(path) { Console.print("the drag picked {path}") }
}
```

It prints:

    the flick picked [3]
    draw 7 labels, and highlight child 2
    the drag picked [0, 2]

| Call | What it does |
|-|-|
| `Gesture(tree, at, time, screen, hand, options)` | Starts at the first press. The last two are optional. It fails with a `Problem` if a number is out of range, anywhere in the tree. |
| `move(to, time)`, `release(at, time)`, `press(at, time)`, `tick(time)` | The reports. One fails, and changes nothing, if its time goes backward or isn't finite, its point is out of range, or it presses while down or releases while up. They're ignored once the gesture has ended. |
| `menu()` | The menu to draw, or none before it shows and after the end. |
| `open_parents()` | The position of each parent that's open in that menu, by level. |
| `highlighted()` | The `Choice` to highlight, or none. |
| `outcome()` | `:going`, `:cancelled`, or `:picked(path)` with a position for each level. |

- **A flick** is a stroke that's longer than `dead_zone`, made before the menu shows. It takes the item whose home
  direction is nearest, which is the label's angle on an endless screen with no hand. After a parent, the next
  flick, from anywhere, chooses a child. A flick can be any length, even with a `reach`.
- **A pause or a tap** shows the menu at the first press, with the flicked parents open.
- **Once the menu shows,** a pen that's down highlights what it selects. Releasing on a command picks it, and on
  nothing cancels. Releasing on a parent, or pausing on a highlighted item, closes the levels beyond it and opens
  its submenu, if it has one.
- **What a pause opens may land under the pen.** So until the pen moves further than `jitter`, nothing is
  highlighted, and releasing just leaves the menu open for taps.

NOTES.md has the finer points of gestures and of the layout.

## What's proved

The proofs cover every call that returns. These hold for every menu, after any opening and closing of submenus:

- Every label is wholly on the screen, outside the dead zone, at least `gap` from every other label, and
  passes the package's test for being clear of the hand.
- `select` returns at most one item, which is one that's shown, and none at the center or in the dead zone.
  Elsewhere it returns the label under the pointer, or else the item of a wedge that the pointer is in. It
  only returns none if there's neither.
- Opening or closing a submenu removes the levels beyond it. The earlier levels keep their overflow and their
  labels' places, though their wedges may change.
- A call is refused only for a number that's out of range or a parent that isn't shown, and then changes nothing.
- Given its list of radii, the search for a layout can't loop forever.
- Setting `reach` ends the outermost ring's wedges at the limit, and changes nothing else about the menu. A
  pointer then selects the item that it would have, or nothing. At the limit or nearer, it makes no difference.

These hold for the level that `open` or `open_submenu` adds:

- Each item is either shown once or listed once as overflow, and nothing else is.
- A label's box has its item's size, and is centered at its angle and radius.
- Any three labels go clockwise in the order of their preferred angles, even across two rings. Items that share
  an angle go in the order of your list. A submenu's children go in that order from one end of its fan to the other.
- Turning doesn't widen a fan, and loses no child that the same search shows in the unturned one.
- If one of the rings that are tried has nothing in any item's way, every item is shown at its preferred
  angle, all on that ring or a smaller one. The first menu tries rings from `min_radius` to `max_radius`, in steps
  of at most 5%.

These hold for every gesture:

- What a flick does depends only on its direction, the flicks before it, the tree and the options. So
  where you start, the screen and the hand can't change what it picks.
- Only a release picks or cancels, and it never picks an item that has children. After that there's no
  menu to draw, and no report changes anything.
- Once the menu shows, a release where the pen already was picks nothing but the highlighted item.
- Once a pause shows the menu, or opens a submenu that wasn't open, that stroke highlights and picks nothing
  until the pen has gone further than `jitter` from where it was at the pause.
- A highlighted command keeps its highlight for as long as the pen stays down at that point.
- The menu to draw is the same as one that's opened afresh with the same parents, whatever the pen did
  on the way.
- Until it ends, a report is refused for just the reasons given above, and then changes nothing.

## What's only tested

The claims share the package's basic geometry, so a slip there would get past them. That's the test for the
hand, whether a point is in a box, and the arithmetic on angles and distances. Random scenes, which vary every
option, check it against geometry that's written another way. With the examples, they also test these rules:

- **Wedges** don't overlap, and each holds just the positions that are nearest to its ring and its label,
  within `max_wedge`. A pointer that's beyond the limit and off the labels selects nothing.
- **A submenu** lies beyond its parent, in a fan that's `max_fan` wide. It has the radii, and takes the turn,
  that NOTES.md gives.
- **A label that moved** couldn't go back to its angle alone, on either ring, or in a first menu if another
  changed sides. No run of neighbors, and no crowded ring, could all turn nearer to their angles.
- **The radius** balances size and direction best, for up to four labels that don't meet. Where a full ring is
  known to hold a first menu within some angle of its directions, its labels average at most 30 degrees more.
  One ring holds a level if each item can go to its nearest free angle.
- **An item that overflows** has no place among the items before it, on any of its level's rings. If none is
  shown before it, it would overflow alone in the same fan. On a screen that's just one label thick, none
  overflows while a ring has its own place free.
- **With no edge or hand in the way,** adding an item to the end of a first menu that's wholly shown overflows
  only the new item, if any. If one of evenly spaced labels of one size is wholly shown, so is one with fewer.
- **Every call** returns without a panic, ordinary menus fit, and `labels` and `overflow` are in the order of
  your lists.

Random gestures are compared after every report with a slow model. With the examples, that tests looking items
up in your tree, which item a flick takes, when a pause comes, which parents open, what's highlighted and
what's refused at the start. It also tests that the menu opens with your first press, screen, hand and options,
that a release picks or cancels when it should, and that a picked path leads to one of your items.

## Limits

The search for a layout is a quick one, and doesn't try everything.

- A very tight menu, mostly one with two rings, may overflow an item that some other layout could hold. About
  2% of menus on small screens show a different number of items than their mirror images.
- Two children can make a lopsided fan, and a second ring can open where one would do.
- In a fan that has turned, a later child can displace earlier ones.
- A fan only turns in steps of 15 degrees, so a narrow one can miss room that lies between two steps.
- To keep a new item from displacing earlier ones, the search looks back four items. A longer run of items that
  each only fit in a gap could defeat it, though no test has found one.
- A free stretch of under a thousandth of a degree may be missed, unless it's at the item's own angle. So a strip
  that's exactly one label tall shows the items that point along it, if it lies on whole pixels and is pressed on
  its center line. Otherwise it may open empty, as it may if the items all point across it.
- A crowded menu can open upside down if the search finds no other way to hold it on one ring, since one ring is
  preferred to two, and two to overflow.
- Labels that push each other may move further, or get a larger ring, than they need. This was measured on 47,000
  wholly shown menus of 6 to 12 labels, 60 to 160 wide, all over a phone, against the least angle within which one
  ring could hold each. The worst placed label was at least 30 degrees beyond that in 1 menu in 90, 45 degrees in
  1 in 370, 60 in 1 in 6,000 and 80 in none. The labels' mean was at most 7 degrees beyond it.

A wedge can also select where you wouldn't expect it to.

- Near an edge, a tap far from every label can pick, even with a `reach`.
- While a submenu is open, a tap that just misses a first-level label can pick a child.

## Times

On a slower or busier machine, these times can double.

A menu of 8 to 16 items takes under a millisecond to lay out if nothing is in its way. Near the edges of
a phone's screen it typically takes 5 ms, and the tightest take about 30. One of 60 or so items,
which overflows even far from any edge, takes about 0.2 s.

A submenu that doesn't fit around its parent may be laid out at each of 24 turns. These times are for
labels about 64 by 28, all over a phone's screen, with and without a hand:

| Children | If they fit around the parent | If not, typically | The slowest |
|-|-|-|-|
| 4 | 0.4 ms | 4 ms | 16 ms |
| 8 | 0.5 ms | 10 ms | 30 ms |
| 16 | 2 ms | 25 ms | 90 ms |
| 30 | 3 ms | 55 ms | 150 ms |
| 100,000, all alike | | 0.5 s | 0.8 s |
| 100,000, of random sizes and angles | | 1.5 s | 2 s |

The slow case is a list of thousands of different sizes, each narrower or shorter than all those before
it, since every one has to be tried. 10,000 such items take under a second as a first menu, and from 4 to
25 seconds as a submenu that tries its turns, or up to a minute if they're all too wide for the screen.
At 100,000 children, that takes minutes.

test/large_tree.stet times a gesture through 100,000 items, eight to a level. With or without a `reach`, starting
takes 4 ms, flicking a parent 1 ms, flicking a command 0.002 ms, and a move that opens nothing or a `select` about 60 ns.
Showing a menu or a submenu costs what opening it does. Flicking a parent of 100,000 children takes 0.1 s.
A flick also slows with the square of the number before it: with eight to a level, the 30th in one gesture
takes 1 ms, the 100th 9 ms and the 300th 40 ms.

To see whether a change has slowed the layout, count instructions, which are steadier than times:

    slow/speed.py                                       # 470 menus, in about ten minutes
    slow/speed.py "390 844 40 60 140 1 alike 100000"    # just one, as slow/open_menu.stet explains

It opens menus of 4 to 100,000 items with both the working tree and commit 1e0bd33, or the one that you give
with `--against`. It fails if a menu differs, or takes over 2% more instructions. It needs git and valgrind.
