# radial

Lays out a radial menu for a pen or touch interface. You give it measured labels with preferred
directions, the opening point, the screen and the sector that the hand hides. It returns a box and a
selection wedge for each item, and lists any that didn't fit. It can also follow the pen for you,
so that a flick that you've learned works anywhere. Drawing is up to you.

It grows the ring until every label can have its preferred direction. If an edge or the hand is in
the way, it slides labels into the arcs that are left, keeping their order. If one ring can't hold
them, it opens a second, and if two can't, the items at the end of your list overflow.

A submenu fans outward around its parent. If an edge or the hand would cost it some children, the fan
turns about the center to show more of them, and they gather toward the parent's end of it.

## Use it

    stet add path/to/radial ui/radial

```stet
import ui/radial { Choice, Hand, Item, Point, Rect }

fn main() {
  names = ["Copy", "Brush", "Paste", "Undo"]
  items = [0.0, 90.0, 180.0, 270.0].map(angle => Item { width: 64.0, height: 28.0, angle })
  screen = Rect { left: 0.0, top: 0.0, right: 800.0, bottom: 600.0 }
  hand = Hand { direction: 135.0, width: 30.0 }

  // This is too near the left edge for Undo to keep its direction.
  var menu = radial.open(items, Point { x: 40.0, y: 300.0 }, screen, hand)
  for label in menu.labels {
    Console.print("{names[label.choice.item]} is at {label.angle.round()} degrees")
  }

  for choice in menu.overflow { Console.print("{names[choice.item]} didn't fit") }

  // A stroke to the right selects Brush, whose submenu then fans outward.
  if menu.select(Point { x: 90.0, y: 300.0 }) is some(choice) {
    menu.open_submenu(choice, List.filled(3, Item { width: 64.0, height: 28.0 }))
    middle = menu.label(Choice { level: 1, item: 1 }) else return
    Console.print("{names[choice.item]}'s middle child is at {middle.angle.round()} degrees")
  }
}
```

The screen's y grows downward. Angles are in degrees, clockwise from straight up.

| Call | What it does |
|-|-|
| `open(items, at, screen, hand, options)` | Lays out a menu. The last two are optional. It fails with a `Problem` if a number is out of range. |
| `menu.labels`, `menu.overflow` | Each label's `choice`, `box`, `angle`, `radius` and `wedge`, and the choices that didn't fit. |
| `menu.label(choice)` | One item's label, or none if it isn't shown. |
| `menu.select(pointer)` | The choice whose label is under the pointer, or else whose wedge is, or none. |
| `menu.open_submenu(parent, items)` | Adds a level around the same center, replacing any beyond the parent's. Its items' angles are measured from the parent's direction, and default to straight outward. |
| `menu.close_submenus(level)` | Closes the levels beyond this one, which defaults to 0. |

A `Choice` is a `level`, which is 0 for the first menu, and an `item`, which is a position in that
level's list. The way out from an inner ring crosses the outer one, so open submenus on a tap or a
pause rather than on hover.

| Option | Default | Meaning |
|-|-|-|
| `dead_zone` | 16 | A pointer this close to the center selects nothing. |
| `min_radius`, `max_radius` | 60, 200 | The range of the first ring. A second ring and submenus lie beyond it. |
| `gap` | 4 | The least space between labels. For a margin at the edges, pass a smaller screen. |
| `min_wedge`, `max_wedge` | 10, 120 | The narrowest and widest wedge, in degrees. |
| `max_fan` | 180 | The widest that a submenu spreads, in degrees, however its fan turns. |
| `reach` | unset | How far the wedges go beyond the outermost ring, from 0 to a billion. Unset, they have no end. |
| `jitter` | 8 | In a gesture, the pen is resting until it goes further than this from where the rest began, or from where it was when the rest's pause opened a menu. |
| `pause` | 300 | In a gesture, a rest of this many milliseconds is a pause. |

To let a tap away from the menu dismiss it, pass `options: radial.Options { reach: 50.0 }`. The menu's *limit*
is then `reach` plus the radius of its outermost ring that has a label, on any open level, so it moves as
submenus open and close. That ring's wedges end there, at `wedge.outer`, and a pointer that's further from
the center selects nothing, unless it's on a label. A ring runs through its labels' centers, so a label can
stick out past the limit if `reach` is under half its diagonal.

A menu of 8 to 16 items takes under a millisecond to lay out if nothing is in its way. Near the edges of
a phone's screen it typically takes 5 ms, and the tightest take about 30. One of 60 or so items,
which overflows even in the open, takes about 0.2 s.

A submenu that doesn't fit around its parent may be laid out at each of 24 turns. These times are for
labels about 64 by 28, all over a phone's screen, with and without a hand:

| Children | If they fit around the parent | If not, typically | The slowest |
|-|-|-|-|
| 4 | 0.4 ms | 4 ms | 16 ms |
| 8 | 0.5 ms | 10 ms | 30 ms |
| 16 | 2 ms | 25 ms | 90 ms |
| 30 | 3 ms | 55 ms | 150 ms |
| 100,000, all alike | | 0.5 s | 0.8 s |
| 100,000, of random sizes and angles | | 1.5 s | 2 s |

The slow case is a list of thousands of different sizes, each narrower or shorter than all those before
it, since every one has to be tried. 10,000 such items take under a second as a first menu, and from 4 to
25 seconds as a submenu that tries its turns.

demo/main.stet prints an SVG picture of one menu in six places, with its wedges:

    stet build demo/main.stet -o tmp/demo && tmp/demo > tmp/menus.svg

## Follow a gesture

Start a `Gesture` at the first press, with a tree of `Node`s of any depth, and report what the pen does.
A node without children is a command. Times are in milliseconds. A gesture has no clock, so keep
sending it ticks, even while the pen is up.

```stet
import ui/radial { Gesture, Item, Node, Point, Rect }

fn main() {
  screen = Rect { left: 0.0, top: 0.0, right: 390.0, bottom: 844.0 }
  label = Item { width: 64.0, height: 28.0 }
  var tree = [0.0, 90.0, 180.0, 270.0].map(angle => Node { item: Item { ..label, angle } })
  tree[0].children = List.filled(3, Node { item: label })

  // A flick to the left picks item 3, though there's no room for its label on that side.
  var flick = Gesture(tree, Point { x: 40.0, y: 300.0 }, 0.0, screen)
  flick.release(Point { x: 10.0, y: 300.0 }, 120.0)
  if flick.outcome() is :picked(path) { Console.print("the flick picked {path}") }

  // A drag waits for the menu, pauses on item 0 to open its submenu, and lifts on child 2.
  var drag = Gesture(tree, Point { x: 195.0, y: 422.0 }, 0.0, screen)
  drag.tick(300.0)
  drag.move(Point { x: 195.0, y: 362.0 }, 400.0)
  drag.tick(700.0)
  drag.move(Point { x: 263.0, y: 353.0 }, 800.0)
  if drag.menu() is some(menu) and drag.highlighted() is some(choice) {
    Console.print("draw {menu.labels.size} labels, and highlight child {choice.item}")
  }

  drag.release(Point { x: 263.0, y: 353.0 }, 900.0)
  if drag.outcome() is :picked(path) { Console.print("the drag picked {path}") }
}
```

| Call | What it does |
|-|-|
| `Gesture(tree, at, time, screen, hand, options)` | Starts at the first press. The last two are optional. It fails with a `Problem` if a number is out of range, anywhere in the tree. |
| `move(to, time)`, `release(at, time)`, `press(at, time)`, `tick(time)` | The reports. One fails, and changes nothing, if its time goes backward or isn't finite, its point is out of range, or it presses while down or releases while up. They're ignored once the gesture has ended. |
| `menu()` | The menu to draw, or none before it shows and after the end. |
| `open_parents()` | The position of each parent that's open in that menu, by level. |
| `highlighted()` | The `Choice` to highlight, or none. |
| `outcome()` | `:going`, `:cancelled`, or `:picked(path)` with a position for each level. |

- **Pauses.** A rest begins at each press and release, and at any move over `jitter` from where the last
  began. Its first move or tick that's at least `pause` into it is a pause. A move with the pen up is a tick.
- **Flicks.** Until the menu shows, a release over `dead_zone` from its press is a flick. It takes the item
  whose home direction is nearest, or the earlier of two that tie, and cancels if there's none within half
  of `max_wedge`. A home direction is the label's angle on an endless screen with no hand, so an item that
  overflows even there can't be flicked. After a parent, the next flick, from anywhere, chooses a child.
- **Showing the menu.** A pause, or a release that's no flick, shows the menu at the first press. The
  flicked parents are open, as far as the first one that overflows.
- **Once it shows,** a pen that's down highlights what it selects. Releasing on a command picks it, and on
  nothing cancels. Releasing on a parent, or pausing on a highlighted item, closes the levels beyond it and
  opens its submenu, if it has one. But closing them draws the limit in, so a pause on a command changes
  nothing unless the pen would still select that command afterwards.
- **The limit** that `reach` sets only applies once the menu shows, so a flick can be any length. Beyond it,
  and off the labels, nothing is highlighted, a pause does nothing and a release cancels. The pen can come back in.
- **What a pause opens may land under the pen.** So when a pause shows the menu or opens a submenu, that
  rest's `jitter` is measured from where the pen is then. Until it goes further, nothing is highlighted, and
  releasing just leaves the menu open for taps.

test/large_tree.stet prints these times, for 100,000 items, eight to a level. `reach` doesn't slow them:

| Job | Time |
|-|-|
| Starting, which checks and copies the tree | 4 ms |
| Flicking a parent | 1 ms |
| Flicking a command | 0.002 ms |
| A move that opens nothing, and reading the highlight | 60 ns |
| `select` alone, on the same menu | 50 ns |

Showing a menu or a submenu costs what opening it does. Flicking a parent of 100,000 children takes 0.1 s.
A flick also slows with the square of the number before it: with eight to a level, the 30th in one gesture
takes 1 ms, the 100th 9 ms and the 300th 40 ms.

## What's proved

The proofs cover every call that returns. These hold for every menu, after any opening and closing of
submenus, and for the point, screen, hand and options that you gave to `open`:

- Every label is wholly on the screen, outside the dead zone, and passes the package's test for being
  clear of the hand.
- Any two labels are at least the gap apart.
- `select` returns at most one item, which is one that's shown. It returns none at the center and in
  the dead zone. Elsewhere, a pointer on a label selects that label's item. Any other pointer selects
  the item of a wedge that it's in, and nothing only if it's in no wedge.

These hold for the level that `open` or `open_submenu` adds:

- Each item is either shown once or listed once as overflow, and nothing else is. It isn't proved that
  an item only overflows when there's no room for it.
- A label's box has its item's size, and is centered at its angle and radius.
- Any three labels go clockwise in the order of their preferred angles, even across two rings. Items
  that share an angle go in the order of your list.
- A submenu's children go in that order from one end of a fan to the other, and turning doesn't widen
  the fan. That it's `max_fan` wide to begin with is only tested.
- Turning loses no child: a submenu shows every one that the same search shows in the unturned fan.
- If one of the rings that are tried has nothing in any item's way, every item is shown at its preferred
  angle, all on that ring or a smaller one. Something is in the way if a label would be off the screen,
  under the hand or outside its fan, within the gap of the dead zone or another label, or within
  `min_wedge` of another item's angle. The first menu tries rings from `min_radius` to `max_radius`,
  in steps of at most 5%.

And these hold for the calls:

- A call is refused only for a number that's out of range, or a parent that isn't shown. A submenu
  that's refused changes nothing.
- Opening or closing a submenu removes the levels beyond it. The earlier levels keep their overflow
  and their labels' boxes, angles and radii, though their wedges may change.
- Given its list of radii, the search for a layout can't loop forever. How long it takes is only tested.

These compare a menu that has a `reach` with one that has none, after the same calls:

- They show the same labels in the same places, and have the same overflow.
- The outermost ring's wedges end at the limit, and no wedge differs in any other way.
- Any pointer selects the item that it would without `reach`, or nothing. At the limit or nearer, the two agree.

These hold for every gesture. Looking items up in your tree is only tested, and so is that a picked path
leads to one of them.

- What a flick does depends only on its direction, the flicks before it, the tree and the options. So
  where you start, the screen and the hand can't change what it picks.
- Only a release picks or cancels, and it never picks an item that has children. After that there's no
  menu to draw, and no report changes anything.
- Once the menu shows, a release where the pen already was picks nothing but the highlighted item.
- Once a pause shows the menu, or opens a submenu that wasn't open, that stroke highlights and picks nothing
  until the pen has gone further than `jitter` from where it was at the pause.
- A highlighted command keeps its highlight for as long as the pen stays down at that point.
- The menu to draw is the same as one that's opened afresh with the same parents, whatever the pen did
  on the way. That it's opened with your first press, screen, hand and options is only tested.
- Until it ends, a report is refused for just the reasons given above, and then changes nothing.

## What's only tested

The claims share the package's basic geometry, so a slip there would get past them. That's the test
for the hand, whether a point is in a box, bringing an angle into 0 to 360, the turn between two angles,
and converting between a point and its angle and distance. Random scenes test those against geometry
that's written another way.

The scenes vary every option, and open, replace and close submenus. With the examples, they test that:

- Wedges don't overlap, and each holds just the positions that are nearest to its ring and its label,
  within `max_wedge`.
- The inner rings' wedges end within the limit, so that a pointer beyond it and off the labels selects nothing.
- A submenu lies beyond its parent. The unturned fan and the range of radii that its search is given are
  the ones that the options and NOTES.md give.
- A fan turns just when NOTES.md says, and takes the turn that a plain search of them all would.
- Items keep their angles when the only rings that fit lie between two steps, next to the screen's edge
  or just touching it. Children that exactly fill their fan are spread across it on one ring.
- When something is in the way, no label that moved could go back to its angle alone, on either ring.
  Nor could one in the first menu if another went to the other side of its own angle. No run of
  neighbors could all slide nearer to theirs, and no crowded ring could be turned to bring them all nearer.
- No other radius balances size and direction better, for up to four labels that don't meet.
- Where a full ring is known to hold a first menu's labels within some angle of their directions, their
  mean distance from those is at most 30 degrees more.
- One ring holds a level if each item can go to its nearest free angle.
- An item that overflowed has no place among the items before it, on any of its level's rings.
- An item with none shown before it only overflows if it would do so alone, in the same fan. On a screen
  that's just one label thick, none overflows while a ring has its own place free.
- With no edge or hand in the way, if a first menu of evenly spaced labels of one size is wholly shown, so
  is one with fewer. And adding an item to the end of any that's wholly shown overflows only the new item,
  if any. For that, a menu that overflows is searched again without its last one to four items, so a longer
  run of items that each only fit in a gap could defeat it. No test has found one.
- `labels` and `overflow` are in the order of your lists.
- Ordinary menus fit, and no call panics or hangs.

Random gestures, with and without a `reach`, are compared after every report with a slow model of the
rules above. With the examples, that tests which item a flick takes, when a pause comes, which parents
open, what's highlighted, that a release does pick or cancel when it should, and what's refused at the
start.

The search is a heuristic. A very tight menu, mostly one with two rings, may overflow an item that some
other layout could hold, and labels that push each other may move further, or get a larger ring, than
they need. About 2% of menus on small screens show a different number of items than their mirror images.
A free stretch of under a thousandth of a degree may be missed, unless it's at the item's own angle. So a
strip that's exactly one label tall may open empty if it's pressed off its center line, or lies at a
fractional position. A fan only turns in steps of 15 degrees, so a narrow one can miss room that lies
between two steps.

These figures for needless moves are from 47,000 wholly shown menus of 6 to 12 labels, 60 to 160 wide, all
over a phone, with and without a hand. A slow search found the least angle within which one ring could hold
each menu's labels. They count the moves where one label goes far so that others can keep their directions.

| The worst placed label is beyond that angle by | Menus |
|-|-|
| 30 degrees or more | 1 in 90 |
| 45 or more | 1 in 370 |
| 60 or more | 1 in 6,000 |
| 80 or more | None |

In those menus, the labels' mean distance from their directions was at most 7 degrees beyond it. A crowded
menu can still open upside down if the search finds no other way to hold it on one ring, since one ring is
preferred to two, and two to overflow.
