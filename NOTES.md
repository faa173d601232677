# Notes

## Open questions about the spec
None.

## Rules that must always hold
1. I can see every label: it's wholly on the screen, and my hand hides none of it.
2. No label covers another, or the center.
3. The items go around in the same order wherever I open the menu, even across two rings.
4. An item is in its familiar direction unless something is in the way.
5. Wherever I point, I select at most one item, and at the center I select none.
6. When I point at a label, I get that item.
7. No item is lost: each one is either shown once or reported as overflow. None overflows while
   there's a gap for it on its menu's rings.
8. A label is the size that I measured.
9. Opening or closing a submenu doesn't move the labels of the menus inside it.
10. Turning a fan never costs me a child that I'd have seen without it.
11. However a fan turns, its children are on the screen, clear of my hand and of every other label,
    in order, and no more than `max_fan` from first to last.
12. The same flicks pick the same command wherever I start, whatever the screen, and however I hold
    my hand.
13. Only lifting the pen picks, and it picks one command at most. Once the menu shows, lifting without
    moving picks only what was highlighted.
14. Every menu that a gesture shows is the one I'd get by opening it and those submenus myself.
15. Setting `reach` never moves or hides a label.
16. Wherever I point, `reach` leaves me either the item that I'd have selected without it, or nothing.
17. Once a pause opens a menu, that stroke highlights and picks nothing until the pen has gone further
    than `jitter` from where it was at the pause.
18. Holding still on a highlighted command never loses its highlight.

## Other rules that a user would notice
- The order of the caller's list is the priority for overflow, so later items give way to earlier ones.
- A child's preferred angle is measured from its parent's direction, even in a fan that has turned.
- The first ring stops growing at `max_radius`, and then moves labels, however large the screen is.
- With two rings, the pointer's distance picks the ring, so a short stroke toward an outer label
  selects an inner one.
- The search is a quick one, and may overflow an item that some layout could hold. README.md has to
  give its limits.
- Where no edge or hand is in the way, if a first menu of evenly spaced labels of one size is wholly
  shown, so is any such menu with fewer of them.
- Where no edge or hand is in the way, adding an item to the end of a first menu that's wholly shown
  overflows only the new item, if any.
- A submenu that shows all its children in the fan around its parent stays there. Otherwise the fan
  may turn about the center, keeping its width, in steps of 15 degrees up to 180 either way.
- A turn counts only if it shows every child that the unturned fan does, and more. The one that
  shows the most is taken, then the smallest, then the clockwise one.
- A fan doesn't turn if, unturned, it would show no more children on an endless screen with no hand,
  with the earlier levels where they are.
- Radii are tried in steps of 5%, so a ring may be that much larger than it has to be. If none of
  those keeps every preferred angle, the largest ring that's on the screen is tried too.
- When some label has to move, the ring may grow to let the others keep their directions. It takes
  the radius with the least sum of √(radians moved) for each label and ½√(radius / least radius).
- A first menu isn't left turned around. If the search finds one ring on which its worst placed label
  is 30 degrees nearer and that sum is less, it takes that ring. README.md has to say how often, and how
  far, labels still move needlessly.
- A submenu's least radius is beyond the outermost ring by the shorter side of that ring's first
  label and the gap, or by 5% if that's more.
- Items with the same preferred angle go clockwise in the order of the list.
- An item that can't fit doesn't stop a later, smaller one from being shown. One that's at least as
  wide and as tall as an item that didn't fit is only shown if the layout leaves a gap for it, or if
  its own place is free and either it just fits between the screen's edges or no item before it is shown.
- A free stretch of under a thousandth of a degree may be missed, unless it's at the item's own angle.
  So a strip that's exactly one label tall shows the items that point along it, if it lies on whole pixels
  and is pressed on its center line. It may open empty if it's pressed off that line, if it lies at a
  fractional position, or if the items all point across it.
- In a long list, once many items have overflowed, the rest are only tried on the rings found so far.
- Items whose preferred angles are exactly `min_wedge` apart, to within a billionth of a degree,
  aren't in each other's way. The ends of a fan allow the same.
- The inner of two rings may be left empty, so a menu's only ring can lie beyond `max_radius`.
- Labels on different rings are at least half of `min_wedge` apart in direction.
- Labels stay `gap` away from the square around the dead zone, and may touch the screen's edge or
  the hand's sector.
- The hand's sector starts at the opening point and has no far end. A width of 0 hides nothing.
- The opening point may be off the screen. Wedges aren't cut to the screen or the hand, so a stroke
  that overshoots still selects, as far as the limit.
- A wedge ends halfway to the next ring, and the outermost ring's end at the limit. So while a submenu
  is open, a pointer beyond the parent's ring and away from the fan selects nothing.
- A menu's limit is the radius of its outermost ring that has a label, on any open level, plus `reach`.
  There's none if `reach` is unset, or before a gesture's menu shows. A pointer beyond it selects
  nothing, unless it's on a label.
- A number beyond a billion either way, or a dead zone under a millionth, is refused. A time only has
  to be finite. Only a gesture reads `jitter` and `pause`, so `open` doesn't check them. Both
  refuse a negative `reach`.
- A flick may be a billionth of a degree more than half of `max_wedge` from a home direction.
- The move that begins a rest is that rest's first, so with a `pause` of 0 it's a pause.
- A gesture has open parents only while it has a menu to draw, so a flicked parent isn't open before then.
- Pausing on a parent whose submenu is already open counts as opening it, so the parent loses its
  highlight until the pen moves on.
- A press always highlights what it selects, even where a pause has just opened the menu.
- A move with the pen up is refused if its point is out of range, though it's otherwise a tick.
- Once a gesture has ended, even a report that would have been refused is ignored.
