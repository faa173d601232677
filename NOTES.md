# Notes

## Rules that must always hold
1. I can see every label, however its fan has turned. It's the size that I measured, it's wholly on the
   screen, my hand hides none of it, and it covers neither another label nor the center.
2. The items go around in the same order wherever I open the menu, even across two rings or in a fan that
   has turned. A submenu's children are no more than `max_fan` from first to last.
3. An item is in its familiar direction unless something is in the way.
4. No item is lost: each one is either shown once or reported as overflow. None overflows while
   there's a gap for it on its menu's rings.
5. Wherever I point, I select at most one item. On a label I get that item, and at the center I get none.
6. Opening or closing a submenu doesn't move the labels of the menus inside it.
7. Turning a fan never costs me a child that I'd have seen without it. A fan only turns to show more,
   and only if, unturned, it would show more on an endless screen with no hand, with the earlier levels
   where they are. It keeps its width, and turns about the center in steps of 15 degrees, up to 180
   either way. It takes the turn that shows the most, then the smallest, then the clockwise one.
8. Setting `reach` never moves or hides a label. Wherever I point, it leaves me either the item that I'd
   have selected without it, or nothing.
9. The same flicks pick the same command wherever I start, whatever the screen, and wherever my hand is.
10. Only lifting the pen picks, and it picks one command at most. Once the menu shows, lifting without
    moving picks only what was highlighted.
11. Every menu that a gesture shows is the one I'd get by opening it and those submenus myself.
12. Once a pause opens a menu, that stroke highlights and picks nothing until the pen has gone further
    than `jitter` from where it was at the pause.
13. Holding still on a highlighted command never loses its highlight.

## Other rules that a user would notice
SPEC.md and README.md give the rest.

### Rings
- The first ring stops growing at `max_radius`, and then moves labels, however large the screen is.
- If no step of radius keeps every preferred angle, the largest ring that's on the screen is tried too.
- When some label has to move, the ring may grow to let the others keep their directions. It takes
  the radius with the least sum of √(radians moved) for each label and ½√(radius / least radius).
- A first menu isn't left turned around. If the search finds one ring on which its worst placed label
  is 30 degrees nearer and that sum is less, it takes that ring.
- A submenu's least radius is beyond the outermost ring by the shorter side of that ring's first
  label and the gap, or by 5% if that's more. It may grow by `max_radius`, in steps of 5%.
- The inner of two rings may be left empty, so a menu's only ring can lie beyond `max_radius`.

### What's in the way
- Something is in an item's way if its label would be off the screen, under the hand or outside its fan,
  within `gap` of the dead zone or another label, or within `min_wedge` of another item's angle.
- Items whose preferred angles are exactly `min_wedge` apart, to within a billionth of a degree,
  aren't in each other's way. The ends of a fan allow the same.
- Labels on different rings are at least half of `min_wedge` apart in direction.
- Labels stay `gap` away from the square around the dead zone, and may touch the screen's edge or
  the hand's sector.
- The hand's sector starts at the opening point and has no far end. A width of 0 hides nothing.

### Overflow
- An item that can't fit doesn't stop a later, smaller one from being shown. One that's at least as
  wide and as tall as an item that didn't fit is only shown if the layout leaves a gap for it, or if
  its own place is free and either it just fits between the screen's edges or no item before it is shown.
- In a long list, once many items have overflowed, the rest are only tried on the rings found so far.

### Selecting
- A wedge ends halfway to the next ring. So a short stroke toward an outer label selects an inner one, and
  while a submenu is open, a pointer beyond the parent's ring and away from the fan selects nothing.
- The opening point may be off the screen. Wedges aren't cut to the screen or the hand, so a stroke
  that overshoots still selects, as far as the limit.

### Gestures
- A rest begins at each press and release, and at any move over `jitter` from where the last began, or from
  where the pen was when its pause opened a menu. Its first move or tick that's at least `pause` into it is
  a pause. That counts the move that begins it, so with a `pause` of 0 that move is one.
- A flick takes the earlier of two items that tie, and cancels if no home direction is within half of
  `max_wedge` and a billionth of a degree. An item that overflows on an endless screen can't be flicked.
- A gesture has open parents only while it has a menu to draw. The flicked ones open when it shows, as far
  as the first that overflows.
- Closing a submenu draws the limit in, so a pause on a command changes nothing unless the pen would still
  select that command afterwards.
- Beyond the limit, and off the labels, nothing is highlighted, a pause does nothing and a release cancels.
  The pen can come back in.
- Pausing on a parent whose submenu is already open counts as opening it, so the parent loses its
  highlight until the pen moves on.
- A press always highlights what it selects, even where a pause has just opened the menu.

### Refusals
- A number beyond a billion either way, or a dead zone under a millionth, is refused. A time only has
  to be finite. Only a gesture reads `jitter` and `pause`, so `open` doesn't check them.
- A move with the pen up is refused if its point is out of range, though it's otherwise a tick.
- Once a gesture has ended, even a report that would have been refused is ignored.
