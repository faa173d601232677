# Notes

## Open questions about the spec
- **Does circular order hold within each ring, or across both?** Across both, which is the stronger
  reading. Read clockwise, the labels of a two-ring menu come in the order of their preferred angles.
- **Which items overflow?** The spec gives no priorities, so the order of the caller's list is taken
  as one, and later items give way to earlier ones.
- **What is a submenu item's preferred angle?** It's measured from its parent's direction, so that a
  submenu follows a parent that had to move.

## Rules that must always hold
1. I can see every label: it's wholly on the screen, and my hand hides none of it.
2. No label covers another, or the center.
3. The items go around in the same order wherever I open the menu.
4. An item is in its familiar direction unless something is in the way.
5. Wherever I point, I select at most one item, and at the center I select none.
6. When I point at a label, I get that item.
7. No item is lost: each one is either shown once or reported as overflow.
