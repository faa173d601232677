# Reviews

## 2027-01-08, of 870924f

Unless a case says otherwise, labels are 64 by 28, the screen is a phone's, from (0, 0) to (390, 844),
there's no hand, and the options are the defaults. "N items" are evenly spaced from 0 degrees, and
numbered from 0. "The desktop" is a screen from (0, 0) to (1920, 1080), opened at (960, 540).

### What I tried
All of it went through a caller that isn't committed, against checks written apart from the package's.
- 30,000 random menus of up to three levels, with ties, empty labels, strips, wide hands and odd options.
  No label was hidden, overlapping, out of order or lost, and `select` was right with and without `reach`.
- 5,000 random gestures of 30 reports each, which all matched a model of the rules, and a flick 401 deep.
- Changing one thing at a time: a larger screen, no hand, other units, one more item, and a layout's own
  angles as the preferred ones. That found bugs 1 and 2.
- Strips at whole and fractional positions, the ends of `reach`'s range, README.md's examples and the demo.
- Lists of up to 100,000 items, and rings of up to 700 labels. The times were in line with README.md's.

### Bugs, worst first
1. **An item overflows in the middle of an empty screen, and a flick toward it picks another command.**
   - Input: seven items on the desktop, with `min_wedge` 60.
   - Right answer: all seven are shown, on two rings. README.md says that items overflow only if two rings
     can't hold them, and excuses only "a very tight menu". Nothing is in the way here. The package shows
     all seven on the smaller phone at (195, 422), and on the desktop if an eighth is added at 335 degrees.
   - It shows six, on one ring of radius 73, and item 6 overflows.
   - On that phone, item 6's label is shown at (41, 299), and pointing there selects it. A flick from
     (195, 422) to (41, 299) should pick [6]. It picks [0], and no whole degree of flick picks [6].
   - The desktop also loses the last of 5 items with `min_wedge` 90, of 11 items 44 by 44 with `min_wedge`
     45, and of 55 items 24 by 24 with the default options. It shows all of 6, 12 and 56.
2. **Adding an item to the end of the list makes earlier ones overflow.**
   - Input: on the desktop with `min_wedge` 60, seven items and an eighth at 335 degrees are all shown.
     Add a ninth at 350.
   - Right answer: items 0 to 7 are still shown, since "later items give way to earlier ones" (NOTES.md).
   - Items 6, 7 and 8 overflow. They do even if the ninth is 2,000 wide, and so could never take any room.
   - With the default options, the desktop shows all of 54 items. Add one at 20 degrees, and it loses
     items 52 and 53 as well as the new one.
3. **A strip that's one label tall still opens empty at some fractional positions.**
   - Input: four items at (195, 14.1), on a screen from (0, 0.1) to (390, 28.1).
   - Right answer: two labels, as in the same strip from 400 to 428. NOTES.md says that "a strip that's
     exactly one label tall shows the items that point along it".
   - All four overflow. Fewer than two are shown for 188 of 8,160 strips whose tops are in tenths of a
     pixel, and for 92 of 2,448 in thirds.

### For the owner to decide
README.md or NOTES.md names each of these gaps, so they aren't counted as bugs.
- **Holding still on a highlighted command can cancel it, even with the `reach` of 50 that README.md
  suggests.** Press four items at (195, 422), where item 0 has children at -20, 0 and 20 degrees, and open
  that submenu. A move to (195, 540) highlights item 2. Releasing after 200 ms picks it, but after a pause
  the highlight goes and releasing cancels.
- **A strip that's one label tall opens empty unless it's pressed on its center line.** From (0, 400) to
  (390, 428), four items show two labels at (195, 414), and none at any other whole y. A strip that's 0.01
  taller shows two or more at each. NOTES.md lets a tiny stretch be missed, but its sentence on strips,
  quoted in bug 3, promises more.
- **A label selects beyond the limit,** though the ticket says that nothing does. With four items at
  (195, 422) and `reach` 0, the limit is 60, and (280, 422) selects item 1. This is NOTES.md's open question.
- **Near an edge, a tap far from every label can still pick.** With eight items at (20, 520), a hand at 140
  degrees and 60 wide, and `reach` 50, (95, 755) is 196 from the nearest label and selects item 5. Under
  0.4% of the taps that were over 150 from every label of a first menu selected anything.
- **A stroke straight at an outer label can select its neighbor.** With twelve items at (40, 40), (140, 35)
  is on the way to item 0, and selects item 1. An earlier ticket settled this.
- **In a fan that turns, a later child can displace two earlier ones.** Open four items at (190, 200), with
  that same hand, and give item 2 children that are 110, 70, 120, 60, 70, 110, 120 and 80 wide. All eight
  are shown. Add a ninth that's 40 wide, and it's shown while children 6 and 7 overflow. Rule 10 may ask
  for that, against the list's priority. An earlier child was lost in 1 of 8,000 random tries.

## 2027-01-08, of efa03a2

A second look at the same code, so the three bugs above are still open. The terms are the same, and a
hand of (220, 60) points at 220 degrees and is 60 wide.

### What I tried
The first review looked mostly at overflow and selection, so this one looked mostly at directions. It
used a caller that isn't committed.
- About 160,000 first menus near edges, against a search of my own for a ring on which no label is further
  from its preferred angle and one is back at it. That found bug 4.
- 12,000 first menus and 39,000 submenus, against a search for one ring that holds every item, in any
  turn of the fan. None overflowed where one ring would do.
- 4,000 menus with a submenu, moved about a screen too large to matter. They all showed the same items,
  and only two had a label more than 2 degrees from its home direction, the worst by 8.
- 11,000 menus with one option loosened at a time. That lost items only in tight menus, as README.md allows.
- 24,000 menus and gestures with numbers at the ends of their ranges. None panicked or hung.
- Times with a huge `max_radius` and a small `min_wedge`. The worst was 8 s, for 60 children with a
  `max_radius` of a billion.
- The package's tests as JavaScript, where all 167 pass.

### Bugs
4. **A crowded menu opens upside down, though it fits the right way up on a smaller ring.**
   - Input: eight items that are 44 tall and 60, 160, 140, 100, 160, 120, 60 and 120 wide, at (210, 460),
     near the middle of the phone, with a hand of (220, 60).
   - Right answer: about the second row below. SPEC.md keeps "familiar directions where it can", and
     NOTES.md takes the radius with the least sum, which is 6.2 for that row and 13.6 for the one shown.
     It fits: the package gives that layout if it's asked for 329, 30, 64, 89, 118, 154, 270 and 296.
     README.md allows that labels "may move further" than they need, but this reverses the whole menu.
   - It shows the third row, where every label is 125 to 174 degrees from its direction. Two pixels to
     the left, it shows the fourth.

     | | Radius | Item 0 | 1 | 2 | 3 | 4 | 5 | 6 | 7 |
     |-|-|-|-|-|-|-|-|-|-|
     | Preferred | | 0 | 45 | 90 | 135 | 180 | 225 | 270 | 315 |
     | Would fit | 113 | 329 | 30 | 64 | 89 | 118 | 154 | 270 | 296 |
     | Shown | 125 | 150 | 280 | 304 | 341 | 48 | 73 | 96 | 119 |
     | Shown at (208, 460) | 119 | 344 | 43 | 71 | 97 | 122 | 158 | 270 | 304 |

   - Once the menu shows, a stroke 120 long in any item's familiar direction selects another item. Straight
     up picks [3], where the same stroke as a flick picks [0].
   - It needs no hand. Twelve items that are 32 tall and 120, 140, 60, 120, 160, 160, 140, 160, 160, 100, 60
     and 80 wide, at (150, 430), are all 60 to 180 degrees off. They're 0 to 75 off at (144, 430), and a
     layout that's nearer for every one of them fits at (150, 430) too.
   - It's rare. In 44,000 phone menus of 6 to 12 labels with mixed widths from 60 to 160, I found 18 with
     a label needlessly moved by 30 degrees or more. With equal widths, the worst that I found was 38.

### For the owner to decide
These follow the rules as they're written, or README.md names the gap, so they aren't counted as bugs.
- **A slip of one pixel on lifting can pick a command that a pause has just put under the pen.** `jitter`
  is measured from where the rest began, and not from where the pen stopped. Press four items at (195, 422),
  where item 0 has three children, and tick at 300. Move to (195, 330) at 400 and to (195, 322) at 420. A
  tick at 700 opens the submenu, with no highlight. A release at (195, 321) then picks [0, 1].
- **While a submenu is open, a tap that just misses a first-level label can pick a child.** With that same
  submenu open, (280, 407) is one pixel above item 1's label, and selects child 2, whose label is 40 away.
- **Two children make a lopsided fan.** Under item 0 of those four, in the open, they're at -48 and 0
  degrees from their parent. Under item 1 they're at -7 and 7.
- **A second ring can open where one would do.** It did in 7 of 12,000 menus. Eight items that are 28 tall
  and 40, 80, 90, 100, 40, 40, 130 and 110 wide, at (80, 0) on a screen of 844 by 390, get two rings. One
  holds them, at 115, 126, 139, 157, 179, 192, 95 and 105 degrees.
- **README.md's slow case takes minutes at the largest size in its table.** Open four items at (320, 80),
  and give item 1 100,000 children whose widths fall evenly from 120 to 40. That takes 133 s, and 0.4 s
  if they're shuffled.
