// Places one level's items. From the inside out:
//
// 1. place_once tries to show every item, by the attempts in attempts.stet. If none succeeds,
//    overflow.stet chooses the items to keep, and the others get any gaps that those leave.
// 2. place_quick_or_thorough does that with a quick search, and again with a thorough one if the
//    quick one may have missed a narrow place.
// 3. place does that for the caller's list, and if a first menu overflows far from any edge, tries
//    the list without its last few items.

part proofs/plan

import ./attempts { arrange }
import ./gaps { fill_gaps }
import ./lanes { Search }
import ./overflow { has_narrow_place, items_that_fit }
import ./placement { Placement }
import ./puzzle { Puzzle, Spot, Wish, is_by_angle }
import ./room { Survey }
import ./upright { turn_upright }

// A list is tried without up to this many of its last items.
const most_dropped = 4

// Places as many wishes as it can. If they don't all fit, earlier items come first. A survey of the
// puzzle's room only saves time.
pub fn place(puzzle: Puzzle, radii: [F64], survey: Frozen<Survey>? = none) -> Placement {
  claim terminates
  claim result.has_each_once(puzzle.wishes)
  claim result.is_sound(puzzle.wishes, puzzle.room) and result.is_within(puzzle.fan)
  claim result.is_familiar(puzzle, radii)

  placement = place_quick_or_thorough(puzzle, radii, survey)
  first_lost = placement.overflow.first() else return placement
  if not can_grow_all_around(puzzle, radii) { return placement }

  // An item can be refused among the ones before it, and yet fit along with some later ones, which
  // may move the second ring. Adding more items to that list mustn't lose it again.
  size = puzzle.wishes.size
  for count in reverse max(first_lost + 1, size - most_dropped)..size {
    if not puzzle.has_degrees_for(count, ring_count: 2) { break }
    items: List<Size> = List.filled_by(count, i => i)
    spots = arrange_shorter_list(puzzle.only(items), radii, survey, placement) else continue
    return with_overflow(puzzle, radii, Search { survey }, items, spots)
  }

  placement
}

// Whether it's a first menu whose first ring can grow to its full size. Nearer to an edge, overflow
// is common, and searching again would slow ordinary menus.
fn can_grow_all_around(puzzle: Puzzle, radii: [F64]) -> Bool {
  not puzzle.fan.has_ends and puzzle.room.holds_circle(radii[radii.size - 1])
}

// Returns the spots for the start of a longer list, if it's wholly shown alone.
fn arrange_shorter_list(
  puzzle: Puzzle,
  radii: [F64],
  survey: Frozen<Survey>?,
  longer: Placement,
) -> List<Spot>? {
  claim if result is some(found) { puzzle.is_solved_by(found) }

  // If the later items took no room, going down the list again would refuse the same ones.
  if longer.spots.all(spot => spot.item < puzzle.wishes.size) {
    return arrange(puzzle, radii, Search { survey })
  }

  placement = place_quick_or_thorough(puzzle, radii, survey)
  if placement.overflow.is_empty() { puzzle.checked(placement.spots) } else { none }
}

fn place_quick_or_thorough(puzzle: Puzzle, radii: [F64], survey: Frozen<Survey>?) -> Placement {
  claim result.has_each_once(puzzle.wishes)
  claim result.is_sound(puzzle.wishes, puzzle.room) and result.is_within(puzzle.fan)
  claim result.is_familiar(puzzle, radii)

  // A thorough search can go a different way and lose an item, so it's only a second try.
  quick = place_once(puzzle, radii, Search { survey })
  if not may_have_missed(puzzle, radii, quick) { return quick }
  thorough = place_once(puzzle, radii, Search { is_thorough: true, survey })
  if thorough.outranks(quick) { thorough } else { quick }
}

// A wish that's shown counts too, since a sweep that misses its place refuses the others.
// Without `simd`, this loop may be built without AVX, which costs a long list up to 7% more.
simd fn may_have_missed(puzzle: Puzzle, radii: [F64], placement: Placement) -> Bool {
  not placement.overflow.is_empty() and puzzle.wishes.any(wish => {
    is_first = placement.spots.all(spot => spot.item > wish.item)
    has_narrow_place(puzzle, wish, radii, is_first)
  })
}

fn place_once(puzzle: Puzzle, radii: [F64], search: Search) -> Placement {
  claim result.has_each_once(puzzle.wishes)
  claim result.is_sound(puzzle.wishes, puzzle.room) and result.is_within(puzzle.fan)
  claim result.is_familiar(puzzle, radii)

  if arrange(puzzle, radii, search) is some(arranged) {
    var spots = arranged
    _ = turn_upright(puzzle, radii, search, edit spots)
    proof same_items(puzzle.wishes, spots)
    return Placement { spots, overflow: [] }
  }

  shown = items_that_fit(puzzle, radii, search)
  spots = arrange(puzzle.only(shown), radii, search)
    else panic("find_fit and arrange make the same attempts")
  with_overflow(puzzle, radii, search, shown, spots)
}

// Fills the gaps in a layout of some of the items, and lists the rest as overflow.
fn with_overflow(
  puzzle: Puzzle,
  radii: [F64],
  search: Search,
  take shown: List<Size>,
  take spots: List<Spot>,
) -> Placement {
  proved require puzzle.only(shown).is_solved_by(spots)

  claim result.has_each_once(puzzle.wishes)
  claim result.is_sound(puzzle.wishes, puzzle.room) and result.is_within(puzzle.fan)

  fill_gaps(puzzle, search, edit shown, edit spots)
  if turn_upright(puzzle.only(shown), radii, search, edit spots) {
    fill_gaps(puzzle, search, edit shown, edit spots)
  }

  spec kept = puzzle.only(shown).wishes
  proof same_items(kept, spots)
  prove if is_by_angle(puzzle.wishes) { is_by_angle(kept) }
  prove every each in kept {
    any given in puzzle.wishes { identical(each, given) }
  }

  Placement { spots, overflow: other_items(puzzle, shown) }
}

fn other_items(puzzle: Puzzle, shown: [Size]) -> List<Size> {
  claim every item: Size {
    puzzle.only(shown).wishes.count(wish => wish.item == item) + result.count(each => each == item)
      == puzzle.wishes.count(wish => wish.item == item)
  }

  puzzle.wishes.filter(wish => not shown.has(wish.item)).map(wish => wish.item).sorted()
}
