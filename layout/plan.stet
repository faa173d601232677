// Chooses the radius of a ring, whether to add a second, and which items overflow.

part proofs/plan

import ./attempts { Fit, arrange, find_fit, is_familiar }
import ./radii { diagonal, just_inside, next_ring }
import ./ring { Fan, Puzzle, Spot, Wish, are_apart, go_around_once, is_spot_of }
import ./room { Room }
import ./upright { turn_upright }

// Searching every choice of rings only to refuse an item takes longer the more items are kept. Once
// the refused times the kept pass this, the rings are settled, and later items have to fit those.
const search_budget = 100

// A first menu that overflows far from any edge is tried without up to this many last items.
const shorter_lists = 4

// The spots are in clockwise order. The overflow has positions in the caller's list, in order.
pub data Placement { spots: List<Spot>, overflow: List<Size> }

pub fn Placement.shows(self, item: Size) -> Bool { @spots.any(spot => spot.item == item) }

// Whether it shows the first item in the caller's list that only one of the two shows.
fn Placement.outranks(self, other: Placement) -> Bool {
  gained = other.overflow.first_where(item => @shows(item)) else return false
  other.spots.all(spot => spot.item > gained or @shows(spot.item))
}

// Places as many wishes as it can. If they don't all fit, earlier items come first.
pub fn place(puzzle: Puzzle, radii: [F64]) -> Placement {
  claim terminates
  claim result.has_each_once(puzzle.wishes)
  claim result.is_sound(puzzle.wishes, puzzle.room) and result.is_within(puzzle.fan)
  claim result.is_familiar(puzzle, radii)

  placement = best_search(puzzle, radii)
  first_lost = placement.overflow.first() else return placement
  if not can_grow_all_around(puzzle, radii) { return placement }

  // An item can be refused among the ones before it, and yet fit along with some later ones, which
  // may move the second ring. Adding more items to that list mustn't lose it again.
  size = puzzle.wishes.size
  for count in reverse max(first_lost + 1, size - shorter_lists)..size {
    if not puzzle.has_degrees_for(count, ring_count: 2) { break }
    items: List<Size> = List.filled_by(count, i => i)
    spots = whole_spots(puzzle.only(items), radii, placement) else continue
    return finished(puzzle, radii, items, spots)
  }

  placement
}

// Whether it's a first menu whose first ring can grow to its full size. Nearer to an edge, overflow
// is common, and searching again would slow ordinary menus.
fn can_grow_all_around(puzzle: Puzzle, radii: [F64]) -> Bool {
  not puzzle.fan.has_ends and puzzle.room.holds_circle(radii[radii.size - 1])
}

// Returns the spots for the start of a longer list, if it's wholly shown alone.
fn whole_spots(puzzle: Puzzle, radii: [F64], longer: Placement) -> List<Spot>? {
  claim if result is some(found) { puzzle.is_solved_by(found) }

  // If the later items took no room, going down the list again would refuse the same ones.
  if longer.spots.all(spot => spot.item < puzzle.wishes.size) { return arrange(puzzle, radii) }
  placement = best_search(puzzle, radii)
  if placement.overflow.is_empty() { puzzle.checked(placement.spots) } else { none }
}

fn best_search(puzzle: Puzzle, radii: [F64]) -> Placement {
  claim result.has_each_once(puzzle.wishes)
  claim result.is_sound(puzzle.wishes, puzzle.room) and result.is_within(puzzle.fan)
  claim result.is_familiar(puzzle, radii)

  // A thorough search can go a different way and lose an item, so it's only a second try.
  quick = search(puzzle, radii)
  if not may_have_missed(puzzle, radii, quick) { return quick }
  thorough = search(Puzzle { ..puzzle, is_thorough: true }, radii)
  if thorough.outranks(quick) { thorough } else { quick }
}

// A wish that's shown counts too, since a sweep that misses its place refuses the others.
fn may_have_missed(puzzle: Puzzle, radii: [F64], placement: Placement) -> Bool {
  not placement.overflow.is_empty() and puzzle.wishes.any(wish => {
    is_first = placement.spots.all(spot => spot.item > wish.item)
    has_narrow_place(puzzle, wish, radii, is_first)
  })
}

fn search(puzzle: Puzzle, radii: [F64]) -> Placement {
  claim result.has_each_once(puzzle.wishes)
  claim result.is_sound(puzzle.wishes, puzzle.room) and result.is_within(puzzle.fan)
  claim result.is_familiar(puzzle, radii)

  if arrange(puzzle, radii) is some(arranged) {
    var spots = arranged
    _ = turn_upright(puzzle, radii, edit spots)
    proof same_items(puzzle.wishes, spots)
    return Placement { spots, overflow: [] }
  }

  shown = items_that_fit(puzzle, radii)
  spots =
    arrange(puzzle.only(shown), radii) else panic("find_fit and arrange make the same attempts")
  finished(puzzle, radii, shown, spots)
}

// Fills the gaps in a layout of some of the items, and lists the rest as overflow.
fn finished(
  puzzle: Puzzle,
  radii: [F64],
  take shown: List<Size>,
  take spots: List<Spot>,
) -> Placement {
  proved require puzzle.only(shown).is_solved_by(spots)

  claim result.has_each_once(puzzle.wishes)
  claim result.is_sound(puzzle.wishes, puzzle.room) and result.is_within(puzzle.fan)

  puzzle.fill_gaps(edit shown, edit spots)
  if turn_upright(puzzle.only(shown), radii, edit spots) {
    puzzle.fill_gaps(edit shown, edit spots)
  }

  spec kept = puzzle.only(shown).wishes
  proof same_items(kept, spots)
  prove if is_by_angle(puzzle.wishes) { is_by_angle(kept) }
  prove every each in kept {
    any given in puzzle.wishes { identical(each, given) }
  }

  Placement { spots, overflow: other_items(puzzle, shown) }
}

fn other_items(puzzle: Puzzle, shown: [Size]) -> List<Size> {
  claim every item: Size {
    puzzle.only(shown).wishes.count(wish => wish.item == item) + result.count(each => each == item)
      == puzzle.wishes.count(wish => wish.item == item)
  }

  puzzle.wishes.filter(wish => not shown.has(wish.item)).map(wish => wish.item).sorted()
}

// Goes down the caller's list, keeping each item that fits with the ones kept so far.
fn items_that_fit(puzzle: Puzzle, radii: [F64]) -> List<Size> {
  var kept = List<Wish>(), refused = List<Wish>()
  var last_fit: Fit? = none
  for wish in puzzle.wishes.sorted_by(each => each.item) {
    if is_ruled_out(puzzle, wish, radii, kept, refused) { continue }

    larger = Puzzle { ..puzzle, wishes: by_angle(copy kept + [wish]) }
    may_search = refused.size * kept.size <= search_budget
    if last_fit is some(fit) and fit.carries_over_to(larger, radii) {
      kept = larger.wishes
    } else if may_search and find_fit(larger, radii) is some(fit) {
      kept = larger.wishes
      last_fit = fit
    } else {
      refused.push(wish)
    }
  }

  kept.map(wish => wish.item)
}

// Once an item is refused, a larger one isn't tried, which makes a long list cheap. A thorough
// search still tries it if it has a place that the smaller ones weren't offered.
fn is_ruled_out(puzzle: Puzzle, wish: Wish, radii: [F64], kept: [Wish], refused: [Wish]) -> Bool {
  if not refused.any(other => other.is_no_larger(wish)) { return false }
  if not (puzzle.is_thorough and has_narrow_place(puzzle, wish, radii, kept.is_empty())) {
    return true
  }

  // A long list may have any number of items that want that same place.
  refused.size > search_budget
    and refused.any(other => other.angle == wish.angle and other.is_no_larger(wish))
}

// Whether a wish has a place at its own angle that a quick search can miss. That's one that's
// pinched, or any at all if it would be the first item shown, since the ones that were refused
// before it can't have been tried on that ring.
fn has_narrow_place(puzzle: Puzzle, wish: Wish, radii: [F64], is_first: Bool) -> Bool {
  // The hand and the other labels leave the most room on the largest ring that's on the screen.
  largest = min(
    puzzle.room.distance_to_edge(wish.angle, wish.width, wish.height),
    next_ring(radii[radii.size - 1], diagonal(wish, puzzle.room.gap)),
  )
  largest >= radii[0] and [largest, largest * just_inside].any(radius => {
    if is_first { puzzle.has_own_place(wish, radius) } else { puzzle.is_pinched(wish, radius) }
  })
}

// Sorts wishes as a puzzle needs them. Those that share an angle keep the caller's order.
pub fn by_angle(wishes: [Wish]) -> List<Wish> {
  claim if wishes.all(wish => not wish.angle.is_nan()) { is_by_angle(result) }
  claim every item: Size {
    result.count(wish => wish.item == item) == wishes.count(wish => wish.item == item)
  }

  wishes.sorted_by(wish => (wish.angle, wish.item))
}

// Whether each wish is either shown or overflow, and nothing else is.
pub spec fn Placement.has_each_once(self, wishes: [Wish]) -> Bool {
  every item: Size {
    @spots.count(spot => spot.item == item) + @overflow.count(each => each == item)
      == wishes.count(wish => wish.item == item)
  }
}

// Whether the spots have their wishes' sizes, and are in the room, apart and in order.
pub spec fn Placement.is_sound(self, wishes: [Wish], room: Room) -> Bool {
  (every spot in @spots {
    room.admits(spot.box) and any wish in wishes { is_spot_of(wish, spot, room.center) }
  })
    and are_apart(@spots, room.gap)
    and go_around_once(@spots)
    and (not is_by_angle(wishes) or every i in 0..@spots.size {
      every k in 0..i { comes_first(wishes, @spots[k].item, @spots[i].item) }
    })
}

pub spec fn Placement.is_within(self, fan: Fan) -> Bool {
  every spot in @spots { fan.start <= spot.angle <= fan.end }
}

// If one of the radii has nothing in the way, every wish has its angle, on a ring that's no larger.
pub spec fn Placement.is_familiar(self, puzzle: Puzzle, radii: [F64]) -> Bool {
  every i in 0..radii.size {
    if puzzle.is_unobstructed(radii[i]) {
      @overflow.size == 0 and is_familiar(puzzle, @spots, radii, i)
    }
  }
}

pub spec fn is_by_angle(wishes: [Wish]) -> Bool {
  every i in 0..wishes.size {
    not wishes[i].angle.is_nan() and every k in 0..i { is_no_later(wishes[k], wishes[i]) }
  }
}

pub spec fn comes_first(wishes: [Wish], first: Int, second: Int) -> Bool {
  any a in wishes {
    any b in wishes { a.item == first and b.item == second and is_no_later(a, b) }
  }
}

spec fn is_no_later(a: Wish, b: Wish) -> Bool {
  a.angle < b.angle or (a.angle == b.angle and a.item <= b.item)
}
