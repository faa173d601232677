// Finds places in a finished layout for items that the search left out. A sweep takes the earliest
// spot on either ring, and tries only a few pairs of rings, so it can miss one.

import ./lanes { Search }
import ./puzzle { Puzzle, Spot, Wish }
import ./settling { polish, settle }

// Labels settle again once a gap is filled, which seldom opens another.
const filling_rounds = 8

// Shows each hidden item that has a place on the rings, among the items before it in the list.
pub fn fill_gaps(puzzle: Puzzle, search: Search, edit shown: List<Size>, edit spots: List<Spot>) {
  proved require puzzle.only(shown).is_solved_by(spots)

  claim puzzle.only(shown).is_solved_by(spots)

  var radii = spots.map(spot => spot.radius).sorted_by(radius => radius)
  radii.dedup()
  queue = puzzle.wishes.sorted_by(wish => wish.item)
  for _ in 0..filling_rounds {
    var kept = puzzle.only(shown), has_filled = false
    var misfits = no_misfits(spots)
    for wish in queue {
      invariant identical(kept, puzzle.only(shown)) and kept.is_solved_by(spots)

      if shown.has(wish.item) { continue }
      at = position_of(kept, wish)
      if is_hopeless(kept, wish, radii, spots, misfits[at]) { continue }
      proposed = make_room(kept, search, wish, at, radii, spots) else {
        misfits[at].retain(other => not wish.is_no_larger(other))
        misfits[at].push(wish)
        continue
      }

      // Only rounding can fail the check, in the spacing of labels that weren't neighbors before.
      items = proposed.map(spot => spot.item)
      spots = puzzle.only(items).checked(proposed) else continue
      shown = items
      kept = puzzle.only(shown)
      has_filled = true
      misfits = no_misfits(spots)
    }

    if not has_filled { return }
    lanes = search.lanes(kept, radii)
    settle(kept, lanes, edit spots, 0.0)
    polish(kept, lanes, edit spots)
  }
}

// The wishes that had no room are listed by their positions among the spots.
fn no_misfits(spots: [Spot]) -> List<List<Wish>> { List.filled(spots.size + 1, List<Wish>()) }

// Returns how many of the wishes come before a new one.
fn position_of(puzzle: Puzzle, wish: Wish) -> Size {
  puzzle.wishes.partition_point(other => (other.angle, other.item) < (wish.angle, wish.item))
}

// Whether a wish needn't be tried, because one that's no larger had no room between the same
// neighbors. That one may have stepped over a narrow place at this one's angle.
fn is_hopeless(puzzle: Puzzle, wish: Wish, radii: [F64], spots: [Spot], misfits: [Wish]) -> Bool {
  smaller = misfits.first_where(other => other.is_no_larger(wish)) else return false
  smaller.angle == wish.angle or radii.all(radius => {
    box = puzzle.track(wish, radius).box_at(wish.angle)
    spots.any(spot => spot.item < wish.item and not box.clears(spot.box, puzzle.room.gap))
      or not puzzle.has_own_place(wish, radius)
  })
}

// Returns the spots with one more, for a new wish, and without any later items that are in its way.
fn make_room(
  puzzle: Puzzle,
  search: Search,
  wish: Wish,
  at: Size,
  radii: [F64],
  spots: [Spot],
) -> List<Spot>? {
  // These are the spots again, all on the turn of the circle that ends at the new one.
  behind = spots[..at] + spots[at..].map(spot => spot.a_turn_earlier())

  among_earlier =
    try spot_ahead(puzzle, search, wish, radii, behind.filter(spot => spot.item < wish.item))
  added = spot_ahead(puzzle, search, wish, radii, behind) else among_earlier

  var proposed: List<Spot> = [added]
  for i, other in behind {
    (low, high) = angles_ahead(puzzle, [other], added.radius)
    is_clear = low <= added.angle <= high and added.box.clears(other.box, puzzle.room.gap)
    if is_clear { proposed.push(spots[i]) }
  }

  proposed
}

// Returns a free spot that's past all the others and short of their next turn, trying the wish's
// own angle first.
fn spot_ahead(puzzle: Puzzle, search: Search, wish: Wish, radii: [F64], others: [Spot]) -> Spot? {
  for radius in radii {
    (low, high) = angles_ahead(puzzle, others, radius)
    if not (low <= high) { continue }

    lane = search.lane(puzzle, wish, radius)
    turns = (((low + high) / 2.0 - wish.angle) / 360.0).round()
    goal = (wish.angle + turns * 360.0).clamp(low, high)
    found = lane.slide(puzzle.room, goal, high, :clockwise, :all_of(others))
      else lane.slide(puzzle.room, low, goal, :counterclockwise, :all_of(others))
    if found is not none { return found }
  }

  none
}

// Returns the least and greatest angles on a ring that are spaced from the others, and in the fan.
fn angles_ahead(puzzle: Puzzle, others: [Spot], radius: F64) -> (F64, F64) {
  claim not (result.0 < puzzle.fan.start or result.1 > puzzle.fan.end)

  var low = puzzle.fan.start, high = puzzle.fan.end
  for other in others {
    spacing = puzzle.spacing(other.radius, radius)
    low = max(low, other.angle + spacing)
    high = min(high, other.angle + 360.0 - spacing)
  }

  (low, high)
}
