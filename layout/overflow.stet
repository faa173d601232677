// Chooses which items to show when they don't all fit.

import ./attempts { Fit, find_fit }
import ./lanes { Search, just_fits }
import ./puzzle { Puzzle, Wish, by_angle }
import ./radii { diagonal, just_inside, next_ring }

// Searching every choice of rings only to refuse an item takes longer the more items are kept. Once
// the refused times the kept pass this, the rings are settled, and later items have to fit those.
const ring_search_budget = 100

// A long list may have any number of items that want the same narrow place. Once more than this
// many have been refused, a thorough search skips an item if one that's no larger was refused at
// the same angle.
const many_refusals = 100

// Goes down the caller's list, keeping each item that fits with the ones kept so far.
pub fn items_that_fit(puzzle: Puzzle, radii: [F64], search: Search) -> List<Size> {
  var kept = List<Wish>(), refused = List<Wish>()
  var last_fit: Fit? = none
  for wish in puzzle.wishes.sorted_by(each => each.item) {
    if is_ruled_out(puzzle, wish, radii, search, kept, refused) { continue }

    larger = puzzle.with_wishes(by_angle(copy kept + [wish]))
    may_search = refused.size * kept.size <= ring_search_budget
    if last_fit is some(fit) and fit.carries_over_to(larger, radii, search) {
      kept = larger.wishes
    } else if may_search and find_fit(larger, radii, search) is some(fit) {
      kept = larger.wishes
      last_fit = fit
    } else {
      refused.push(wish)
    }
  }

  kept.map(wish => wish.item)
}

// Once an item is refused, a larger one isn't tried, which makes a long list cheap. A thorough
// search still tries it if it has a place that the smaller ones weren't offered.
fn is_ruled_out(
  puzzle: Puzzle,
  wish: Wish,
  radii: [F64],
  search: Search,
  kept: [Wish],
  refused: [Wish],
) -> Bool {
  if not refused.any(other => other.is_no_larger(wish)) { return false }
  if not (search.is_thorough and has_narrow_place(puzzle, wish, radii, kept.is_empty())) {
    return true
  }

  refused.size > many_refusals
    and refused.any(other => other.angle == wish.angle and other.is_no_larger(wish))
}

// Whether a wish has a place at its own angle that a quick search can miss. That's one where it
// just fits, or any at all if it would be the first item shown, since the ones that were refused
// before it can't have been tried on that ring.
pub fn has_narrow_place(puzzle: Puzzle, wish: Wish, radii: [F64], is_first: Bool) -> Bool {
  // The hand and the other labels leave the most room on the largest ring that's on the screen.
  largest = min(
    puzzle.room.distance_to_edge(wish.angle, wish.width, wish.height),
    next_ring(radii[radii.size - 1], diagonal(wish, puzzle.room.gap)),
  )
  largest >= radii[0] and [largest, largest * just_inside].any(radius => {
    if is_first { puzzle.has_own_place(wish, radius) } else { just_fits(puzzle, wish, radius) }
  })
}
