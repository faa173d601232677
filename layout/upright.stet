// Looks for a better ring for a first menu whose labels are far from their angles.

import ./cost { cost_of }
import ./lanes { Search }
import ./puzzle { Puzzle, Spot }
import ./ring { solve_within }
import ./settling { polish }

// A finished layout is compared with those whose worst placed label is this many degrees nearer.
const much_nearer = 30.0

// Pinning one label finds most of those. Up to three more are tried, a quarter of the way around
// from each other, while the labels are over this many degrees from their angles on average.
const turned_around = 60.0

// A crowded first menu may have been turned around, because the sweeps missed a ring that only just
// holds it. This moves it to such a ring, if that's much nearer and costs less, and says if it did.
pub fn turn_upright(puzzle: Puzzle, radii: [F64], search: Search, edit spots: List<Spot>) -> Bool {
  proved require puzzle.is_solved_by(spots)

  claim puzzle.is_solved_by(spots)
  claim if puzzle.keeps_angles(old spots) { identical(spots, old spots) }

  if puzzle.fan.has_ends { return false }
  var has_moved = false, solved = List<F64>()
  for quarter in [0, 2, 1, 3] {
    limit = puzzle.worst_drift(spots) - much_nearer
    if limit <= 0.0 { break }
    for radius in radii {
      // Another pin would find much the same layout there, and can take far longer.
      if solved.has(radius) { continue }
      nearer = solve_within(puzzle, radius, search, limit, spots.size * quarter / 4) else continue
      solved.push(radius)
      if cost_of(puzzle.wishes, nearer, radii[0]) < cost_of(puzzle.wishes, spots, radii[0]) {
        spots = nearer
        polish(puzzle, search.lanes(puzzle, [radius]), edit spots)
        has_moved = true
      }
    }

    if puzzle.total_drift(spots) <= turned_around * F64(spots.size) { break }
  }

  has_moved
}
