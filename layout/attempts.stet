// The attempts at showing every one of a puzzle's wishes. Both arrange and find_fit go through the
// table below, so they agree on what fits, and a new attempt only needs a row and a method.

import ./cost { cost_of }
import ./lanes { Search }
import ./puzzle { Puzzle, Spot }
import ./radii { double_rings, just_inside, single_rings, uncut_rings }
import ./ring { can_solve, solve, solve_carefully }
import ./sweeps { Sweep }

// The rows are in order of preference: growing the ring comes before moving any label from its
// angle, and that comes before adding a second ring. Where any fit will do, they're tried in
// `fit_order`, which starts with the roomiest and ends with the slowest.
table Attempt      | fit_order: Int {
  preferred_angles | 3
  one_ring         | 2
  two_rings        | 1
  two_pinned_rings | 4
}

const in_fit_order: List<Attempt> = Attempt.all.sorted_by(attempt => attempt.fit_order)

type Method =
  | keep_angles
  // A kind of sweep, and the choices of rings to try it on.
  | sweep(Sweep, List<List<F64>>)

fn Attempt.method(self, puzzle: Puzzle, radii: [F64]) -> Method {
  match self {
    :preferred_angles => :keep_angles
    :one_ring => :sweep(:plain, single_rings(radii))
    :two_rings => :sweep(:plain, double_rings(puzzle, radii))
    :two_pinned_rings => :sweep(:pinned, uncut_rings(puzzle, radii))
  }
}

// Returns the best layout from the first attempt that shows every wish.
pub fn arrange(puzzle: Puzzle, radii: [F64], search: Search) -> List<Spot>? {
  claim if result is some(found) { puzzle.is_solved_by(found) }
  claim every i in 0..radii.size {
    if puzzle.is_unobstructed(radii[i]) {
      result is some(found) and is_familiar(puzzle, found, radii, i)
    }
  }

  for attempt in Attempt.all {
    spots = match attempt.method(puzzle, radii) {
      :keep_angles => at_preferred_angles(puzzle, radii)
      :sweep(kind, choices) => cheapest(puzzle, choices, search, kind, radii[0])
    }

    if spots is not none { return spots }
  }

  none
}

// An attempt that succeeds, and if it sweeps, the position of a choice of rings on which it does.
pub type Fit { attempt: Attempt, choice: Size? = none }

// Returns a fit if arrange would succeed, which takes much less work to find out.
pub fn find_fit(puzzle: Puzzle, radii: [F64], search: Search) -> Fit? {
  for attempt in in_fit_order {
    match attempt.method(puzzle, radii) {
      :keep_angles => if at_preferred_angles(puzzle, radii) is not none { return Fit { attempt } }
      :sweep(kind, choices) => {
        choice = choices.find_last_where(rings => can_solve(puzzle, rings, search, kind))
        if choice is not none { return Fit { attempt, choice } }
      }
    }
  }

  none
}

// Whether it's a plain sweep's choice of rings, and that holds another puzzle's wishes too. The
// other methods are too slow to try on every item of a long list.
pub fn Fit.carries_over_to(self, puzzle: Puzzle, radii: [F64], search: Search) -> Bool {
  @attempt.method(puzzle, radii) is :sweep(:plain, choices)
    and @choice is some(i)
    and can_solve(puzzle, choices[i], search, :plain)
}

// Returns the spots on the smallest ring that gives every item its preferred angle.
fn at_preferred_angles(puzzle: Puzzle, radii: [F64]) -> List<Spot>? {
  claim if result is some(found) { puzzle.is_solved_by(found) }
  claim every i in 0..radii.size {
    if puzzle.is_unobstructed(radii[i]) {
      result is some(found) and is_familiar(puzzle, found, radii, i)
    }
  }

  if puzzle.has_rivals() { return none }
  for radius in radii {
    if puzzle.as_preferred(radius) is some(spots) { return spots }
  }

  // One step can go from a ring that's too tight to one that's off the screen. If any ring between
  // them fits, the largest that's on the screen does.
  limits =
    puzzle.wishes.map(wish => puzzle.room.distance_to_edge(wish.angle, wish.width, wish.height))
  largest = try limits.min_by(limit => limit)
  if not (radii[0] < largest < radii[radii.size - 1]) { return none }
  puzzle.as_preferred(largest) else puzzle.as_preferred(max(largest * just_inside, radii[0]))
}

fn cheapest(
  puzzle: Puzzle,
  choices: [List<F64>],
  search: Search,
  kind: Sweep,
  least_radius: F64,
) -> List<Spot>? {
  claim if result is some(found) { puzzle.is_solved_by(found) }

  costs = choices.filter_map(
    rings => (
      rings,
      cost_of(puzzle.wishes, try solve(puzzle, rings, search, kind, kind), least_radius),
    )
  )
  (best, _) = try costs.min_by(((_, total)) => total)
  solve_carefully(puzzle, best, search, kind)
}

// Whether every spot is at its preferred angle, on one of the radii up to a position.
pub spec fn is_familiar(puzzle: Puzzle, spots: [Spot], radii: [F64], last: Int) -> Bool {
  any k in 0..radii.size { k <= last and puzzle.is_as_preferred(spots, radii[k]) }
}
