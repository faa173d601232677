// Fits labels around rings whose radii are already chosen, in order and near their preferred
// angles. It sweeps with less and less slack, which is how far a label may be from its angle, and
// then settles the tightest fit.

import ./lanes { Lane, Search, are_lanes_of, detour }
import ./puzzle { Fan, Puzzle, Spot, Wish }
import ./settling { polish, settle }
import ./sweeps { Slack, Sweep, sweep }

// A label that's within this many degrees of its nearest free angle has hardly been pushed.
const slight_push = 5.0

// The search for the least slack halves its range this many times, which leaves about 0.2 degrees.
const slack_halvings = 11

// With this much slack, a label may go anywhere in the fan.
fn full_slack(fan: Fan) -> F64 { 360.0 + fan.turn.abs() }

// Whether solve would succeed, which takes much less work to find out.
pub fn can_solve(puzzle: Puzzle, radii: [F64], search: Search, kind: Sweep) -> Bool {
  if not puzzle.has_degrees_for(puzzle.wishes.size, radii.size) { return false }
  slack = Slack { shared: full_slack(puzzle.fan) }
  sweep(puzzle, search.lanes(puzzle, radii), kind, slack) is not none
}

// Returns a spot for each wish, on any of the rings, or none if it finds no way to fit them. One
// kind of sweep finds a fit, and the other looks for one that's nearer to the preferred angles.
pub fn solve(
  puzzle: Puzzle,
  radii: [F64],
  search: Search,
  finding: Sweep,
  tightening: Sweep,
) -> List<Spot>? {
  claim if result is some(found) { puzzle.is_solved_by(found) }

  if not puzzle.has_degrees_for(puzzle.wishes.size, radii.size) { return none }
  lanes = search.lanes(puzzle, radii)

  // A label that points straight at an obstacle is as near to its angle on either side. Sharing one
  // slack with the others would let it take the side where it pushes them, so that comes second.
  detours = List.filled_by(puzzle.wishes.size, i => detour(puzzle.wishes[i], lanes[i]))
  hardly_pushed = tightest_fit(puzzle, lanes, detours, slight_push, finding, tightening)
  if hardly_pushed is not none { return hardly_pushed }
  tightest_fit(puzzle, lanes, none, full_slack(puzzle.fan), finding, tightening)
}

// Finds the least slack, up to a limit, at which the labels fit. Each may also get an allowance.
fn tightest_fit(
  puzzle: Puzzle,
  lanes: [List<Lane>],
  allowances: [F64]?,
  limit: F64,
  finding: Sweep,
  tightening: Sweep,
) -> List<Spot>? {
  proved require are_lanes_of(puzzle, lanes)

  claim if result is some(found) { puzzle.is_solved_by(found) }

  var too_little = 0.0, slack = limit
  var spots = try sweep(puzzle, lanes, finding, Slack { allowances, shared: limit })
  for _ in 0..slack_halvings {
    middle = (too_little + slack) / 2.0
    if sweep(puzzle, lanes, tightening, Slack { allowances, shared: middle }) is some(closer) {
      spots = closer
      slack = middle
    } else {
      too_little = middle
    }
  }

  settle(puzzle, lanes, edit spots, slack)
  spots
}

// Like solve, but works harder on a crowded ring, which is too slow to do for every choice of
// radii. Such a ring may only fit at a few rotations, and a sweep can pass over a narrow one.
pub fn solve_carefully(puzzle: Puzzle, radii: [F64], search: Search, kind: Sweep) -> List<Spot>? {
  claim if result is some(found) { puzzle.is_solved_by(found) }

  var spots = try solve(puzzle, radii, search, kind, if kind is :plain { :patient } else { kind })
  polish(puzzle, search.lanes(puzzle, radii), edit spots)
  spots
}

// Returns spots on one ring that are all within a limit of their angles, if pinning the wish at a
// position finds them.
pub fn solve_within(
  puzzle: Puzzle,
  radius: F64,
  search: Search,
  limit: F64,
  pin: Size,
) -> List<Spot>? {
  claim if result is some(found) { puzzle.is_solved_by(found) }

  // The pinned wish has to come first, so the ones before it are a turn later for now.
  later = puzzle.wishes[..pin].map(wish => Wish { ..wish, angle: wish.angle + 360.0 })
  rotated = puzzle.with_wishes(puzzle.wishes[pin..] + later)
  lanes = search.lanes(rotated, [radius])
  var spots = try tightest_fit(rotated, lanes, none, limit, :pinned, :pinned)
  for i in spots.size - pin..spots.size { spots[i].angle -= 360.0 }
  puzzle.checked(spots)
}
