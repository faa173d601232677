// Finds a first fit for a puzzle's labels, by going around the rings in order.

part pinned

import ./lanes { Lane, Others, are_lanes_of, is_lane_of }
import ./puzzle { Puzzle, Spot, spot_before }

// Labels that haven't settled after this many trips around the circle are taken not to fit.
const plain_laps = 4

// A crowded ring turns only a little on each lap, so with few laps it may be left upside down.
const patient_laps = 1024

// The ways to go around the rings, putting each label at its earliest spot.
pub type Sweep =
  // The last labels push the first along, for a few laps.
  | plain
  // The same, for many laps.
  | patient
  // The first label stays where it's put, which finds more ways to fill a circle.
  | pinned

// How many degrees each label may be from its preferred angle: its own allowance, if the labels
// have any, and what all share.
pub data Slack { allowances: [F64]? = none, shared: F64 }

fn Slack.of(self, i: Size) -> F64 {
  if @allowances is some(given) { given[i] + @shared } else { @shared }
}

// Returns a spot for each wish that's within its slack of its angle, if the sweep finds them.
pub fn sweep(puzzle: Puzzle, lanes: [List<Lane>], kind: Sweep, slack: Slack) -> List<Spot>? {
  proved require are_lanes_of(puzzle, lanes)

  claim if result is some(found) { puzzle.is_solved_by(found) }

  match kind {
    :plain => sweep_in_laps(puzzle, lanes, plain_laps, slack)
    :patient => sweep_in_laps(puzzle, lanes, patient_laps, slack)
    :pinned => pinned_sweep(puzzle, lanes, slack)
  }
}

// Goes clockwise, putting each label at the first free angle that's within its slack of its
// preferred one. If the last labels run into the first, another lap pushes those along.
fn sweep_in_laps(puzzle: Puzzle, lanes: [List<Lane>], laps: Size, slack: Slack) -> List<Spot>? {
  proved require are_lanes_of(puzzle, lanes)

  claim if result is some(found) { puzzle.is_solved_by(found) }

  var spots = List<Spot>()
  for _ in 0..laps {
    for i in 0..puzzle.wishes.size {
      invariant puzzle.suits_each(spots) and i <= spots.size

      spot = try next_spot(puzzle, lanes[i], i, spots, slack.of(i), _ => true)
      if i < spots.size { spots[i] = spot } else { spots.push(spot) }
    }

    if puzzle.fit_together(spots) { return spots }
  }

  none
}

// Returns the spot that a sweep gives wish i: of its earliest spots on each ring, the earliest that
// the sweep accepts. Any spots from i on are left from the previous lap.
fn next_spot(
  puzzle: Puzzle,
  lanes: [Lane],
  i: Size,
  spots: [Spot],
  slack: F64,
  accepts: fn(Spot) -> Bool,
) -> Spot? {
  proved require i < puzzle.wishes.size
    and every lane in lanes { is_lane_of(puzzle, puzzle.wishes[i], lane) }

  claim if result is some(found) { puzzle.suits(puzzle.wishes[i], found) }

  var best: Spot? = none
  for lane in lanes {
    var from = max(puzzle.wishes[i].angle - slack, puzzle.fan.start)
    if not spots.is_empty() {
      before = spot_before(spots, i)
      from = max(from, before.angle + puzzle.spacing(before.radius, lane.track.radius))
    }

    to = min(puzzle.wishes[i].angle + slack, puzzle.fan.end)
    spot = lane.earliest(puzzle.room, from, to, :behind(spots, i)) else continue
    if best is some(other) and other.angle <= spot.angle { continue }
    if accepts(spot) { best = spot }
  }

  best
}
