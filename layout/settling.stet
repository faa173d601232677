// Brings the labels of a layout back toward their preferred angles.

part proofs/settling

import ./geometry { is_past, turn_between }
import ./lanes { Lane, are_lanes_of, clears_others, is_lane_of }
import ./puzzle {
  Puzzle, Spot, Wish, go_around_once, is_spot_of, rounding, spot_after, spot_before, spot_on,
}

// Labels return toward their preferred angles in this many stages, so that a crowd shares its room.
const settling_stages = 8

// A move that gains fewer degrees than this isn't made, unless it reaches the preferred angle.
const least_gain = 0.01

// A ring turns as a whole in steps of this many degrees, which is about as much slack as the search
// for the least one leaves over.
const turning_step = 0.2

// A sweep uses all of its slack on every label, though only the worst placed may need it. This
// brings each one back as far as the others allow.
pub fn settle(puzzle: Puzzle, lanes: [List<Lane>], edit spots: List<Spot>, slack: F64) {
  proved require are_lanes_of(puzzle, lanes) and puzzle.is_solved_by(spots)

  claim puzzle.is_solved_by(spots)
  claim moves_left(puzzle, spots) <= moves_left(puzzle, old spots)

  for stage in reverse 1..settling_stages {
    _ = draw_in(puzzle, lanes, edit spots, slack * F64(stage) / F64(settling_stages))
  }

  while draw_in(puzzle, lanes, edit spots, 0.0)
      or turn_together(puzzle, edit spots, [turning_step, -turning_step]) {
    decreases moves_left(puzzle, spots)
  }
}

// Looks for the longer moves that settling leaves out.
pub fn polish(puzzle: Puzzle, lanes: [List<Lane>], edit spots: List<Spot>) {
  proved require are_lanes_of(puzzle, lanes) and puzzle.is_solved_by(spots)

  claim puzzle.is_solved_by(spots)

  change_sides(puzzle, lanes, edit spots)
  whole_degrees = List.filled_by(360, i => F64(i - 180))
  while turn_together(puzzle, edit spots, whole_degrees) {
    decreases moves_left(puzzle, spots)

    settle(puzzle, lanes, edit spots, 0.0)
  }
}

// Tries each label that's away from its angle just as far to the other side, and leaves it there if
// that lets others come back.
fn change_sides(puzzle: Puzzle, lanes: [List<Lane>], edit spots: List<Spot>) {
  proved require are_lanes_of(puzzle, lanes) and puzzle.is_solved_by(spots)

  claim puzzle.is_solved_by(spots)

  for i, wish in puzzle.wishes {
    back = turn_between(spots[i].angle, wish.angle)
    if back.abs() < least_gain { continue }

    var changed = copy spots
    changed[i] =
      spot_on(puzzle.track(wish, spots[i].radius), wish.item, spots[i].angle + 2.0 * back)
    if not puzzle.allows(changed) { continue }
    settle(puzzle, lanes, edit changed, 0.0)
    if puzzle.total_drift(changed) < puzzle.total_drift(spots) - least_gain { spots = changed }
  }
}

// Labels that hold each other in place all around a ring can't move one at a time. This makes the
// first of the turns that brings every one nearer to its preferred angle, and says if there was
// one.
fn turn_together(puzzle: Puzzle, edit spots: List<Spot>, turns: [F64]) -> Bool {
  proved require puzzle.is_solved_by(spots)

  claim puzzle.is_solved_by(spots)
  claim moves_left(puzzle, spots) + Int(result) <= moves_left(puzzle, old spots)

  if spots.is_empty() { return false }
  for turn in turns {
    var turned = List<Spot>()
    for i, wish in puzzle.wishes {
      invariant turned.size == i
        and every k in 0..i { is_spot_of(puzzle.wishes[k], turned[k], puzzle.room.center) }
      invariant every k in 0..i { moves_of(puzzle, turned, k) < moves_of(puzzle, spots, k) }

      spot = spot_on(puzzle.track(wish, spots[i].radius), wish.item, spots[i].angle + turn)
      if not is_gain(wish, spots[i], spot) { break }
      turned.push(spot)
    }

    if turned.size == spots.size and puzzle.allows(turned) {
      spots = turned
      return true
    }
  }

  false
}

// Moves each label toward being within the slack of its preferred angle, on any ring, and says if
// any moved.
fn draw_in(puzzle: Puzzle, lanes: [List<Lane>], edit spots: List<Spot>, slack: F64) -> Bool {
  proved require are_lanes_of(puzzle, lanes) and puzzle.is_solved_by(spots)

  claim puzzle.is_solved_by(spots)
  claim moves_left(puzzle, spots) + Int(result) <= moves_left(puzzle, old spots)

  var has_moved = false
  for i in reverse 0..spots.size {
    invariant puzzle.is_solved_by(spots)

    for lane in lanes[i] {
      if puzzle.wishes[i].drift(spots[i]) <= slack { break }
      spot = spot_toward_angle(puzzle, lane, i, spots, slack) else continue
      if is_gain(puzzle.wishes[i], spots[i], spot) {
        proof gaining_uses_a_move(puzzle, spots, spots.with_item_at(i, spot), i)
        spots[i] = spot
        has_moved = true
      }
    }
  }

  has_moved
}

// Returns the free spot between label i's neighbors that's nearest to being within the slack.
fn spot_toward_angle(puzzle: Puzzle, lane: Lane, i: Size, spots: [Spot], slack: F64) -> Spot? {
  proved require puzzle.is_solved_by(spots)
    and i < puzzle.wishes.size
    and is_lane_of(puzzle, puzzle.wishes[i], lane)

  claim if result is some(found) { is_free(puzzle, spots, i, found) }
  claim if result is some(found) { go_around_once(spots.with_item_at(i, found)) }

  (before, after) = (spot_before(spots, i), spot_after(spots, i))
  low = max(before.angle + puzzle.spacing(before.radius, lane.track.radius), puzzle.fan.start)
  high = min(after.angle - puzzle.spacing(lane.track.radius, after.radius), puzzle.fan.end)
  if low > high { return none }

  // A label that was pushed far enough may be nearer to its angle on another turn of the circle,
  // so this looks toward that angle both behind the label and ahead of it.
  (wish, now) = (puzzle.wishes[i], spots[i])
  turns = ((now.angle - wish.angle) / 360.0).floor()
  var best: Spot? = none, least_miss = F64.infinity()
  for preferred in [wish.angle + turns * 360.0, wish.angle + (turns + 1.0) * 360.0] {
    invariant if best is some(each) {
      low <= each.angle <= high and is_free(puzzle, spots, i, each)
    }

    if (preferred.clamp(low, high) - preferred).abs() > wish.drift(now) { continue }
    aim = now.angle.clamp(preferred - slack, preferred + slack)
    spot = lane.nearest_to(aim, puzzle.room, low, high, :all_but(spots, i)) else continue
    if (spot.angle - aim).abs() < least_miss {
      best = spot
      least_miss = (spot.angle - aim).abs()
    }
  }

  // The spacing is at least half a degree, and rounding can't use that up at these angles.
  prove before.angle.abs() <= 1801.0 and after.angle.abs() <= 1801.0
  prove before.angle + 0.4 <= low and high <= after.angle - 0.4
  prove if best is some(each) { go_around_once(spots.with_item_at(i, each)) } by {
    if best is some(chosen) { staying_between_keeps_order(spots, i, chosen) }
  }

  best
}

// Whether a move is worth making. A label can only arrive once, so it can't creep on forever.
fn is_gain(wish: Wish, from: Spot, to: Spot) -> Bool {
  claim if result {
    moves_to_undo(wish.drift(to)) < moves_to_undo(wish.drift(from))
  }

  (drift, new_drift) = (wish.drift(from), wish.drift(to))
  new_drift < drift - least_gain or new_drift < rounding <= drift
}

spec fn is_free(puzzle: Puzzle, spots: [Spot], i: Int, spot: Spot) -> Bool {
  puzzle.wishes.get(i) is some(wish)
    and puzzle.suits(wish, spot)
    and clears_others(spots, i, spot, puzzle.room.gap)
}
