// Finds the places that are open to a label on a ring.

import ./ring { Puzzle, Wish }
import ./room { Arc, Survey, Track }

// How a puzzle is searched.
pub data Search {
  // A thorough search also tries the narrow places at the wishes' own angles.
  is_thorough: Bool = false,
  // This only saves time, and has to be of the puzzle's room.
  survey: Frozen<Survey>? = none,
}

// The places that are open to one item on one ring. If it only just fits at its own angle, the arcs
// may not have that place, so a thorough search notes it as `narrow_place`.
pub data Lane { item: Size, track: Track, arcs: List<Arc>, narrow_place: F64? }

// Returns each wish's lane on each ring.
pub fn Search.lanes(self, puzzle: Puzzle, radii: [F64]) -> List<List<Lane>> {
  claim are_lanes_of(puzzle, result)

  puzzle.wishes.map(wish => radii.map(radius => @lane(puzzle, wish, radius)))
}

pub fn Search.lane(self, puzzle: Puzzle, wish: Wish, radius: F64) -> Lane {
  track = puzzle.track(wish, radius)
  arcs = @survey?.arcs_on(track) else puzzle.room.usable_arcs(track)
  is_narrow = @is_thorough and puzzle.just_fits(wish, radius)
  Lane { item: wish.item, track, arcs, narrow_place: if is_narrow { wish.angle } else { none } }
}

pub spec fn are_lanes_of(puzzle: Puzzle, lanes: [List<Lane>]) -> Bool {
  lanes.size == puzzle.wishes.size and every i in 0..lanes.size {
    every lane in lanes[i] { is_lane_of(puzzle, puzzle.wishes[i], lane) }
  }
}

pub spec fn is_lane_of(puzzle: Puzzle, wish: Wish, lane: Lane) -> Bool {
  lane.item == wish.item and identical(lane.track, puzzle.track(wish, lane.track.radius))
}
