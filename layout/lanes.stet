// Finds the places that are open to a label on a ring, and slides it along to a free one.

part proofs/lanes

import ./geometry { Rect, turn_between, wrap }
import ./puzzle { Puzzle, Spot, Wish, spot_on }
import ./room { Arc, Room, Survey, Track }

// A label stops this many degrees past a point of contact, so that rounding can't leave it
// touching.
const nudge = 0.001

// How a puzzle is searched.
pub data Search {
  // A thorough search also tries the narrow places at the wishes' own angles.
  is_thorough: Bool = false,
  // This only saves time, and has to be of the puzzle's room.
  survey: Frozen<Survey>? = none,
}

// The places that are open to one item on one ring. If it only just fits at its own angle, the arcs
// may not have that place, so a thorough search notes it as `narrow_place`.
pub data Lane { item: Size, track: Track, arcs: List<Arc>, narrow_place: F64? }

pub table Way      | sign: F64 {
  clockwise        | 1.0
  counterclockwise | -1.0
}

// The labels on the same level that a sliding one has to clear.
pub type Others =
  | all_of([Spot])
  // The sliding label's own spot is at this position.
  | all_but([Spot], Size)
  // The same, but only those in the half turn behind it. In a sweep, one that's further back is
  // really ahead, and it will move on when its own turn comes.
  | behind([Spot], Size)

// Returns the box of the first of them that's in a spot's way.
pub fn Others.blocker(self, spot: Spot, gap: F64) -> Rect? {
  claim if result is none and self is :all_but(given, own) { clears_others(given, own, spot, gap) }

  match self {
    :all_of(spots) => for other in spots {
      if not spot.box.clears(other.box, gap) { return other.box }
    }
    :all_but(spots, i) => for k, other in spots {
      if k != i and not spot.box.clears(other.box, gap) { return other.box }
    }
    :behind(spots, i) => for k, other in spots {
      behind = spot.angle - other.angle + (if k > i { 360.0 } else { 0.0 })
      if k != i and behind <= 180.0 and not spot.box.clears(other.box, gap) { return other.box }
    }
  }

  none
}

// Returns each wish's lane on each ring.
pub fn Search.lanes(self, puzzle: Puzzle, radii: [F64]) -> List<List<Lane>> {
  claim are_lanes_of(puzzle, result)

  puzzle.wishes.map(wish => radii.map(radius => @lane(puzzle, wish, radius)))
}

pub fn Search.lane(self, puzzle: Puzzle, wish: Wish, radius: F64) -> Lane {
  track = puzzle.track(wish, radius)
  arcs = @survey?.arcs_on(track) else puzzle.room.usable_arcs(track)
  is_narrow = @is_thorough and just_fits(puzzle, wish, radius)
  Lane { item: wish.item, track, arcs, narrow_place: if is_narrow { wish.angle } else { none } }
}

// Whether a wish's own place on a ring is free, but so tight between the screen's edges that a
// slide could step over it.
pub fn just_fits(puzzle: Puzzle, wish: Wish, radius: F64) -> Bool {
  // This is asked of every item in a long list, at every turn. The edges come first because they
  // rule out nearly all of them, for much less work than the hand and the other labels take.
  track = puzzle.track(wish, radius)
  not [-nudge, nudge].any(step => puzzle.room.screen.encloses(track.box_at(wish.angle + step)))
    and puzzle.has_own_place(wish, radius)
}

// Returns how many degrees a wish would have to move if there were no others.
pub fn detour(wish: Wish, lanes: [Lane]) -> F64 {
  var least = 180.0
  for lane in lanes {
    if lane.narrow_place is not none { return 0.0 }
    for arc in lane.arcs {
      if arc.start <= wrap(wish.angle) <= arc.end { return 0.0 }
      for end in [arc.start, arc.end] { least = min(least, turn_between(wish.angle, end).abs()) }
    }
  }

  least
}

// Returns the free spot with the least angle from low to high, counting the narrow place.
// This and slide are inline because on a tight screen most slides end at once, so the calls count.
pub inline fn Lane.earliest(self, room: Room, low: F64, high: F64, others: Others) -> Spot? {
  proved require not (low < -1440.0 or high > 1440.0)

  claim if result is some(found) { @offers(room, low, high, found) }

  slid = @slide(room, low, high, :clockwise, others)
  own = @narrow_place else return slid
  angle = own + ((low - own) / 360.0).ceil() * 360.0
  if not (low <= angle <= (slid?.angle else high)) { return slid }
  @slide(room, angle, angle, :clockwise, others) else slid
}

// Returns the free spot from low to high that's nearest to an aim, on either side of it.
pub fn Lane.nearest_to(self, aim: F64, room: Room, low: F64, high: F64, others: Others) -> Spot? {
  proved require -1440.0 <= low <= high <= 1440.0

  claim if result is some(found) {
    @offers(room, low, high, found) and others.blocker(found, room.gap) is none
  }

  goal = aim.clamp(low, high)
  ahead = @slide(room, goal, high, :clockwise, others)
  behind = @slide(room, low, goal, :counterclockwise, others)
  if ahead is some(a) and behind is some(b) and goal - b.angle < a.angle - goal { return behind }
  ahead else behind
}

// Returns the first free spot on the way between two angles, by jumping to the next usable arc or
// past the box that's in the way.
pub inline fn Lane.slide(self, room: Room, low: F64, high: F64, way: Way, others: Others) -> Spot? {
  proved require not (low < -1440.0 or high > 1440.0)

  claim if result is some(found) {
    @offers(room, low, high, found) and others.blocker(found, room.gap) is none
  }

  var angle = if way is :clockwise { low } else { high }
  while low <= angle <= high {
    decreases steps_left(angle, way)

    spot = spot_on(@track, @item, angle)
    marks = if room.admits(spot.box) {
      box = others.blocker(spot, room.gap) else return spot
      @track.contacts(box, room.gap)
    } else {
      @arcs.map(arc => if way is :clockwise { arc.start } else { arc.end })
    }

    distance = try distance_past_next(marks, angle, way)
    proof sliding_uses_a_step(angle, way, distance)
    angle += way.sign * distance
  }

  none
}

// Returns the turn that goes just past the next mark. One that rounding put just behind counts.
fn distance_past_next(marks: [F64], angle: F64, way: Way) -> F64? {
  claim if result is some(distance) { not (distance < nudge / 2.0) }

  var least: F64? = none
  for mark in marks {
    distance = wrap((mark - angle) * way.sign + nudge / 2.0) + nudge / 2.0
    least = min(distance, least else distance)
  }

  least
}

// Whether a spot is on the lane, between two angles, and the room admits it.
pub spec fn Lane.offers(self, room: Room, low: F64, high: F64, spot: Spot) -> Bool {
  identical(spot, spot_on(@track, @item, spot.angle))
    and room.admits(spot.box)
    and low <= spot.angle <= high
}

pub spec fn are_lanes_of(puzzle: Puzzle, lanes: [List<Lane>]) -> Bool {
  lanes.size == puzzle.wishes.size and every i in 0..lanes.size {
    every lane in lanes[i] { is_lane_of(puzzle, puzzle.wishes[i], lane) }
  }
}

pub spec fn is_lane_of(puzzle: Puzzle, wish: Wish, lane: Lane) -> Bool {
  lane.item == wish.item and identical(lane.track, puzzle.track(wish, lane.track.radius))
}

pub spec fn clears_others(spots: [Spot], i: Int, spot: Spot, gap: F64) -> Bool {
  every k in 0..spots.size { k == i or spot.box.clears(spots[k].box, gap) }
}
