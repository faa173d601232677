// Fits a crowded first menu, by holding its first label still while the others go around.
//
// A plain sweep lets the last labels push the first along, lap after lap. On a ring that's nearly
// full, it can run out of laps before the ends meet, or pass over the few places where they do. On
// two rings, an odd number of labels can swap rings on every lap, and never meet.

part of sweeps

// The first label is pinned at every multiple of this many degrees. There are more pairs of rings
// to try, and they leave more ways to fit.
const one_ring_step = 1.0
const two_ring_step = 10.0

// These estimate how many more labels another pin could fit on two rings: one on each ring where
// the lap's ends meet, and one in twenty because wide labels pack differently at other angles.
// Allowing for more would spend more laps on lists that can't fit.
const gain_at_the_ends = 2
const labels_per_gain = 20

// Tries the first label at each place within its slack, until the others fit in one lap from it.
fn pinned_sweep(puzzle: Puzzle, lanes: [List<Lane>], slack: Slack) -> List<Spot>? {
  proved require are_lanes_of(puzzle, lanes)

  claim if result is some(found) { puzzle.is_solved_by(found) }

  wish = puzzle.wishes.first() else return []
  pin_slack = min(slack.of(0), 180.0)
  has_two_rings = lanes[0].size > 1
  step = if has_two_rings { two_ring_step } else { one_ring_step }
  for lane in lanes[0] {
    var from = wish.angle - pin_slack

    // There's at most one pin to a degree, besides the first.
    for attempt in 0..=360 {
      first = pin_between(puzzle, lane, from, wish.angle + pin_slack) else break
      from = ((first.angle / step).floor() + 1.0) * step
      lap = lap_from(puzzle, first, lanes, slack)

      // If even the earliest pin pushes a label out of its slack, a later one seldom helps.
      if lap is none and attempt == 0 { break }
      spots = lap else continue
      if spots.size == puzzle.wishes.size and puzzle.fit_together(spots) { return spots }
      if has_two_rings and is_far_short(puzzle, spots) { break }
    }
  }

  none
}

// Whether a lap left out more labels than another pin could make room for, on two uncut rings.
fn is_far_short(puzzle: Puzzle, spots: [Spot]) -> Bool {
  puzzle.wishes.size - spots.size > gain_at_the_ends + spots.size / labels_per_gain
}

// Returns the first wish's earliest spot from one angle to another.
fn pin_between(puzzle: Puzzle, lane: Lane, from: F64, to: F64) -> Spot? {
  proved require puzzle.wishes.size > 0 and is_lane_of(puzzle, puzzle.wishes[0], lane)

  claim if result is some(found) { puzzle.suits(puzzle.wishes[0], found) }

  (low, high) = (max(from, puzzle.fan.start), min(to, puzzle.fan.end))
  lane.slide(puzzle.room, low, high, :clockwise, :all_of([]))
}

// Puts each label after the first at its earliest spot, and stops if one would run into the first
// on every ring. Returns none if one runs out of slack instead.
fn lap_from(puzzle: Puzzle, first: Spot, lanes: [List<Lane>], slack: Slack) -> List<Spot>? {
  proved require are_lanes_of(puzzle, lanes)
    and puzzle.wishes.size > 0
    and puzzle.suits(puzzle.wishes[0], first)

  claim if result is some(found) { puzzle.suits_each(found) }

  var spots: List<Spot> = [first]
  for i in 1..puzzle.wishes.size {
    // next_spot only offers spots that are within the slack.
    var has_slack = false
    best = next_spot(puzzle, lanes[i], i, spots, slack.of(i), spot => {
      has_slack = true
      may_follow(puzzle, spots, spot)
    })

    if not has_slack { return none }
    spots.push(best else break)
  }

  spots
}

// Whether a new last spot is clear of all the others, and short of the first one's next turn.
fn may_follow(puzzle: Puzzle, spots: [Spot], spot: Spot) -> Bool {
  puzzle.is_spaced(spot, spots[0].a_turn_later())
    and Others.all_of(spots).blocker(spot, puzzle.room.gap) is none
}
