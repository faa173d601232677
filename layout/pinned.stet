// Fits a crowded first menu, by holding its first label still while the others go around.
//
// A plain sweep lets the last labels push the first along, lap after lap. On a ring that's nearly
// full, it can run out of laps before the ends meet, or pass over the few places where they do. On
// two rings, an odd number of labels can swap rings on every lap, and never meet.

part of ring

// The first label is pinned at every multiple of this many degrees. There are more pairs of rings
// to try, and they leave more ways to fit.
const one_ring_step = 1.0
const two_ring_step = 10.0

// These estimate how many more labels another pin could fit on two rings: one on each ring where
// the lap's ends meet, and one in twenty because wide labels pack differently at other angles.
// Allowing for more would spend more laps on lists that can't fit.
const gain_at_the_ends = 2
const labels_per_gain = 20

// Returns spots on one ring that are all within a limit of their angles, if pinning the wish at a
// position finds them.
pub fn Puzzle.solve_within(
  self,
  radius: F64,
  search: Search,
  limit: F64,
  pin: Size,
) -> List<Spot>? {
  claim if result is some(found) { @is_solved_by(found) }

  // The pinned wish has to come first, so the ones before it are a turn later for now.
  later = @wishes[..pin].map(wish => Wish { ..wish, angle: wish.angle + 360.0 })
  rotated = @with_wishes(@wishes[pin..] + later)
  lanes = search.lanes(rotated, [radius])
  allowances = List.filled(@wishes.size, 0.0)
  var spots = try rotated.tightest_fit(lanes, allowances, limit, :pinned, :pinned)
  for i in spots.size - pin..spots.size { spots[i].angle -= 360.0 }
  @checked(spots)
}

// Tries the first label at each place within its slack, until the others fit in one lap from it.
fn Puzzle.pinned_sweep(self, lanes: [List<Lane>], slack_of: fn(Size) -> F64) -> List<Spot>? {
  proved require are_lanes_of(self, lanes)

  claim if result is some(found) { @is_solved_by(found) }

  wish = @wishes.first() else return []
  slack = min(slack_of(0), 180.0)
  has_two_rings = lanes[0].size > 1
  step = if has_two_rings { two_ring_step } else { one_ring_step }
  for lane in lanes[0] {
    var from = wish.angle - slack

    // There's at most one pin to a degree, besides the first.
    for attempt in 0..=360 {
      first = @pin_between(lane, from, wish.angle + slack) else break
      from = ((first.angle / step).floor() + 1.0) * step
      lap = @lap_from(first, lanes, slack_of)

      // If even the earliest pin pushes a label out of its slack, a later one seldom helps.
      if lap is none and attempt == 0 { break }
      spots = lap else continue
      if spots.size == @wishes.size and @fit_together(spots) { return spots }
      if has_two_rings and @is_far_short(spots) { break }
    }
  }

  none
}

// Whether a lap left out more labels than another pin could make room for, on two uncut rings.
fn Puzzle.is_far_short(self, spots: [Spot]) -> Bool {
  @wishes.size - spots.size > gain_at_the_ends + spots.size / labels_per_gain
}

// Returns the first wish's earliest spot from one angle to another.
fn Puzzle.pin_between(self, lane: Lane, from: F64, to: F64) -> Spot? {
  proved require @wishes.size > 0 and is_lane_of(self, @wishes[0], lane)

  claim if result is some(found) { @suits(@wishes[0], found) }

  lane.slide(@room, max(from, @fan.start), min(to, @fan.end), :clockwise, _ => none)
}

// Puts each label after the first at its earliest spot, and stops if one would run into the first
// on every ring. Returns none if one runs out of slack instead.
fn Puzzle.lap_from(
  self,
  first: Spot,
  lanes: [List<Lane>],
  slack_of: fn(Size) -> F64,
) -> List<Spot>? {
  proved require are_lanes_of(self, lanes) and @wishes.size > 0 and @suits(@wishes[0], first)

  claim if result is some(found) { @suits_each(found) }

  var spots: List<Spot> = [first]
  for i in 1..@wishes.size {
    invariant @suits_each(spots) and spots.size == i

    var has_slack = false
    best = @next_spot(lanes[i], i, spots, slack_of(i), spot => {
      has_slack = true
      @may_follow(spots, spot)
    })

    if not has_slack { return none }
    spots.push(best else break)
  }

  spots
}

// Whether a new last spot is clear of all the others, and short of the first one's next turn.
fn Puzzle.may_follow(self, spots: [Spot], spot: Spot) -> Bool {
  @is_spaced(spot, spots[0].a_turn_later()) and @blocker(spots, spot) is none
}
