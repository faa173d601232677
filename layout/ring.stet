// Fits labels around rings whose radii are already chosen, in order and near their preferred
// angles.
//
// Angles here aren't wrapped. They rise from the first label to the last, by less than a full turn,
// so circular order is plain order.

part gaps, proofs/ring

import ./geometry { Point, Rect, is_past, turn_between, wrap }
import ./lanes { Lane, Search, are_lanes_of, detour }
import ./room { Room, Track }
import ./settling { polish, settle }
import ./sweeps { Sweep, sweep }

// A label may be this many degrees too near its neighbor or outside its fan, or rounding would
// spoil an exact fit.
pub const rounding = 1e-9

// A label that's within this many degrees of its nearest free angle has hardly been pushed.
const slight_push = 5.0

// The search for the least slack halves its range this many times, which leaves about 0.2 degrees.
const slack_halvings = 11

// What one item asks for. `item` is its position in the caller's list.
pub data Wish { item: Size, width: F64, height: F64, angle: F64 }

pub fn Wish.is_no_larger(self, other: Wish) -> Bool {
  @width <= other.width and @height <= other.height
}

// Sorts wishes as a puzzle needs them. Those that share an angle keep the caller's order.
pub fn by_angle(wishes: [Wish]) -> List<Wish> {
  claim if wishes.all(wish => not wish.angle.is_nan()) { is_by_angle(result) }
  claim every item: Size {
    result.count(wish => wish.item == item) == wishes.count(wish => wish.item == item)
  }

  wishes.sorted_by(wish => (wish.angle, wish.item))
}

pub data Spot { item: Size, radius: F64, angle: F64, box: Rect }

fn Spot.a_turn_earlier(self) -> Spot { Spot { ..self, angle: @angle - 360.0 } }

pub fn Spot.a_turn_later(self) -> Spot { Spot { ..self, angle: @angle + 360.0 } }

// The wishes are sorted by angle. Neighbors on a ring are kept `min_wedge` degrees apart, and every
// label's angle is in the fan.
pub data Puzzle { room: Room, wishes: List<Wish>, min_wedge: F64, fan: Fan = all_around }
  where 1.0 <= min_wedge <= 180.0

// This names each field, since `..self` would first copy the old wishes, and there may be 100,000.
pub fn Puzzle.with_wishes(self, take wishes: List<Wish>) -> Puzzle {
  Puzzle { room: @room, wishes, min_wedge: @min_wedge, fan: @fan }
}

// Returns the same puzzle for just some of its items.
pub fn Puzzle.only(self, items: [Size]) -> Puzzle {
  @with_wishes(@wishes.filter(wish => items.has(wish.item)))
}

// The least and greatest angles that a label may have. `turn` is how far a submenu's fan has turned
// clockwise from its parent. A submenu's fan has ends even if it's a full circle wide.
pub data Fan { start: F64, end: F64, turn: F64 = 0.0, has_ends: Bool = true }
  where -1440.0 <= start <= end <= 1440.0

// A first menu's labels can go all the way around. These angles are whole turns beyond any wish, so
// they restrict nothing, but they do limit the rounding that proofs have to allow for.
pub const all_around = Fan { start: -1440.0, end: 1440.0, has_ends: false }

pub fn Fan.around(direction: F64, width: F64) -> Fan {
  reach = width / 2.0 + rounding
  Fan { start: direction - reach, end: direction + reach }
}

// Turns a fan that's centered on its parent.
pub fn Fan.turned(self, turn: F64) -> Fan {
  Fan { ..self, start: @start + turn, end: @end + turn, turn }
}

// With this much slack, a label may go anywhere in the fan.
fn Fan.full_slack(self) -> F64 { 360.0 + @turn.abs() }

// Returns a spot for each wish at exactly its angle, or none if anything is in the way.
pub fn Puzzle.as_preferred(self, radius: F64) -> List<Spot>? {
  claim if result is some(found) { @is_solved_by(found) }
  claim if @is_unobstructed(radius) { result is not none }
  claim if result is some(found) { @is_as_preferred(found, radius) }

  spots = @wishes.map(wish => spot_on(@track(wish, radius), wish.item, wish.angle))
  prove if @is_unobstructed(radius) { are_apart(spots, @room.gap) }
  prove every i in 0..spots.size {
    if @is_unobstructed(radius) { @is_spaced(spot_before(spots, i), spots[i]) }
  } by {
    prove spots[i].angle.abs() <= 1440.0 and spots[spots.size - 1].angle.abs() <= 1440.0
    prove spot_before(spots, i).angle.abs() <= 1801.0
    prove spots[i].angle - 360.0 + @min_wedge <= spots[i].angle
    prove spot_before(spots, i).angle + @min_wedge <= spots[i].angle
  }

  if @allows(spots) { spots } else { none }
}

// Whether two wishes are too near in angle for any ring to give them both their own.
pub fn Puzzle.has_rivals(self) -> Bool {
  claim every radius: F64 {
    if result { not @is_unobstructed(radius) }
  }

  for i in 1..@wishes.size {
    if @wishes[i - 1].angle + @min_wedge > @wishes[i].angle + rounding { return true }
  }

  false
}

// Whether solve would succeed, which takes much less work to find out.
pub fn Puzzle.can_solve(self, radii: [F64], search: Search, kind: Sweep) -> Bool {
  @has_degrees_for(@wishes.size, radii.size)
    and sweep(self, search.lanes(self, radii), kind, _ => @fan.full_slack()) is not none
}

// Returns a spot for each wish, on any of the rings, or none if it finds no way to fit them. One
// kind of sweep finds a fit, and the other looks for one that's nearer to the preferred angles.
pub fn Puzzle.solve(
  self,
  radii: [F64],
  search: Search,
  finding: Sweep,
  tightening: Sweep,
) -> List<Spot>? {
  claim if result is some(found) { @is_solved_by(found) }

  if not @has_degrees_for(@wishes.size, radii.size) { return none }
  lanes = search.lanes(self, radii)

  // A label that points straight at an obstacle is as near to its angle on either side. Sharing one
  // slack with the others would let it take the side where it pushes them, so that comes second.
  detours = List.filled_by(@wishes.size, i => detour(@wishes[i], lanes[i]))
  @tightest_fit(lanes, detours, slight_push, finding, tightening) else @tightest_fit(
    lanes,
    List.filled(@wishes.size, 0.0),
    @fan.full_slack(),
    finding,
    tightening,
  )
}

// Finds the least slack, up to a limit, at which the labels fit. Each also gets its own allowance.
fn Puzzle.tightest_fit(
  self,
  lanes: [List<Lane>],
  allowances: [F64],
  limit: F64,
  finding: Sweep,
  tightening: Sweep,
) -> List<Spot>? {
  proved require are_lanes_of(self, lanes)

  claim if result is some(found) { @is_solved_by(found) }

  var too_little = 0.0, slack = limit
  var spots = try sweep(self, lanes, finding, i => allowances[i] + limit)
  for _ in 0..slack_halvings {
    middle = (too_little + slack) / 2.0
    if sweep(self, lanes, tightening, i => allowances[i] + middle) is some(closer) {
      spots = closer
      slack = middle
    } else {
      too_little = middle
    }
  }

  settle(self, lanes, edit spots, slack)
  spots
}

// Like solve, but works harder on a crowded ring, which is too slow to do for every choice of
// radii. Such a ring may only fit at a few rotations, and a sweep can pass over a narrow one.
pub fn Puzzle.solve_carefully(self, radii: [F64], search: Search, kind: Sweep) -> List<Spot>? {
  claim if result is some(found) { @is_solved_by(found) }

  var spots = try @solve(radii, search, kind, if kind is :plain { :patient } else { kind })
  polish(self, search.lanes(self, radii), edit spots)
  spots
}

// Returns spots on one ring that are all within a limit of their angles, if pinning the wish at a
// position finds them.
pub fn Puzzle.solve_within(
  self,
  radius: F64,
  search: Search,
  limit: F64,
  pin: Size,
) -> List<Spot>? {
  claim if result is some(found) { @is_solved_by(found) }

  // The pinned wish has to come first, so the ones before it are a turn later for now.
  later = @wishes[..pin].map(wish => Wish { ..wish, angle: wish.angle + 360.0 })
  rotated = @with_wishes(@wishes[pin..] + later)
  lanes = search.lanes(rotated, [radius])
  allowances = List.filled(@wishes.size, 0.0)
  var spots = try rotated.tightest_fit(lanes, allowances, limit, :pinned, :pinned)
  for i in spots.size - pin..spots.size { spots[i].angle -= 360.0 }
  @checked(spots)
}

// Returns how many degrees a spot is from the angle that was asked for.
pub fn Wish.drift(self, spot: Spot) -> F64 {
  claim result.is_nan() or 0.0 <= result <= 180.0

  turn_between(@angle, spot.angle).abs()
}

pub fn Puzzle.has_degrees_for(self, label_count: Size, ring_count: Size) -> Bool {
  F64(label_count) * @min_wedge <= F64(ring_count) * 360.0
}

pub fn Puzzle.track(self, wish: Wish, radius: F64) -> Track {
  Track { center: @room.center, radius, width: wish.width, height: wish.height }
}

// Whether a wish could have its angle on a ring, if there were no others.
pub fn Puzzle.has_own_place(self, wish: Wish, radius: F64) -> Bool {
  @fan.start <= wish.angle <= @fan.end and @room.admits(@track(wish, radius).box_at(wish.angle))
}

pub fn spot_on(track: Track, item: Size, angle: F64) -> Spot {
  Spot { item, radius: track.radius, angle, box: track.box_at(angle) }
}

// Returns the least angle between consecutive labels. Labels on different rings need only half as
// much, which still leaves all of it between the ones on either side.
pub fn Puzzle.spacing(self, radius: F64, next_radius: F64) -> F64 {
  if radius == next_radius { @min_wedge } else { @min_wedge / 2.0 }
}

pub fn Puzzle.is_spaced(self, spot: Spot, next: Spot) -> Bool {
  spot.angle + @spacing(spot.radius, next.radius) <= next.angle + rounding
}

// Whether the spots keep every rule.
pub fn Puzzle.allows(self, spots: [Spot]) -> Bool {
  spots.all(spot => @fan.start <= spot.angle <= @fan.end and @room.admits(spot.box))
    and @fit_together(spots)
}

// Whether the spots are in order and clear of each other.
pub fn Puzzle.fit_together(self, spots: [Spot]) -> Bool {
  claim if result { are_apart(spots, @room.gap) }
  claim if are_apart(spots, @room.gap) and @are_spaced(spots) { result }
  claim if result and spots.all(spot => @fan.start <= spot.angle <= @fan.end) {
    go_around_once(spots)
  }

  for i, spot in spots {
    invariant every k in 0..i {
      if @fan.start <= spots[k].angle <= @fan.end and spot_before(spots, k).angle.abs() <= 1800.0 {
        is_past(spots[k].angle, spot_before(spots, k).angle)
      }
    }

    if not @is_spaced(spot_before(spots, i), spot) { return false }
    if not spots[..i].all(other => spot.box.clears(other.box, @room.gap)) { return false }
  }

  true
}

// Returns the box of a label that's in a spot's way.
pub fn Puzzle.blocker(self, others: [Spot], spot: Spot) -> Rect? {
  others.first_where(other => not spot.box.clears(other.box, @room.gap))?.box
}

// Returns the previous spot around the circle. For the first, that's the last, one turn earlier.
pub fn spot_before(spots: [Spot], i: Size) -> Spot {
  if i > 0 { spots[i - 1] } else { spots[spots.size - 1].a_turn_earlier() }
}

pub fn spot_after(spots: [Spot], i: Size) -> Spot {
  if i + 1 < spots.size { spots[i + 1] } else { spots[0].a_turn_later() }
}

pub fn Puzzle.total_drift(self, spots: [Spot]) -> F64 {
  var total = 0.0
  for i, wish in @wishes { total += wish.drift(spots[i]) }
  total
}

pub fn Puzzle.worst_drift(self, spots: [Spot]) -> F64 {
  var worst = 0.0
  for i, wish in @wishes { worst = max(worst, wish.drift(spots[i])) }
  worst
}

// Whether each wish has a spot of its own, and those are apart and in order.
pub spec fn Puzzle.is_solved_by(self, spots: [Spot]) -> Bool {
  spots.size == @wishes.size
    and @suits_each(spots)
    and are_apart(spots, @room.gap)
    and go_around_once(spots)
}

// Whether nothing is in the way of any wish's own angle, on a ring.
pub spec fn Puzzle.is_unobstructed(self, radius: F64) -> Bool {
  every i, wish in @wishes {
    @fan.start <= wish.angle <= @fan.end
      and @room.admits(@wished_box(wish, radius))
      and every k in 0..i {
        @wished_box(wish, radius).clears(@wished_box(@wishes[k], radius), @room.gap)
          and @wishes[k].angle + @min_wedge <= wish.angle
          and wish.angle - 360.0 + @min_wedge <= @wishes[k].angle
      }
  }
}

pub spec fn Puzzle.wished_box(self, wish: Wish, radius: F64) -> Rect {
  Rect.around(@room.center.moved(wish.angle, radius), wish.width, wish.height)
}

pub spec fn Puzzle.is_as_preferred(self, spots: [Spot], radius: F64) -> Bool {
  every spot in spots {
    identical(spot.radius, radius)
      and any wish in @wishes { spot.item == wish.item and identical(spot.angle, wish.angle) }
  }
}

spec fn Puzzle.are_spaced(self, spots: [Spot]) -> Bool {
  every i in 0..spots.size { @is_spaced(spot_before(spots, i), spots[i]) }
}

// The later wishes may have no spots yet.
pub spec fn Puzzle.suits_each(self, spots: [Spot]) -> Bool {
  spots.size <= @wishes.size and every i in 0..spots.size { @suits(@wishes[i], spots[i]) }
}

pub spec fn Puzzle.suits(self, wish: Wish, spot: Spot) -> Bool {
  is_spot_of(wish, spot, @room.center)
    and @room.admits(spot.box)
    and @fan.start <= spot.angle <= @fan.end
}

pub spec fn is_spot_of(wish: Wish, spot: Spot, center: Point) -> Bool {
  spot.item == wish.item
    and spot.box.is_at(center, spot.angle, spot.radius, wish.width, wish.height)
}

// Whether the angles rise from each spot to the next, and from the last to the first's next turn.
pub spec fn go_around_once(spots: [Spot]) -> Bool {
  (every i in 1..spots.size { is_past(spots[i].angle, spots[i - 1].angle) })
    and (spots.size == 0 or is_past(spots[0].angle, spots[spots.size - 1].angle - 360.0))
}

pub spec fn are_apart(spots: [Spot], gap: F64) -> Bool {
  every i in 0..spots.size {
    every k in 0..i { spots[i].box.clears(spots[k].box, gap) }
  }
}

pub spec fn is_by_angle(wishes: [Wish]) -> Bool {
  every i in 0..wishes.size {
    not wishes[i].angle.is_nan() and every k in 0..i { is_no_later(wishes[k], wishes[i]) }
  }
}

pub spec fn comes_first(wishes: [Wish], first: Int, second: Int) -> Bool {
  any a in wishes {
    any b in wishes { a.item == first and b.item == second and is_no_later(a, b) }
  }
}

spec fn is_no_later(a: Wish, b: Wish) -> Bool {
  a.angle < b.angle or (a.angle == b.angle and a.item <= b.item)
}
