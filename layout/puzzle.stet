// The problem of placing one level's labels, and the rules that a solution has to keep.
//
// Angles here aren't wrapped. They rise from the first label to the last, by less than a full turn,
// so circular order is plain order.

part terms, proofs/puzzle

import ./geometry { Point, Rect, is_past, turn_between, wrap }
import ./room { Room, Track }

// A label may be this many degrees too near its neighbor or outside its fan, or rounding would
// spoil an exact fit.
pub const rounding = 1e-9

// What one item asks for. `item` is its position in the caller's list.
pub data Wish { item: Size, width: F64, height: F64, angle: F64 }

pub fn Wish.is_no_larger(self, other: Wish) -> Bool {
  @width <= other.width and @height <= other.height
}

// Returns how many degrees a spot is from the angle that was asked for.
pub fn Wish.drift(self, spot: Spot) -> F64 {
  claim result.is_nan() or 0.0 <= result <= 180.0

  turn_between(@angle, spot.angle).abs()
}

// Sorts wishes as a puzzle needs them. Those that share an angle keep the caller's order.
pub fn by_angle(wishes: [Wish]) -> List<Wish> {
  claim if wishes.all(wish => not wish.angle.is_nan()) { is_by_angle(result) }
  claim every item: Size {
    result.count(wish => wish.item == item) == wishes.count(wish => wish.item == item)
  }

  wishes.sorted_by(wish => (wish.angle, wish.item))
}

pub data Spot { item: Size, radius: F64, angle: F64, box: Rect }

pub fn spot_on(track: Track, item: Size, angle: F64) -> Spot {
  Spot { item, radius: track.radius, angle, box: track.box_at(angle) }
}

pub fn Spot.a_turn_earlier(self) -> Spot { Spot { ..self, angle: @angle - 360.0 } }

pub fn Spot.a_turn_later(self) -> Spot { Spot { ..self, angle: @angle + 360.0 } }

// Returns the previous spot around the circle. For the first, that's the last, one turn earlier.
pub fn spot_before(spots: [Spot], i: Size) -> Spot {
  if i > 0 { spots[i - 1] } else { spots[spots.size - 1].a_turn_earlier() }
}

pub fn spot_after(spots: [Spot], i: Size) -> Spot {
  if i + 1 < spots.size { spots[i + 1] } else { spots[0].a_turn_later() }
}

// The least and greatest angles that a label may have. `turn` is how far a submenu's fan has turned
// clockwise from its parent. A submenu's fan has ends even if it's a full circle wide.
pub data Fan { start: F64, end: F64, turn: F64 = 0.0, has_ends: Bool = true }
  where -1440.0 <= start <= end <= 1440.0

// A first menu's labels can go all the way around. These angles are whole turns beyond any wish, so
// they restrict nothing, but they do limit the rounding that proofs have to allow for.
pub const all_around = Fan { start: -1440.0, end: 1440.0, has_ends: false }

pub fn Fan.around(direction: F64, width: F64) -> Fan {
  reach = width / 2.0 + rounding
  Fan { start: direction - reach, end: direction + reach }
}

// Turns a fan that's centered on its parent.
pub fn Fan.turned(self, turn: F64) -> Fan {
  Fan { ..self, start: @start + turn, end: @end + turn, turn }
}

// The wishes are sorted by angle. Neighbors on a ring are kept `min_wedge` degrees apart, and every
// label's angle is in the fan.
pub data Puzzle { room: Room, wishes: List<Wish>, min_wedge: F64, fan: Fan = all_around }
  where 1.0 <= min_wedge <= 180.0

// This names each field, since `..self` would first copy the old wishes, and there may be 100,000.
pub fn Puzzle.with_wishes(self, take wishes: List<Wish>) -> Puzzle {
  Puzzle { room: @room, wishes, min_wedge: @min_wedge, fan: @fan }
}

// Returns the same puzzle for just some of its items.
pub fn Puzzle.only(self, items: [Size]) -> Puzzle {
  @with_wishes(@wishes.filter(wish => items.has(wish.item)))
}

pub fn Puzzle.track(self, wish: Wish, radius: F64) -> Track {
  Track { center: @room.center, radius, width: wish.width, height: wish.height }
}

pub fn Puzzle.has_degrees_for(self, label_count: Size, ring_count: Size) -> Bool {
  F64(label_count) * @min_wedge <= F64(ring_count) * 360.0
}

// Whether a wish could have its angle on a ring, if there were no others.
pub fn Puzzle.has_own_place(self, wish: Wish, radius: F64) -> Bool {
  @fan.start <= wish.angle <= @fan.end and @room.admits(@track(wish, radius).box_at(wish.angle))
}

// Whether two wishes are too near in angle for any ring to give them both their own.
pub fn Puzzle.has_rivals(self) -> Bool {
  claim every radius: F64 {
    if result { not @is_unobstructed(radius) }
  }

  for i in 1..@wishes.size {
    if @wishes[i - 1].angle + @min_wedge > @wishes[i].angle + rounding { return true }
  }

  false
}

// Returns a spot for each wish at exactly its angle, or none if anything is in the way.
pub fn Puzzle.as_preferred(self, radius: F64) -> List<Spot>? {
  claim if result is some(found) { @is_solved_by(found) }
  claim if @is_unobstructed(radius) { result is not none }
  claim if result is some(found) { @is_as_preferred(found, radius) }

  spots = @wishes.map(wish => spot_on(@track(wish, radius), wish.item, wish.angle))
  prove if @is_unobstructed(radius) { are_apart(spots, @room.gap) }
  prove every i in 0..spots.size {
    if @is_unobstructed(radius) { @is_spaced(spot_before(spots, i), spots[i]) }
  } by {
    prove spots[i].angle.abs() <= 1440.0 and spots[spots.size - 1].angle.abs() <= 1440.0
    prove spot_before(spots, i).angle.abs() <= 1801.0
    prove spots[i].angle - 360.0 + @min_wedge <= spots[i].angle
    prove spot_before(spots, i).angle + @min_wedge <= spots[i].angle
  }

  if @allows(spots) { spots } else { none }
}

// Returns each wish's spot at the place that's proposed for its item, if they keep every rule.
// This lets a layout be found by any means, and for another puzzle with the same items.
pub fn Puzzle.checked(self, proposed: [Spot]) -> List<Spot>? {
  claim if result is some(found) { @is_solved_by(found) }

  spots = @wishes.map(wish => {
    place = proposed.first_where(spot => spot.item == wish.item) else panic("each wish has a place")
    spot_on(@track(wish, place.radius), wish.item, place.angle)
  })

  if @allows(spots) { spots } else { none }
}

// Whether the spots keep every rule.
pub fn Puzzle.allows(self, spots: [Spot]) -> Bool {
  spots.all(spot => @fan.start <= spot.angle <= @fan.end and @room.admits(spot.box))
    and @fit_together(spots)
}

// Whether the spots are in order and clear of each other.
pub fn Puzzle.fit_together(self, spots: [Spot]) -> Bool {
  claim if result { are_apart(spots, @room.gap) }
  claim if are_apart(spots, @room.gap) and @are_spaced(spots) { result }
  claim if result and spots.all(spot => @fan.start <= spot.angle <= @fan.end) {
    go_around_once(spots)
  }

  for i, spot in spots {
    invariant every k in 0..i {
      if @fan.start <= spots[k].angle <= @fan.end and spot_before(spots, k).angle.abs() <= 1800.0 {
        is_past(spots[k].angle, spot_before(spots, k).angle)
      }
    }

    if not @is_spaced(spot_before(spots, i), spot) { return false }
    if not spots[..i].all(other => spot.box.clears(other.box, @room.gap)) { return false }
  }

  true
}

// Returns the least angle between consecutive labels. Labels on different rings need only half as
// much, which still leaves all of it between the ones on either side.
pub fn Puzzle.spacing(self, radius: F64, next_radius: F64) -> F64 {
  if radius == next_radius { @min_wedge } else { @min_wedge / 2.0 }
}

pub fn Puzzle.is_spaced(self, spot: Spot, next: Spot) -> Bool {
  spot.angle + @spacing(spot.radius, next.radius) <= next.angle + rounding
}

pub fn Puzzle.total_drift(self, spots: [Spot]) -> F64 {
  var total = 0.0
  for i, wish in @wishes { total += wish.drift(spots[i]) }
  total
}

pub fn Puzzle.worst_drift(self, spots: [Spot]) -> F64 {
  claim if @keeps_angles(spots) { result == 0.0 }

  var worst = 0.0
  for i, wish in @wishes { worst = max(worst, wish.drift(spots[i])) }
  worst
}
