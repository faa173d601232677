// Points, boxes and angles on a screen whose y grows downward. An angle is in degrees, clockwise
// from straight up.

part proofs/geometry

pub data Point { x: F64, y: F64 }

// It includes its left and top edges but not the other two, so boxes that touch share no point.
pub data Rect { left: F64, top: F64, right: F64, bottom: F64 }

// Returns the same direction as an angle from 0 up to, but not including, 360.
pub fn wrap(angle: F64) -> F64 {
  claim if angle.abs() <= 1e10 { 0.0 <= result < 360.0 }

  if 0.0 <= angle < 360.0 { return angle }

  // This is floor_mod, in a form that proofs can follow.
  wrapped = angle - (angle / 360.0).floor() * 360.0

  // A tiny negative angle rounds up to 360, and the very tiniest stays negative.
  if wrapped < 0.0 or wrapped >= 360.0 { 0.0 } else { wrapped }
}

// Returns the shorter turn from one direction to another, which is positive if it's clockwise.
pub fn turn_between(from: F64, to: F64) -> F64 {
  turn = wrap(to - from)
  if turn > 180.0 { turn - 360.0 } else { turn }
}

// Returns the vector of length 1 in a direction. It's exact for up, right, down and left, so that
// labels in those directions line up with the center.
pub fn unit(angle: F64) -> Point {
  direction = wrap(angle)
  quarters = (direction / 90.0).floor()
  rest = (direction - quarters * 90.0).to_radians()
  (sin, cos) = (rest.sin(), rest.cos())
  if quarters == 0.0 { return Point { x: sin, y: -cos } }
  if quarters == 1.0 { return Point { x: cos, y: sin } }
  if quarters == 2.0 { return Point { x: -sin, y: cos } }
  Point { x: -cos, y: -sin }
}

pub fn Point.moved(self, angle: F64, distance: F64) -> Point {
  step = unit(angle)
  Point { x: @x + step.x * distance, y: @y + step.y * distance }
}

pub fn Point.distance_to(self, other: Point) -> F64 {
  (x, y) = (other.x - @x, other.y - @y)
  (x * x + y * y).sqrt()
}

pub fn Point.angle_to(self, other: Point) -> F64 {
  wrap((other.x - @x).atan2(@y - other.y).to_degrees())
}

pub fn Rect.around(center: Point, width: F64, height: F64) -> Rect {
  Rect {
    left: center.x - width / 2.0,
    top: center.y - height / 2.0,
    right: center.x + width / 2.0,
    bottom: center.y + height / 2.0,
  }
}

pub fn Rect.center(self) -> Point {
  Point { x: (@left + @right) / 2.0, y: (@top + @bottom) / 2.0 }
}

pub fn Rect.width(self) -> F64 { @right - @left }

pub fn Rect.height(self) -> F64 { @bottom - @top }

pub fn Rect.contains(self, point: Point) -> Bool {
  @left <= point.x < @right and @top <= point.y < @bottom
}

pub fn Rect.encloses(self, box: Rect) -> Bool {
  @left <= box.left and box.right <= @right and @top <= box.top and box.bottom <= @bottom
}

// Whether the boxes are at least the gap apart, either across or down.
pub fn Rect.clears(self, other: Rect, gap: F64) -> Bool {
  @right + gap <= other.left
    or other.right + gap <= @left
    or @bottom + gap <= other.top
    or other.bottom + gap <= @top
}

// Whether a box has this size, around the point at an angle and a radius from the center.
pub spec fn Rect.is_at(
  self,
  center: Point,
  angle: F64,
  radius: F64,
  width: F64,
  height: F64,
) -> Bool {
  opaque

  middle = center.moved(angle, radius)
  identical((@left, @right), (middle.x - width / 2.0, middle.x + width / 2.0))
    and identical((@top, @bottom), (middle.y - height / 2.0, middle.y + height / 2.0))
}

// Whether one angle is greater than another, by more than rounding could undo.
pub spec fn is_past(later: F64, earlier: F64) -> Bool { earlier + 0.25 <= later }

// Whether b comes before c, going clockwise from a. The angles are wrapped.
pub spec fn are_clockwise(a: F64, b: F64, c: F64) -> Bool { a < b < c or b < c < a or c < a < b }
