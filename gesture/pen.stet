// Tracks the pen and its rests. A report that's refused changes nothing.

import ../layout/geometry { Point }
import ../layout/input { Problem }

// `at` is where it last touched the screen, and `time` is that of the last report.
pub data Pen { at: Point, time: F64, is_down: Bool, pressed_at: Point, rest: Rest }

// A spell of holding the pen still.
pub data Rest {
  // The point that its jitter is measured from.
  at: Point,
  since: F64,
  // Whether it has had its one pause.
  has_paused: Bool = false,
  // A menu that the pause opens may land under the pen. So the pen is then disarmed: it selects
  // nothing until it leaves this rest.
  is_disarmed: Bool = false,
}

// Returns a pen that has just been pressed.
pub fn Pen.new(at: Point, time: F64) -> Pen fails Problem {
  if not time.is_finite() { fail :bad_time }
  check_point(at)
  Pen { at, time, is_down: true, pressed_at: at, rest: Rest { at, since: time } }
}

pub fn Pen.press(edit self, at: Point, time: F64) fails Problem {
  @check_time(time)
  if @is_down { fail :already_down }
  self = Pen(at, time)
}

pub fn Pen.release(edit self, at: Point, time: F64) fails Problem {
  @check_time(time)
  if not @is_down { fail :already_up }
  check_point(at)
  self = Pen { ..self, at, time, is_down: false, rest: Rest { at, since: time } }
}

pub fn Pen.move(edit self, to: Point, time: F64, jitter: F64) fails Problem {
  check_point(to)
  @tick(time)
  if not @is_down { return }
  @at = to
  if @rest.is_left(to, jitter) { @rest = Rest { at: to, since: time } }
}

pub fn Pen.tick(edit self, time: F64) fails Problem {
  @check_time(time)
  @time = time
}

// Whether the last move or tick was a pause. It's true at most once in each rest.
pub fn Pen.take_pause(edit self, pause: F64) -> Bool {
  if @rest.has_paused or @time - @rest.since < pause { return false }
  @rest.has_paused = true
  true
}

// The pen may have drifted since the rest began, so it gets the whole of the jitter again.
pub fn Pen.disarm(edit self) {
  claim not (@rest.at.distance_to(@at) > 0.0)

  @rest.at = @at
  @rest.is_disarmed = true
}

// Whether a pen at this point has gone too far to be in the same rest.
pub fn Rest.is_left(self, point: Point, jitter: F64) -> Bool { @at.distance_to(point) > jitter }

fn Pen.check_time(self, time: F64) fails Problem {
  if not time.is_finite() or time < @time { fail :bad_time }
}

fn check_point(point: Point) fails Problem {
  if not input.is_point(point) { fail :bad_pointer }
}

pub spec fn Pen.is_pressed(self, at: Point, time: F64) -> Bool {
  @is_down and identical((@at, @pressed_at, @time), (at, at, time))
}

// Whether this rest's pause has disarmed the pen, and the jitter is measured from this point.
pub spec fn Pen.is_disarmed_from(self, point: Point) -> Bool {
  @rest.has_paused and @rest.is_disarmed and identical(@rest.at, point)
}

// These say what's accepted, without using the checks above.

pub spec fn Pen.allows(self, at: Point, time: F64) -> Bool {
  at.x.abs() <= 1e9 and at.y.abs() <= 1e9 and @allows_time(time)
}

pub spec fn Pen.allows_time(self, time: F64) -> Bool { time.is_finite() and not (time < @time) }
