// Where a label may go: the usable arcs that the screen, the hand and other boxes leave on a
// circle.

import ./geometry { Point, Rect, unit, turn_between, wrap }

// The sector that the hand hides. It starts at the opening point, reaches past the screen's edge,
// and spreads by half of its width to each side of its direction. Both are in degrees.
pub data Hand { direction: F64, width: F64 }

// The boxes that are taken have to include one around the center, since the test for the hand
// only works for a box that's away from the sector's tip.
pub data Room { center: Point, screen: Rect, hand: Hand?, taken: List<Rect>, gap: F64 }

pub const endless_screen = Rect.around(Point { x: 0.0, y: 0.0 }, F64.infinity(), F64.infinity())

// The circle that one label's center slides along, and that label's size.
pub data Track { center: Point, radius: F64, width: F64, height: F64 }

// It runs clockwise, and 0 <= start < end <= 360.
pub data Arc { start: F64, end: F64 }

// The usable arcs on some of a room's tracks, by their radii and sizes.
pub type Survey { arcs: Map<(u64, u64, u64), List<Arc>> }

pub fn Room.survey(self, tracks: [Track]) -> Survey {
  var arcs = Map<(u64, u64, u64), List<Arc>>()
  for track in tracks {
    if not arcs.has(track.key()) { arcs[track.key()] = @usable_arcs(track) }
  }

  Survey { arcs }
}

pub fn Survey.arcs_on(self, track: Track) -> List<Arc>? { @arcs.get(track.key()) }

fn Track.key(self) -> (u64, u64, u64) { (@radius.bits(), @width.bits(), @height.bits()) }

pub fn Track.box_at(self, angle: F64) -> Rect {
  claim result.is_at(@center, angle, @radius, @width, @height)

  Rect.around(@center.moved(angle, @radius), @width, @height)
}

// Whether a label may have this box.
pub fn Room.admits(self, box: Rect) -> Bool {
  @screen.encloses(box)
    and @taken.all(other => box.clears(other, @gap))
    and not (@hand is some(hand) and hand.hides(box, @center))
}

// Whether a circle around the center is wholly on the screen.
pub fn Room.holds_circle(self, radius: F64) -> Bool {
  @screen.encloses(Rect.around(@center, 2.0 * radius, 2.0 * radius))
}

// Returns how far a label can go from the center in a direction before it leaves the screen.
pub fn Room.distance_to_edge(self, angle: F64, width: F64, height: F64) -> F64 {
  step = unit(angle)
  across = if step.x > 0.0 { @screen.right - @center.x } else { @center.x - @screen.left }
  down = if step.y > 0.0 { @screen.bottom - @center.y } else { @center.y - @screen.top }
  min(
    if step.x == 0.0 { F64.infinity() } else { (across - width / 2.0) / step.x.abs() },
    if step.y == 0.0 { F64.infinity() } else { (down - height / 2.0) / step.y.abs() },
  )
}

// Returns the arcs on which the room admits a track's label, in order. A label can only gain or
// lose its place as it crosses a line, so one test settles each stretch between two crossings.
pub fn Room.usable_arcs(self, track: Track) -> List<Arc> {
  var cuts: List<F64> = [0.0, 360.0]
  track.add_crossings(edit cuts, @screen, -track.width / 2.0, -track.height / 2.0)
  nearby = Room { ..self, taken: @taken.filter(box => not track.passes_outside(box, @gap)) }
  for box in nearby.taken { cuts.append(track.contacts(box, @gap)) }
  if @hand is some(hand) {
    for edge in hand.edges() {
      reach = reach_across(unit(edge), track.width, track.height)
      track.add_line(edit cuts, edge + 90.0, reach)
      track.add_line(edit cuts, edge - 90.0, reach)
    }
  }

  cuts.sort_by(angle => angle)
  var arcs = List<Arc>()
  for i in 1..cuts.size {
    (start, end) = (cuts[i - 1], cuts[i])
    if start == end or not nearby.admits(track.box_at((start + end) / 2.0)) { continue }
    if arcs.last() is some(last) and last.end == start {
      arcs[arcs.size - 1].end = end
    } else {
      arcs.push(Arc { start, end })
    }
  }

  arcs
}

// Whether the label is too far out to come within the gap of a box at any angle.
fn Track.passes_outside(self, box: Rect, gap: F64) -> Bool {
  x = max(box.right - @center.x, @center.x - box.left) + @width / 2.0 + gap
  y = max(box.bottom - @center.y, @center.y - box.top) + @height / 2.0 + gap
  x * x + y * y < @radius * @radius
}

// Returns every angle at which the label may begin or cease to be within the gap of a box.
pub fn Track.contacts(self, box: Rect, gap: F64) -> List<F64> {
  var angles = List<F64>()
  angles.reserve(8)  // A circle crosses each side's line at most twice.
  @add_crossings(edit angles, box, @width / 2.0 + gap, @height / 2.0 + gap)
  angles
}

// Adds the angles at which the track crosses the lines of a box's sides, once they're moved outward
// by the margins.
fn Track.add_crossings(self, edit angles: List<F64>, box: Rect, x_margin: F64, y_margin: F64) {
  @add_line(edit angles, 0.0, @center.y - box.top + y_margin)
  @add_line(edit angles, 90.0, box.right - @center.x + x_margin)
  @add_line(edit angles, 180.0, box.bottom - @center.y + y_margin)
  @add_line(edit angles, 270.0, @center.x - box.left + x_margin)
}

// Adds the angles at which the track crosses the line that's square to a direction, and lies that
// far along it from the center.
fn Track.add_line(self, edit angles: List<F64>, direction: F64, distance: F64) {
  if distance.abs() > @radius { return }
  spread = (distance / @radius).acos().to_degrees()
  angles.push(wrap(direction - spread))
  angles.push(wrap(direction + spread))
}

// Whether any part of a box is in the sector: either one of its edges cuts the box, or all of the
// box is inside.
pub fn Hand.hides(self, box: Rect, tip: Point) -> Bool {
  if @width == 0.0 { return false }
  turn_between(wrap(@direction), tip.angle_to(box.center())).abs() <= @width / 2.0
    or @edges().any(edge => ray_cuts(tip, unit(edge), box))
}

fn Hand.edges(self) -> [F64; 2] {
  [wrap(@direction) - @width / 2.0, wrap(@direction) + @width / 2.0]
}

// A ray misses a box if they're apart across the screen, down it, or square to the ray.
fn ray_cuts(from: Point, step: Point, box: Rect) -> Bool {
  if (step.x >= 0.0 and box.right <= from.x) or (step.x <= 0.0 and box.left >= from.x) {
    return false
  }

  if (step.y >= 0.0 and box.bottom <= from.y) or (step.y <= 0.0 and box.top >= from.y) {
    return false
  }

  middle = box.center()
  offset = (middle.x - from.x) * step.y - (middle.y - from.y) * step.x
  offset.abs() < reach_across(step, box.width(), box.height())
}

// Returns how far a box reaches from its center, measured square to a direction.
fn reach_across(step: Point, width: F64, height: F64) -> F64 {
  (step.y.abs() * width + step.x.abs() * height) / 2.0
}
