// Divides the area around the center among the labels.

part proofs/wedges

import ./geometry { wrap }
import ./input { Options }

// Two wedges that come within this many degrees share an edge, so rounding can't overlap them.
const seam = 1e-6

// The pointer positions that select an item. It runs clockwise from the angle `start` up to, but
// not including, `end`, which is the smaller of the two if it passes straight up. It covers the
// distances beyond `inner`, up to and including `outer`. On the outermost ring that's the menu's
// limit, which is infinite unless the option `reach` is set.
pub data Wedge { start: F64, end: F64, inner: F64, outer: F64 }

// Where a label's center is. The angle is wrapped.
pub data Polar { angle: F64, radius: F64 }

// Whether it covers the position at this angle, from 0 up to 360, and distance from the center.
pub fn Wedge.covers(self, angle: F64, distance: F64) -> Bool {
  @inner < distance <= @outer and @spans(angle)
}

// Returns the degrees from its start to its end.
pub fn Wedge.width(self) -> F64 { wrap(@end - @start) }

fn Wedge.spans(self, angle: F64) -> Bool {
  if @end < @start { @start <= angle or angle < @end } else { @start <= angle < @end }
}

// Returns the wedge for one of a menu's labels. It reaches halfway to the neighbors on its ring,
// within max_wedge, and halfway to the rings on either side, or to the limit if none is outside.
pub fn wedge_of(own: Polar, labels: [Polar], options: Options) -> Wedge {
  Options { dead_zone, max_wedge, reach, .. } = options
  neighbors = labels.filter(other => other.radius == own.radius and other.angle != own.angle)
  before = neighbors.min_by(other => wrap(own.angle - other.angle))
  after = neighbors.min_by(other => wrap(other.angle - own.angle))
  inside = labels.filter(other => other.radius < own.radius).max_by(other => other.radius)
  outside = labels.filter(other => other.radius > own.radius).min_by(other => other.radius)

  start = if before is some(other) { shared_edge(other.angle, own.angle, max_wedge) } else { none }
  end = if after is some(other) { shared_edge(own.angle, other.angle, max_wedge) } else { none }
  limit = if reach is some(length) { own.radius + length } else { F64.infinity() }
  Wedge {
    start: start else wrap(own.angle - max_wedge / 2.0),
    end: end else wrap(own.angle + max_wedge / 2.0),
    inner: if inside is some(other) { (other.radius + own.radius) / 2.0 } else { dead_zone },
    outer: if outside is some(other) { (own.radius + other.radius) / 2.0 } else { limit },
  }
}

// Returns the angle halfway clockwise from one label to the next, if their wedges reach it.
fn shared_edge(from: F64, to: F64, max_wedge: F64) -> F64? {
  between = wrap(to - from)
  if between <= max_wedge + seam { wrap(from + between / 2.0) } else { none }
}
