// What a caller supplies, and the checks on it.

import ./geometry { Point, Rect }
import ./room { Hand }

// Beyond these, a float is too coarse to place a label by, or arithmetic on it overflows.
const max_magnitude = 1e9
const min_dead_zone = 1e-6

// A label's measured size, and its preferred direction in degrees, clockwise from straight up. In a
// submenu it's clockwise from the parent's direction, so 0 is straight outward.
pub data Item { width: F64, height: F64, angle: F64 = 0.0 }

// Lengths are in the screen's units, and the defaults suit logical pixels. Angles are in degrees.
pub data Options {
  // A pointer this close to the opening point selects nothing. It has to be positive.
  dead_zone: F64 = 16.0,
  // The first ring is at least this large, which has to be more than dead_zone.
  min_radius: F64 = 60.0,
  // The first ring grows no further than this, and a submenu's grows by no more than this.
  max_radius: F64 = 200.0,
  // The least space between two labels, and between a label and the dead zone.
  gap: F64 = 4.0,
  // The least angle between neighbors on a ring, from 1 to 180.
  min_wedge: F64 = 10.0,
  // The widest that a wedge may be, from min_wedge to 180. Directions beyond it select nothing.
  max_wedge: F64 = 120.0,
  // The widest that a submenu may spread, from 0 to 360. Its fan is centered on its parent's
  // direction, unless it has to turn away from an edge or the hand.
  max_fan: F64 = 180.0,
  // In a gesture, the pen is resting until it goes further than this from where the rest began,
  // or from where it was when the rest's pause opened a menu.
  jitter: F64 = 8.0,
  // In a gesture, a rest of this many milliseconds is a pause.
  pause: F64 = 300.0,
  // A pointer more than this beyond the outermost ring selects nothing, unless it's on a label. It
  // may be 0, and if it's unset there's no limit.
  reach: F64? = none,
}

// What was wrong with a call. No number may be NaN, and only a time may be beyond a billion either
// way.
pub type Problem =
  // The item at this position has a negative size or a bad number.
  | bad_item(Size)
  | bad_point
  | bad_screen
  | bad_hand
  // The option of this name is outside its range.
  | bad_option(Text)
  // A submenu's parent has no label in the menu.
  | parent_not_shown
  // An item in a gesture's tree has a negative size or a bad number. This has its position on each
  // level.
  | bad_node(List<Size>)
  // A time isn't finite, or is earlier than the gesture's last report.
  | bad_time
  // The point of a move, a release or a later press.
  | bad_pointer
  | already_down
  | already_up

Problem is Shown {
  fn text(self) -> Text {
    match self {
      :bad_item(i) => "item {i} needs a size from 0 to 1e9, and an angle from -1e9 to 1e9"
      :bad_point => "the opening point needs coordinates from -1e9 to 1e9"
      :bad_screen => "the screen needs left <= right and top <= bottom, all from -1e9 to 1e9"
      :bad_hand => "the hand needs a width from 0 to 360, and a direction from -1e9 to 1e9"
      :bad_option(name) => "the option {name} is outside its range"
      :parent_not_shown => "a submenu can only open from an item that's shown"
      :bad_node(path) => "item {path} needs a size from 0 to 1e9, and an angle from -1e9 to 1e9"
      :bad_time => "a time has to be finite, and no earlier than the last one"
      :bad_pointer => "the pen needs coordinates from -1e9 to 1e9"
      :already_down => "the pen can't be pressed while it's down"
      :already_up => "the pen can't be released while it's up"
    }
  }
}

pub fn check_items(items: [Item]) fails Problem {
  for i, item in items {
    if not is_item(item) { fail :bad_item(i) }
  }
}

pub fn check_scene(at: Point, screen: Rect, hand: Hand?) fails Problem {
  if not is_point(at) { fail :bad_point }
  if not (is_span(screen.left, screen.right) and is_span(screen.top, screen.bottom)) {
    fail :bad_screen
  }

  if hand is some(sector) and not (is_number(sector.direction) and 0.0 <= sector.width <= 360.0) {
    fail :bad_hand
  }
}

pub fn check_options(options: Options) fails Problem {
  check("dead_zone", min_dead_zone <= options.dead_zone <= max_magnitude)
  check("min_radius", options.dead_zone < options.min_radius <= max_magnitude)
  check("max_radius", options.min_radius <= options.max_radius <= max_magnitude)
  check("gap", is_length(options.gap))
  check("min_wedge", 1.0 <= options.min_wedge <= 180.0)
  check("max_wedge", options.min_wedge <= options.max_wedge <= 180.0)
  check("max_fan", 0.0 <= options.max_fan <= 360.0)
  if options.reach is some(reach) { check("reach", is_length(reach)) }
}

pub fn check_gesture_options(options: Options) fails Problem {
  check_options(options)
  check("jitter", is_length(options.jitter))
  check("pause", is_length(options.pause))
}

fn check(option: Str, is_in_range: Bool) fails Problem {
  if not is_in_range { fail :bad_option(option) }
}

pub fn is_item(item: Item) -> Bool {
  is_length(item.width) and is_length(item.height) and is_number(item.angle)
}

pub fn is_point(at: Point) -> Bool { is_number(at.x) and is_number(at.y) }

fn is_number(x: F64) -> Bool { x.abs() <= max_magnitude }

fn is_length(x: F64) -> Bool { 0.0 <= x <= max_magnitude }

fn is_span(low: F64, high: F64) -> Bool { is_number(low) and is_number(high) and low <= high }

// These say what's accepted, without using the checks above or their limits.

pub spec fn are_valid(items: [Item]) -> Bool {
  every item in items {
    0.0 <= item.width <= 1e9 and 0.0 <= item.height <= 1e9 and item.angle.abs() <= 1e9
  }
}

pub spec fn is_valid_setting(at: Point, screen: Rect, hand: Hand?, options: Options) -> Bool {
  at.x.abs() <= 1e9
    and at.y.abs() <= 1e9
    and -1e9 <= screen.left <= screen.right <= 1e9
    and -1e9 <= screen.top <= screen.bottom <= 1e9
    and (if hand is some(sector) {
      sector.direction.abs() <= 1e9 and 0.0 <= sector.width <= 360.0
    } else {
      true
    })
    and 1e-6 <= options.dead_zone < options.min_radius <= options.max_radius <= 1e9
    and 0.0 <= options.gap <= 1e9
    and 1.0 <= options.min_wedge <= options.max_wedge <= 180.0
    and 0.0 <= options.max_fan <= 360.0
    and (if options.reach is some(reach) { 0.0 <= reach <= 1e9 } else { true })
}
