// Measures a scene. The geometry here is written apart from the package's, and calls none of it.

import radial { Choice, Hand, Item, Label, Point, Rect, Wedge }
import ./common { labels_of }
import ./scenes { Scene }

// How far this file's rounding may differ from the package's, in pixels or degrees.
pub const error = 1e-7

// A layout only counts against the package's if it has this much to spare, in pixels and degrees.
pub const margin = 0.01

pub fn labels_before(scene: Scene, choice: Choice) -> List<Label> {
  labels_of(scene.menu, choice.level).filter(label => label.choice.item < choice.item)
}

pub fn item_of(scene: Scene, choice: Choice) -> Item {
  scene.levels[choice.level].items[choice.item]
}

pub fn preferred_angle(scene: Scene, choice: Choice) -> F64 {
  scene.levels[choice.level].direction + item_of(scene, choice).angle
}

// Returns how many degrees a label is from its preferred angle.
pub fn drift(scene: Scene, label: Label) -> F64 {
  turn(preferred_angle(scene, label.choice), label.angle).abs()
}

// Returns the label that an item would have at some other place, apart from its wedge.
pub fn label_at(scene: Scene, choice: Choice, angle: F64, radius: F64) -> Label {
  box = box_at(scene, item_of(scene, choice), angle, radius)
  wedge = Wedge { start: 0.0, end: 0.0, inner: 0.0, outer: 0.0 }
  Label { choice, box, angle: angle.floor_mod(360.0), radius, wedge }
}

// Whether a level could have these labels without breaking a rule.
pub fn is_allowed(scene: Scene, level: Size, labels: [Label]) -> Bool {
  earlier = scene.menu.labels.filter(other => other.choice.level < level)
  for i, label in labels {
    if clearance(scene, label.box, earlier + labels[..i]) < -error { return false }
    for other in labels[..i] {
      share = if other.radius == label.radius { 1.0 } else { 0.5 }
      if turn(label.angle, other.angle).abs() < scene.options.min_wedge * share - error {
        return false
      }
    }
  }

  is_in_order(scene, labels) and (level == 0 or is_in_fan(scene, labels, level))
}

// Returns the radii that NOTES.md says are tried for a level's first ring.
pub fn radii_of(scene: Scene, level: Size) -> List<F64> {
  var least = scene.options.min_radius, greatest = scene.options.max_radius
  earlier = scene.menu.labels.filter(label => label.choice.level < level)
  if earlier.max_by(label => label.radius) is some(outermost) {
    item = item_of(scene, outermost.choice)
    thickness = min(item.width, item.height) + scene.options.gap
    least = outermost.radius + max(thickness, outermost.radius * 0.05)
    greatest += least
  }

  steps = ((greatest / least).ln() / F64(1.05).ln()).ceil().to_int() else panic("it's small")
  List.filled_by(steps, i => least * F64(1.05).pow(F64(i))) + [greatest]
}

// Returns an item's label at the whole number of degrees from its preferred angle that's the
// nearest to be free, if it had its level to itself.
pub fn nearest_alone(scene: Scene, choice: Choice, radius: F64, reach: Int = 180) -> Label? {
  earlier = scene.menu.labels.filter(other => other.choice.level < choice.level)
  for degrees in 0..=reach {
    for offset in [F64(degrees), -F64(degrees)] {
      label = label_at(scene, choice, preferred_angle(scene, choice) + offset, radius)
      if clearance(scene, label.box, earlier) > margin
          and is_allowed(scene, choice.level, [label]) {
        return label
      }
    }
  }

  none
}

// Going once around the circle, the preferred angles only drop back once.
pub fn is_in_order(scene: Scene, labels: [Label]) -> Bool {
  ranks = labels.sorted_by(label => label.angle).map(label => rank(scene, label.choice))
  var drops = 0
  for i, each in ranks {
    if ranks[(i + 1) % ranks.size] < each { drops += 1 }
  }

  drops <= 1
}

// Whether a submenu's labels are within its fan, and in order from one end of it to the other.
pub fn is_in_fan(scene: Scene, labels: [Label], level: Size) -> Bool {
  direction = fan_direction(scene, level)
  across = labels.sorted_by(label => turn(direction, label.angle))
  labels.all(label => turn(direction, label.angle).abs() < scene.options.max_fan / 2.0 - error)
    and across.map(label => rank(scene, label.choice)).is_sorted()
}

pub fn fan_direction(scene: Scene, level: Size) -> F64 {
  scene.levels[level].direction + scene.levels[level].turn
}

// Returns a key that sorts a level's items in the order that they should go around.
pub fn rank(scene: Scene, choice: Choice) -> (Int, Size) {
  angle = scene.levels[choice.level].items[choice.item].angle
  key = if choice.level == 0 { angle.floor_mod(360.0) } else { turn(0.0, angle) }
  ((key * 1e9).round().to_int() else panic("it's small"), choice.item)
}

// Returns the least room that a box has to spare, which is negative if it breaks a rule.
pub fn clearance(scene: Scene, box: Rect, others: [Label]) -> F64 {
  (screen, gap) = (scene.screen, scene.options.gap)
  var least = min(
    min(box.left - screen.left, screen.right - box.right),
    min(box.top - screen.top, screen.bottom - box.bottom),
  )
  least = min(least, separation(box, dot(scene.menu.center)) - scene.options.dead_zone - gap)
  for other in others { least = min(least, separation(box, other.box) - gap) }
  if scene.hand is some(hand) and hand.width > 0.0 {
    least = min(least, degrees_from_hand(box, scene.menu.center, hand))
  }

  least
}

// From outside a box, its corners bound the directions that it fills.
fn degrees_from_hand(box: Rect, center: Point, hand: Hand) -> F64 {
  toward = bearing(center, (box.left + box.right) / 2.0, (box.top + box.bottom) / 2.0)
  var low = 0.0, high = 0.0
  for x in [box.left, box.right] {
    for y in [box.top, box.bottom] {
      low = min(low, turn(toward, bearing(center, x, y)))
      high = max(high, turn(toward, bearing(center, x, y)))
    }
  }

  turn(toward + (low + high) / 2.0, hand.direction).abs() - (high - low + hand.width) / 2.0
}

pub fn separation(a: Rect, b: Rect) -> F64 {
  max(max(a.left - b.right, b.left - a.right), max(a.top - b.bottom, b.top - a.bottom))
}

pub fn dot(at: Point) -> Rect { Rect { left: at.x, top: at.y, right: at.x, bottom: at.y } }

fn bearing(from: Point, x: F64, y: F64) -> F64 {
  (y - from.y).atan2(x - from.x).to_degrees() + 90.0
}

pub fn turn(from: F64, to: F64) -> F64 { 180.0 - (180.0 - (to - from)).floor_mod(360.0) }

pub fn point_at(scene: Scene, angle: F64, radius: F64) -> Point {
  (center, radians) = (scene.menu.center, angle.to_radians())
  Point { x: center.x + radius * radians.sin(), y: center.y - radius * radians.cos() }
}

pub fn box_at(scene: Scene, item: Item, angle: F64, radius: F64) -> Rect {
  at = point_at(scene, angle, radius)
  (x, y) = (item.width / 2.0, item.height / 2.0)
  Rect { left: at.x - x, top: at.y - y, right: at.x + x, bottom: at.y + y }
}
