// Tries the rules in NOTES.md on random scenes. The geometry here is written apart from the
// package's, and calls none of it.

import radial { Choice, Hand, Item, Label, Point, Rect }
import random
import ./scenes { Scene, random_scene }

// How far this file's rounding may differ from the package's, in pixels or degrees.
const error = 1e-7

test "random scenes keep every rule" (seed: u32) {
  set_time_limit(120s)
  expect_rules(random_scene(seed))
}

fn expect_rules(scene: Scene) {
  expect_visible(scene)
  expect_one_selection(scene)
  for level in 0..scene.levels.size {
    expect_none_lost(scene, level)
    expect_in_order(scene, level)
    expect_familiar(scene, level)
  }

  expect_first_item_shown(scene)
}

fn expect_visible(scene: Scene) {
  for label in scene.menu.labels {
    item = scene.levels[label.choice.level].items[label.choice.item]
    box = box_at(scene, item, label.angle, label.radius)
    expect box.left.is_near(label.box.left, error) and box.right.is_near(label.box.right, error)
    expect box.top.is_near(label.box.top, error) and box.bottom.is_near(label.box.bottom, error)

    others = scene.menu.labels.filter(other => other.choice != label.choice)
    expect clearance(scene, label.box, others) >= -error
  }
}

fn expect_one_selection(scene: Scene) {
  menu = scene.menu
  expect menu.select(menu.center) is none
  for label in menu.labels {
    expect label.wedge.covers(label.angle, label.radius)
    expect scene.options.min_wedge - error <= label.wedge.width() <= scene.options.max_wedge + 1e-5
    expect menu.select(point_at(scene, label.angle, label.radius)) == label.choice

    // Wedges would overlap at their edges first.
    for angle in [label.wedge.start, label.wedge.end] {
      for distance in [label.wedge.inner, label.radius, label.wedge.outer] {
        expect menu.labels.count(other => other.wedge.covers(angle, distance)) <= 1
      }
    }
  }

  var rng = random.new(1)
  for _ in 0..100 {
    (angle, distance) = (rng.float() * 360.0, rng.float() * 400.0)
    pointer = point_at(scene, angle, distance)
    boxes = menu.labels.filter(label => separation(label.box, dot(pointer)) < 0.0)
    wedges = menu.labels.filter(label => label.wedge.covers(angle, distance))
    expect boxes.size <= 1 and wedges.size <= 1
    expect menu.select(pointer) == (boxes + wedges).first()?.choice
    if distance < scene.options.dead_zone { expect menu.select(pointer) is none }
  }
}

fn expect_none_lost(scene: Scene, level: Size) {
  shown = labels_of(scene, level).map(label => label.choice.item)
  hidden = scene.menu.overflow.filter(choice => choice.level == level).map(choice => choice.item)
  expect shown.is_sorted() and hidden.is_sorted()
  expect (shown + hidden).sorted() == List.filled_by(scene.levels[level].items.size, i => i)
}

fn expect_in_order(scene: Scene, level: Size) {
  labels = labels_of(scene, level)
  expect is_in_order(scene, labels)
  if level == 0 { return }
  for label in labels {
    expect turn(scene.levels[level].direction, label.angle).abs()
      <= scene.options.max_fan / 2.0 + error
    expect labels_of(scene, level - 1).all(inner => inner.radius < label.radius)
  }
}

// A label that's away from its preferred angle couldn't be put there without breaking a rule.
fn expect_familiar(scene: Scene, level: Size) {
  direction = scene.levels[level].direction
  for label in labels_of(scene, level) {
    item = scene.levels[level].items[label.choice.item]
    angle = (direction + item.angle).floor_mod(360.0)
    if turn(angle, label.angle).abs() < error { continue }

    others = scene.menu.labels.filter(
      other => other.choice != label.choice and other.choice.level <= level
    )
    siblings = others.filter(other => other.choice.level == level)
    is_crowded = siblings.any(other => {
      share = if other.radius == label.radius { 1.0 } else { 0.5 }
      turn(angle, other.angle).abs() < scene.options.min_wedge * share + error
    })

    moved = siblings + [Label { ..label, angle }]
    expect is_crowded
      or clearance(scene, box_at(scene, item, angle, label.radius), others) < error
      or not is_in_order(scene, moved)
      or (level > 0 and not is_in_fan(scene, moved, level))
  }
}

// The first item overflows only if there's no place for it, at least on the smallest or largest
// ring.
fn expect_first_item_shown(scene: Scene) {
  if not scene.menu.overflow.has(Choice { item: 0 }) { return }
  for radius in [scene.options.min_radius, scene.options.max_radius] {
    for degree in 0..360 {
      expect clearance(scene, box_at(scene, scene.levels[0].items[0], F64(degree), radius), [])
        < 0.01
    }
  }
}

fn labels_of(scene: Scene, level: Size) -> List<Label> {
  scene.menu.labels.filter(label => label.choice.level == level)
}

// Going once around the circle, the preferred angles only drop back once.
fn is_in_order(scene: Scene, labels: [Label]) -> Bool {
  ranks = labels.sorted_by(label => label.angle).map(label => rank(scene, label.choice))
  var drops = 0
  for i, each in ranks {
    if ranks[(i + 1) % ranks.size] < each { drops += 1 }
  }

  drops <= 1
}

// Whether a submenu's labels are within its fan, and in order from one end of it to the other.
fn is_in_fan(scene: Scene, labels: [Label], level: Size) -> Bool {
  direction = scene.levels[level].direction
  across = labels.sorted_by(label => turn(direction, label.angle))
  labels.all(label => turn(direction, label.angle).abs() < scene.options.max_fan / 2.0 - error)
    and across.map(label => rank(scene, label.choice)).is_sorted()
}

fn rank(scene: Scene, choice: Choice) -> (Int, Size) {
  angle = scene.levels[choice.level].items[choice.item].angle
  key = if choice.level == 0 { angle.floor_mod(360.0) } else { turn(0.0, angle) }
  ((key * 1e9).round().to_int() else panic("it's small"), choice.item)
}

// Returns the least room that a box has to spare, which is negative if it breaks a rule.
fn clearance(scene: Scene, box: Rect, others: [Label]) -> F64 {
  (screen, gap) = (scene.screen, scene.options.gap)
  var least = min(
    min(box.left - screen.left, screen.right - box.right),
    min(box.top - screen.top, screen.bottom - box.bottom),
  )
  least = min(least, separation(box, dot(scene.menu.center)) - scene.options.dead_zone - gap)
  for other in others { least = min(least, separation(box, other.box) - gap) }
  if scene.hand is some(hand) and hand.width > 0.0 {
    least = min(least, degrees_from_hand(box, scene.menu.center, hand))
  }

  least
}

// From outside a box, its corners bound the directions that it fills.
fn degrees_from_hand(box: Rect, center: Point, hand: Hand) -> F64 {
  toward = bearing(center, (box.left + box.right) / 2.0, (box.top + box.bottom) / 2.0)
  var low = 0.0, high = 0.0
  for x in [box.left, box.right] {
    for y in [box.top, box.bottom] {
      low = min(low, turn(toward, bearing(center, x, y)))
      high = max(high, turn(toward, bearing(center, x, y)))
    }
  }

  turn(toward + (low + high) / 2.0, hand.direction).abs() - (high - low + hand.width) / 2.0
}

fn separation(a: Rect, b: Rect) -> F64 {
  max(max(a.left - b.right, b.left - a.right), max(a.top - b.bottom, b.top - a.bottom))
}

fn dot(at: Point) -> Rect { Rect { left: at.x, top: at.y, right: at.x, bottom: at.y } }

fn bearing(from: Point, x: F64, y: F64) -> F64 {
  (y - from.y).atan2(x - from.x).to_degrees() + 90.0
}

fn turn(from: F64, to: F64) -> F64 { 180.0 - (180.0 - (to - from)).floor_mod(360.0) }

fn point_at(scene: Scene, angle: F64, radius: F64) -> Point {
  (center, radians) = (scene.menu.center, angle.to_radians())
  Point { x: center.x + radius * radians.sin(), y: center.y - radius * radians.cos() }
}

fn box_at(scene: Scene, item: Item, angle: F64, radius: F64) -> Rect {
  at = point_at(scene, angle, radius)
  (x, y) = (item.width / 2.0, item.height / 2.0)
  Rect { left: at.x - x, top: at.y - y, right: at.x + x, bottom: at.y + y }
}
