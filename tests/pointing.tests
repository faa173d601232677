// Tries wedges and `select` on random scenes, against a model that only looks at the labels.

import radial { Choice, Wedge }
import random
import ./measure { dot, error, point_at, separation, turn }
import ./scenes { Scene, corner_scene, random_scene }
import ./seeds

// Labels stop 0.001 degrees past an obstacle, so a step of that size from one wedge's edge can land
// exactly on another's, where rounding decides the side.
const hair = 0.00073

test "each label is in its own wedge, and no two wedges overlap" (seed: u32) {
  set_time_limit(120s)
  expect_own_wedges(random_scene(seed))
}

test "a pointer selects the label under it, or else the nearest one" (seed: u32) {
  set_time_limit(120s)
  expect_nearest_selected(random_scene(seed))
}

test "a pointer selects the nearest label where two wedges are only 0.001 degrees apart" {
  expect_nearest_selected(random_scene(seeds.wedges_nearly_touching))
}

test "in a turned fan, wedges don't overlap and the nearest label is selected" (seed: u32) {
  set_time_limit(120s)
  scene = corner_scene(seed)
  expect_own_wedges(scene)
  expect_nearest_selected(scene)
}

test "with a reach, wedges don't overlap and the nearest label is selected" (seed: u32, reach: u8) {
  set_time_limit(120s)
  scene = random_scene(seed, F64(reach) / 3.0)
  expect_own_wedges(scene)
  expect_nearest_selected(scene)
}

fn expect_own_wedges(scene: Scene) {
  menu = scene.menu
  for label in menu.labels {
    expect is_in_wedge(label.wedge, label.angle, label.radius)
    width = (label.wedge.end - label.wedge.start).floor_mod(360.0)
    expect scene.options.min_wedge - error <= width <= scene.options.max_wedge + 1e-5
    expect label.wedge.width() == width

    // Wedges would overlap at their edges first.
    for angle in [label.wedge.start, label.wedge.end] {
      for distance in [label.wedge.inner, label.radius, label.wedge.outer] {
        owners = menu.labels.filter(other => is_in_wedge(other.wedge, angle, distance))
        expect owners.size <= 1
        expect menu.labels.filter(other => other.wedge.covers(angle, distance)) == owners
      }
    }
  }
}

fn expect_nearest_selected(scene: Scene) {
  menu = scene.menu
  expect menu.select(menu.center) is none

  var rng = random.new(1)
  for _ in 0..100 {
    expect_selection(scene, rng.float() * 360.0, rng.float() * 400.0)
  }

  for label in menu.labels {
    // A label with no area holds no point, so rounding can leave its center beyond the limit.
    middle = point_at(scene, label.angle, label.radius)
    is_outside = label.box.width() * label.box.height() == 0.0
      and scene.options.reach == 0.0
      and menu.labels.all(other => menu.center.distance_to(middle) > other.radius)
    expect menu.select(middle) == if is_outside { none } else { label.choice }
    expect_selection(scene, label.angle + hair, 1e6)

    // These are just inside and just outside each of the wedge's sides.
    for step in [-hair, hair] {
      expect_selection(scene, label.wedge.start + step, label.radius)
      expect_selection(scene, label.wedge.end + step, label.radius)
      expect_selection(scene, label.angle + step, label.wedge.inner + step)
      expect_selection(scene, label.angle + step, min(label.wedge.outer, 1e4) + step)
    }
  }
}

fn expect_selection(scene: Scene, angle: F64, radius: F64) {
  (labels, pointer) = (scene.menu.labels, point_at(scene, angle, radius))

  // With a reach of 0, rounding can put a point on the outermost ring just beyond the limit.
  distance = scene.menu.center.distance_to(pointer)
  expect distance.is_near(radius, error)

  boxes = labels.filter(label => separation(label.box, dot(pointer)) < 0.0)
  wedges = labels.filter(label => is_in_wedge(label.wedge, angle.floor_mod(360.0), distance))
  expect boxes.size <= 1 and wedges.size <= 1
  expect wedges.first()?.choice == nearest(scene, angle, distance)
  expect scene.menu.select(pointer) == (boxes + wedges).first()?.choice
  if distance < scene.options.dead_zone { expect scene.menu.select(pointer) is none }
}

// On the nearest ring, returns the item that's nearest in direction, if its wedge may be that wide.
fn nearest(scene: Scene, angle: F64, distance: F64) -> Choice? {
  if distance <= scene.options.dead_zone { return none }
  if scene.options.reach is some(reach)
      and scene.menu.labels.all(label => distance > label.radius + reach) {
    return none
  }

  radius = try scene.menu.labels.min_by(label => (label.radius - distance).abs())?.radius
  ring = scene.menu.labels.filter(label => label.radius == radius)
  best = try ring.min_by(label => turn(label.angle, angle).abs())
  if turn(best.angle, angle).abs() < scene.options.max_wedge / 2.0 { best.choice } else { none }
}

// Three angles are in clockwise order if just two of the three steps around them go up.
fn is_in_wedge(wedge: Wedge, angle: F64, distance: F64) -> Bool {
  rises = Int(wedge.start <= angle) + Int(angle < wedge.end) + Int(wedge.end < wedge.start)
  rises == 2 and distance > wedge.inner and not (distance > wedge.outer)
}
