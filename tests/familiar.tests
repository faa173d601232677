// Tries random scenes for a layout that keeps the preferred angles better than the one returned.

import radial { Hand, Item, Label, Options, Point, Rect }
import random { Rng }
import ./common { compass, labels_of, middle, rings, screen }
import ./measure {
  box_at, clearance, dot, drift, error, is_allowed, label_at, margin, nearest_alone,
  preferred_angle, radii_of, separation, turn,
}
import ./packing { Packing }
import ./scenes {
  Scene, between, corner_scene, crowded_scene, open_scene, random_items, random_scene,
}
import ./seeds

test "a menu with nothing in its way has every preferred angle, on one ring" (seed: u32) {
  set_time_limit(120s)
  var rng = random.new(seed)
  given = random_scene(rng.below(1 << 32))
  (at, options) = (given.menu.center, given.options)
  empty = open_scene([], at, given.screen, given.hand, options)
  radius = between(edit rng, options.min_radius, options.max_radius)
  items = unobstructed_items(edit rng, empty, 0.0, radius, fan: 361.0)
  expect_as_preferred(open_scene(items, at, given.screen, given.hand, options), radius)

  // This screen only just holds the ring.
  used = extent(at, items.map(item => box_at(empty, item, item.angle, radius)))
  snug = Rect {
    left: used.left - margin,
    top: used.top - margin,
    right: used.right + margin,
    bottom: used.bottom + margin,
  }

  expect_as_preferred(open_scene(items, at, snug, given.hand, options), radius)
}

test "a menu has every preferred angle on a screen without a pixel to spare" (seed: u32) {
  var rng = random.new(seed)
  var items = compass(4)
  for edit item in items {
    item.width = F64(2 * rng.below(80))
    item.height = F64(2 * rng.below(40))
  }

  roomy = open_scene(items, middle, screen, none, Options {})
  radius = List.filled_by(141, i => F64(60 + i)).first_where(each => {
    is_allowed(
      roomy,
      0,
      roomy.menu.labels.map(label => label_at(roomy, label.choice, label.angle, each)),
    )
  }) else panic("the largest ring holds them")

  snug = extent(middle, items.map(item => box_at(roomy, item, item.angle, radius)))
  exact = Rect {
    left: snug.left.round(),
    top: snug.top.round(),
    right: snug.right.round(),
    bottom: snug.bottom.round(),
  }

  expect_as_preferred(open_scene(items, middle, exact, none, Options {}), radius)
}

test "a submenu with nothing in its way has every preferred angle, on one ring" (seed: u32) {
  set_time_limit(120s)
  var rng = random.new(seed)
  var scene = random_scene(rng.below(1 << 32))
  parent = rng.choice(scene.menu.labels) else return
  scene.close_submenus(parent.choice.level)

  radii = radii_of(scene, scene.levels.size)
  radius = between(edit rng, radii[0], radii[radii.size - 1])
  items = unobstructed_items(edit rng, scene, parent.angle, radius, scene.options.max_fan)
  scene.open_submenu(parent, items)
  expect_as_preferred(scene, radius)
}

test "children that exactly fill their fan are spread across it, on one ring" (seed: u32) {
  var rng = random.new(seed)
  (count, min_wedge) = (2 + rng.below(6), between(edit rng, 10.0, 45.0))
  max_fan = min_wedge * F64(count - 1)
  item = Item { width: 4.0, height: 4.0, angle: rng.float() * 360.0 }
  var scene = open_scene([item], middle, screen, none, Options { min_wedge, max_fan })

  // They either ask for these angles, or all ask to be straight outward.
  spread = List.filled_by(count, i => min_wedge * F64(i) - max_fan / 2.0)
  share = F64(rng.below(2))
  parent = scene.menu.labels[0]
  scene.open_submenu(parent, spread.map(angle => Item { ..item, angle: angle * share }))
  expect scene.menu.overflow.is_empty() and rings(scene.menu.labels).size == 2
  for i, label in labels_of(scene.menu, 1) {
    expect turn(parent.angle + spread[i], label.angle).abs() < error
  }
}

test "no run of neighbors could all turn toward their preferred angles" (seed: u32) {
  set_time_limit(120s)
  expect_settled(random_scene(seed))
}

test "a label that was pushed nearly half a turn comes back as far as it can" {
  expect_settled(random_scene(each(seeds.pushed_half_a_turn)))
}

test "a label that was put in a gap settles toward its preferred angle" {
  expect_settled(random_scene(seeds.unsettled_in_a_gap))
}

test "children gather toward the parent's end of a turned fan" (seed: u32) {
  set_time_limit(120s)
  expect_settled(corner_scene(seed))
}

test "no label could go back to its angle if another changed sides" (seed: u32) {
  set_time_limit(120s)
  expect_best_sides(random_scene(seed))
}

test "a label takes the side that frees another's angle, even where labels push each other" {
  expect_best_sides(random_scene(each(seeds.on_the_wrong_side)))
}

test "a ring with no angle to spare is turned so that its worst label moves least" (seed: u32) {
  var rng = random.new(seed)
  count = 2 + rng.below(11)
  (first, spacing) = (rng.float() * 360.0, 360.0 / F64(count))
  offsets = List.filled_by(count, _ => rng.float() * spacing * 0.9).sorted_by(offset => offset)
  var items = List<Item>(), shuffled = copy offsets
  rng.shuffle(edit shuffled)
  for i, offset in shuffled {
    items.push(Item { width: 4.0, height: 4.0, angle: first + spacing * F64(i) + offset })
  }

  scene = open_scene(items, middle, screen, none, Options { min_wedge: spacing, max_wedge: 180.0 })
  expect scene.menu.overflow.is_empty() and rings(scene.menu.labels) == [60.0]
  least = (offsets[count - 1] - offsets[0]) / 2.0
  for label in scene.menu.labels { expect drift(scene, label) <= least + 0.2 }
}

test "a crowded ring isn't left turned away from every preferred angle" (seed: u32) {
  set_time_limit(120s)
  expect_not_turned(crowded_scene(seed))
}

test "a crowded ring isn't left turned where its best fit takes many laps to find" {
  expect_not_turned(random_scene(each(seeds.needing_many_laps)))
  expect_not_turned(crowded_scene(seeds.crowd_needing_many_laps))
}

test "a crowded ring that its last lap turned too far comes back as a whole" {
  expect_not_turned(crowded_scene(each(seeds.crowds_turned_too_far)))
}

test "no other radius gives a better balance of size and direction" (seed: u32) {
  set_time_limit(120s)
  scene = sparse_scene(seed)
  labels = scene.menu.labels
  if labels.all(label => drift(scene, label) < error) { return }

  // Labels that move no further than this can't meet, so each one's best place is its nearest.
  reach = if labels.size == 1 { 180 } else { 20 }
  for radius in radii_of(scene, 0) {
    others = labels.filter_map(label => nearest_alone(scene, label.choice, radius, reach))
    if others.size == labels.size {
      expect rings(scene.menu.labels).size == 1
        and burden(scene, labels) <= burden(scene, others) + 0.01
    }
  }
}

test "near a corner, no choice of sides or radius gives a better balance" (seed: u32) {
  set_time_limit(120s)
  var rng = random.new(seed)
  var items = compass(4)
  for edit item in items { item.width = F64(40 + rng.below(50)) }
  at = Point { x: 50.0 + rng.float() * 50.0, y: 50.0 + rng.float() * 30.0 }
  scene = open_scene(items, at, screen, none, Options {})
  labels = scene.menu.labels
  if labels.all(label => drift(scene, label) < error) { return }

  for radius in radii_of(scene, 0) {
    nearest = labels.filter_map(label => nearest_alone(scene, label.choice, radius))
    if nearest.size < labels.size { continue }
    for others in on_either_side(scene, nearest.map(label => snug_to_edge(scene, label))) {
      expect burden(scene, labels) <= burden(scene, others) + 0.01
        or not is_allowed(scene, 0, others)
        or others.any(
          a => others.any(b => a != b and separation(a.box, b.box) < scene.options.gap + margin)
        )
    }
  }
}

// Slides a label back by up to a degree, as far as it can go toward its preferred angle.
fn snug_to_edge(scene: Scene, label: Label) -> Label {
  var snug = label, step = turn(label.angle, preferred_angle(scene, label.choice)).clamp(-1.0, 1.0)
  for _ in 0..12 {
    step /= 2.0
    nearer = label_at(scene, label.choice, snug.angle + step, label.radius)
    if clearance(scene, nearer.box, []) > 0.0 { snug = nearer }
  }

  snug
}

// Returns every way to put each label as far from its preferred angle as it is, on either side.
fn on_either_side(scene: Scene, labels: [Label]) -> List<List<Label>> {
  var layouts: List<List<Label>> = [[]]
  for label in labels {
    across = on_other_side(scene, label)
    layouts = layouts.map(layout => layout + [label]) + layouts.map(layout => layout + [across])
  }

  layouts
}

fn on_other_side(scene: Scene, label: Label) -> Label {
  angle = 2.0 * preferred_angle(scene, label.choice) - label.angle
  label_at(scene, label.choice, angle, label.radius)
}

fn expect_best_sides(scene: Scene) {
  labels = labels_of(scene.menu, 0)
  for i, label in labels {
    var changed = copy labels
    changed[i] = on_other_side(scene, label)
    can_change = drift(scene, label) >= error and is_allowed(scene, 0, changed)
    for k, other in labels {
      var eased = copy changed
      eased[k] = label_at(scene, other.choice, preferred_angle(scene, other.choice), other.radius)
      expect not can_change or drift(scene, other) < 0.5 or not is_allowed(scene, 0, eased)
    }
  }
}

// Returns up to four small labels at right angles, near a corner of the screen and under a hand.
fn sparse_scene(seed: Int) -> Scene {
  var rng = random.new(seed)
  first = rng.float() * 360.0
  items = List.filled_by(1 + rng.below(4), i => Item {
    width: 30.0,
    height: 20.0,
    angle: first + 90.0 * F64(i),
  })

  at = Point { x: between(edit rng, 40.0, 100.0), y: between(edit rng, 40.0, 300.0) }
  hand = Hand { direction: rng.float() * 360.0, width: between(edit rng, 0.0, 40.0) }
  open_scene(items, at, screen, hand, Options {})
}

// This is the balance that NOTES.md gives, for one ring of labels that don't share an angle.
fn burden(scene: Scene, labels: [Label]) -> F64 {
  var total = (labels[0].radius / scene.options.min_radius).sqrt() / 2.0
  for label in labels { total += drift(scene, label).to_radians().sqrt() }
  total
}

// No turn of the whole ring brings every label nearer to its preferred angle.
fn expect_not_turned(scene: Scene) {
  labels = labels_of(scene.menu, 0)
  for degrees in 1..360 {
    turned = labels.filter_map(label => {
      moved = label_at(scene, label.choice, label.angle + F64(degrees), label.radius)
      if drift(scene, moved) < drift(scene, label) - 0.5 { moved } else { none }
    })

    expect labels.is_empty() or turned.size < labels.size or not is_allowed(scene, 0, turned)
  }
}

fn expect_settled(scene: Scene) {
  for level in 0..scene.levels.size {
    labels = labels_of(scene.menu, level).sorted_by(label => label.angle)
    for first in 0..labels.size {
      for step in [-0.5, 0.5] {
        var turned = labels[first..] + labels[..first]
        for i in 0..turned.size {
          label = turned[i]
          turned[i] = label_at(scene, label.choice, label.angle + step, label.radius)
          if drift(scene, turned[i]) > drift(scene, label) - step.abs() + margin { break }
          expect not is_allowed(scene, level, turned)
        }
      }
    }
  }
}

// Returns random items that can all have their preferred angles on a ring, outside the box around
// the scene's labels.
fn unobstructed_items(
  edit rng: Rng,
  scene: Scene,
  direction: F64,
  radius: F64,
  fan: F64,
) -> List<Item> {
  inside = extent(scene.menu.center, scene.menu.labels.map(label => label.box))
  var packing = Packing { radius, direction, taken: [inside] }
  for item in random_items(edit rng, 30) {
    if turn(0.0, item.angle).abs() < fan / 2.0 - margin { _ = packing.offer(scene, item) }
  }

  packing.items
}

fn extent(center: Point, boxes: [Rect]) -> Rect {
  var all = dot(center)
  for box in boxes {
    all = Rect {
      left: min(all.left, box.left),
      top: min(all.top, box.top),
      right: max(all.right, box.right),
      bottom: max(all.bottom, box.bottom),
    }
  }

  all
}

// The last level is as its items asked, on a ring that's at most a step beyond one that holds them.
fn expect_as_preferred(scene: Scene, radius: F64) {
  level = scene.levels.size - 1
  (given, labels) = (scene.levels[level], labels_of(scene.menu, level))
  expect labels.size == given.items.size and scene.menu.overflow.all(each => each.level < level)
  for i, label in labels {
    expect turn(given.direction + given.items[i].angle, label.angle).abs() < error
    expect label.radius == labels[0].radius and label.radius <= radius * 1.05 + error
  }
}
