// Tries the rules in NOTES.md on random scenes.

import radial { Choice, Label, Rect }
import ./common { labels_of, rings }
import ./measure { box_at, clearance, error, fan_direction, is_in_fan, is_in_order, turn }
import ./scenes { Scene, corner_scene, open_scene, phone_scene, random_history }

test "random scenes keep every rule" (seed: u32) {
  set_time_limit(120s)
  for scene in random_history(seed) { expect_rules(scene) }
}

test "ordinary menus on small screens keep every rule" (seed: u32) {
  set_time_limit(120s)
  expect_rules(phone_scene(seed))
}

test "submenus near corners keep every rule" (seed: u32) {
  set_time_limit(120s)
  expect_rules(corner_scene(seed))
}

test "opening and closing submenus leaves the earlier levels in place" (seed: u32) {
  set_time_limit(120s)
  history = random_history(seed)
  for i in 1..history.size {
    (before, after) = (history[i - 1], history[i])
    expect after.menu.center == before.menu.center
    for level, given in after.levels {
      if before.levels.get(level) != given { break }
      expect places(after, level) == places(before, level)
    }
  }
}

test "a submenu that was closed or replaced leaves no trace" (seed: u32) {
  set_time_limit(120s)
  for scene in random_history(seed).last_items(2) {
    var direct = open_scene(
      scene.levels[0].items,
      scene.menu.center,
      scene.screen,
      scene.hand,
      scene.options,
    ).menu
    for level in scene.levels {
      if level.parent is some(parent) { direct.open_submenu(parent, level.items) }
    }

    expect direct.labels == scene.menu.labels and direct.overflow == scene.menu.overflow
  }
}

fn places(scene: Scene, level: Size) -> List<(Choice, Rect, F64, F64)> {
  labels_of(scene.menu, level).map(label => (label.choice, label.box, label.angle, label.radius))
}

fn expect_rules(scene: Scene) {
  expect scene.menu.labels.all(label => label.choice.level < scene.levels.size)
  expect scene.menu.overflow.all(choice => choice.level < scene.levels.size)
  expect_visible(scene)
  for level in 0..scene.levels.size {
    expect_none_lost(scene, level)
    expect_in_order(scene, level)
    expect_familiar(scene, level)
  }

  expect_first_item_shown(scene)
}

fn expect_visible(scene: Scene) {
  for label in scene.menu.labels {
    item = scene.levels[label.choice.level].items[label.choice.item]
    box = box_at(scene, item, label.angle, label.radius)
    expect box.left.is_near(label.box.left, error) and box.right.is_near(label.box.right, error)
    expect box.top.is_near(label.box.top, error) and box.bottom.is_near(label.box.bottom, error)

    others = scene.menu.labels.filter(other => other.choice != label.choice)
    expect clearance(scene, label.box, others) >= -error
  }
}

fn expect_none_lost(scene: Scene, level: Size) {
  shown = labels_of(scene.menu, level).map(label => label.choice.item)
  hidden = scene.menu.overflow.filter(choice => choice.level == level).map(choice => choice.item)
  expect shown.is_sorted() and hidden.is_sorted()
  expect (shown + hidden).sorted() == List.filled_by(scene.levels[level].items.size, i => i)
}

fn expect_in_order(scene: Scene, level: Size) {
  labels = labels_of(scene.menu, level)
  expect is_in_order(scene, labels)
  if level == 0 { return }
  for label in labels {
    expect turn(fan_direction(scene, level), label.angle).abs()
      <= scene.options.max_fan / 2.0 + error
    expect labels_of(scene.menu, level - 1).all(inner => inner.radius < label.radius)
  }
}

// A label that's away from its preferred angle couldn't be put there, on either ring, without
// breaking a rule.
fn expect_familiar(scene: Scene, level: Size) {
  direction = scene.levels[level].direction
  for label in labels_of(scene.menu, level) {
    item = scene.levels[level].items[label.choice.item]
    angle = (direction + item.angle).floor_mod(360.0)
    if turn(angle, label.angle).abs() < error { continue }

    others = scene.menu.labels.filter(
      other => other.choice != label.choice and other.choice.level <= level
    )
    siblings = others.filter(other => other.choice.level == level)
    for radius in rings(labels_of(scene.menu, level)) {
      is_crowded = siblings.any(other => {
        share = if other.radius == radius { 1.0 } else { 0.5 }
        turn(angle, other.angle).abs() < scene.options.min_wedge * share + error
      })

      moved = siblings + [Label { ..label, angle, radius }]
      expect is_crowded
        or clearance(scene, box_at(scene, item, angle, radius), others) < error
        or not is_in_order(scene, moved)
        or (level > 0 and not is_in_fan(scene, moved, level))
    }
  }
}

// The first item overflows only if there's no place for it, at least on the smallest or largest
// ring.
fn expect_first_item_shown(scene: Scene) {
  if not scene.menu.overflow.has(Choice { item: 0 }) { return }
  for radius in [scene.options.min_radius, scene.options.max_radius] {
    for degree in 0..360 {
      expect clearance(scene, box_at(scene, scene.levels[0].items[0], F64(degree), radius), [])
        < 0.01
    }
  }
}
