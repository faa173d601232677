// Opens submenus whose fans may have to turn.

import radial { Choice, Hand, Item, Options, Point, Rect }
import ./common { child, compass, labels_of, largest_screen, phone }
import ./fans { Request, boxes_of, turns }
import ./measure { clearance, error, rank }
import ./scenes { Scene, corner_scene, open_scene, random_scene }

fn four_items(
  x: F64,
  y: F64,
  hand: Hand? = none,
  max_fan: F64 = 180.0,
  bounds: Rect = phone,
) -> Scene {
  open_scene(compass(4, width: 64.0), Point { x, y }, bounds, hand, Options { max_fan })
}

fn shown(scene: Scene) -> List<Size> { labels_of(scene.menu, 1).map(label => label.choice.item) }

test "near a corner, the fan turns to show every child" {
  (first, parent) = each(
    (four_items(320.0, 80.0), 1),
    (four_items(100.0, 740.0, Hand { direction: 140.0, width: 60.0 }), 2),
    (four_items(100.0, 40.0), 0),
  )

  var scene = copy first
  scene.open_submenu(first.menu.labels[parent], List.filled(4, child))
  expect shown(scene) == [0, 1, 2, 3] and scene.menu.overflow.is_empty()
  expect boxes_of(scene.menu, 0) == boxes_of(first.menu, 0)
  expect_usable(scene, 1)
  for label in labels_of(scene.menu, 1) {
    expect scene.menu.select(label.box.center()) == label.choice
  }
}

test "a fan of no width turns too, and shows one child" {
  var scene = four_items(320.0, 80.0, max_fan: 0.0)
  scene.open_submenu(scene.menu.labels[1], [child, child])
  expect shown(scene) == [0] and scene.menu.overflow == [Choice { level: 1, item: 1 }]
}

test "a child that no turn can show leaves the others where they are" {
  var scene = four_items(195.0, 422.0)
  scene.open_submenu(scene.menu.labels[0], [child, child, child, Item { ..child, width: 400.0 }])
  expect labels_of(scene.menu, 1).map(label => label.angle.to_fixed(1)) == ["315.3", "0.0", "44.7"]
  expect scene.menu.overflow == [Choice { level: 1, item: 3 }]
}

test "a fan doesn't turn if no edge or hand is in its way" {
  wide = Rect { left: 0.0, top: 0.0, right: 2000.0, bottom: 2000.0 }
  var scene = four_items(1000.0, 1000.0, max_fan: 20.0, bounds: wide)
  scene.open_submenu(scene.menu.labels[0], List.filled(8, Item { ..child, width: 120.0 }))
  expect shown(scene) == [0, 1] and scene.menu.overflow.size == 6
  expect labels_of(scene.menu, 1).map(label => label.angle.round()) == [355.0, 0.0]
  expect scene.request(1).boxes_at(90.0).size > 2
}

test "a very long list turns for the few at its end that fit" {
  set_time_limit(120s)
  var menu = four_items(320.0, 80.0).menu
  menu.open_submenu(
    Choice { item: 1 },
    List.filled(9_996, Item { ..child, width: 400.0 }) + List.filled(4, child),
  )
  expect boxes_of(menu, 1).map(((item, _)) => item) == [9_996, 9_997, 9_998, 9_999]
}

test "a submenu takes the turn that a plain search of them all would" (seed: u32) {
  set_time_limit(120s)
  scene = each(corner_scene(seed), random_scene(seed))
  for level in 1..scene.levels.size {
    expect boxes_of(scene.menu, level) == best_boxes(scene.request(level))
  }
}

test "turning never costs a child, and leaves them all usable" (seed: u32) {
  set_time_limit(120s)
  scene = each(corner_scene(seed), random_scene(seed))
  for level in 1..scene.levels.size {
    expect_usable(scene, level)
    for (item, _) in scene.request(level).boxes_at(0.0) {
      expect scene.menu.label(Choice { level, item }) is not none
    }
  }
}

// This is the rule as NOTES.md gives it.
fn best_boxes(request: Request) -> List<(Size, Rect)> {
  unturned = request.boxes_at(0.0)
  without_edges = Request { ..request, screen: largest_screen, hand: none }.boxes_at(0.0)
  if without_edges.size <= unturned.size { return unturned }

  counted = turns.map(degrees => request.boxes_at(degrees)).filter(boxes => {
    boxes.size > unturned.size and unturned.all(kept => boxes.any(box => box.0 == kept.0))
  })

  most = counted.map(boxes => boxes.size).max() else return unturned
  counted.first_where(boxes => boxes.size == most) else panic("one has the most")
}

// The children are visible and apart, and go clockwise by at most max_fan from the first to the
// last.
fn expect_usable(scene: Scene, level: Size) {
  labels = labels_of(scene.menu, level).sorted_by(label => rank(scene, label.choice))
  var spread = 0.0
  for i, label in labels {
    expect clearance(scene, label.box, scene.menu.labels.filter(other => other != label)) >= -error
    if i > 0 {
      spread += (label.angle - labels[i - 1].angle).floor_mod(360.0)
    }
  }

  expect spread <= scene.options.max_fan + error
}
