// Looks for an item that overflowed, or a second ring that opened, without need.

import radial { Choice, Label, Options, Rect }
import ./common { compass, labels_of, middle, rings }
import ./measure {
  clearance, error, is_allowed, item_of, label_at, labels_before, margin, nearest_alone, radii_of,
}
import ./scenes { Scene, corner_scene, phone_scene, random_scene }
import ./seeds

test "an item that overflows has no place on the ring of the items before it" (seed: u32) {
  set_time_limit(120s)
  scene = random_scene(seed)
  for choice in scene.menu.overflow {
    if not follows_smaller_overflow(scene, choice) { expect_no_place(scene, choice) }
  }
}

test "no item overflows while one of its level's rings has a gap for it" (seed: u32) {
  set_time_limit(120s)
  expect_no_gaps(each(random_scene(seed), phone_scene(seed)))
}

test "no child overflows while a fan that has turned has a gap for it" (seed: u32) {
  set_time_limit(120s)
  expect_no_gaps(corner_scene(seed))
}

test "an item gets its gap where later items have to give way, and in submenus" {
  expect_no_gaps(random_scene(each(seeds.overflow_beside_a_gap)))
}

test "one ring holds every item, if each can go to its nearest free angle" (seed: u32) {
  set_time_limit(120s)
  scene = random_scene(seed)
  for level in 0..scene.levels.size {
    labels = labels_of(scene.menu, level)
    is_one_ring = labels.size == scene.levels[level].items.size
      and labels.all(label => label.radius == labels[0].radius)
    expect is_one_ring or not radii_of(scene, level).any(radius => all_fit(scene, level, radius))
  }
}

test "an item that fits nowhere doesn't tie the later ones to the rings found so far" {
  var items = compass(16, width: 20.0)
  items[1].width = 2000.0
  menu = radial.open(items, middle, Rect.around(middle, 300.0, 300.0))
  expect menu.overflow == [Choice { item: 1 }]
}

test "two rings interleave on a screen that's too small to keep them a label apart" {
  options = Options { max_radius: 60.0, min_wedge: 120.0 }
  menu =
    radial.open(compass(4, width: 100.0), middle, Rect.around(middle, 300.0, 260.0), none, options)
  expect menu.overflow.is_empty() and rings(menu.labels).size == 2
}

// NOTES.md lets such an item overflow without being tried.
fn follows_smaller_overflow(scene: Scene, choice: Choice) -> Bool {
  scene.menu.overflow.any(other => {
    other.level == choice.level
      and other.item < choice.item
      and item_of(scene, other).width <= item_of(scene, choice).width
      and item_of(scene, other).height <= item_of(scene, choice).height
  })
}

// Later items would have to give way, so they're left out. With no earlier ones, every radius
// counts.
fn expect_no_place(scene: Scene, choice: Choice) {
  earlier = labels_before(scene, choice)
  for radius in radii_of(scene, choice.level) {
    if not earlier.all(label => label.radius.is_near(radius, error)) { continue }
    expect_no_place_on(scene, choice, earlier.first()?.radius else radius)
  }
}

fn expect_no_gaps(scene: Scene) {
  for choice in scene.menu.overflow {
    for radius in rings(labels_of(scene.menu, choice.level)) {
      expect_no_place_on(scene, choice, radius)
    }
  }
}

fn expect_no_place_on(scene: Scene, choice: Choice, radius: F64) {
  earlier = labels_before(scene, choice)
  for degree in 0..360 {
    label = label_at(scene, choice, F64(degree), radius)
    expect clearance(scene, label.box, earlier) < margin
      or not is_allowed(scene, choice.level, earlier + [label])
  }
}

fn all_fit(scene: Scene, level: Size, radius: F64) -> Bool {
  var labels = List<Label>()
  for item in 0..scene.levels[level].items.size {
    labels.push(nearest_alone(scene, Choice { level, item }, radius) else return false)
    if not is_allowed(scene, level, labels) { return false }
  }

  true
}
