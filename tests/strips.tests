// Opens menus on screens so thin that a label may have no place but its own.

import radial { Choice, Hand, Item, Menu, Options, Rect }
import ./common { compass, strip }
import ./fans { Request }
import ./measure {
  clearance, drift, error, is_allowed, item_of, label_at, labels_before, preferred_angle, radii_of,
}
import ./scenes { Scene, random_scene, strip_scenes }
import ./seeds

fn shown(menu: Menu) -> List<(Size, F64)> {
  menu.labels.map(label => (label.choice.item, label.angle))
}

test "a strip that's one label tall shows a label on each side" {
  menu = radial.open(compass(4, width: 64.0), strip.center(), strip)
  expect shown(menu) == [(1, 90.0), (3, 270.0)]
  expect menu.overflow == [Choice { item: 0 }, Choice { item: 2 }]
}

test "a strip shows both labels when their only ring lies between two steps" {
  bounds = Rect.around(strip.center(), 390.0, each(28.0, 30.0))
  expect shown(radial.open(compass(4, width: 175.0), strip.center(), bounds))
    == [(1, 90.0), (3, 270.0)]
}

test "a strip shows both labels when their only ring lies beyond max_radius" {
  options = Options { max_radius: 60.0 }
  menu = radial.open(compass(4, width: 100.0), strip.center(), strip, none, options)
  expect shown(menu) == [(1, 90.0), (3, 270.0)]
}

test "a strip shows a label past the hand, where only a larger item's second ring reaches" {
  items = [21.0, 114.0].map(width => Item { width, height: 28.0, angle: 270.0 })
  (bounds, hand) =
    (Rect.around(strip.center(), 540.0, 28.0), Hand { direction: 321.0, width: 87.5 })
  menu = radial.open(items, strip.center(), bounds, hand, Options { max_radius: 72.0 })
  expect shown(menu) == [(0, 270.0)]
}

test "the ring grows for a label that fills the strip, beside one that had to move" {
  items = [Item { width: 64.0, height: 20.0 }, Item { width: 100.0, height: 28.0, angle: 90.0 }]
  expect shown(radial.open(items, strip.center(), strip)) is [_, second] and second == (1, 90.0)
}

test "a label that fills the strip doesn't keep a shorter one from the other side" {
  items = [Item { width: 91.0, height: 28.0, angle: 90.0 }, Item { width: 105.0, height: 20.0 }]
  expect radial.open(items, strip.center(), Rect.around(strip.center(), 794.0, 28.0)).overflow
    .is_empty()
}

test "an item with none shown before it only overflows if it would do so alone" (seed: u32) {
  set_time_limit(120s)
  for scene in strip_scenes(seed) + [random_scene(seed)] {
    for choice in scene.menu.overflow {
      expect not (labels_before(scene, choice).is_empty() and is_shown_alone(scene, choice))
    }
  }
}

test "no item overflows while a ring has its own place free, however narrowly" (seed: u32) {
  set_time_limit(120s)
  for scene in strip_scenes(seed) { expect_own_places_used(scene) }
}

test "an item gets its own place, unless another would need a narrow place that isn't its own" {
  for scene in strip_scenes(seeds.narrow_place_elsewhere) { expect_own_places_used(scene) }
}

fn expect_own_places_used(scene: Scene) {
  for choice in scene.menu.overflow {
    for radius in radii_of(scene, choice.level) {
      own = label_at(scene, choice, preferred_angle(scene, choice), radius)
      earlier = labels_before(scene, choice)
        .map(label => label_at(scene, label.choice, label.angle, radius))
      expect not is_allowed(scene, choice.level, earlier + [own])
        or earlier.any(
          label => drift(scene, label) > error and clearance(scene, label.box, []) < error
        )
    }
  }
}

// A submenu's fan is held where it is.
fn is_shown_alone(scene: Scene, choice: Choice) -> Bool {
  items: List<Item> = [item_of(scene, choice)]
  if choice.level == 0 {
    return radial.open(items, scene.menu.center, scene.screen, scene.hand, scene.options).overflow
      .is_empty()
  }

  Request { ..scene.request(choice.level), items }.boxes_at(scene.levels[choice.level].turn).size
    == 1
}
