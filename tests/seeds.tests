// Seeds whose scenes once showed a bug. A seed only stands for its bug while scenes.tests draws the
// same scene from it, which the test below checks. If that fails, don't just change its totals.
// Restore the drawing, or first write the old scenes out in the tests that use them.

import ./scenes { Scene, crowded_scene, random_scene, strip_scenes }

// For random_scene: a label was left far from its angle, though the shorter way back was free.
pub const pushed_half_a_turn: List<Int> = [0, 2, 16, 7882]

// For random_scene: a label that was put in a gap was left 11 degrees further off than need be.
pub const unsettled_in_a_gap = 8192

// For random_scene: a label took the side of its angle on which it pushed another.
pub const on_the_wrong_side: List<Int> = [699, 1862, 1901]

// For random_scene: an item overflowed, though a ring had a place for it among the earlier items.
pub const overflow_beside_a_gap: List<Int> = [378, 395, 893, 987, 1187, 3428]

// For random_scene: two wedges are 0.001 degrees apart, and a test's probe fell on an edge.
pub const wedges_nearly_touching = 2995358071

// For random_scene and crowded_scene: a nearly full ring was left turned as a whole, because four
// laps didn't find a better fit.
pub const needing_many_laps: List<Int> = [20500, 20825]
pub const crowd_needing_many_laps = 3414366875

// For crowded_scene: the last lap turned the ring too far, and no label could come back alone.
pub const crowds_turned_too_far: List<Int> = [642, 16550, 404647, 284453211]

// For strip_scenes: an item's own place is only free if an earlier label finds a narrow place that
// isn't its own, which a test wrongly asked of the search.
pub const narrow_place_elsewhere = 2505046606

test "the seeds of old bugs still draw the scenes that showed them" {
  set_time_limit(120s)
  expect fingerprint(pushed_half_a_turn.map(seed => random_scene(seed))) == "2149596.92"
  expect fingerprint([random_scene(unsettled_in_a_gap)]) == "102936.41"
  expect fingerprint(on_the_wrong_side.map(seed => random_scene(seed))) == "1637148.21"
  expect fingerprint(overflow_beside_a_gap.map(seed => random_scene(seed))) == "7308093.96"
  expect fingerprint([random_scene(wedges_nearly_touching)]) == "172691.20"
  expect fingerprint(needing_many_laps.map(seed => random_scene(seed))) == "473195.68"
  expect fingerprint([crowded_scene(crowd_needing_many_laps)]) == "101646.48"
  expect fingerprint(crowds_turned_too_far.map(seed => crowded_scene(seed))) == "1728368.81"
  expect fingerprint(strip_scenes(narrow_place_elsewhere)) == "4257845.85"
}

// Adds up the numbers that the scenes were made from, each weighted by its position.
fn fingerprint(drawn: [Scene]) -> Text {
  var total = 0.0
  for i, number in drawn.flat_map(scene => inputs(scene)) { total += F64(i + 1) * number }
  total.to_fixed(2)
}

fn inputs(scene: Scene) -> List<F64> {
  (at, bounds, options) = (scene.menu.center, scene.screen, scene.options)
  var numbers: List<F64> = [at.x, at.y, bounds.left, bounds.top, bounds.right, bounds.bottom]
  numbers.extend([options.dead_zone, options.min_radius, options.max_radius, options.gap])
  numbers.extend([options.min_wedge, options.max_wedge, options.max_fan])
  if scene.hand is some(hand) { numbers.extend([hand.direction, hand.width]) }
  for level in scene.levels {
    if level.parent is some(parent) { numbers.push(F64(parent.item)) }
    for item in level.items { numbers.extend([item.width, item.height, item.angle]) }
  }

  numbers
}
