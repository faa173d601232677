import random
import ./geometry { Point, Rect }
import ./puzzle { Wish }
import ./radii { radii_between }
import ./room { Room }

test "a fit is found just when the wishes can be arranged" (seed: u32) {
  set_time_limit(120s)
  var rng = random.new(seed)
  center = Point { x: 0.0, y: 0.0 }
  screen = Rect.around(center, 600.0, [28.0, 200.0, 600.0][rng.below(3)])
  room = Room { center, screen, hand: none, taken: [Rect.around(center, 32.0, 32.0)], gap: 4.0 }
  (count, width) = (1 + rng.below(9), F64(20 + rng.below(80)))
  wishes = List.filled_by(count, item => {
    Wish { item, width, height: 28.0, angle: 90.0 + 360.0 * F64(item) / F64(count) }
  })

  given = Puzzle { room, wishes, min_wedge: F64(30 * (1 + rng.below(4))) }
  tried = radii_between(60.0, 100.0)
  expect (find_fit(given, tried, Search {}) is none) == (arrange(given, tried, Search {}) is none)
}
