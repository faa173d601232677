// Lays out a radial menu around a point, within the screen and clear of the hand.
//
// The screen's y grows downward, and angles are in degrees, clockwise from straight up.

pub module

import ./layout/geometry { wrap }
import ./layout/input
import ./layout/plan
import ./layout/ring { Puzzle, Wish }
import ./layout/room { Room }

pub type Point = geometry.Point
pub type Rect = geometry.Rect
pub type Hand = room.Hand
pub type Item = input.Item
pub type Options = input.Options
pub type Problem = input.Problem

// Names an item by its position in the list that it came from.
pub data Choice { item: Size }

// An item that's shown. Its box is centered at this angle and radius from the opening point.
pub data Label { choice: Choice, box: Rect, angle: F64, radius: F64 }

pub type Menu {
  // The items that are shown, in the order that they were given.
  pub readonly labels: List<Label>,
  // The items that there was no room for, in the order that they were given.
  pub readonly overflow: List<Choice>,
}

// Lays out a menu at a point. If the items don't all fit, later ones overflow first.
pub fn open(
  items: [Item],
  at: Point,
  screen: Rect,
  hand: Hand? = none,
  options: Options = Options {},
) -> Menu fails Problem {
  input.check_items(items)
  input.check_scene(at, screen, hand)
  input.check_options(options)

  dead_zone = Rect.around(at, 2.0 * options.dead_zone, 2.0 * options.dead_zone)
  space = Room { center: at, screen, hand, taken: [dead_zone], gap: options.gap }
  wishes = List.filled_by(items.size, i => {
    Wish { item: i, width: items[i].width, height: items[i].height, angle: wrap(items[i].angle) }
  })

  puzzle = Puzzle { room: space, wishes: plan.by_angle(wishes), min_wedge: options.min_wedge }
  placement = plan.place(puzzle, plan.radii_between(options.min_radius, options.max_radius))
  labels = placement.spots.sorted_by(spot => spot.item).map(spot => {
    choice = Choice { item: spot.item }
    Label { choice, box: spot.box, angle: wrap(spot.angle), radius: spot.radius }
  })

  Menu { labels, overflow: placement.overflow.map(item => Choice { item }) }
}
