// Lays out a radial menu around a point, within the screen and clear of the hand.
//
// The screen's y grows downward, and angles are in degrees, clockwise from straight up.

pub module

import ./layout/geometry { wrap }
import ./layout/input
import ./layout/plan
import ./layout/ring { Puzzle, Wish }
import ./layout/room { Room }
import ./layout/wedges { Polar }

pub type Point = geometry.Point
pub type Rect = geometry.Rect
pub type Hand = room.Hand
pub type Item = input.Item
pub type Options = input.Options
pub type Problem = input.Problem
pub type Wedge = wedges.Wedge

// Names an item by its position in the list that it came from.
pub data Choice { item: Size }

// An item that's shown. Its box is centered at this angle and radius from the opening point.
pub data Label { choice: Choice, box: Rect, angle: F64, radius: F64, wedge: Wedge }

pub type Menu {
  // The opening point.
  pub readonly center: Point,
  // The items that are shown, in the order that they were given.
  pub readonly labels: List<Label>,
  // The items that there was no room for, in the order that they were given.
  pub readonly overflow: List<Choice>,
}

// Lays out a menu at a point. If the items don't all fit, later ones overflow first.
pub fn open(
  items: [Item],
  at: Point,
  screen: Rect,
  hand: Hand? = none,
  options: Options = Options {},
) -> Menu fails Problem {
  input.check_items(items)
  input.check_scene(at, screen, hand)
  input.check_options(options)

  dead_zone = Rect.around(at, 2.0 * options.dead_zone, 2.0 * options.dead_zone)
  space = Room { center: at, screen, hand, taken: [dead_zone], gap: options.gap }
  wishes = List.filled_by(items.size, i => {
    Wish { item: i, width: items[i].width, height: items[i].height, angle: wrap(items[i].angle) }
  })

  puzzle = Puzzle { room: space, wishes: plan.by_angle(wishes), min_wedge: options.min_wedge }
  placement = plan.place(puzzle, plan.radii_between(options.min_radius, options.max_radius))
  places = placement.spots.map(spot => Polar { angle: wrap(spot.angle), radius: spot.radius })
  labels = placement.spots.sorted_by(spot => spot.item).map(spot => {
    own = Polar { angle: wrap(spot.angle), radius: spot.radius }
    wedge = wedges.wedge_of(own, places, options.dead_zone, options.max_wedge)
    Label {
      choice: Choice { item: spot.item },
      box: spot.box,
      angle: own.angle,
      radius: own.radius,
      wedge,
    }
  })

  Menu { center: at, labels, overflow: placement.overflow.map(item => Choice { item }) }
}

// Returns the item whose label is under the pointer, or else the one whose wedge is. Labels come
// first because a wide one can reach into its neighbor's wedge.
pub fn Menu.select(self, pointer: Point) -> Choice? {
  if @labels.first_where(label => label.box.contains(pointer)) is some(hit) { return hit.choice }
  (angle, distance) = (@center.angle_to(pointer), @center.distance_to(pointer))
  @labels.first_where(label => label.wedge.covers(angle, distance))?.choice
}
