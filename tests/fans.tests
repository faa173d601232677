// Lays out a submenu in a fan that's held at one turn, which a user can't ask for.

import radial { Hand, Item, Label, Menu, Options, Rect }
import ../layout/geometry { turn_between }
import ../layout/plan
import ../layout/puzzle { Fan, Puzzle, Wish, by_angle }
import ../layout/radii { next_ring, radii_between }
import ../layout/room { Room }
import ./common { labels_of }

// Every turn that a fan may take, the smallest first, and clockwise before counterclockwise.
pub const turns: List<F64> =
  List.filled_by(25, i => F64(15 * i - 180)).sorted_by(turn => (turn.abs(), -turn))

// What a submenu is opened with.
pub data Request {
  menu: Menu,
  parent: Label,
  items: List<Item>,
  screen: Rect,
  hand: Hand?,
  options: Options,
}

// Returns each child that's shown, with its box, in the order of the list.
pub fn Request.boxes_at(self, turn: F64) -> List<(Size, Rect)> {
  (center, options) = (@menu.center, @options)
  earlier = @menu.labels.filter(label => label.choice.level <= @parent.choice.level)
  dead_zone = Rect.around(center, 2.0 * options.dead_zone, 2.0 * options.dead_zone)
  taken = earlier.map(label => label.box) + [dead_zone]

  var wishes = List<Wish>()
  for item, given in @items {
    angle = @parent.angle + turn_between(0.0, given.angle)
    wishes.push(Wish { item, width: given.width, height: given.height, angle })
  }

  puzzle = Puzzle {
    room: Room { center, screen: @screen, hand: @hand, taken, gap: options.gap },
    wishes: by_angle(wishes),
    min_wedge: options.min_wedge,
    fan: Fan.around(@parent.angle, options.max_fan).turned(turn),
  }

  outermost = earlier.max_by(label => label.radius) else panic("the parent is shown")
  thickness = min(outermost.box.width(), outermost.box.height()) + options.gap
  least = next_ring(outermost.radius, thickness)
  spots = plan.place(puzzle, radii_between(least, least + options.max_radius)).spots
  spots.sorted_by(spot => spot.item).map(spot => (spot.item, spot.box))
}

pub fn boxes_of(menu: Menu, level: Size) -> List<(Size, Rect)> {
  labels_of(menu, level).map(label => (label.choice.item, label.box))
}
