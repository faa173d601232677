// Lays out a radial menu around a point, within the screen and clear of the hand.
//
// The screen's y grows downward, and angles are in degrees, clockwise from straight up.

pub module

import ./layout/geometry { turn_between, wrap }
import ./layout/input
import ./layout/plan
import ./layout/ring { Puzzle, Wish }
import ./layout/room { Room }
import ./layout/wedges { Polar }

pub type Point = geometry.Point
pub type Rect = geometry.Rect
pub type Hand = room.Hand
pub type Item = input.Item
pub type Options = input.Options
pub type Problem = input.Problem
pub type Wedge = wedges.Wedge

// Names an item by its position in the list that it came from. The first menu is level 0, its
// submenu is level 1, and so on.
pub data Choice { level: Size = 0, item: Size }

// An item that's shown. Its box is centered at this angle and radius from the opening point.
pub data Label { choice: Choice, box: Rect, angle: F64, radius: F64, wedge: Wedge }

// A menu and its open submenus, which are all rings around one point.
pub type Menu {
  // The opening point.
  pub readonly center: Point,
  // The items that are shown, by level and then in the order that they were given.
  pub readonly labels: List<Label>,
  // The items that there was no room for, by level and then in the order that they were given.
  pub readonly overflow: List<Choice>,
  screen: Rect,
  hand: Hand?,
  options: Options,
}
  // What the checks on the input established, which select relies on.
  claim @options.gap >= 0.0 and @options.dead_zone > 0.0
  claim @center.x.abs() <= 1e9 and @center.y.abs() <= 1e9

  // Every label is on the screen, and clear of the hand and the dead zone.
  claim every label in @labels { is_visible(label.box, @center, @screen, @hand, @options) }

  // The labels of any two items, even on different levels, are at least the gap apart.
  claim every a in @labels {
    every b in @labels { a.choice == b.choice or is_apart(a.box, b.box, @options.gap) }
  }

  // So those are about what the caller gave to open, however many calls have followed.
  claim every method { identical(@setting(), (old self).setting()) }

// Lays out a menu at a point. If the items don't all fit, later ones overflow first.
pub fn open(
  items: [Item],
  at: Point,
  screen: Rect,
  hand: Hand? = none,
  options: Options = Options {},
) -> Menu fails Problem {
  claim succeeds == (input.are_valid(items) and input.is_valid_setting(at, screen, hand, options))
  claim if succeeds { identical(result.setting(), (at, screen, hand, options)) }

  input.check_items(items)
  input.check_scene(at, screen, hand)
  input.check_options(options)

  var menu = Menu { center: at, labels: [], overflow: [], screen, hand, options }
  puzzle = menu.puzzle(items, item => wrap(item.angle))
  menu.add_level(0, puzzle, plan.radii_between(options.min_radius, options.max_radius))
  menu
}

// Fans items outward from a parent, beyond the rings of its level, which don't move. This replaces
// any submenus beyond that level. A call that fails changes nothing.
pub fn Menu.open_submenu(edit self, parent: Choice, items: [Item]) fails Problem {
  claim succeeds == (input.are_valid(items) and (old @labels).any(label => label.choice == parent))
  claim if fails { identical(self, old self) }
  claim @keeps_levels(old self, parent.level)

  input.check_items(items)
  direction = @label(parent)?.angle else fail :parent_not_shown
  @close_submenus(parent.level)

  puzzle = Puzzle {
    ..@puzzle(items, item => direction + turn_between(0.0, item.angle)),
    least_angle: direction - @options.max_fan / 2.0,
    greatest_angle: direction + @options.max_fan / 2.0,
  }

  // Starting a label's thickness away gives each ring a band of wedges that's deep enough to hit.
  outermost = @labels.max_by(label => label.radius) else panic("the parent is shown")
  thickness = min(outermost.box.width(), outermost.box.height()) + @options.gap
  least = plan.next_ring(outermost.radius, thickness)
  radii = plan.radii_between(least, least + @options.max_radius)
  @add_level(parent.level + 1, puzzle, radii)
}

// Closes every submenu beyond a level, so 0 leaves just the first menu.
pub fn Menu.close_submenus(edit self, level: Size = 0) {
  claim @keeps_levels(old self, level) and @ends_at(level)

  @overflow.retain(choice => choice.level <= level)
  @show(@places().filter(each => each.choice.level <= level))
}

// Returns an item's label, or none if it isn't shown.
pub fn Menu.label(self, choice: Choice) -> Label? {
  @labels.first_where(label => label.choice == choice)
}

// Returns the item whose label is under the pointer, or else the one whose wedge is. Labels come
// first because a wide one can reach into its neighbor's wedge.
pub fn Menu.select(self, pointer: Point) -> Choice? {
  claim if pointer == @center { result is none }
  claim if @center.distance_to(pointer) <= @options.dead_zone { result is none }
  claim if result is some(choice) { @labels.any(label => label.choice == choice) }
  claim every label in @labels {
    if label.box.contains(pointer) and @center.distance_to(pointer) > @options.dead_zone {
      result == label.choice
    }
  }

  // Away from the labels and the dead zone, it's the item of a wedge that the pointer is in, and
  // none only if there's no such wedge.
  claim if @center.distance_to(pointer) > @options.dead_zone
      and not @labels.any(label => label.box.contains(pointer)) {
    if result is some(choice) {
      @labels.any(label => label.choice == choice and is_in_wedge(pointer, label.wedge, @center))
    } else {
      not @labels.any(label => is_in_wedge(pointer, label.wedge, @center))
    }
  }

  (angle, distance) = (@center.angle_to(pointer), @center.distance_to(pointer))
  if distance <= @options.dead_zone { return none }
  if @labels.first_where(label => label.box.contains(pointer)) is some(hit) {
    prove every label in @labels {
      not label.box.contains(pointer) or label.choice == hit.choice
    } by {
      share_no_point(label.box, hit.box, @options.gap, pointer)
    }

    return hit.choice
  }

  @labels.first_where(label => label.wedge.covers(angle, distance))?.choice
}

// Describes the job of placing items among the labels that are already shown.
fn Menu.puzzle(self, items: [Item], angle_of: fn(Item) -> F64) -> Puzzle {
  wishes = List.filled_by(items.size, i => {
    Wish { item: i, width: items[i].width, height: items[i].height, angle: angle_of(items[i]) }
  })

  Puzzle { room: @room(), wishes: plan.by_angle(wishes), min_wedge: @options.min_wedge }
}

fn Menu.room(self) -> Room {
  dead_zone = Rect.around(@center, 2.0 * @options.dead_zone, 2.0 * @options.dead_zone)
  taken = @labels.map(label => label.box) + [dead_zone]
  Room { center: @center, screen: @screen, hand: @hand, taken, gap: @options.gap }
}

fn Menu.add_level(edit self, level: Size, puzzle: Puzzle, radii: [F64]) {
  proved require identical(puzzle.room, @room())

  claim @keeps_levels(old self, level - 1)

  placement = plan.place(puzzle, radii)
  added = placement.spots.sorted_by(spot => spot.item).map(spot => {
    at = Polar { angle: wrap(spot.angle), radius: spot.radius }
    Placed { choice: Choice { level, item: spot.item }, box: spot.box, at }
  })

  @show(@places() + added)
  @overflow.append(placement.overflow.map(item => Choice { level, item }))
}

// Replaces the labels. Every wedge is worked out again, since it depends on the rings around it.
fn Menu.show(edit self, placed: [Placed]) {
  proved require every each in placed { is_visible(each.box, @center, @screen, @hand, @options) }
  proved require every a in placed {
    every b in placed { a.choice == b.choice or is_apart(a.box, b.box, @options.gap) }
  }

  claim identical(@labels.map(label => place_of(label)), placed) and @overflow == old @overflow

  places = placed.map(each => each.at)
  @labels = placed.map(each => {
    wedge = wedges.wedge_of(each.at, places, @options.dead_zone, @options.max_wedge)
    Label {
      choice: each.choice,
      box: each.box,
      angle: each.at.angle,
      radius: each.at.radius,
      wedge,
    }
  })
}

// A label that has no wedge yet.
data Placed { choice: Choice, box: Rect, at: Polar }

fn Menu.places(self) -> List<Placed> {
  claim identical(result, @labels.map(label => place_of(label)))

  @labels.map(label => {
    Placed {
      choice: label.choice,
      box: label.box,
      at: Polar { angle: label.angle, radius: label.radius },
    }
  })
}

// The claims on Menu are written in these terms, which don't rely on the layout's tests of a box
// against the screen or another box.

spec fn Menu.setting(self) -> (Point, Rect, Hand?, Options) { (@center, @screen, @hand, @options) }

// Whether the levels up to this one are as they were, apart from their wedges.
spec fn Menu.keeps_levels(self, before: Menu, level: Int) -> Bool {
  identical(places_up_to(@labels, level), places_up_to(before.labels, level))
    and @overflow.filter(choice => choice.level <= level)
      == before.overflow.filter(choice => choice.level <= level)
}

spec fn places_up_to(labels: [Label], level: Int) -> [Placed] {
  labels.map(label => place_of(label)).filter(each => each.choice.level <= level)
}

// Menu.places doesn't share this, so that a slip there can't change the claims.
spec fn place_of(label: Label) -> Placed {
  Placed {
    choice: label.choice,
    box: label.box,
    at: Polar { angle: label.angle, radius: label.radius },
  }
}

// Whether nothing is shown or listed beyond a level.
spec fn Menu.ends_at(self, level: Int) -> Bool {
  @labels.all(label => label.choice.level <= level)
    and @overflow.all(choice => choice.level <= level)
}

spec fn is_in_wedge(pointer: Point, wedge: Wedge, center: Point) -> Bool {
  (angle, distance) = (center.angle_to(pointer), center.distance_to(pointer))
  wedge.inner < distance <= wedge.outer
    and (wedge.start <= angle < wedge.end
      or angle < wedge.end < wedge.start
      or wedge.end < wedge.start <= angle)
}

spec fn is_visible(box: Rect, center: Point, screen: Rect, hand: Hand?, options: Options) -> Bool {
  dead_zone = Rect.around(center, 2.0 * options.dead_zone, 2.0 * options.dead_zone)
  box.left >= screen.left
    and box.right <= screen.right
    and box.top >= screen.top
    and box.bottom <= screen.bottom
    and is_apart(box, dead_zone, options.gap)
    and (if hand is some(sector) { not sector.hides(box, center) } else { true })
}

spec fn is_apart(a: Rect, b: Rect, gap: F64) -> Bool {
  b.left >= a.right + gap
    or a.left >= b.right + gap
    or b.top >= a.bottom + gap
    or a.top >= b.bottom + gap
}

proof fn share_no_point(a: Rect, b: Rect, gap: F64, point: Point) {
  claim if gap >= 0.0 and is_apart(a, b, gap) { not (a.contains(point) and b.contains(point)) }
}
