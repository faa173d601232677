// Lays out a radial menu around a point, within the screen and clear of the hand. A Gesture
// follows the pen through one.
//
// The screen's y grows downward, and angles are in degrees, clockwise from straight up.

pub module

part levels, rules, proofs/levels, proofs/radial, proofs/reach

import ./gesture/gesture
import ./gesture/tree
import ./layout/geometry { are_clockwise, turn_between, wrap }
import ./layout/input
import ./layout/placement { Placement }
import ./layout/plan
import ./layout/puzzle {
  Fan, Puzzle, Spot, Wish, all_around, angles_rise, any_three_are_clockwise, are_apart, by_angle,
  comes_first, go_around_once, is_by_angle,
}
import ./layout/radii { next_ring, radii_between }
import ./layout/room { Room, endless_screen }
import ./layout/turning { Turned }
import ./layout/wedges { Polar }

pub type Point = geometry.Point
pub type Rect = geometry.Rect
pub type Hand = room.Hand
pub type Item = input.Item
pub type Options = input.Options
pub type Problem = input.Problem
pub type Wedge = wedges.Wedge
pub type Node = tree.Node
pub type Gesture = gesture.Gesture
pub type Outcome = tree.Outcome

// Names an item by its position in the list that it came from. The first menu is level 0, its
// submenu is level 1, and so on.
pub data Choice { level: Size = 0, item: Size }

// An item that's shown. Its box is centered at this angle and radius from the opening point.
pub data Label { choice: Choice, box: Rect, angle: F64, radius: F64, wedge: Wedge }

// A menu and its open submenus, which are all rings around one point.
pub type Menu {
  // The opening point.
  pub readonly center: Point,
  // The items that are shown, by level and then in the order that they were given.
  pub readonly labels: List<Label>,
  // The items that there was no room for, by level and then in the order that they were given.
  pub readonly overflow: List<Choice>,
  screen: Rect,
  hand: Hand?,
  options: Options,
}
  // What the checks on the input established, which select relies on.
  claim @options.gap >= 0.0 and @options.dead_zone > 0.0
  claim @center.x.abs() <= 1e9 and @center.y.abs() <= 1e9

  // Every label is on the screen, and clear of the hand and the dead zone.
  claim every label in @labels { is_visible(label.box, @center, @screen, @hand, @options) }

  // Every label's angle is wrapped.
  claim every label in @labels { 0.0 <= label.angle < 360.0 }

  // Every label is on a ring, and its wedge follows from where the labels are now.
  claim every label in @labels { not label.radius.is_nan() }
  claim have_wedges(@labels, @options)

  // Any two labels, even on different levels, are at least the gap apart.
  claim every i in 0..@labels.size {
    every k in 0..i { is_apart(@labels[i].box, @labels[k].box, @options.gap) }
  }

  // No item is shown twice, listed twice as overflow, or both shown and listed.
  claim every choice: Choice { mentions(choice, @labels, @overflow) <= 1 }

  // The center, screen, hand and options stay as the caller gave them to open.
  claim every method { identical(@setting(), (old self).setting()) }

// Lays out a menu at a point. If the items don't all fit, later ones overflow first.
pub fn open(
  items: [Item],
  at: Point,
  screen: Rect,
  hand: Hand? = none,
  options: Options = Options {},
) -> Menu fails Problem {
  claim succeeds == (input.are_valid(items) and input.is_valid_setting(at, screen, hand, options))
  claim if succeeds { identical(result.setting(), (at, screen, hand, options)) }
  claim if succeeds { result.ends_at(0) and result.has_each_once(0, items.size) }
  claim if succeeds { result.has_sizes(0, items) }
  claim if succeeds { result.is_in_order(0, from_top(items)) }
  claim if succeeds {
    result.is_familiar(
      0,
      from_top(items),
      all_around,
      radii_between(options.min_radius, options.max_radius),
    )
  }

  input.check_items(items)
  input.check_scene(at, screen, hand)
  input.check_options(options)
  first_level(items, at, screen, hand, options)
}

// Lays out a menu on an endless screen with no hand. It's always around the origin, so that not
// even rounding depends on where a gesture starts.
internal fn open_endless(items: [Item], options: Options) -> Menu fails Problem {
  input.check_items(items)
  input.check_options(options)
  first_level(items, Point { x: 0.0, y: 0.0 }, endless_screen, none, options)
}

// Fans items outward from a parent, beyond the rings of its level, which don't move. The fan turns
// if an edge or the hand would cost it some of them. This replaces any submenus beyond that level.
// A call that fails changes nothing.
pub fn Menu.open_submenu(edit self, parent: Choice, items: [Item]) fails Problem {
  claim succeeds == (input.are_valid(items) and (old @labels).any(label => label.choice == parent))
  claim if fails { identical(self, old self) }
  claim @keeps_levels(old self, parent.level)
  claim if succeeds {
    @ends_at(parent.level + 1) and @has_each_once(parent.level + 1, items.size)
  }

  claim if succeeds { @has_sizes(parent.level + 1, items) }
  claim every label in old @labels {
    if succeeds and label.choice == parent {
      @is_in_order(parent.level + 1, from_parent(items, label))
        and @is_fanned(
          parent.level + 1,
          from_parent(items, label),
          Fan.around(label.angle, @options.max_fan),
        )
        and @is_familiar(
          parent.level + 1,
          from_parent(items, label),
          Fan.around(label.angle, @options.max_fan),
          (old self).radii_beyond(parent.level),
        )
    }
  }

  input.check_items(items)
  direction = @label(parent)?.angle else fail :parent_not_shown
  proof has_one_label(self, parent)
  prove every label in @labels { label.choice != parent or identical(label.angle, direction) }
  radii = @radii_beyond(parent.level)
  @close_submenus(parent.level)

  aimed = items.map(item => Item { ..item, angle: direction + turn_between(0.0, item.angle) })
  @add_submenu(parent.level + 1, aimed, Fan.around(direction, @options.max_fan), radii)
}

// Closes every submenu beyond a level, so 0 leaves just the first menu.
pub fn Menu.close_submenus(edit self, level: Size = 0) {
  claim @keeps_levels(old self, level) and @ends_at(level)

  @show(
    @places().filter(each => each.choice.level <= level),
    @overflow.filter(choice => choice.level <= level),
  )
}

// Returns an item's label, or none if it isn't shown.
pub fn Menu.label(self, choice: Choice) -> Label? {
  claim (result is none) == @labels.all(label => label.choice != choice)
  claim if result is some(found) {
    found.choice == choice and any label in @labels { identical(label, found) }
  }

  @labels.first_where(label => label.choice == choice)
}

// Returns the item whose label is under the pointer, or else the one whose wedge is. Labels come
// first because a wide one can reach into its neighbor's wedge.
pub fn Menu.select(self, pointer: Point) -> Choice? {
  claim if pointer == @center { result is none }
  claim if @center.distance_to(pointer) <= @options.dead_zone { result is none }
  claim if result is some(choice) { @labels.any(label => label.choice == choice) }
  claim every label in @labels {
    if label.box.contains(pointer) and @center.distance_to(pointer) > @options.dead_zone {
      result == label.choice
    }
  }

  // Away from the labels and the dead zone, it's the item of a wedge that the pointer is in, and
  // none only if there's no such wedge.
  claim if @center.distance_to(pointer) > @options.dead_zone
      and not @labels.any(label => label.box.contains(pointer)) {
    if result is some(choice) {
      @labels.any(label => label.choice == choice and is_in_wedge(pointer, label.wedge, @center))
    } else {
      not @labels.any(label => is_in_wedge(pointer, label.wedge, @center))
    }
  }

  (angle, distance) = (@center.angle_to(pointer), @center.distance_to(pointer))
  if distance <= @options.dead_zone { return none }
  if @labels.first_where(label => label.box.contains(pointer)) is some(hit) {
    prove every label in @labels {
      not label.box.contains(pointer) or label.choice == hit.choice
    } by {
      share_no_point(label.box, hit.box, @options.gap, pointer)
    }

    return hit.choice
  }

  @labels.first_where(label => label.wedge.covers(angle, distance))?.choice
}
