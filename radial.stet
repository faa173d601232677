// Lays out a radial menu around a point, within the screen and clear of the hand. A Gesture
// follows the pen through one.
//
// The screen's y grows downward, and angles are in degrees, clockwise from straight up.

pub module

part rules, proofs/radial, proofs/reach

import ./gesture/gesture
import ./gesture/tree
import ./layout/geometry { are_clockwise, turn_between, wrap }
import ./layout/input
import ./layout/plan
import ./layout/puzzle {
  Fan, Puzzle, Spot, Wish, all_around, angles_rise, any_three_are_clockwise, by_angle, comes_first,
  go_around_once, is_by_angle,
}
import ./layout/radii { next_ring, radii_between }
import ./layout/room { Room }
import ./layout/turning { Turned }
import ./layout/wedges { Polar }

pub type Point = geometry.Point
pub type Rect = geometry.Rect
pub type Hand = room.Hand
pub type Item = input.Item
pub type Options = input.Options
pub type Problem = input.Problem
pub type Wedge = wedges.Wedge
pub type Node = tree.Node
pub type Gesture = gesture.Gesture
pub type Outcome = tree.Outcome

// Names an item by its position in the list that it came from. The first menu is level 0, its
// submenu is level 1, and so on.
pub data Choice { level: Size = 0, item: Size }

// An item that's shown. Its box is centered at this angle and radius from the opening point.
pub data Label { choice: Choice, box: Rect, angle: F64, radius: F64, wedge: Wedge }

// A menu and its open submenus, which are all rings around one point.
pub type Menu {
  // The opening point.
  pub readonly center: Point,
  // The items that are shown, by level and then in the order that they were given.
  pub readonly labels: List<Label>,
  // The items that there was no room for, by level and then in the order that they were given.
  pub readonly overflow: List<Choice>,
  screen: Rect,
  hand: Hand?,
  options: Options,
}
  // What the checks on the input established, which select relies on.
  claim @options.gap >= 0.0 and @options.dead_zone > 0.0
  claim @center.x.abs() <= 1e9 and @center.y.abs() <= 1e9

  // Every label is on the screen, and clear of the hand and the dead zone.
  claim every label in @labels { is_visible(label.box, @center, @screen, @hand, @options) }

  // Every label's angle is wrapped.
  claim every label in @labels { 0.0 <= label.angle < 360.0 }

  // Every label is on a ring, and its wedge follows from where the labels are now.
  claim every label in @labels { not label.radius.is_nan() }
  claim have_wedges(@labels, @options)

  // Any two labels, even on different levels, are at least the gap apart.
  claim every i in 0..@labels.size {
    every k in 0..i { is_apart(@labels[i].box, @labels[k].box, @options.gap) }
  }

  // No item is shown twice, listed twice as overflow, or both shown and listed.
  claim every choice: Choice { mentions(choice, @labels, @overflow) <= 1 }

  // The center, screen, hand and options stay as the caller gave them to open.
  claim every method { identical(@setting(), (old self).setting()) }

// Lays out a menu at a point. If the items don't all fit, later ones overflow first.
pub fn open(
  items: [Item],
  at: Point,
  screen: Rect,
  hand: Hand? = none,
  options: Options = Options {},
) -> Menu fails Problem {
  claim succeeds == (input.are_valid(items) and input.is_valid_setting(at, screen, hand, options))
  claim if succeeds { identical(result.setting(), (at, screen, hand, options)) }
  claim if succeeds { result.ends_at(0) and result.has_each_once(0, items.size) }
  claim if succeeds { result.has_sizes(0, items) }
  claim if succeeds { result.is_in_order(0, from_top(items)) }
  claim if succeeds {
    result.is_familiar(
      0,
      from_top(items),
      all_around,
      radii_between(options.min_radius, options.max_radius),
    )
  }

  input.check_items(items)
  input.check_scene(at, screen, hand)
  input.check_options(options)

  var menu = Menu { center: at, labels: [], overflow: [], screen, hand, options }
  menu.add_first_level(items)
  menu
}

// Lays out a menu on an endless screen with no hand. It's always around the origin, so that not
// even rounding depends on where a gesture starts.
internal fn open_endless(items: [Item], options: Options) -> Menu fails Problem {
  input.check_items(items)
  input.check_options(options)

  center = Point { x: 0.0, y: 0.0 }
  screen = room.endless_screen
  var menu = Menu { center, labels: [], overflow: [], screen, hand: none, options }
  menu.add_first_level(items)
  menu
}

// Fans items outward from a parent, beyond the rings of its level, which don't move. The fan turns
// if an edge or the hand would cost it some of them. This replaces any submenus beyond that level.
// A call that fails changes nothing.
pub fn Menu.open_submenu(edit self, parent: Choice, items: [Item]) fails Problem {
  claim succeeds == (input.are_valid(items) and (old @labels).any(label => label.choice == parent))
  claim if fails { identical(self, old self) }
  claim @keeps_levels(old self, parent.level)
  claim if succeeds {
    @ends_at(parent.level + 1) and @has_each_once(parent.level + 1, items.size)
  }

  claim if succeeds { @has_sizes(parent.level + 1, items) }
  claim every label in old @labels {
    if succeeds and label.choice == parent {
      @is_in_order(parent.level + 1, from_parent(items, label))
        and @is_fanned(
          parent.level + 1,
          from_parent(items, label),
          Fan.around(label.angle, @options.max_fan),
        )
        and @is_familiar(
          parent.level + 1,
          from_parent(items, label),
          Fan.around(label.angle, @options.max_fan),
          (old self).radii_beyond(parent.level),
        )
    }
  }

  input.check_items(items)
  direction = @label(parent)?.angle else fail :parent_not_shown
  proof has_one_label(self, parent)
  prove every label in @labels { label.choice != parent or identical(label.angle, direction) }
  radii = @radii_beyond(parent.level)
  @close_submenus(parent.level)

  aimed = items.map(item => Item { ..item, angle: direction + turn_between(0.0, item.angle) })
  @add_level(parent.level + 1, aimed, Fan.around(direction, @options.max_fan), radii)
}

// Closes every submenu beyond a level, so 0 leaves just the first menu.
pub fn Menu.close_submenus(edit self, level: Size = 0) {
  claim @keeps_levels(old self, level) and @ends_at(level)

  @show(
    @places().filter(each => each.choice.level <= level),
    @overflow.filter(choice => choice.level <= level),
  )
}

// Returns an item's label, or none if it isn't shown.
pub fn Menu.label(self, choice: Choice) -> Label? {
  claim (result is none) == @labels.all(label => label.choice != choice)
  claim if result is some(found) {
    found.choice == choice and any label in @labels { identical(label, found) }
  }

  @labels.first_where(label => label.choice == choice)
}

// Returns the item whose label is under the pointer, or else the one whose wedge is. Labels come
// first because a wide one can reach into its neighbor's wedge.
pub fn Menu.select(self, pointer: Point) -> Choice? {
  claim if pointer == @center { result is none }
  claim if @center.distance_to(pointer) <= @options.dead_zone { result is none }
  claim if result is some(choice) { @labels.any(label => label.choice == choice) }
  claim every label in @labels {
    if label.box.contains(pointer) and @center.distance_to(pointer) > @options.dead_zone {
      result == label.choice
    }
  }

  // Away from the labels and the dead zone, it's the item of a wedge that the pointer is in, and
  // none only if there's no such wedge.
  claim if @center.distance_to(pointer) > @options.dead_zone
      and not @labels.any(label => label.box.contains(pointer)) {
    if result is some(choice) {
      @labels.any(label => label.choice == choice and is_in_wedge(pointer, label.wedge, @center))
    } else {
      not @labels.any(label => is_in_wedge(pointer, label.wedge, @center))
    }
  }

  (angle, distance) = (@center.angle_to(pointer), @center.distance_to(pointer))
  if distance <= @options.dead_zone { return none }
  if @labels.first_where(label => label.box.contains(pointer)) is some(hit) {
    prove every label in @labels {
      not label.box.contains(pointer) or label.choice == hit.choice
    } by {
      share_no_point(label.box, hit.box, @options.gap, pointer)
    }

    return hit.choice
  }

  @labels.first_where(label => label.wedge.covers(angle, distance))?.choice
}

// Returns the radii to try for a level's submenu. Starting a label's thickness away gives each ring
// a band of wedges that's deep enough to hit.
fn Menu.radii_beyond(self, level: Size) -> List<F64> {
  inside = @labels.filter(label => label.choice.level <= level)
  outermost = inside.max_by(label => label.radius) else panic("the parent is shown")
  thickness = min(outermost.box.width(), outermost.box.height()) + @options.gap
  least = next_ring(outermost.radius, thickness)
  radii_between(least, least + @options.max_radius)
}

// Describes the job of placing items among the labels that are already shown.
fn Menu.puzzle(self, items: [Item], fan: Fan) -> Puzzle {
  claim are_wishes_of(items, result.wishes)
  claim if items.all(item => not item.angle.is_nan()) { is_by_angle(result.wishes) }
  claim identical((result.room, result.min_wedge, result.fan), (@room(), @options.min_wedge, fan))

  wishes = List.filled_by(items.size, i => {
    Wish { item: i, width: items[i].width, height: items[i].height, angle: items[i].angle }
  })

  Puzzle { room: @room(), wishes: by_angle(wishes), min_wedge: @options.min_wedge, fan }
}

fn Menu.room(self) -> Room {
  dead_zone = Rect.around(@center, 2.0 * @options.dead_zone, 2.0 * @options.dead_zone)
  taken = @labels.map(label => label.box) + [dead_zone]
  Room { center: @center, screen: @screen, hand: @hand, taken, gap: @options.gap }
}

fn Menu.add_first_level(edit self, items: [Item]) {
  proved require @ends_at(-1) and input.are_valid(items)

  aimed = items.map(item => Item { ..item, angle: wrap(item.angle) })
  @add_level(0, aimed, all_around, radii_between(@options.min_radius, @options.max_radius))
}

// The items' angles are from straight up, even in a submenu.
fn Menu.add_level(edit self, level: Size, items: [Item], fan: Fan, radii: [F64]) {
  proved require @ends_at(level - 1) and items.all(item => not item.angle.is_nan())

  claim @keeps_levels(old self, level - 1) and @ends_at(level)
  claim @has_each_once(level, items.size)
  claim @has_sizes(level, items)
  claim @is_in_order(level, items)
  claim @is_familiar(level, items, fan, radii)
  claim @is_fanned(level, items, fan)

  // Turning the fan costs no item that it would have shown.
  claim every spot in plan.place((old self).puzzle(items, fan), radii).spots {
    @labels.any(label => label.choice == Choice { level, item: spot.item })
  }

  // The layout depends only on the puzzle and the radii, and so not on `reach`.
  spec solved = if level == 0 {
    plan.place((old self).puzzle(items, fan), radii)
  } else {
    turning.place((old self).puzzle(items, fan), radii).placement
  }

  claim identical(@places(), (old self).places() + places_of(level, solved.spots))
  claim @overflow == old @overflow + solved.overflow.map(item => Choice { level, item })

  puzzle = @puzzle(items, fan)
  Turned { fan: turned, placement } = if level == 0 {
    Turned { fan: fan.turned(0.0), placement: plan.place(puzzle, radii) }
  } else {
    turning.place(puzzle, radii)
  }

  placed = @places() + places_of(level, placement.spots)
  overflow = @overflow + placement.overflow.map(item => Choice { level, item })

  prove every spot in plan.place(puzzle, radii).spots { placement.shows(spot.item) }

  // Each new label is visible, and has its item's size.
  prove every spot in placement.spots {
    is_visible(spot.box, @center, @screen, @hand, @options)
      and items.get(spot.item) is some(item)
      and spot.box.is_at(@center, wrap(spot.angle), spot.radius, item.width, item.height)
  } by {
    geometry.wrapping_moves_nothing(spot.box, @center, spot.angle, spot.radius)
  }

  prove every spot in placement.spots { not spot.radius.is_nan() } by {
    geometry.radius_is_a_number(
      spot.box,
      @center,
      wrap(spot.angle),
      spot.radius,
      items[spot.item].width,
      items[spot.item].height,
    )
  }

  // Each item of this level is counted once, and the other levels' counts don't change.
  prove every choice: Choice {
    placed.count(each => each.choice == choice) + overflow.count(each => each == choice)
      == if choice.level == level {
        Int(choice.item < items.size)
      } else {
        mentions(choice, @labels, @overflow)
      }
  } by {
    prove placement.overflow.map(item => Choice { level, item }).count(each => each == choice)
      == if choice.level == level {
        placement.overflow.count(each => each == choice.item)
      } else {
        0
      }
  }

  // The earlier labels' boxes were taken, so the new ones are apart from them.
  prove every label in @labels {
    every spot in placement.spots { is_apart(spot.box, label.box, @options.gap) }
  }

  // The puzzle has no obstacle that the menu doesn't have.
  prove every radius in radii {
    if @is_unobstructed(level, items, fan, radius) { puzzle.is_unobstructed(radius) }
  } by {
    puzzle_is_unobstructed(self, level, items, puzzle, radius)
  }

  proof spots_are_in_order(items, puzzle.wishes, placement.spots)
  proof spots_are_within(items, puzzle.wishes, placement.spots, turned.start, turned.end)
  @show(placed, overflow)

  // The earlier labels haven't moved.
  prove every i, label in old @labels { identical(place_of(label), place_of(@labels[i])) }

  // So what's in the way hasn't changed.
  prove every radius in radii {
    if @is_unobstructed(level, items, fan, radius) {
      (old self).is_unobstructed(level, items, fan, radius)
    }
  }

  // The new labels are at the spots, so they're as orderly and as familiar as those are.
  prove every label in @labels {
    label.choice.level != level or any spot in placement.spots {
      spot.item == label.choice.item
        and identical((label.angle, label.radius), (wrap(spot.angle), spot.radius))
    }
  }

  prove every spot in placement.spots {
    @labels.any(label => label.choice == Choice { level, item: spot.item })
  } by {
    prove @labels.count(label => label.choice == Choice { level, item: spot.item }) > 0
  }

  prove @is_in_turned_fan(level, items, fan, turned.turn)
  prove every radius in radii {
    if placement.overflow.is_empty() and puzzle.is_as_preferred(placement.spots, radius) {
      @is_as_preferred(level, items, radius)
    }
  }
}

fn places_of(level: Size, spots: [Spot]) -> List<Placed> {
  claim every gap: F64 {
    if puzzle.are_apart(spots, gap) { are_apart(result, gap) }
  }

  claim every each in result {
    any spot in spots {
      identical(each, Placed {
        choice: Choice { level, item: spot.item },
        box: spot.box,
        at: Polar { angle: wrap(spot.angle), radius: spot.radius },
      })
    }
  }

  claim every choice: Choice {
    result.count(each => each.choice == choice)
      == if choice.level == level { spots.count(spot => spot.item == choice.item) } else { 0 }
  }

  spots.sorted_by(spot => spot.item).map(spot => {
    at = Polar { angle: wrap(spot.angle), radius: spot.radius }
    Placed { choice: Choice { level, item: spot.item }, box: spot.box, at }
  })
}

// Replaces the labels and the overflow. Every wedge is worked out again, since it depends on the
// rings around it.
fn Menu.show(edit self, placed: [Placed], overflow: [Choice]) {
  proved require every each in placed { is_visible(each.box, @center, @screen, @hand, @options) }
  proved require every each in placed { 0.0 <= each.at.angle < 360.0 }
  proved require every each in placed { not each.at.radius.is_nan() }
  proved require are_apart(placed, @options.gap)
  proved require every choice: Choice {
    placed.count(each => each.choice == choice) + overflow.count(each => each == choice) <= 1
  }

  claim identical(@labels.map(label => place_of(label)), placed) and @overflow == overflow
  claim every choice: Choice {
    @labels.count(label => label.choice == choice) == placed.count(each => each.choice == choice)
  }

  @overflow = overflow
  places = placed.map(each => each.at)
  @labels = placed.map(each => {
    wedge = wedges.wedge_of(each.at, places, @options)
    Label {
      choice: each.choice,
      box: each.box,
      angle: each.at.angle,
      radius: each.at.radius,
      wedge,
    }
  })
}

// A label that has no wedge yet.
data Placed { choice: Choice, box: Rect, at: Polar }

fn Menu.places(self) -> List<Placed> {
  claim identical(result, @labels.map(label => place_of(label)))

  @labels.map(label => {
    Placed {
      choice: label.choice,
      box: label.box,
      at: Polar { angle: label.angle, radius: label.radius },
    }
  })
}
