// What setting `reach` may change. Each rule compares a menu with its twin that has no reach.

part of radial

// Whether the menus differ only in their wedges, and in that the plain one has no reach.
spec fn Menu.is_twin_of(self, plain: Menu) -> Bool {
  identical(plain.setting(), (@center, @screen, @hand, Options { ..@options, reach: none }))
    and identical(@labels.map(label => place_of(label)), plain.labels.map(label => place_of(label)))
    and @overflow == plain.overflow
}

spec fn Menu.is_outermost(self, label: Label) -> Bool {
  not @labels.any(other => other.radius > label.radius)
}

// A reach never moves or hides a label: menus open as twins, and every call keeps them so.
internal fn open_as_twins(
  items: [Item],
  at: Point,
  screen: Rect,
  hand: Hand?,
  options: Options,
) -> ProofOnly<Bool> {
  claim if succeeds { result }

  menu = open(items, at, screen, hand, options)
  plain = open(items, at, screen, hand, Options { ..options, reach: none })
  proof_only(menu.is_twin_of(plain))
}

internal fn open_in_both(edit menu: Menu, edit plain: Menu, parent: Choice, items: [Item]) {
  proved require menu.is_twin_of(plain)

  claim menu.is_twin_of(plain)

  proof twins_have_same_places(menu, plain)
  direction = menu.label(parent)?.angle
  prove if direction is some(found) { 0.0 <= found < 360.0 }
  prove identical(direction, plain.label(parent)?.angle)
  prove menu.labels.any(label => label.choice == parent)
    == plain.labels.any(label => label.choice == parent)
  proof twins_try_same_radii(menu, plain, parent.level)

  var ours = copy menu, theirs = copy plain
  menu.open_submenu(parent, items) catch _ {
    plain.open_submenu(parent, items) catch _ {}
    return
  }

  plain.open_submenu(parent, items) catch _ { return }

  // Replaying those calls' steps on copies shows that each step keeps them twins.
  angle = direction else return
  radii = ours.radii_beyond(parent.level)
  prove identical(radii, theirs.radii_beyond(parent.level))
  close_in_both(edit ours, edit theirs, parent.level)
  aimed = items.map(item => Item { ..item, angle: angle + turn_between(0.0, item.angle) })
  prove 0.0 <= angle < 360.0
  proof aimed_angles_are_numbers(items, angle)
  fan = Fan.around(angle, ours.options.max_fan)
  add_to_both(edit ours, edit theirs, parent.level + 1, aimed, fan, radii)
  prove identical(menu, ours)
  prove identical(plain, theirs)
}

fn add_to_both(
  edit menu: Menu,
  edit plain: Menu,
  level: Size,
  items: [Item],
  fan: Fan,
  radii: [F64],
) {
  proved require menu.is_twin_of(plain)
  proved require menu.ends_at(level - 1) and plain.ends_at(level - 1)
  proved require items.all(item => not item.angle.is_nan())

  claim menu.is_twin_of(plain)

  proof twins_have_same_room(menu, plain)
  menu.add_submenu(level, items, fan, radii)
  plain.add_submenu(level, items, fan, radii)
}

internal fn close_in_both(edit menu: Menu, edit plain: Menu, level: Size) {
  proved require menu.is_twin_of(plain)

  claim menu.is_twin_of(plain)
  claim menu.ends_at(level) and plain.ends_at(level)

  menu.close_submenus(level)
  plain.close_submenus(level)
}

// A reach leaves the item that would have been selected without it, or nothing.
internal proof fn selects_no_other(menu: Menu, plain: Menu, pointer: Point) {
  require menu.is_twin_of(plain)

  claim menu.select(pointer) is none or menu.select(pointer) == plain.select(pointer)

  // Up to the limit, it changes nothing.
  claim every label in menu.labels {
    if menu.options.reach is some(reach)
        and menu.is_outermost(label)
        and menu.center.distance_to(pointer) <= label.radius + reach {
      menu.select(pointer) == plain.select(pointer)
    }
  } by {
    wedges_agree_within(menu, plain, label, menu.center.distance_to(pointer))
  }

  twins_have_same_places(menu, plain)
  wedges_end_at_limit(menu, plain)
  (angle, distance) = (menu.center.angle_to(pointer), menu.center.distance_to(pointer))
  prove every i, label in menu.labels {
    if label.wedge.covers(angle, distance) { plain.labels[i].wedge.covers(angle, distance) }
  }

  prove every i, hit in menu.labels {
    every k, other in menu.labels {
      if hit.wedge.covers(angle, distance) and plain.labels[k].wedge.covers(angle, distance) {
        other.wedge.covers(angle, distance)
      }
    }
  } by {
    share_a_ring(plain, i, k, distance)
    prove hit.radius == other.radius
    prove menu.labels.any(each => each.radius > hit.radius)
      == menu.labels.any(each => each.radius > other.radius)
    prove if menu.options.reach is some(reach) and distance <= hit.radius + reach {
      distance <= other.radius + reach
    }

    prove distance <= other.wedge.outer
  }
}

// The outermost ring's wedges end at the limit, and no wedge changes in any other way.
proof fn wedges_end_at_limit(menu: Menu, plain: Menu) {
  require menu.is_twin_of(plain)

  claim every i, label in menu.labels {
    identical(
      label.wedge,
      if menu.options.reach is some(reach) and menu.is_outermost(label) {
        Wedge { ..plain.labels[i].wedge, outer: label.radius + reach }
      } else {
        plain.labels[i].wedge
      },
    )
  } by {
    wedges.only_outermost_ends(
      place_of(label).at,
      menu.labels.map(each => place_of(each).at),
      menu.options,
    )
  }

  prove identical(
    menu.labels.map(each => place_of(each).at),
    plain.labels.map(each => place_of(each).at),
  )
}

// The rest are lemmas for the rules above.

proof fn twins_have_same_places(menu: Menu, plain: Menu) {
  require menu.is_twin_of(plain)

  claim menu.labels.size == plain.labels.size
  claim every i, label in menu.labels { identical(place_of(label), place_of(plain.labels[i])) }
}

proof fn share_a_ring(menu: Menu, i: Size, k: Size, distance: F64) {
  require i < menu.labels.size, k < menu.labels.size
  require menu.labels[i].wedge.inner < distance <= menu.labels[i].wedge.outer
  require menu.labels[k].wedge.inner < distance <= menu.labels[k].wedge.outer

  claim menu.labels[i].radius == menu.labels[k].radius

  places = menu.labels.map(each => place_of(each).at)
  if places[i].radius < places[k].radius {
    wedges.rings_share_no_distance(places[i], places[k], places, menu.options, distance)
  } else if places[k].radius < places[i].radius {
    wedges.rings_share_no_distance(places[k], places[i], places, menu.options, distance)
  }
}

proof fn twins_try_same_radii(menu: Menu, plain: Menu, level: Size) {
  require menu.is_twin_of(plain)

  claim identical(menu.radii_beyond(level), plain.radii_beyond(level))

  twins_have_same_places(menu, plain)
  ours = menu.labels.filter(label => label.choice.level <= level)
  theirs = plain.labels.filter(label => label.choice.level <= level)
  prove identical(ours.map(label => place_of(label)), places_up_to(menu.labels, level))
  prove identical(theirs.map(label => place_of(label)), places_up_to(plain.labels, level))
  prove ours.size == theirs.size
  prove every i, label in ours { identical(place_of(label), place_of(theirs[i])) }
  prove identical(
    ours.max_by(label => label.radius).map(label => place_of(label)),
    theirs.max_by(label => label.radius).map(label => place_of(label)),
  )
}

proof fn twins_have_same_room(menu: Menu, plain: Menu) {
  require menu.is_twin_of(plain)

  claim identical(menu.room(), plain.room())
}

proof fn wedges_agree_within(menu: Menu, plain: Menu, outermost: Label, distance: F64) {
  require menu.labels.any(label => label.radius == outermost.radius), menu.is_outermost(outermost)
  require menu.options.reach is some(reach) and distance <= outermost.radius + reach
  require menu.is_twin_of(plain)

  claim every i, label in menu.labels {
    (distance <= label.wedge.outer) == (distance <= plain.labels[i].wedge.outer)
  } by {
    if menu.is_outermost(label) {
      prove label.radius == outermost.radius
      prove distance <= label.wedge.outer
      prove plain.is_outermost(plain.labels[i])
      prove plain.labels[i].wedge.outer == F64.infinity()
    }
  }

  twins_have_same_places(menu, plain)
  wedges_end_at_limit(menu, plain)
}

proof fn aimed_angles_are_numbers(items: [Item], direction: F64) {
  require input.are_valid(items), 0.0 <= direction < 360.0

  claim every item in items { not (direction + turn_between(0.0, item.angle)).is_nan() }
}
