// Why a level that's made from the layout's answer keeps the menu's rules.

part of radial

// Whether a placement can be the menu's next level.
spec fn Menu.can_add(self, level: Size, placement: Placement) -> Bool {
  @ends_at(level - 1)
    and are_apart(placement.spots, @options.gap)
    and (every spot in placement.spots {
      @is_free(level, spot.box) and spot.angle.abs() <= 1440.0 and not spot.radius.is_nan()
    })
    and every item: Size { times_placed(item, placement) <= 1 }
}

// Whether the labels that it had before haven't moved, and a level is just as it was placed.
spec fn Menu.has_added(self, before: Menu, level: Size, placement: Placement) -> Bool {
  identical(@setting(), before.setting())
    and before.labels.size <= @labels.size
    and (every i, label in before.labels { identical(place_of(label), place_of(@labels[i])) })
    and @is_as_placed(level, placement)
}

spec fn Menu.is_as_placed(self, level: Size, placement: Placement) -> Bool {
  (every label in @labels {
    label.choice.level != level or any spot in placement.spots {
      spot.item == label.choice.item
        and identical(
          (label.box, label.angle, label.radius),
          (spot.box, wrap(spot.angle), spot.radius),
        )
    }
  })
    and (every spot in placement.spots {
      @labels.any(label => label.choice == Choice { level, item: spot.item })
    })
    and (not placement.overflow.is_empty() or @overflow.all(choice => choice.level != level))
    and every choice: Choice {
      if choice.level == level {
        mentions(choice, @labels, @overflow) == times_placed(choice.item, placement)
      }
    }
}

spec fn times_placed(item: Size, placement: Placement) -> Int {
  placement.spots.count(spot => spot.item == item) + placement.overflow.count(each => each == item)
}

// Whether a placement is a sound answer, in some fan, to a puzzle that has these items.
spec fn answers(items: [Item], puzzle: Puzzle, placement: Placement) -> Bool {
  are_wishes_of(items, puzzle.wishes)
    and is_by_angle(puzzle.wishes)
    and placement.has_each_once(puzzle.wishes)
    and placement.is_sound(puzzle.wishes, puzzle.room)
    and placement.is_within(all_around)
}

proof fn solution_can_be_added(
  menu: Menu,
  level: Size,
  items: [Item],
  puzzle: Puzzle,
  placement: Placement,
) {
  require menu.ends_at(level - 1), answers(items, puzzle, placement)
  require identical(puzzle.room, menu.room())

  claim menu.can_add(level, placement)

  spots_have_sizes(items, puzzle, placement)
  prove every spot in placement.spots {
    is_visible(spot.box, menu.center, menu.screen, menu.hand, menu.options)
  }

  prove every spot in placement.spots { not spot.radius.is_nan() } by {
    geometry.radius_is_a_number(
      spot.box,
      menu.center,
      wrap(spot.angle),
      spot.radius,
      items[spot.item].width,
      items[spot.item].height,
    )
  }

  // The earlier labels' boxes were taken, so the new ones are apart from them.
  prove every label in menu.labels {
    every spot in placement.spots { is_apart(spot.box, label.box, menu.options.gap) }
  }
}

proof fn level_keeps_the_rules(
  before: Menu,
  menu: Menu,
  level: Size,
  items: [Item],
  puzzle: Puzzle,
  radii: [F64],
  placement: Placement,
) {
  require before.ends_at(level - 1), menu.has_added(before, level, placement)
  require answers(items, puzzle, placement), placement.is_familiar(puzzle, radii)
  require identical((puzzle.room, puzzle.min_wedge), (before.room(), before.options.min_wedge))

  claim menu.lays_out(level, items, puzzle.fan, radii)

  prove menu.has_sizes(level, items) by { spots_have_sizes(items, puzzle, placement) }
  prove menu.is_in_order(level, items) by {
    spots_are_in_order(items, puzzle.wishes, placement.spots)
  }

  // The earlier labels haven't moved, so what's in the way hasn't changed.
  prove every radius in radii {
    if menu.is_unobstructed(level, items, puzzle.fan, radius) {
      before.is_unobstructed(level, items, puzzle.fan, radius)
    }
  }

  // The puzzle has no obstacle that the menu doesn't have.
  prove every radius in radii {
    if before.is_unobstructed(level, items, puzzle.fan, radius) { puzzle.is_unobstructed(radius) }
  } by {
    puzzle_is_unobstructed(before, level, items, puzzle, radius)
  }

  // The new labels are at the spots, so they're as familiar as those are.
  prove every radius in radii {
    if placement.overflow.is_empty() and puzzle.is_as_preferred(placement.spots, radius) {
      menu.is_as_preferred(level, items, radius)
    }
  }
}

proof fn level_is_fanned(menu: Menu, level: Size, items: [Item], puzzle: Puzzle, turned: Turned) {
  require menu.is_as_placed(level, turned.placement)
  require answers(items, puzzle, turned.placement), turned.solves(puzzle)

  claim menu.is_fanned(level, items, puzzle.fan)

  spots_are_within(items, puzzle.wishes, turned.placement.spots, turned.fan.start, turned.fan.end)

  // This is the turn that is_fanned says there is.
  prove menu.is_in_turned_fan(level, items, puzzle.fan, turned.fan.turn)
}

proof fn overflow_keeps_its_counts(level: Size, overflow: [Size]) {
  claim every choice: Choice {
    overflow.map(item => Choice { level, item }).count(each => each == choice)
      == if choice.level == level { overflow.count(each => each == choice.item) } else { 0 }
  }
}

proof fn spots_have_sizes(items: [Item], puzzle: Puzzle, placement: Placement) {
  require answers(items, puzzle, placement)

  claim every spot in placement.spots {
    items.get(spot.item) is some(item)
      and spot.box.is_at(puzzle.room.center, wrap(spot.angle), spot.radius, item.width, item.height)
  } by {
    geometry.wrapping_moves_nothing(spot.box, puzzle.room.center, spot.angle, spot.radius)
  }
}

proof fn spots_are_in_order(items: [Item], wishes: [Wish], spots: [Spot]) {
  require are_wishes_of(items, wishes), go_around_once(spots)
  require every spot in spots { spot.angle.abs() <= 1440.0 }
  require every i in 0..spots.size {
    every k in 0..i { comes_first(wishes, spots[k].item, spots[i].item) }
  }

  claim every i, a in spots {
    every k, b in spots {
      every m, c in spots {
        if precedes(items, a.item, b.item) and precedes(items, b.item, c.item) {
          are_clockwise(wrap(a.angle), wrap(b.angle), wrap(c.angle))
        }
      }
    }
  } by {
    // The spots are sorted as their items are.
    prove i < k and k < m
    any_three_are_clockwise(spots, i, k, m)
  }
}

proof fn spots_are_within(items: [Item], wishes: [Wish], spots: [Spot], start: F64, end: F64) {
  require are_wishes_of(items, wishes), go_around_once(spots)
  require every spot in spots { spot.angle.abs() <= 1440.0 and start <= spot.angle <= end }
  require every i in 0..spots.size {
    every k in 0..i { comes_first(wishes, spots[k].item, spots[i].item) }
  }

  claim every i, a in spots {
    every k, b in spots {
      if precedes(items, a.item, b.item) { are_within(wrap(a.angle), wrap(b.angle), start, end) }
    }
  } by {
    prove i < k
    angles_rise(spots, i, k)
    prove start <= a.angle < b.angle <= end
  }
}

proof fn puzzle_is_unobstructed(
  menu: Menu,
  level: Int,
  items: [Item],
  puzzle: Puzzle,
  radius: F64,
) {
  require menu.ends_at(level - 1), menu.is_unobstructed(level, items, puzzle.fan, radius)
  require are_wishes_of(items, puzzle.wishes), is_by_angle(puzzle.wishes)
  require identical((puzzle.room, puzzle.min_wedge), (menu.room(), menu.options.min_wedge))

  claim puzzle.is_unobstructed(radius)

  prove every wish in puzzle.wishes {
    identical(puzzle.wished_box(wish, radius), menu.preferred_box(items[wish.item], radius))
  }

  prove every box: Rect {
    if menu.is_free(level, box) { puzzle.room.admits(box) }
  }

  prove every i, wish in puzzle.wishes {
    every k in 0..i { puzzle.wishes[k].item != wish.item }
  } by {
    prove puzzle.wishes.count(each => each.item == wish.item) <= 1
  }
}
