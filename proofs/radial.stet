// Lemmas for the claims in radial.stet.

part of radial

proof fn share_no_point(a: Rect, b: Rect, gap: F64, point: Point) {
  claim if gap >= 0.0 and is_apart(a, b, gap) { not (a.contains(point) and b.contains(point)) }
}

proof fn has_one_label(menu: Menu, choice: Choice) {
  claim every i in 0..menu.labels.size {
    every k in 0..i {
      menu.labels[i].choice != choice or menu.labels[k].choice != choice
    }
  }
}

proof fn spots_are_in_order(items: [Item], wishes: [Wish], spots: [Spot]) {
  require are_wishes_of(items, wishes), go_around_once(spots)
  require every spot in spots { spot.angle.abs() <= 1440.0 }
  require every i in 0..spots.size {
    every k in 0..i { comes_first(wishes, spots[k].item, spots[i].item) }
  }

  claim every i, a in spots {
    every k, b in spots {
      every m, c in spots {
        if precedes(items, a.item, b.item) and precedes(items, b.item, c.item) {
          are_clockwise(wrap(a.angle), wrap(b.angle), wrap(c.angle))
        }
      }
    }
  } by {
    // The spots are sorted as their items are.
    prove i < k and k < m
    any_three_are_clockwise(spots, i, k, m)
  }
}

proof fn spots_are_within(items: [Item], wishes: [Wish], spots: [Spot], start: F64, end: F64) {
  require are_wishes_of(items, wishes), go_around_once(spots)
  require every spot in spots { spot.angle.abs() <= 1440.0 and start <= spot.angle <= end }
  require every i in 0..spots.size {
    every k in 0..i { comes_first(wishes, spots[k].item, spots[i].item) }
  }

  claim every i, a in spots {
    every k, b in spots {
      if precedes(items, a.item, b.item) { are_within(wrap(a.angle), wrap(b.angle), start, end) }
    }
  } by {
    prove i < k
    angles_rise(spots, i, k)
    prove start <= a.angle < b.angle <= end
  }
}

proof fn puzzle_is_unobstructed(
  menu: Menu,
  level: Int,
  items: [Item],
  puzzle: Puzzle,
  radius: F64,
) {
  require menu.ends_at(level - 1), menu.is_unobstructed(level, items, puzzle.fan, radius)
  require are_wishes_of(items, puzzle.wishes), is_by_angle(puzzle.wishes)
  require identical((puzzle.room, puzzle.min_wedge), (menu.room(), menu.options.min_wedge))

  claim puzzle.is_unobstructed(radius)

  prove every wish in puzzle.wishes {
    identical(puzzle.wished_box(wish, radius), menu.preferred_box(items[wish.item], radius))
  }

  prove every box: Rect {
    if menu.is_free(level, box) { puzzle.room.admits(box) }
  }

  prove every i, wish in puzzle.wishes {
    every k in 0..i { puzzle.wishes[k].item != wish.item }
  } by {
    prove puzzle.wishes.count(each => each.item == wish.item) <= 1
  }
}
