// The terms in which radial.stet states its claims. They don't rely on the layout's tests of a box
// against the screen or another box, or of a pointer against a wedge.

part of radial

spec fn Menu.setting(self) -> (Point, Rect, Hand?, Options) { (@center, @screen, @hand, @options) }

// Whether the levels up to this one are as they were, apart from their wedges.
spec fn Menu.keeps_levels(self, before: Menu, level: Int) -> Bool {
  identical(places_up_to(@labels, level), places_up_to(before.labels, level))
    and @overflow.filter(choice => choice.level <= level)
      == before.overflow.filter(choice => choice.level <= level)
}

spec fn places_up_to(labels: [Label], level: Int) -> [Placed] {
  labels.map(label => place_of(label)).filter(each => each.choice.level <= level)
}

// Menu.places doesn't share this, so that a slip there can't change the claims.
spec fn place_of(label: Label) -> Placed {
  Placed {
    choice: label.choice,
    box: label.box,
    at: Polar { angle: label.angle, radius: label.radius },
  }
}

// Whether nothing is shown or listed beyond a level.
spec fn Menu.ends_at(self, level: Int) -> Bool {
  @labels.all(label => label.choice.level <= level)
    and @overflow.all(choice => choice.level <= level)
}

// Whether a level is a layout of these items, whose angles are from straight up.
spec fn Menu.lays_out(self, level: Int, items: [Item], fan: Fan, radii: [F64]) -> Bool {
  @has_each_once(level, items.size)
    and @has_sizes(level, items)
    and @is_in_order(level, items)
    and @is_familiar(level, items, fan, radii)
}

// Whether each of a level's items is shown once or listed once as overflow, and nothing else is.
spec fn Menu.has_each_once(self, level: Int, item_count: Int) -> Bool {
  every choice: Choice {
    if choice.level == level {
      mentions(choice, @labels, @overflow) == Int(choice.item < item_count)
    }
  }
}

spec fn mentions(choice: Choice, labels: [Label], overflow: [Choice]) -> Int {
  labels.count(label => label.choice == choice) + overflow.count(each => each == choice)
}

// Whether each box on a level has its item's size, around the point at its angle and radius.
spec fn Menu.has_sizes(self, level: Int, items: [Item]) -> Bool {
  every label in @labels {
    if label.choice.level == level {
      items.get(label.choice.item) is some(item)
        and label.box.is_at(@center, label.angle, label.radius, item.width, item.height)
    }
  }
}

// These two give the items with their preferred angles measured from straight up.
spec fn from_top(items: [Item]) -> [Item] {
  items.map(item => Item { ..item, angle: wrap(item.angle) })
}

spec fn from_parent(items: [Item], parent: Label) -> [Item] {
  items.map(item => Item { ..item, angle: parent.angle + turn_between(0.0, item.angle) })
}

// Whether any three labels of a level go clockwise in the order of their preferred angles.
spec fn Menu.is_in_order(self, level: Int, items: [Item]) -> Bool {
  every a in @labels {
    every b in @labels {
      every c in @labels {
        if a.choice.level == level
            and b.choice.level == level
            and c.choice.level == level
            and precedes(items, a.choice.item, b.choice.item)
            and precedes(items, b.choice.item, c.choice.item) {
          are_clockwise(a.angle, b.angle, c.angle)
        }
      }
    }
  }
}

// Whether a level's labels are all in a fan that has turned by up to half a circle, and go in order
// from its start to its end.
spec fn Menu.is_fanned(self, level: Int, items: [Item], fan: Fan) -> Bool {
  any turn: F64 {
    turn.abs() <= 180.0 and @is_in_turned_fan(level, items, fan, turn)
  }
}

spec fn Menu.is_in_turned_fan(self, level: Int, items: [Item], fan: Fan, turn: F64) -> Bool {
  every a in @labels {
    every b in @labels {
      if a.choice.level == level
          and b.choice.level == level
          and precedes(items, a.choice.item, b.choice.item) {
        are_within(a.angle, b.angle, fan.start + turn, fan.end + turn)
      }
    }
  }
}

// Whether going clockwise from start to end passes one direction and then another.
spec fn are_within(first: F64, second: F64, start: F64, end: F64) -> Bool {
  any x: F64 {
    any y: F64 {
      start <= x < y <= end and identical((wrap(x), wrap(y)), (first, second))
    }
  }
}

// Items that share an angle are in the order of the list.
spec fn precedes(items: [Item], i: Int, k: Int) -> Bool {
  items.get(i) is some(a)
    and items.get(k) is some(b)
    and (a.angle < b.angle or (a.angle == b.angle and i < k))
}

// If one of the radii has nothing in the way, then the level's items all have their preferred
// angles, on that ring or a smaller one.
spec fn Menu.is_familiar(self, level: Int, items: [Item], fan: Fan, radii: [F64]) -> Bool {
  every i in 0..radii.size {
    if @is_unobstructed(level, items, fan, radii[i]) {
      any k in 0..=i { @is_as_preferred(level, items, radii[k]) }
    }
  }
}

// Whether a level's items could all have their preferred angles on a ring, and keep every rule.
spec fn Menu.is_unobstructed(self, level: Int, items: [Item], fan: Fan, radius: F64) -> Bool {
  every i, item in items {
    fan.start <= item.angle <= fan.end
      and @is_free(level, @preferred_box(item, radius))
      and every k, other in items {
        if k != i and other.angle <= item.angle {
          is_apart(@preferred_box(item, radius), @preferred_box(other, radius), @options.gap)
            and other.angle + @options.min_wedge <= item.angle
            and item.angle - 360.0 + @options.min_wedge <= other.angle
        }
      }
  }
}

// Whether a box would be visible, and apart from the labels of the earlier levels.
spec fn Menu.is_free(self, level: Int, box: Rect) -> Bool {
  is_visible(box, @center, @screen, @hand, @options) and every label in @labels {
    label.choice.level >= level or is_apart(box, label.box, @options.gap)
  }
}

spec fn Menu.preferred_box(self, item: Item, radius: F64) -> Rect {
  Rect.around(@center.moved(item.angle, radius), item.width, item.height)
}

spec fn Menu.is_as_preferred(self, level: Int, items: [Item], radius: F64) -> Bool {
  @overflow.all(choice => choice.level != level) and every label in @labels {
    if label.choice.level == level {
      items.get(label.choice.item) is some(item)
        and identical((label.angle, label.radius), (wrap(item.angle), radius))
    }
  }
}

// Whether each item has one wish, which has its size and its angle.
spec fn are_wishes_of(items: [Item], wishes: [Wish]) -> Bool {
  (every item: Size {
    wishes.count(wish => wish.item == item) == Int(item < items.size)
  })
    and every wish in wishes {
      items.get(wish.item) is some(item)
        and identical((wish.width, wish.height, wish.angle), (item.width, item.height, item.angle))
    }
}

spec fn have_wedges(labels: [Label], options: Options) -> Bool {
  opaque

  every label in labels { identical(label.wedge, wedge_among(label, labels, options)) }
}

spec fn wedge_among(label: Label, labels: [Label], options: Options) -> Wedge {
  wedges.wedge_of(place_of(label).at, labels.map(each => place_of(each).at), options)
}

spec fn is_in_wedge(pointer: Point, wedge: Wedge, center: Point) -> Bool {
  (angle, distance) = (center.angle_to(pointer), center.distance_to(pointer))
  wedge.inner < distance <= wedge.outer
    and (wedge.start <= angle < wedge.end
      or angle < wedge.end < wedge.start
      or wedge.end < wedge.start <= angle)
}

spec fn is_visible(box: Rect, center: Point, screen: Rect, hand: Hand?, options: Options) -> Bool {
  dead_zone = Rect.around(center, 2.0 * options.dead_zone, 2.0 * options.dead_zone)
  box.left >= screen.left
    and box.right <= screen.right
    and box.top >= screen.top
    and box.bottom <= screen.bottom
    and is_apart(box, dead_zone, options.gap)
    and (if hand is some(sector) { not sector.hides(box, center) } else { true })
}

spec fn are_places_apart(placed: [Placed], gap: F64) -> Bool {
  every i in 0..placed.size {
    every k in 0..i { is_apart(placed[i].box, placed[k].box, gap) }
  }
}

spec fn is_apart(a: Rect, b: Rect, gap: F64) -> Bool {
  b.left >= a.right + gap
    or a.left >= b.right + gap
    or b.top >= a.bottom + gap
    or a.top >= b.bottom + gap
}
