// Poses each of a menu's levels as a puzzle for the layout, and turns the answer into labels.

part of radial

fn first_level(items: [Item], center: Point, screen: Rect, hand: Hand?, options: Options) -> Menu {
  proved require input.are_valid(items) and center.x.abs() <= 1e9 and center.y.abs() <= 1e9
  proved require options.gap >= 0.0 and options.dead_zone > 0.0

  spec tried = radii_between(options.min_radius, options.max_radius)
  claim identical(result.setting(), (center, screen, hand, options))
  claim result.ends_at(0) and result.lays_out(0, from_top(items), all_around, tried)

  // The layout depends only on the puzzle and the radii, and so not on `reach`.
  spec empty = Menu { center, labels: [], overflow: [], screen, hand, options }
  spec solved = plan.place(empty.puzzle(from_top(items), all_around), tried)
  claim identical(result.places(), places_of(0, solved.spots))
  claim result.overflow == solved.overflow.map(item => Choice { item })

  var menu = Menu { center, labels: [], overflow: [], screen, hand, options }
  aimed = items.map(item => Item { ..item, angle: wrap(item.angle) })
  puzzle = menu.puzzle(aimed, all_around)
  radii = radii_between(options.min_radius, options.max_radius)
  placement = plan.place(puzzle, radii)

  spec before = menu
  proof solution_can_be_added(before, 0, aimed, puzzle, placement)
  menu.add_level(0, placement)
  proof level_keeps_the_rules(before, menu, 0, aimed, puzzle, radii, placement)
  menu
}

// The items' angles are from straight up, and not from their parent.
fn Menu.add_submenu(edit self, level: Size, items: [Item], fan: Fan, radii: [F64]) {
  proved require @ends_at(level - 1) and items.all(item => not item.angle.is_nan())

  claim @keeps_levels(old self, level - 1) and @ends_at(level)
  claim @lays_out(level, items, fan, radii)
  claim @is_fanned(level, items, fan)

  // Turning the fan costs no item that it would have shown.
  claim every spot in plan.place((old self).puzzle(items, fan), radii).spots {
    @labels.any(label => label.choice == Choice { level, item: spot.item })
  }

  // The layout depends only on the puzzle and the radii, and so not on `reach`.
  spec solved = turning.place((old self).puzzle(items, fan), radii).placement
  claim identical(@places(), (old self).places() + places_of(level, solved.spots))
  claim @overflow == old @overflow + solved.overflow.map(item => Choice { level, item })

  puzzle = @puzzle(items, fan)
  turned = turning.place(puzzle, radii)

  spec before = self
  proof solution_can_be_added(before, level, items, puzzle, turned.placement)
  @add_level(level, turned.placement)
  proof level_keeps_the_rules(before, self, level, items, puzzle, radii, turned.placement)
  proof level_is_fanned(self, level, items, puzzle, turned)
}

fn Menu.add_level(edit self, level: Size, placement: Placement) {
  proved require @can_add(level, placement)

  claim @keeps_levels(old self, level - 1) and @ends_at(level)
  claim @has_added(old self, level, placement)
  claim identical(@places(), (old self).places() + places_of(level, placement.spots))
  claim @overflow == old @overflow + placement.overflow.map(item => Choice { level, item })

  placed = @places() + places_of(level, placement.spots)
  overflow = @overflow + placement.overflow.map(item => Choice { level, item })

  // Each item of this level is counted as it was placed, and the other levels' counts don't change.
  prove every choice: Choice {
    placed.count(each => each.choice == choice) + overflow.count(each => each == choice)
      == if choice.level == level {
        times_placed(choice.item, placement)
      } else {
        mentions(choice, @labels, @overflow)
      }
  } by {
    overflow_keeps_its_counts(level, placement.overflow)
  }

  @show(placed, overflow)
  prove every spot in placement.spots {
    @labels.any(label => label.choice == Choice { level, item: spot.item })
  } by {
    prove @labels.count(label => label.choice == Choice { level, item: spot.item }) > 0
  }
}

// Returns the radii to try for a level's submenu. Starting a label's thickness away gives each ring
// a band of wedges that's deep enough to hit.
fn Menu.radii_beyond(self, level: Size) -> List<F64> {
  inside = @labels.filter(label => label.choice.level <= level)
  outermost = inside.max_by(label => label.radius) else panic("the parent is shown")
  thickness = min(outermost.box.width(), outermost.box.height()) + @options.gap
  least = next_ring(outermost.radius, thickness)
  radii_between(least, least + @options.max_radius)
}

// Describes the job of placing items among the labels that are already shown.
fn Menu.puzzle(self, items: [Item], fan: Fan) -> Puzzle {
  claim are_wishes_of(items, result.wishes)
  claim if items.all(item => not item.angle.is_nan()) { is_by_angle(result.wishes) }
  claim identical((result.room, result.min_wedge, result.fan), (@room(), @options.min_wedge, fan))

  wishes = List.filled_by(items.size, i => {
    Wish { item: i, width: items[i].width, height: items[i].height, angle: items[i].angle }
  })

  Puzzle { room: @room(), wishes: by_angle(wishes), min_wedge: @options.min_wedge, fan }
}

fn Menu.room(self) -> Room {
  dead_zone = Rect.around(@center, 2.0 * @options.dead_zone, 2.0 * @options.dead_zone)
  taken = @labels.map(label => label.box) + [dead_zone]
  Room { center: @center, screen: @screen, hand: @hand, taken, gap: @options.gap }
}

// A label that has no wedge yet.
data Placed { choice: Choice, box: Rect, at: Polar }

fn Menu.places(self) -> List<Placed> {
  claim identical(result, @labels.map(label => place_of(label)))

  @labels.map(label => {
    Placed {
      choice: label.choice,
      box: label.box,
      at: Polar { angle: label.angle, radius: label.radius },
    }
  })
}

fn places_of(level: Size, spots: [Spot]) -> List<Placed> {
  claim every gap: F64 {
    if are_apart(spots, gap) { are_places_apart(result, gap) }
  }

  claim every each in result {
    any spot in spots {
      identical(each, Placed {
        choice: Choice { level, item: spot.item },
        box: spot.box,
        at: Polar { angle: wrap(spot.angle), radius: spot.radius },
      })
    }
  }

  claim every choice: Choice {
    result.count(each => each.choice == choice)
      == if choice.level == level { spots.count(spot => spot.item == choice.item) } else { 0 }
  }

  spots.sorted_by(spot => spot.item).map(spot => {
    at = Polar { angle: wrap(spot.angle), radius: spot.radius }
    Placed { choice: Choice { level, item: spot.item }, box: spot.box, at }
  })
}

// Replaces the labels and the overflow. Every wedge is worked out again, since it depends on the
// rings around it.
fn Menu.show(edit self, placed: [Placed], overflow: [Choice]) {
  proved require every each in placed { is_visible(each.box, @center, @screen, @hand, @options) }
  proved require every each in placed { 0.0 <= each.at.angle < 360.0 }
  proved require every each in placed { not each.at.radius.is_nan() }
  proved require are_places_apart(placed, @options.gap)
  proved require every choice: Choice {
    placed.count(each => each.choice == choice) + overflow.count(each => each == choice) <= 1
  }

  claim identical(@labels.map(label => place_of(label)), placed) and @overflow == overflow
  claim every choice: Choice {
    @labels.count(label => label.choice == choice) == placed.count(each => each.choice == choice)
  }

  @overflow = overflow
  places = placed.map(each => each.at)
  @labels = placed.map(each => {
    wedge = wedges.wedge_of(each.at, places, @options)
    Label {
      choice: each.choice,
      box: each.box,
      angle: each.at.angle,
      radius: each.at.radius,
      wedge,
    }
  })
}
