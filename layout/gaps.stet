// Finds places in a finished layout for items that the search left out. A sweep takes the earliest
// spot on either ring, and tries only a few pairs of rings, so it can miss one.

part of ring

// Labels settle again once a gap is filled, which seldom opens another.
const filling_rounds = 8

// Shows each hidden item that has a place on the rings, among the items before it in the list.
pub fn Puzzle.fill_gaps(self, search: Search, edit shown: List<Size>, edit spots: List<Spot>) {
  proved require @only(shown).is_solved_by(spots)

  claim @only(shown).is_solved_by(spots)

  var radii = spots.map(spot => spot.radius).sorted_by(radius => radius)
  radii.dedup()
  queue = @wishes.sorted_by(wish => wish.item)
  for _ in 0..filling_rounds {
    var kept = @only(shown), has_filled = false
    var misfits = no_misfits(spots)
    for wish in queue {
      invariant identical(kept, @only(shown)) and kept.is_solved_by(spots)

      if shown.has(wish.item) { continue }
      at = kept.position_of(wish)
      if kept.is_hopeless(wish, radii, spots, misfits[at]) { continue }
      proposed = kept.make_room(search, wish, at, radii, spots) else {
        misfits[at].retain(other => not wish.is_no_larger(other))
        misfits[at].push(wish)
        continue
      }

      items = proposed.map(spot => spot.item)
      spots = @only(items).checked(proposed) else continue
      shown = items
      kept = @only(shown)
      has_filled = true
      misfits = no_misfits(spots)
    }

    if not has_filled { return }
    lanes = search.lanes(kept, radii)
    settle(kept, lanes, edit spots, 0.0)
    polish(kept, lanes, edit spots)
  }
}

// The wishes that had no room are listed by their positions among the spots.
fn no_misfits(spots: [Spot]) -> List<List<Wish>> { List.filled(spots.size + 1, List<Wish>()) }

// Returns how many of the wishes come before a new one.
fn Puzzle.position_of(self, wish: Wish) -> Size {
  @wishes.count(other => (other.angle, other.item) < (wish.angle, wish.item))
}

// Whether a wish needn't be tried, because one that's no larger had no room between the same
// neighbors. That one may have stepped over a narrow place at this one's angle.
fn Puzzle.is_hopeless(self, wish: Wish, radii: [F64], spots: [Spot], misfits: [Wish]) -> Bool {
  smaller = misfits.first_where(other => other.is_no_larger(wish)) else return false
  smaller.angle == wish.angle or radii.all(radius => {
    box = @track(wish, radius).box_at(wish.angle)
    spots.any(spot => spot.item < wish.item and not box.clears(spot.box, @room.gap))
      or not @has_own_place(wish, radius)
  })
}

// Returns the spots with one more, for a new wish, and without any later items that are in its way.
fn Puzzle.make_room(
  self,
  search: Search,
  wish: Wish,
  at: Size,
  radii: [F64],
  spots: [Spot],
) -> List<Spot>? {
  // These are the spots again, all on the turn of the circle that ends at the new one.
  behind = spots[..at] + spots[at..].map(spot => spot.a_turn_earlier())

  among_earlier = try @spot_ahead(search, wish, radii, behind.filter(spot => spot.item < wish.item))
  added = @spot_ahead(search, wish, radii, behind) else among_earlier

  var proposed: List<Spot> = [added]
  for i, other in behind {
    (low, high) = @angles_ahead([other], added.radius)
    is_clear = low <= added.angle <= high and added.box.clears(other.box, @room.gap)
    if is_clear { proposed.push(spots[i]) }
  }

  proposed
}

// Returns a free spot that's past all the others and short of their next turn, trying the wish's
// own angle first.
fn Puzzle.spot_ahead(self, search: Search, wish: Wish, radii: [F64], others: [Spot]) -> Spot? {
  for radius in radii {
    (low, high) = @angles_ahead(others, radius)
    if not (low <= high) { continue }

    lane = search.lane(self, wish, radius)
    turns = (((low + high) / 2.0 - wish.angle) / 360.0).round()
    goal = (wish.angle + turns * 360.0).clamp(low, high)
    found = lane.slide(@room, goal, high, :clockwise, spot => @blocker(others, spot))
      else lane.slide(@room, low, goal, :counterclockwise, spot => @blocker(others, spot))
    if found is not none { return found }
  }

  none
}

// Returns the least and greatest angles on a ring that are spaced from the others, and in the fan.
fn Puzzle.angles_ahead(self, others: [Spot], radius: F64) -> (F64, F64) {
  claim not (result.0 < @fan.start or result.1 > @fan.end)

  var low = @fan.start, high = @fan.end
  for other in others {
    spacing = @spacing(other.radius, radius)
    low = max(low, other.angle + spacing)
    high = min(high, other.angle + 360.0 - spacing)
  }

  (low, high)
}

// Returns each wish's spot at the place that's proposed for its item, if they keep every rule. Only
// rounding can break one, in the spacing of two labels that weren't neighbors before.
pub fn Puzzle.checked(self, proposed: [Spot]) -> List<Spot>? {
  claim if result is some(found) { @is_solved_by(found) }

  spots = @wishes.map(wish => {
    place = proposed.first_where(spot => spot.item == wish.item) else panic("each wish has a place")
    spot_on(@track(wish, place.radius), wish.item, place.angle)
  })

  if @allows(spots) { spots } else { none }
}
