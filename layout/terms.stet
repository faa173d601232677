// The terms in which the layout's claims describe a puzzle and its solutions.

part of puzzle

// Whether each wish has a spot of its own, and those are apart and in order.
pub spec fn Puzzle.is_solved_by(self, spots: [Spot]) -> Bool {
  spots.size == @wishes.size
    and @suits_each(spots)
    and are_apart(spots, @room.gap)
    and go_around_once(spots)
}

// Whether nothing is in the way of any wish's own angle, on a ring.
pub spec fn Puzzle.is_unobstructed(self, radius: F64) -> Bool {
  every i, wish in @wishes {
    @fan.start <= wish.angle <= @fan.end
      and @room.admits(@wished_box(wish, radius))
      and every k in 0..i {
        @wished_box(wish, radius).clears(@wished_box(@wishes[k], radius), @room.gap)
          and @wishes[k].angle + @min_wedge <= wish.angle
          and wish.angle - 360.0 + @min_wedge <= @wishes[k].angle
      }
  }
}

pub spec fn Puzzle.wished_box(self, wish: Wish, radius: F64) -> Rect {
  Rect.around(@room.center.moved(wish.angle, radius), wish.width, wish.height)
}

pub spec fn Puzzle.is_as_preferred(self, spots: [Spot], radius: F64) -> Bool {
  @keeps_angles(spots) and every spot in spots {
    identical(spot.radius, radius)
      and any wish in @wishes { spot.item == wish.item and identical(spot.angle, wish.angle) }
  }
}

pub spec fn Puzzle.keeps_angles(self, spots: [Spot]) -> Bool {
  spots.size == @wishes.size and every i, wish in @wishes {
    identical(spots[i].angle, wish.angle) and wish.angle.abs() <= 1440.0
  }
}

spec fn Puzzle.are_spaced(self, spots: [Spot]) -> Bool {
  every i in 0..spots.size { @is_spaced(spot_before(spots, i), spots[i]) }
}

// The later wishes may have no spots yet.
pub spec fn Puzzle.suits_each(self, spots: [Spot]) -> Bool {
  spots.size <= @wishes.size and every i in 0..spots.size { @suits(@wishes[i], spots[i]) }
}

pub spec fn Puzzle.suits(self, wish: Wish, spot: Spot) -> Bool {
  is_spot_of(wish, spot, @room.center)
    and @room.admits(spot.box)
    and @fan.start <= spot.angle <= @fan.end
}

pub spec fn is_spot_of(wish: Wish, spot: Spot, center: Point) -> Bool {
  spot.item == wish.item
    and spot.box.is_at(center, spot.angle, spot.radius, wish.width, wish.height)
}

// Whether the angles rise from each spot to the next, and from the last to the first's next turn.
pub spec fn go_around_once(spots: [Spot]) -> Bool {
  (every i in 1..spots.size { is_past(spots[i].angle, spots[i - 1].angle) })
    and (spots.size == 0 or is_past(spots[0].angle, spots[spots.size - 1].angle - 360.0))
}

pub spec fn are_apart(spots: [Spot], gap: F64) -> Bool {
  every i in 0..spots.size {
    every k in 0..i { spots[i].box.clears(spots[k].box, gap) }
  }
}

pub spec fn is_by_angle(wishes: [Wish]) -> Bool {
  every i in 0..wishes.size {
    not wishes[i].angle.is_nan() and every k in 0..i { is_no_later(wishes[k], wishes[i]) }
  }
}

pub spec fn comes_first(wishes: [Wish], first: Int, second: Int) -> Bool {
  any a in wishes {
    any b in wishes { a.item == first and b.item == second and is_no_later(a, b) }
  }
}

spec fn is_no_later(a: Wish, b: Wish) -> Bool {
  a.angle < b.angle or (a.angle == b.angle and a.item <= b.item)
}
