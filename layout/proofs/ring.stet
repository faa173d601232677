// Lemmas about the order of spots, and why the loops that move them end.

part of ring

proof fn staying_between_keeps_order(spots: [Spot], i: Size, moved: Spot) {
  require i < spots.size <= 1 << 48, go_around_once(spots), moved.angle.abs() <= 1440.0
  require every spot in spots { spot.angle.abs() <= 1440.0 }
  require spot_before(spots, i).angle + 0.4 <= moved.angle <= spot_after(spots, i).angle - 0.4

  claim go_around_once(spots.with_item_at(i, moved))

  prove is_past(moved.angle, moved.angle - 360.0)
  prove if i > 0 {
    is_past(moved.angle, spots[i - 1].angle)
  } else {
    is_past(moved.angle, spots[spots.size - 1].angle - 360.0)
  }

  prove if i + 1 < spots.size {
    is_past(spots[i + 1].angle, moved.angle)
  } else {
    is_past(spots[0].angle, moved.angle - 360.0)
  }
}

// Any three spots are clockwise of each other, once their angles are wrapped.
pub proof fn any_three_are_clockwise(spots: [Spot], i: Int, k: Int, m: Int) {
  require 0 <= i < k < m < spots.size, go_around_once(spots)
  require every spot in spots { spot.angle.abs() <= 1440.0 }

  claim geometry.are_clockwise(wrap(spots[i].angle), wrap(spots[k].angle), wrap(spots[m].angle))

  angles_rise(spots, 0, i)
  angles_rise(spots, i, k)  // The second is past the first.
  angles_rise(spots, k, m)  // The third is past the second.
  angles_rise(spots, m, spots.size - 1)
  geometry.wrapping_keeps_order(spots[i].angle, spots[k].angle, spots[m].angle)
}

pub proof fn angles_rise(spots: [Spot], i: Int, k: Int) {
  require 0 <= i <= k < spots.size, go_around_once(spots)
  require every spot in spots { spot.angle.abs() <= 1440.0 }

  claim spots[i].angle <= spots[k].angle and (i == k or is_past(spots[k].angle, spots[i].angle))

  if i < k { angles_rise(spots, i, k - 1) }
}

// An upper limit on how many more moves settling can make.
spec fn Puzzle.moves_left(self, spots: [Spot]) -> Int {
  range_list(0, @wishes.size).sum(i => @moves_of(spots, i))
}

spec fn Puzzle.moves_of(self, spots: [Spot], i: Int) -> Int {
  wish = @wishes.get(i) else return 0
  spot = spots.get(i) else return 0
  moves_to_undo(wish.drift(spot))
}

// Each move takes a label over a 128th of a degree nearer to its angle, or all the way there.
spec fn moves_to_undo(drift: F64) -> Int {
  opaque

  claim result >= 0

  (drift * 128.0).to_int_clamped(0, 180 * 128) + Int(drift >= 1e-9)
}

proof fn gaining_uses_a_move(puzzle: Puzzle, before: [Spot], after: [Spot], i: Size) {
  require i < puzzle.wishes.size, puzzle.moves_of(after, i) < puzzle.moves_of(before, i)
  require every k in 0..puzzle.wishes.size {
    puzzle.moves_of(after, k) <= puzzle.moves_of(before, k)
  }

  claim puzzle.moves_left(after) < puzzle.moves_left(before)

  // Label i has fewer moves left, and the others together have no more.
  all = range_list(0, puzzle.wishes.size)
  sum_without(all, i, k => puzzle.moves_of(after, k))
  sum_without(all, i, k => puzzle.moves_of(before, k))
  sum_le(all.without(i), k => puzzle.moves_of(after, k), k => puzzle.moves_of(before, k))
}
