// Why settling keeps the labels in order, and why it ends.

part of settling

proof fn staying_between_keeps_order(spots: [Spot], i: Size, moved: Spot) {
  require i < spots.size <= 1 << 48, go_around_once(spots), moved.angle.abs() <= 1440.0
  require every spot in spots { spot.angle.abs() <= 1440.0 }
  require spot_before(spots, i).angle + 0.4 <= moved.angle <= spot_after(spots, i).angle - 0.4

  claim go_around_once(spots.with_item_at(i, moved))

  prove is_past(moved.angle, moved.angle - 360.0)
  prove if i > 0 {
    is_past(moved.angle, spots[i - 1].angle)
  } else {
    is_past(moved.angle, spots[spots.size - 1].angle - 360.0)
  }

  prove if i + 1 < spots.size {
    is_past(spots[i + 1].angle, moved.angle)
  } else {
    is_past(spots[0].angle, moved.angle - 360.0)
  }
}

// An upper limit on how many more moves settling can make.
spec fn moves_left(puzzle: Puzzle, spots: [Spot]) -> Int {
  range_list(0, puzzle.wishes.size).sum(i => moves_of(puzzle, spots, i))
}

spec fn moves_of(puzzle: Puzzle, spots: [Spot], i: Int) -> Int {
  wish = puzzle.wishes.get(i) else return 0
  spot = spots.get(i) else return 0
  moves_to_undo(wish.drift(spot))
}

// Each move takes a label over a 128th of a degree nearer to its angle, or all the way there.
spec fn moves_to_undo(drift: F64) -> Int {
  opaque

  claim result >= 0

  (drift * 128.0).to_int_clamped(0, 180 * 128) + Int(drift >= 1e-9)
}

proof fn gaining_uses_a_move(puzzle: Puzzle, before: [Spot], after: [Spot], i: Size) {
  require i < puzzle.wishes.size, moves_of(puzzle, after, i) < moves_of(puzzle, before, i)
  require every k in 0..puzzle.wishes.size {
    moves_of(puzzle, after, k) <= moves_of(puzzle, before, k)
  }

  claim moves_left(puzzle, after) < moves_left(puzzle, before)

  // Label i has fewer moves left.
  all = range_list(0, puzzle.wishes.size)
  sum_without(all, i, k => moves_of(puzzle, after, k))
  sum_without(all, i, k => moves_of(puzzle, before, k))  // Both totals count it once.

  // The others together have no more.
  sum_le(all.without(i), k => moves_of(puzzle, after, k), k => moves_of(puzzle, before, k))
}
