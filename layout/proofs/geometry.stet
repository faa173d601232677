// Lemmas about wrapping an angle.

part of geometry

pub proof fn wrapping_moves_nothing(box: Rect, center: Point, angle: F64, radius: F64) {
  claim every width: F64 {
    every height: F64 {
      box.is_at(center, wrap(angle), radius, width, height)
        == box.is_at(center, angle, radius, width, height)
    }
  }

  prove identical(wrap(wrap(angle)), wrap(angle))
  prove identical(center.moved(wrap(angle), radius), center.moved(angle, radius))
}

pub proof fn radius_is_a_number(
  box: Rect,
  center: Point,
  angle: F64,
  radius: F64,
  width: F64,
  height: F64,
) {
  require box.is_at(center, angle, radius, width, height), not box.left.is_nan()

  claim not radius.is_nan()
}

pub proof fn wrapping_keeps_order(a: F64, b: F64, c: F64) {
  require a.abs() <= 1440.0, b.abs() <= 1440.0, c.abs() <= 1440.0
  require is_past(b, a), is_past(c, b), is_past(a, c - 360.0)

  claim are_clockwise(wrap(a), wrap(b), wrap(c))

  wrapping_takes_whole_turns(a)
  wrapping_takes_whole_turns(b)  // It loses as many turns as a does, or one more.
  wrapping_takes_whole_turns(c)  // So does this, and never fewer than b.
  whole_turns_keep_order(
    [a, b, c],
    [wrap(a), wrap(b), wrap(c)],
    [turns_in(a), turns_in(b), turns_in(c)],
  )
}

proof fn whole_turns_keep_order(angles: [F64; 3], wrapped: [F64; 3], turns: [Int; 3]) {
  require every i in 0..3 { is_turns_from(angles[i], turns[i], wrapped[i]) }
  require is_past(angles[1], angles[0]),
    is_past(angles[2], angles[1]),
    is_past(angles[0], angles[2] - 360.0)

  claim are_clockwise(wrapped[0], wrapped[1], wrapped[2])

  prove is_turns_from(angles[0], turns[0], wrapped[0])
  prove is_turns_from(angles[1], turns[1], wrapped[1])
  prove is_turns_from(angles[2], turns[2], wrapped[2])
  prove turns[0] <= turns[1]
  prove turns[1] <= turns[2]
  prove turns[2] <= turns[0] + 1
}

proof fn wrapping_takes_whole_turns(angle: F64) {
  require angle.abs() <= 1440.0

  claim is_turns_from(angle, turns_in(angle), wrap(angle))

  turns = (angle / 360.0).floor()
  prove F64(turns.to_int_clamped(-8, 8)) == turns
  prove (F64(turns.to_int_clamped(-8, 8) + 1) - turns - 1.0).abs() <= 1e-9
}

// Returns how many turns wrapping takes off an angle.
spec fn turns_in(angle: F64) -> Int {
  if 0.0 <= angle < 360.0 { return 0 }
  turns = (angle / 360.0).floor()
  if angle - turns * 360.0 >= 360.0 {
    turns.to_int_clamped(-8, 8) + 1
  } else {
    turns.to_int_clamped(-8, 8)
  }
}

spec fn is_turns_from(angle: F64, turns: Int, wrapped: F64) -> Bool {
  angle.abs() <= 1440.0
    and -9 <= turns <= 9
    and 0.0 <= wrapped < 360.0
    and -0.001 <= angle - wrapped - F64(turns) * 360.0 <= 0.001
}
