// Lemmas about the order of spots.

part of ring

proof fn staying_between_keeps_order(spots: [Spot], i: Size, moved: Spot) {
  require i < spots.size <= 1 << 48, go_around_once(spots), moved.angle.abs() <= 1440.0
  require every spot in spots { spot.angle.abs() <= 1440.0 }
  require spot_before(spots, i).angle + 0.4 <= moved.angle <= spot_after(spots, i).angle - 0.4

  claim go_around_once(spots.with_item_at(i, moved))

  prove is_past(moved.angle, moved.angle - 360.0)
  prove if i > 0 {
    is_past(moved.angle, spots[i - 1].angle)
  } else {
    is_past(moved.angle, spots[spots.size - 1].angle - 360.0)
  }

  prove if i + 1 < spots.size {
    is_past(spots[i + 1].angle, moved.angle)
  } else {
    is_past(spots[0].angle, moved.angle - 360.0)
  }
}

// Any three spots are clockwise of each other, once their angles are wrapped.
pub proof fn any_three_are_clockwise(spots: [Spot], i: Int, k: Int, m: Int) {
  require 0 <= i < k < m < spots.size, go_around_once(spots)
  require every spot in spots { spot.angle.abs() <= 1440.0 }

  claim geometry.are_clockwise(wrap(spots[i].angle), wrap(spots[k].angle), wrap(spots[m].angle))

  angles_rise(spots, 0, i)
  angles_rise(spots, i, k)  // The second is past the first.
  angles_rise(spots, k, m)  // The third is past the second.
  angles_rise(spots, m, spots.size - 1)
  geometry.wrapping_keeps_order(spots[i].angle, spots[k].angle, spots[m].angle)
}

proof fn angles_rise(spots: [Spot], i: Int, k: Int) {
  require 0 <= i <= k < spots.size, go_around_once(spots)
  require every spot in spots { spot.angle.abs() <= 1440.0 }

  claim spots[i].angle <= spots[k].angle and (i == k or is_past(spots[k].angle, spots[i].angle))

  if i < k { angles_rise(spots, i, k - 1) }
}
