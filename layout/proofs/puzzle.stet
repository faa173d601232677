// Lemmas about the order of spots.

part of puzzle

// Any three spots are clockwise of each other, once their angles are wrapped.
pub proof fn any_three_are_clockwise(spots: [Spot], i: Int, k: Int, m: Int) {
  require 0 <= i < k < m < spots.size, go_around_once(spots)
  require every spot in spots { spot.angle.abs() <= 1440.0 }

  claim geometry.are_clockwise(wrap(spots[i].angle), wrap(spots[k].angle), wrap(spots[m].angle))

  angles_rise(spots, 0, i)
  angles_rise(spots, i, k)  // The second is past the first.
  angles_rise(spots, k, m)  // The third is past the second.
  angles_rise(spots, m, spots.size - 1)
  geometry.wrapping_keeps_order(spots[i].angle, spots[k].angle, spots[m].angle)
}

pub proof fn angles_rise(spots: [Spot], i: Int, k: Int) {
  require 0 <= i <= k < spots.size, go_around_once(spots)
  require every spot in spots { spot.angle.abs() <= 1440.0 }

  claim spots[i].angle <= spots[k].angle and (i == k or is_past(spots[k].angle, spots[i].angle))

  if i < k { angles_rise(spots, i, k - 1) }
}
