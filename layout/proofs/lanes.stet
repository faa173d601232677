// Why a slide ends.

part of lanes

// An upper limit on how many more steps a slide can take before it's beyond any fan.
spec fn steps_left(angle: F64, way: Way) -> Int {
  degrees = if way is :clockwise { 1441.0 - angle } else { 1441.0 + angle }
  (degrees * 4096.0).to_int_clamped(0, 1 << 24)
}

proof fn sliding_uses_a_step(angle: F64, way: Way, distance: F64) {
  require angle.abs() <= 1440.0, not (distance < nudge / 2.0)

  claim steps_left(angle + way.sign * distance, way) < steps_left(angle, way)

  prove if distance <= 4000.0 {
    steps_left(angle + 1.0 * distance, :clockwise) < steps_left(angle, :clockwise)
  }

  prove if distance <= 4000.0 {
    steps_left(angle + -1.0 * distance, :counterclockwise) < steps_left(angle, :counterclockwise)
  }
}
