const origin = Point { x: 0.0, y: 0.0 }

test "angles go clockwise from straight up" {
  expect origin.moved(0.0, 5.0) == Point { x: 0.0, y: -5.0 }
  expect origin.moved(90.0, 5.0) == Point { x: 5.0, y: 0.0 }
  expect origin.moved(180.0, 5.0) == Point { x: 0.0, y: 5.0 }
  expect origin.moved(-90.0, 5.0) == Point { x: -5.0, y: 0.0 }
}

test "a point is found at the angle and distance that it was moved by" (tenths: i16) {
  angle = F64(tenths) / 10.0
  point = origin.moved(angle, 7.0)
  expect turn_between(angle, origin.angle_to(point)).abs() < 1e-9
  expect origin.distance_to(point).is_near(7.0, 1e-9)
}

test "a wrapped angle is never 360" {
  expect wrap(each(360.0, -360.0, 720.0, -1e-20, -5e-324)) == 0.0
  expect wrap(-90.0) == 270.0
}

test "wrapping gives the exact remainder" (angle: F64) {
  if angle.abs() <= 1e15 { expect wrap(angle) == angle.floor_mod(360.0) }
}

expect turn_between(350.0, 10.0) == 20.0
expect turn_between(10.0, 350.0) == -20.0

test "boxes that touch are clear of each other, and share no point" {
  first = Rect { left: 0.0, top: 0.0, right: 10.0, bottom: 10.0 }
  second = Rect { ..first, left: 10.0, right: 20.0 }
  expect first.clears(second, 0.0) and not first.clears(second, 1.0)
  edge = Point { x: 10.0, y: 5.0 }
  expect second.contains(edge) and not first.contains(edge)
  expect first.encloses(first) and not first.encloses(second)
}
