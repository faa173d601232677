fn across(x: F64) -> Point { Point { x, y: 0.0 } }

fn Pen.pauses_at(edit self, x: F64, time: F64, pause: F64 = 300.0) -> Bool {
  @move(across(x), time, 8.0)
  @take_pause(pause)
}

test "a rest has one pause, however the pen shakes within the jitter" {
  var pen = Pen(across(0.0), 0.0)
  expect not pen.pauses_at(8.0, 299.0)
  expect pen.pauses_at(-8.0, 300.0)
  expect not pen.pauses_at(0.0, 900.0)
}

test "a pen that creeps over the jitter begins a new rest, even if a pause was due" {
  var pen = Pen(across(0.0), 0.0)
  expect not pen.pauses_at(5.0, 100.0)
  expect not pen.pauses_at(10.0, 400.0)
  expect not pen.pauses_at(15.0, 699.0)
  expect pen.pauses_at(15.0, 700.0)
}

test "a release and a press each begin a rest, and a move with the pen up doesn't" {
  var pen = Pen(across(0.0), 0.0)
  pen.release(across(0.0), 100.0)
  expect not pen.pauses_at(50.0, 399.0)
  expect pen.pauses_at(90.0, 400.0)
  pen.press(across(0.0), 500.0)
  expect not pen.pauses_at(0.0, 799.0)
  expect pen.pauses_at(0.0, 800.0)
}

test "with a pause of 0, the move that begins a rest is its pause" {
  var pen = Pen(across(0.0), 0.0)
  expect pen.pauses_at(20.0, 0.0, pause: 0.0)
  expect not pen.pauses_at(21.0, 10.0, pause: 0.0)
}

test "a bad time or point is refused, and changes nothing" {
  var pen = Pen(across(0.0), 100.0)
  time = each(99.0, F64.nan(), F64.infinity())
  point = each(across(-2e9), Point { x: 0.0, y: F64.nan() })
  down = pen
  expect pen.tick(time) fails :bad_time
  expect pen.move(across(50.0), time, 8.0) fails :bad_time
  expect pen.release(across(50.0), time) fails :bad_time
  expect pen.move(point, 200.0, 8.0) fails :bad_pointer
  expect pen.release(point, 200.0) fails :bad_pointer
  expect pen.press(across(50.0), 200.0) fails :already_down
  expect pen == down

  pen.release(across(0.0), 100.0)
  up = pen
  expect pen.press(across(50.0), time) fails :bad_time
  expect pen.press(point, 200.0) fails :bad_pointer
  expect pen.move(point, 200.0, 8.0) fails :bad_pointer
  expect pen.release(across(50.0), 200.0) fails :already_up
  expect pen == up
}
