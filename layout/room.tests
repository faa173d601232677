import random

const center = Point { x: 0.0, y: 0.0 }
const track = Track { center, radius: 100.0, width: 40.0, height: 20.0 }

fn open_room() -> Room {
  screen = Rect.around(center, 1000.0, 1000.0)
  Room { center, screen, hand: none, taken: [Rect.around(center, 20.0, 20.0)], gap: 4.0 }
}

fn rounded(arcs: [Arc]) -> List<(F64, F64)> {
  arcs.map(arc => (arc.start.round(), arc.end.round()))
}

test "with nothing in the way, the whole circle is usable" {
  expect rounded(open_room().usable_arcs(track)) == [(0.0, 360.0)]
}

test "a corner leaves less than a quarter of the circle" {
  screen = Rect { left: -70.0, top: -10.0, right: 500.0, bottom: 500.0 }
  expect rounded(Room { ..open_room(), screen }.usable_arcs(track)) == [(90.0, 210.0)]
  corner = Rect { ..screen, left: 0.0, top: 0.0 }
  expect rounded(Room { ..open_room(), screen: corner }.usable_arcs(track)) == [(96.0, 168.0)]
}

test "the hand takes its own width and a label's" {
  room = Room { ..open_room(), hand: Hand { direction: 135.0, width: 90.0 } }
  expect rounded(room.usable_arcs(track)) == [(0.0, 84.0), (192.0, 360.0)]
}

test "a hand of no width hides nothing, and one of 360 degrees hides everything" {
  box = track.box_at(each(0.0, 100.0, 280.0))
  expect not Hand { direction: 100.0, width: 0.0 }.hides(box, center)
  expect Hand { direction: 100.0, width: 360.0 }.hides(box, center)
}

test "a thin hand hides a long box that it only crosses near one end" {
  box = Rect { left: -10.0, top: 20.0, right: 900.0, bottom: 30.0 }
  expect Hand { direction: 190.0, width: 1.0 }.hides(box, center)
  expect not Hand { direction: 10.0, width: 1.0 }.hides(box, center)
}

test "a label too large for the screen has no arcs" {
  expect open_room().usable_arcs(Track { ..track, width: 1001.0 }).is_empty()
}

test "the arcs hold just the angles at which a label is admitted" (seed: u32) {
  var rng = random.new(seed)
  near = Point { x: rng.float() * 200.0 - 100.0, y: rng.float() * 200.0 - 100.0 }
  var room = open_room()
  room.screen = Rect.around(near, 300.0, 250.0)
  room.hand = Hand { direction: rng.float() * 360.0, width: rng.float() * 270.0 }
  room.taken.push(track.box_at(rng.float() * 360.0))
  tried = Track { ..track, radius: 20.0 + rng.float() * 150.0, width: rng.float() * 150.0 }

  arcs = room.usable_arcs(tried)
  for degree in 0..360 {
    angle = F64(degree) + 0.37
    expect arcs.any(arc => arc.start <= angle <= arc.end) == room.admits(tried.box_at(angle))
  }
}
