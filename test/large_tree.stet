// Flicks and drags through a tree of 100,000 items, eight to a level, with and without a reach, and
// prints the times.

import radial { Gesture, Item, Node, Options, Point, Rect }

const phone = Rect { left: 0.0, top: 0.0, right: 390.0, bottom: 844.0 }
const center = Point { x: 195.0, y: 422.0 }
const move_count = 1_000_000

// Numbers the items from 1, a level at a time, and returns the children of one of them.
fn children_of(parent: Int) -> List<Node> {
  List.filled_by((100_000 - parent * 8).clamp(0, 8), i => Node {
    item: Item { width: 64.0, height: 28.0, angle: if parent == 0 { 45.0 * F64(i) } else { 0.0 } },
    // allow(may-not-terminate): The numbers rise, and the items from 12,500 on have no children.
    children: children_of(parent * 8 + i + 1),
  })
}

fn timed(job: Str, work: fn() fails radial.Problem) fails radial.Problem {
  start = Clock.monotonic()
  work()
  Console.print("{job} took {(Clock.monotonic() - start).micros()} us")
}

fn main() -> u8 {
  Console.print("with no reach:")
  if not is_followed(Options {}) { return 1 }
  Console.print("with a reach of 50:")
  if is_followed(Options { reach: 50.0 }) { 0 } else { 1 }
}

fn is_followed(options: Options) -> Bool {
  roots = children_of(0)
  start = Clock.monotonic()
  var flicks = Gesture(roots, center, 0.0, phone, options: options)
  Console.print("starting took {(Clock.monotonic() - start).micros()} us")

  var flick_count = 0
  while flicks.outcome() == :going {
    flick_count += 1
    timed("flick {flick_count}", () => flicks.release(center.moved(0.0, 50.0), 0.0))
    flicks.press(center, 0.0)
  }

  var drag = Gesture(roots, center, 0.0, phone, options: options)
  drag.tick(300.0)
  drag.move(center.moved(0.0, 50.0), 300.0)
  drag.tick(600.0)
  menu = copy (drag.menu() else return false)

  points = List.filled_by(move_count, i => center.moved(F64(i % 360), F64(i % 200)))
  var highlighted = 0, selected = 0
  timed("{move_count} moves", () => {
    for point in points {
      drag.move(point, 600.0)
      highlighted += Int(drag.highlighted() is not none)
    }
  })

  timed("{move_count} selects", () => selected = points.count(at => menu.select(at) is not none))
  flick_count == 6 and flicks.outcome() is :picked(_) and highlighted == selected
}
