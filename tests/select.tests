import radial { Item, Options, Point, Wedge }
import ./common { at, compass, menu_of_four, middle, rings, screen }

test "wedges meet halfway between labels, and reach outward without end" {
  menu = radial.open(compass(4), middle, screen)
  up = Wedge { start: 315.0, end: 45.0, inner: 16.0, outer: F64.infinity() }
  expect menu.labels[0].wedge == up and up.width() == 90.0
  expect menu.labels[1].wedge == Wedge { ..up, start: 45.0, end: 135.0 }
}

test "a stroke of any length selects by its direction" {
  menu = radial.open(compass(8), middle, screen)
  item = each(0..8)
  pointer = middle.moved(F64(item) * 45.0 + each(-20.0, 0.0, 20.0), each(17.0, 5000.0))
  expect menu.select(pointer)?.item == item
}

test "the dead zone selects nothing, and nor does a pointer that isn't a number" {
  menu = radial.open(compass(8), middle, screen)
  expect menu.select(middle.moved(each(0.0, 90.0, 180.0), each(0.0, 16.0))) is none
  expect menu.select(Point { x: F64.nan(), y: 0.0 }) is none
}

test "a direction far from every label selects nothing" {
  menu = radial.open(compass(each(1, 2)), middle, screen)
  expect menu.select(middle.moved(59.0, 200.0))?.item == 0
  expect menu.select(middle.moved(61.0, 200.0)) is none
}

test "the widest wedges split the circle between two items" {
  menu = radial.open(compass(2), middle, screen, options: Options { max_wedge: 180.0 })
  expect menu.select(middle.moved(90.0, 200.0))?.item == 1
  expect menu.select(middle.moved(270.0, 200.0))?.item == 0
}

test "a wide label is selected where it reaches into its neighbor's wedge" {
  items = [Item { width: 300.0, height: 20.0 }, Item { width: 20.0, height: 20.0, angle: 90.0 }]
  menu = radial.open(items, middle, screen)
  pointer = Point { x: 540.0, y: 240.0 }
  expect menu.labels[1].wedge.covers(middle.angle_to(pointer), middle.distance_to(pointer))
  expect menu.select(pointer)?.item == 0
}

test "two rings divide the distance halfway between them" {
  menu = radial.open(compass(8), Point { x: 0.0, y: 0.0 }, screen)
  [inner, outer] = rings(menu.labels) else panic("there should be two rings")
  halfway = (inner + outer) / 2.0
  for label in menu.labels {
    band = if label.radius == inner { (16.0, halfway) } else { (halfway, F64.infinity()) }
    expect (label.wedge.inner, label.wedge.outer) == band
  }
}

test "a menu that's opened just off the screen shows every item, and selects as usual" {
  menu = menu_of_four(at(-20, 422))
  expect menu.labels.size == 4 and menu.labels[1].angle == 90.0
  expect menu.select(at(200, 422))?.item == 1 and menu.select(at(-20, 422)) is none
}

test "a menu that's opened far off the screen overflows, and selects nothing" {
  menu = menu_of_four(at(-400, 422))
  expect menu.labels.is_empty() and menu.overflow.size == 4
  expect menu.select(at(100, 422)) is none
}
