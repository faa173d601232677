import radial { Choice, Hand, Item, Menu, Options, Point, Rect }
import ./common { angles, compass, largest_screen, middle, rings, screen }

test "in the middle of the screen, every item has exactly its preferred angle" {
  items = compass(each(0..=12))
  menu = radial.open(items, middle, screen)
  expect angles(menu) == items.map(item => item.angle) and menu.overflow.is_empty()
}

test "an edge moves no label while some ring still fits inside it" {
  // These labels clear each other from a radius of 96.2, and the next step of 5% is 97.7.
  items = compass(8, width: 64.0)
  (x, y) = each((129.0, 300.0), (671.0, 300.0), (400.0, 111.0), (400.0, 489.0))
  menu = radial.open(items, Point { x, y }, screen)
  expect angles(menu) == items.map(item => item.angle)
  expect rings(menu.labels) is [radius] and radius.is_near(97.0, 1e-6)
}

test "an edge moves no label if the only ring that fits just touches it" {
  menu = radial.open(compass(4, width: 100.0), Point { x: 120.0, y: 300.0 }, screen)
  expect angles(menu) == [0.0, 90.0, 180.0, 270.0] and rings(menu.labels) == [70.0]
}

test "items that are exactly min_wedge apart keep their angles, however those round" {
  (count, first) = (each(2, 7, 11, 36), each(0.0, 0.1, 3.3))
  items = compass(count).map(item => Item { width: 4.0, height: 4.0, angle: first + item.angle })
  options = Options { min_wedge: 360.0 / F64(count), max_wedge: 180.0 }
  menu = radial.open(items, middle, screen, options: options)
  expect angles(menu) == items.map(item => item.angle) and rings(menu.labels).size == 1
}

test "a label is centered on its ring" {
  menu = radial.open([Item { width: 40.0, height: 20.0, angle: -270.0 }], middle, screen)
  expect menu.labels[0].box == Rect { left: 440.0, top: 290.0, right: 480.0, bottom: 310.0 }
  expect (menu.labels[0].angle, menu.labels[0].radius) == (90.0, 60.0)
}

test "the hand moves only the item under it" {
  hand = Hand { direction: 170.0, width: 30.0 }
  expect angles(radial.open(compass(4), middle, screen, hand)) is [up, right, down, left]
    and (up, right, left) == (0.0, 90.0, 270.0)
    and 185.0 < down < 250.0
}

test "at an edge, the menu opens into an arc" {
  menu = radial.open(compass(8), Point { x: 0.0, y: 300.0 }, screen)
  expect menu.labels.size == 8 and angles(menu).all(angle => 0.0 < angle < 180.0)
}

test "a label that exactly fills the screen's height is shown" {
  row = Rect { ..screen, top: 286.0, bottom: 314.0 }
  expect angles(radial.open([compass(4)[1]], middle, row)) == [90.0]
}

test "everything overflows if there's no room" {
  all = [Choice { item: 0 }, Choice { item: 1 }]
  expect radial.open(compass(2), middle, Rect.around(middle, 0.0, 0.0)).overflow == all
  expect radial.open(compass(2), middle, screen, Hand { direction: 0.0, width: 360.0 }).overflow
    == all
}

test "open refuses bad numbers" {
  bad = each(F64.nan(), F64.infinity(), -2e9)
  good = Item { width: 1.0, height: 1.0 }
  item =
    each(Item { ..good, width: bad }, Item { ..good, height: bad }, Item { ..good, angle: bad })
  expect radial.open([good, item], middle, screen) fails :bad_item(1)
  expect radial.open([Item { ..good, width: -1.0 }], middle, screen) fails :bad_item(0)
  expect radial.open([], Point { x: 0.0, y: bad }, screen) fails :bad_point
  expect radial.open([], middle, Rect { ..screen, left: bad }) fails :bad_screen
  expect radial.open([], middle, Rect { ..screen, bottom: -1.0 }) fails :bad_screen
  expect radial.open([], middle, screen, Hand { direction: bad, width: 1.0 }) fails :bad_hand
  expect radial.open([], middle, screen, Hand { direction: 0.0, width: bad }) fails :bad_hand
}

test "a bad option is refused by name" {
  (options, name) = each(
    (Options { dead_zone: 0.0 }, "dead_zone"),
    (Options { min_radius: 16.0 }, "min_radius"),
    (Options { max_radius: 59.0 }, "max_radius"),
    (Options { gap: -1.0 }, "gap"),
    (Options { max_fan: -1.0 }, "max_fan"),
    (Options { max_wedge: 181.0 }, "max_wedge"),
    (Options { min_wedge: F64.nan() }, "min_wedge"),
  )

  expect radial.open([], middle, screen, options: options) fails :bad_option(found)
    and found == name
}

test "in a corner, a second ring opens before anything overflows" {
  corner = Point { x: 0.0, y: 0.0 }
  expect rings(radial.open(compass(4), corner, screen).labels).size == 1
  menu = radial.open(compass(8), corner, screen)
  expect rings(menu.labels).size == 2 and menu.overflow.is_empty()
}

test "what two rings can't hold overflows from the end of the list" {
  menu = radial.open(compass(20), Point { x: 800.0, y: 600.0 }, screen)
  expect menu.labels.size >= 10 and rings(menu.labels).size == 2
  expect menu.overflow
    == List.filled_by(20 - menu.labels.size, i => Choice { item: menu.labels.size + i })
}

test "numbers at the ends of their ranges are laid out" {
  set_time_limit(120s)
  size = each(0.0, 1e-7, 1e8)
  items = List.filled(3, Item { width: size, height: size, angle: each(1e9, -1e-300) })
  options = Options { dead_zone: 1e-6, min_radius: 2e-6, max_radius: 1e9, gap: 0.0 }
  var menu =
    radial.open(items, Point { x: each(0.0, 1e9), y: 0.0 }, largest_screen, options: options)
  menu.open_submenu(Choice { item: 0 }, items)
  expect menu.labels.size == 6 and menu.select(menu.center) is none
}

test "a very long list overflows" {
  set_time_limit(120s)
  menu = radial.open(compass(10_000), middle, screen)
  expect menu.labels.size >= 36 and menu.labels.size + menu.overflow.size == 10_000
}

test "the ring grows so that a displaced label pushes its neighbor less" {
  hand = Hand { direction: 135.0, width: 30.0 }
  menu = radial.open(compass(4, width: 64.0), Point { x: 40.0, y: 300.0 }, screen, hand)

  // The left item may go to either end of the arc. On the smallest ring it pushes by 58 degrees.
  expect angles(menu) is [up, right, down, _] and right == 90.0 and up + (down - 180.0).abs() < 25.0
}

test "a label that points straight at an edge goes to the side where it pushes no other" {
  menu = radial.open(compass(4), Point { x: each(80.0, 720.0), y: 60.0 }, screen)
  expect angles(menu)[2] == 180.0
}

test "a label changes rings to keep its angle" {
  expect angles(on_a_phone(8, Point { x: 120.0, y: 60.0 }))[5] == 225.0
}

test "an item whose own place is free doesn't overflow" {
  expect on_a_phone(16, Point { x: 100.0, y: 80.0 }).label(Choice { item: 12 }) is not none
}

test "an item whose own place is free is shown, though one of its size overflowed before it" {
  column = Rect { ..screen, left: 364.0, right: 436.0 }
  expect angles(radial.open(compass(4), middle, column)) == [0.0, 180.0]
}

// Opens a menu of narrow and wide labels by turns, under a right hand.
fn on_a_phone(count: Size, at: Point) -> Menu {
  var items = compass(count, width: 50.0)
  for i in 1..count by 2 { items[i].width = 110.0 }
  radial.open(
    items,
    at,
    Rect { ..screen, right: 360.0, bottom: 640.0 },
    Hand { direction: 135.0, width: 40.0 },
  )
}
