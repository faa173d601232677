import radial { Choice, Item, Options, Point }
import ./common { at, compass, labels_of, menu_of_four, middle, screen }

const right = Choice { item: 1 }

fn children(count: Size) -> List<Item> { List.filled(count, Item { width: 72.0, height: 28.0 }) }

test "a submenu fans evenly around its parent's direction, in the order of its list" {
  var menu = radial.open(compass(4), middle, screen)
  menu.open_submenu(right, children(3))
  expect labels_of(menu, 1) is [first, second, third]
    and second.angle.is_near(90.0, 0.5)
    and 70.0 < first.angle < second.angle < third.angle < 110.0
    and first.box.left > 496.0
}

test "a child's angle is measured from its parent's" {
  var menu = radial.open(compass(4), middle, screen)
  menu.open_submenu(Choice { item: 0 }, [-30.0, 45.0].map(angle => Item {
    width: 9.0,
    height: 9.0,
    angle,
  }))

  expect labels_of(menu, 1).map(label => label.angle) == [330.0, 45.0]
}

test "a submenu slides away from an edge" {
  var menu = radial.open(compass(4), Point { x: 400.0, y: 90.0 }, screen)
  menu.open_submenu(right, children(8))
  expect labels_of(menu, 1).size == 8
    and labels_of(menu, 1).all(label => 0.0 < label.angle <= 180.0)
}

test "children that don't fit in the fan overflow" {
  var menu = radial.open(compass(4), middle, screen, options: Options { max_fan: 0.0 })
  menu.open_submenu(right, children(2))
  expect labels_of(menu, 1).map(label => label.angle) == [90.0]
  expect menu.overflow == [Choice { level: 1, item: 1 }]
}

test "a stroke outward selects the parent and then the child" {
  var menu = radial.open(compass(4), middle, screen)
  menu.open_submenu(right, children(1))
  expect menu.select(middle.moved(90.0, 20.0)) == right
  expect menu.select(middle.moved(90.0, 390.0)) == Choice { level: 1, item: 0 }
}

test "opening a submenu replaces those beyond its parent, and closing undoes it" {
  first = radial.open(compass(4), middle, screen)
  var menu = copy first
  menu.open_submenu(right, children(3))
  second = copy menu
  menu.open_submenu(Choice { level: 1, item: 1 }, children(60))
  expect labels_of(menu, 2).size > 0 and menu.overflow.size > 0

  var closed = copy menu
  closed.close_submenus(1)
  expect closed.labels == second.labels and closed.overflow.is_empty()

  menu.open_submenu(Choice { item: 3 }, children(2))
  expect labels_of(menu, 1).size == 2 and labels_of(menu, 2).is_empty() and menu.overflow.is_empty()
  menu.close_submenus()
  expect menu.labels == first.labels
}

test "a submenu that's refused changes nothing" {
  var menu = radial.open(compass(4), middle, screen)
  menu.open_submenu(right, children(3))
  before = copy menu.labels
  expect menu.open_submenu(Choice { item: 4 }, children(1)) fails :parent_not_shown
  expect menu.open_submenu(right, [Item { width: -1.0, height: 1.0 }]) fails :bad_item(0)
  expect menu.labels == before
}

test "children that all but fill their ring settle at once" {
  options = Options { min_wedge: 89.999999999999, max_fan: 360.0 }
  var menu = radial.open(compass(4), middle, screen, options: options)
  wanted = [-179.9995, -89.9996, 0.0005, 90.0005]
  menu.open_submenu(Choice { item: 0 }, wanted.map(angle => Item {
    width: 9.0,
    height: 9.0,
    angle,
  }))

  expect labels_of(menu, 1).map(label => label.angle.round().floor_mod(360.0))
    == [180.0, 270.0, 0.0, 90.0]
}

test "a child at the very end of the fan isn't in anything's way" {
  options = Options { min_wedge: 1.0, max_fan: 94.6 }
  var menu = radial.open(compass(4), middle, screen, options: options)
  menu.open_submenu(Choice { item: 0 }, [-47.3, -45.3].map(angle => Item {
    width: 2.5,
    height: 2.5,
    angle,
  }))

  expect labels_of(menu, 1) is [first, second]
    and first.angle.is_near(312.7, 1e-9)
    and second.angle.is_near(314.7, 1e-9)
}

test "closing the submenus beyond a level that isn't open changes nothing" {
  var menu = menu_of_four(has_submenu: true)
  menu.close_submenus(5)
  expect menu == menu_of_four(has_submenu: true)
  expect menu.select(at(195, 280)) == Choice { level: 1, item: 1 }
}

test "a submenu of no items replaces the open one, and leaves just the first menu" {
  var menu = menu_of_four(has_submenu: true)
  menu.open_submenu(Choice { item: 1 }, [])
  expect menu.labels == menu_of_four().labels and menu.overflow.is_empty()
  expect menu.select(at(195, 280)) == Choice { item: 0 }
}
