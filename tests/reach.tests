// Tries the limit that the option `reach` gives a menu.

import radial { Choice, Gesture, Item, Label, Menu, Options, Wedge }
import random
import ./common { at, child, menu_of_four, phone, rings }
import ./scenes { random_history }

fn wedge_ends(menu: Menu) -> List<F64> { menu.labels.map(label => label.wedge.outer) }

test "a pointer selects as far as the limit, and no further" {
  menu = menu_of_four(reach: 50.0)
  expect rings(menu.labels) == [60.0] and wedge_ends(menu) == [110.0; 4]
  expect menu.select(at(305, 422)) == Choice { item: 1 } and menu.select(at(306, 422)) is none
  expect menu.select(at(261, 510)) == Choice { item: 2 } and menu.select(at(262, 511)) is none
}

test "the limit moves as a submenu opens and closes" {
  var menu = menu_of_four(reach: 50.0)
  menu.open_submenu(Choice { item: 0 }, [child; 3])
  expect rings(menu.labels) is [_, outer] and outer.is_near(96.6, 0.05)
  expect wedge_ends(menu).map(end => end.to_fixed(1)).join(" ")
    == "78.3 78.3 78.3 78.3 146.6 146.6 146.6"
  expect menu.select(at(195, 280)) == Choice { level: 1, item: 1 }
  expect menu.select(at(195, 270)) is none

  menu.close_submenus()
  expect menu.select(at(195, 280)) is none and menu.select(at(195, 320)) == Choice { item: 0 }
}

test "a submenu that shows no label leaves the limit where it was" {
  var menu = menu_of_four(reach: 50.0)
  menu.open_submenu(Choice { item: 0 }, [Item { ..child, width: 400.0 }])
  expect menu.overflow == [Choice { level: 1, item: 0 }]
  expect wedge_ends(menu) == [110.0; 4] and menu.select(at(195, 280)) is none
}

test "a label is selected even where it sticks out past the limit" {
  menu = menu_of_four(reach: 0.0)
  expect wedge_ends(menu) == [60.0; 4]
  expect menu.select(at(each(256, 286), 422)) == Choice { item: 1 }
  expect menu.select(each(at(287, 422), at(256, 440))) is none
}

test "a bad reach is refused, by open and by a gesture" {
  options = Options { reach: each(-1.0, 1e9 + 1.0, F64.nan(), F64.infinity()) }
  expect radial.open([child], phone.center(), phone, options: options) fails :bad_option("reach")
  expect Gesture([], phone.center(), 0.0, phone, options: options) fails :bad_option("reach")
}

test "a reach may be from 0 to a billion" {
  reach = each(0.0, 1e9)
  expect wedge_ends(menu_of_four(reach: reach)) == [60.0 + reach; 4]
  expect Gesture([], phone.center(), 0.0, phone, options: Options { reach }).outcome() == :going
}

test "a reach ends the outermost wedges, and changes nothing else" (seed: u32, thirds: u8) {
  set_time_limit(120s)
  reach = F64(thirds) / 3.0
  (plain, limited) = (random_history(seed), random_history(seed, reach))
  expect plain.size == limited.size
  for i, scene in limited { expect_limited(scene.menu, plain[i].menu, reach) }
}

fn expect_limited(menu: Menu, plain: Menu, reach: F64) {
  outermost = rings(plain.labels).last() else 0.0
  limit = outermost + reach
  expect menu.overflow == plain.overflow
  expect menu.labels == plain.labels.map(label => {
    outer = if label.radius == outermost { limit } else { label.wedge.outer }
    Label { ..label, wedge: Wedge { ..label.wedge, outer } }
  })

  var rng = random.new(1)
  for _ in 0..100 {
    pointer = menu.center.moved(rng.float() * 360.0, rng.float() * 1.5 * limit)
    is_near = menu.center.distance_to(pointer) <= limit
      or plain.labels.any(label => label.box.contains(pointer))
    expect menu.select(pointer) == if is_near { plain.select(pointer) } else { none }
  }
}
