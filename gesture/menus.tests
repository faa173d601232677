const child = Item { width: 64.0, height: 28.0 }

// The first item has two children, and the second of those has one.
fn setup_on(screen: Rect) -> Setup {
  leaf = Node { item: child }
  roots: List<Node> = [
    Node { item: child, children: [leaf, Node { item: child, children: [leaf] }] },
    Node { item: Item { ..child, angle: 90.0 } },
  ]

  Setup { roots, at: screen.center(), screen, hand: none, options: Options {} }
}

test "entering an item closes the levels beyond it, and opens its submenu" {
  setup = setup_on(Rect { left: 0.0, top: 0.0, right: 800.0, bottom: 800.0 })
  var menus = Menus(setup, [0, 1])
  var menu = radial.open(setup.roots.map(node => node.item), setup.at, setup.screen)
  menu.open_submenu(Choice { item: 0 }, [child, child])
  menu.open_submenu(Choice { level: 1, item: 1 }, [child])
  expect menus.parents == [0, 1] and menus.shown() == menu

  menus.enter(setup, each(Choice { item: 0 }, Choice { level: 1, item: 0 }))
  menu.close_submenus(1)
  expect menus.parents == [0] and menus.shown() == menu

  menus.enter(setup, Choice { item: 1 })
  menu.close_submenus()
  expect menus.parents.is_empty() and menus.shown() == menu
}

test "a parent that overflows isn't opened, and nor are the ones after it" {
  menus = Menus(setup_on(Rect { left: 0.0, top: 0.0, right: 800.0, bottom: 28.0 }), [0, 1])
  expect menus.parents.is_empty() and menus.shown().overflow == [Choice { item: 0 }]
}
