// Opens and closes the menus that a gesture shows, by the calls that a user would make.

import ../radial { Choice, Hand, Item, Menu, Options, Point, Rect }
import ./tree { Node }

// What a gesture was started with. Its numbers have all been checked.
pub data Setup { roots: List<Node>, at: Point, screen: Rect, hand: Hand?, options: Options }

// The open parents, and the menu as it was before and after each one opened. Keeping those makes
// closing a submenu free.
pub type Menus { pub readonly parents: List<Size>, stack: List<Menu> }

// Opens the first menu and then each parent, as far as the first that overflows.
pub fn Menus.new(setup: Setup, parents: [Size]) -> Menus {
  claim result.are_opened_from(setup)

  var menus = Menus { parents: [], stack: [first_menu(setup) else panic("the setup was checked")] }
  for level, item in parents {
    parent = Choice { level, item }
    if menus.shown().label(parent) is none { break }
    menus.enter(setup, parent)
  }

  menus
}

pub fn Menus.shown(self) -> read Menu { @stack[@parents.size] }

// Returns the path to an item that's shown.
pub fn Menus.path_to(self, choice: Choice) -> List<Size> {
  copy @parents[..choice.level] + [choice.item]
}

// Closes the levels beyond an item that's shown, and opens its submenu, if it has one.
pub fn Menus.enter(edit self, setup: Setup, choice: Choice) {
  proved require @are_opened_from(setup)

  spec path = (old self).path_to(choice)
  claim @parents
    == if tree.children(setup.roots, path).is_empty() { path[..choice.level] } else { path }
  claim @are_opened_from(setup)
  claim identical(@stack[choice.level], old @stack[choice.level])

  children = tree.items(setup.roots, @path_to(choice))
  @parents.truncate(choice.level)
  @stack.truncate(choice.level + 1)
  if children.is_empty() { return }

  menu = with_submenu(@stack[choice.level], choice, children) else panic("the parent is shown")
  @parents.push(choice.item)
  @stack.push(menu)
}

// Whether an item is a command that the pointer wouldn't select once it's entered. Closing the
// levels beyond it draws the limit in.
pub fn Menus.would_lose_command(self, setup: Setup, choice: Choice, pointer: Point) -> Bool {
  tree.children(setup.roots, @path_to(choice)).is_empty()
    and @stack[choice.level].select(pointer) != choice
}

fn first_menu(setup: Setup) -> Menu? {
  items = tree.items(setup.roots, [])
  radial.open(items, setup.at, setup.screen, setup.hand, setup.options) catch _ { return none }
}

fn with_submenu(take menu: Menu, parent: Choice, items: [Item]) -> Menu? {
  menu.open_submenu(parent, items) catch _ { return none }
  menu
}

// Whether the first menu is what open gives, and each of the others is what open_submenu makes of
// the one before it.
pub spec fn Menus.are_opened_from(self, setup: Setup) -> Bool {
  @stack.size == @parents.size + 1
    and identical(first_menu(setup), some(@stack[0]))
    and every level, item in @parents {
      identical(
        with_submenu(
          @stack[level],
          Choice { level, item },
          tree.items(setup.roots, @parents[..level + 1]),
        ),
        some(@stack[level + 1]),
      )
    }
}

pub spec fn Menus.end_with(self, menu: Menu) -> Bool {
  @stack.last() is some(last) and identical(last, menu)
}
