// The items that a gesture chooses among. A path names one by its position on each level.

import ../layout/input { Item, Problem }

// An item and its submenu. One without children is a command.
pub data Node { item: Item, children: List<Node> = [] }

// What has come of a gesture. A command that's picked is given by its position on each level.
pub type Outcome = going | cancelled | picked(List<Size>)

// This keeps its own stack, since a tree may be too deep to recurse over.
pub fn check(roots: [Node]) fails Problem {
  var above = List<([Node], Size)>(), siblings = roots, next: Size = 0
  loop {
    if next == siblings.size {
      (level, position) = above.pop() else return
      siblings = level
      next = position + 1
    } else {
      above.push((siblings, next))
      if not input.is_item(siblings[next].item) { fail :bad_node(above.map(((_, i)) => i)) }
      siblings = siblings[next].children
      next = 0
    }
  }
}

// Returns the nodes under a path, which are the roots if it's empty. A command has none, and nor
// does a path that leaves the tree.
pub fn children(roots: [Node], path: [Size]) -> [Node] {
  from roots

  var nodes = roots
  for position in path {
    if position >= nodes.size { return [] }
    nodes = nodes[position].children
  }

  nodes
}

// Returns the items of the menu under a path.
pub fn items(roots: [Node], path: [Size]) -> List<Item> {
  children(roots, path).map(node => node.item)
}
