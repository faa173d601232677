// Chooses items by their home directions. Nothing here is told the screen, the hand or where the
// gesture started, so those can't change what a flick takes.

import ../layout/geometry { turn_between }
import ../radial { Choice, Menu, Options }
import ./tree { Node, Outcome }

// Turns that differ by no more than this many degrees count as the same.
const rounding = 1e-9

// The parents that have been flicked, and the menu that has them open on an endless screen.
pub type Flicks { pub readonly parents: List<Size>, home: Menu }

// The tree and the options have to have been checked.
pub fn Flicks.new(roots: [Node], options: Options) -> Flicks {
  home = radial.open_endless(tree.items(roots, []), options) catch e { panic("{e}") }
  Flicks { parents: [], home }
}

// Follows a flick in a direction, through the tree that it was started with.
pub fn Flicks.follow(edit self, roots: [Node], direction: F64, max_wedge: F64) -> Outcome {
  choice = @nearest(direction, max_wedge) else return :cancelled
  path = copy @parents + [choice.item]
  children = tree.items(roots, path)
  if children.is_empty() { return :picked(path) }

  @home.open_submenu(choice, children) catch e { panic("{e}") }
  @parents = path
  :going
}

fn Flicks.nearest(self, direction: F64, max_wedge: F64) -> Choice? {
  labels = @home.labels.filter(label => label.choice.level == @parents.size)
  misses = labels.map(label => turn_between(direction, label.angle).abs())
  least = try misses.min_by(miss => miss)
  if least > max_wedge / 2.0 + rounding { return none }
  labels[try misses.find_where(miss => miss <= least + rounding)].choice
}
