// Builds a list of items that can all have their preferred angles on one ring.

import radial { Item, Rect }
import ./measure { box_at, clearance, margin, separation, turn }
import ./scenes { Scene }

// The items' angles are measured from the direction. Their boxes are among those that are taken.
pub data Packing {
  radius: F64,
  direction: F64 = 0.0,
  items: List<Item> = [],
  taken: List<Rect> = [],
}

// Adds an item if nothing is in its way, with a margin to spare, and says if it did.
pub fn Packing.offer(edit self, scene: Scene, item: Item) -> Bool {
  box = box_at(scene, item, @direction + item.angle, @radius)
  fits = clearance(scene, box, []) > margin
    and @taken.all(other => separation(box, other) > scene.options.gap + margin)
    and @items.all(other => turn(other.angle, item.angle).abs() > scene.options.min_wedge + margin)
  if fits {
    @items.push(item)
    @taken.push(box)
  }

  fits
}
