// Lemmas for the claims in radial.stet.

part of radial

proof fn share_no_point(a: Rect, b: Rect, gap: F64, point: Point) {
  claim if gap >= 0.0 and is_apart(a, b, gap) { not (a.contains(point) and b.contains(point)) }
}

proof fn has_one_label(menu: Menu, choice: Choice) {
  claim every i in 0..menu.labels.size {
    every k in 0..i {
      menu.labels[i].choice != choice or menu.labels[k].choice != choice
    }
  }

  prove mentions(choice, menu.labels, menu.overflow) <= 1
}

proof fn spots_are_in_order(items: [Item], wishes: [Wish], spots: [Spot]) {
  require are_wishes_of(items, wishes), ring.go_around_once(spots)
  require every spot in spots { spot.angle.abs() <= 1440.0 }
  require every i in 0..spots.size {
    every k in 0..i { plan.comes_first(wishes, spots[k].item, spots[i].item) }
  }

  claim every i, a in spots {
    every k, b in spots {
      every m, c in spots {
        if precedes(items, a.item, b.item) and precedes(items, b.item, c.item) {
          are_clockwise(wrap(a.angle), wrap(b.angle), wrap(c.angle))
        }
      }
    }
  } by {
    prove i < k
    prove k < m
    ring.any_three_are_clockwise(spots, i, k, m)
  }
}
