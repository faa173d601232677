// Lemmas for the claims in radial.stet.

part of radial

proof fn share_no_point(a: Rect, b: Rect, gap: F64, point: Point) {
  claim if gap >= 0.0 and is_apart(a, b, gap) { not (a.contains(point) and b.contains(point)) }
}

proof fn has_one_label(menu: Menu, choice: Choice) {
  claim every i in 0..menu.labels.size {
    every k in 0..i {
      menu.labels[i].choice != choice or menu.labels[k].choice != choice
    }
  }
}
