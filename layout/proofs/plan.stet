// Lemmas for the claims in plan.stet.

part of plan

proof fn same_items(wishes: [Wish], spots: [Spot]) {
  require spots.size == wishes.size, every i in 0..spots.size { spots[i].item == wishes[i].item }

  claim every item: Size {
    spots.count(spot => spot.item == item) == wishes.count(wish => wish.item == item)
  }

  if spots.size > 0 {
    same_items(wishes[..spots.size - 1], spots[..spots.size - 1])
  }
}
