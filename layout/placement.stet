// What a search makes of a puzzle, and the terms for claims about that.

import ./attempts { is_familiar }
import ./puzzle {
  Fan, Puzzle, Spot, Wish, are_apart, comes_first, go_around_once, is_by_angle, is_spot_of,
}
import ./room { Room }

// The spots are in clockwise order. The overflow has positions in the caller's list, in order.
pub data Placement { spots: List<Spot>, overflow: List<Size> }

pub fn Placement.shows(self, item: Size) -> Bool { @spots.any(spot => spot.item == item) }

// Whether it shows the first item in the caller's list that only one of the two shows.
pub fn Placement.outranks(self, other: Placement) -> Bool {
  gained = other.overflow.first_where(item => @shows(item)) else return false
  other.spots.all(spot => spot.item > gained or @shows(spot.item))
}

// Whether each wish is either shown or overflow, and nothing else is.
pub spec fn Placement.has_each_once(self, wishes: [Wish]) -> Bool {
  every item: Size {
    @spots.count(spot => spot.item == item) + @overflow.count(each => each == item)
      == wishes.count(wish => wish.item == item)
  }
}

// Whether the spots have their wishes' sizes, and are in the room, apart and in order.
pub spec fn Placement.is_sound(self, wishes: [Wish], room: Room) -> Bool {
  (every spot in @spots {
    room.admits(spot.box) and any wish in wishes { is_spot_of(wish, spot, room.center) }
  })
    and are_apart(@spots, room.gap)
    and go_around_once(@spots)
    and (not is_by_angle(wishes) or every i in 0..@spots.size {
      every k in 0..i { comes_first(wishes, @spots[k].item, @spots[i].item) }
    })
}

pub spec fn Placement.is_within(self, fan: Fan) -> Bool {
  every spot in @spots { fan.start <= spot.angle <= fan.end }
}

// If one of the radii has nothing in the way, every wish has its angle, on a ring that's no larger.
pub spec fn Placement.is_familiar(self, puzzle: Puzzle, radii: [F64]) -> Bool {
  every i in 0..radii.size {
    if puzzle.is_unobstructed(radii[i]) {
      @overflow.size == 0 and is_familiar(puzzle, @spots, radii, i)
    }
  }
}
