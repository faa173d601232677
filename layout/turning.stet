// Turns a submenu's fan away from the edges and the hand, if that shows more of its children.

import ./geometry { Rect }
import ./plan { Placement }
import ./ring { Puzzle }
import ./room { Room }

// A fan turns by up to this many steps either way, each of this many degrees.
const most_steps = 12
const step = 15.0

// A layout in a fan that has turned this many degrees clockwise.
pub data Turned { turn: F64, placement: Placement }

// Of the turns that keep every child of the unturned fan, takes the one that shows the most, then
// the smallest, then the clockwise one.
pub fn place(puzzle: Puzzle, radii: [F64]) -> Turned {
  unturned = plan.place(puzzle, radii)
  var best = Turned { turn: 0.0, placement: unturned }
  if unturned.overflow.is_empty() or shown_in_the_open(puzzle, radii) <= unturned.spots.size {
    return best
  }

  // Finding the usable arcs is most of a search's work, and they're the same for every turn.
  survey = puzzle.room.survey(plan.likely_tracks(puzzle, radii))
  var turned = Puzzle { ..puzzle, survey: Frozen.of(survey) }
  for steps in 1..=most_steps {
    for turn in [step * F64(steps), -step * F64(steps)] {
      turned.fan = puzzle.fan.turned(turn)
      placement = plan.place(turned, radii)
      if placement.spots.size > best.placement.spots.size
          and unturned.spots.all(spot => placement.shows(spot.item)) {
        best = Turned { turn, placement }
        if best.placement.overflow.is_empty() { return best }
      }
    }
  }

  best
}

// Returns how many children the fan would show on an endless screen with no hand.
fn shown_in_the_open(puzzle: Puzzle, radii: [F64]) -> Size {
  screen = Rect.around(puzzle.room.center, F64.infinity(), F64.infinity())
  plan.place(
    Puzzle { ..puzzle, room: Room { ..puzzle.room, screen, hand: none } },
    radii,
  ).spots.size
}
