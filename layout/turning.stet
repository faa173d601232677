// Turns a submenu's fan away from the edges and the hand, if that shows more of its children.

import ./placement { Placement }
import ./plan
import ./puzzle { Fan, Puzzle }
import ./radii { likely_tracks }
import ./room { Room, endless_screen }

// The turns to try, in degrees clockwise: 15, -15, 30, -30 and so on, up to 180 either way.
const turns: List<F64> = List.filled_by(12, i => 15.0 * F64(i + 1)).flat_map(turn => [turn, -turn])

// A layout, and the fan that it's in.
pub data Turned { fan: Fan, placement: Placement }

// Of the turns that keep every child of the unturned fan, takes the one that shows the most, then
// the smallest, then the clockwise one.
pub fn place(puzzle: Puzzle, radii: [F64]) -> Turned {
  claim terminates
  claim result.solves(puzzle)
  claim result.placement.is_familiar(puzzle, radii)

  // Turning costs no child, and the layout only changes to gain one.
  spec plain = plan.place(puzzle, radii)
  claim every spot in plain.spots { result.placement.shows(spot.item) }
  claim identical(result.placement, plain) or result.placement.spots.size > plain.spots.size

  unturned = plan.place(puzzle, radii)
  var best = Turned { fan: puzzle.fan.turned(0.0), placement: unturned }
  if unturned.overflow.is_empty() or shown_on_endless_screen(puzzle, radii) <= unturned.spots.size {
    return best
  }

  // Finding the usable arcs is most of a search's work, and they're the same for every turn.
  survey = Frozen.of(puzzle.room.survey(likely_tracks(puzzle, radii)))
  var turned = copy puzzle
  for turn in turns {
    invariant best.solves(puzzle)

    turned.fan = puzzle.fan.turned(turn)
    placement = plan.place(turned, radii, survey)
    if placement.spots.size > best.placement.spots.size
        and unturned.spots.all(spot => placement.shows(spot.item)) {
      best = Turned { fan: turned.fan, placement }
      if best.placement.overflow.is_empty() { break }
    }
  }

  best
}

// Returns how many children the fan would show if no edge or hand were in its way.
fn shown_on_endless_screen(puzzle: Puzzle, radii: [F64]) -> Size {
  room = Room { ..puzzle.room, screen: endless_screen, hand: none }
  plan.place(Puzzle { ..puzzle, room }, radii).spots.size
}

// Whether the layout keeps every rule, in the puzzle's fan turned by at most half a circle.
pub spec fn Turned.solves(self, puzzle: Puzzle) -> Bool {
  @fan.turn.abs() <= 180.0
    and identical(
      (@fan.start, @fan.end),
      (puzzle.fan.start + @fan.turn, puzzle.fan.end + @fan.turn),
    )
    and @placement.is_within(@fan)
    and @placement.has_each_once(puzzle.wishes)
    and @placement.is_sound(puzzle.wishes, puzzle.room)
}
