// The radii, and the pairs of them, that a search tries for a level's rings.

import ./puzzle { Puzzle, Wish }
import ./room { Track }

// Each radius that's tried is this many times the one before.
const growth = 1.05

// A ring that reaches the screen's edge is scaled by this, if rounding has taken it over.
pub const just_inside = 1.0 - 1e-9

// A fan seldom holds more items than this, so the later ones' tracks aren't worth working out
// ahead.
const surveyed_items = 32

// Returns the radii to try, from the least to the greatest.
pub fn radii_between(least: F64, greatest: F64) -> List<F64> {
  require F64.smallest_normal() <= least <= greatest

  claim result.size > 0 and result[0] == least and result[result.size - 1] == greatest
  claim every i in 1..result.size { result[i - 1] <= result[i] <= result[i - 1] * 1.05 }

  var radii = List<F64>(), radius = least
  radii.reserve(32)  // That's enough for the default options.
  while radius < greatest {
    invariant if radii.size == 0 {
      identical(radius, least)
    } else {
      radii[0] == least
        and least <= radii[radii.size - 1] < greatest
        and identical(radius, radii[radii.size - 1] * 1.05)
        and radii[radii.size - 1] <= radius
    }

    invariant every i in 1..radii.size { radii[i - 1] <= radii[i] <= radii[i - 1] * 1.05 }

    radii.push(radius)
    radius *= growth
  }

  radii.push(greatest)
  radii
}

// Returns the radius that's a distance beyond another. Even the tiniest labels leave a band of some
// depth for the wedges.
pub fn next_ring(radius: F64, distance: F64) -> F64 { max(radius + distance, radius * growth) }

pub fn single_rings(radii: [F64]) -> List<List<F64>> { radii.map(radius => List.filled(1, radius)) }

// Rings that are a label's diagonal apart never touch. Closer ones can still interleave, and may be
// all that a small screen has room for.
pub fn double_rings(puzzle: Puzzle, radii: [F64]) -> List<List<F64>> {
  diagonals = puzzle.wishes.map(wish => diagonal(wish, puzzle.room.gap))
  widest = diagonals.max_by(length => length) else return []
  ring_pairs(radii, widest)
}

// Returns the pairs of rings that neither an edge nor a fan cuts. Only those need pinned sweeps,
// since a cut gives a plain one somewhere to start.
pub fn uncut_rings(puzzle: Puzzle, radii: [F64]) -> List<List<F64>> {
  if puzzle.fan.has_ends { return [] }
  double_rings(puzzle, radii).filter(rings => puzzle.room.holds_circle(rings[1]))
}

fn ring_pairs(radii: [F64], widest: F64) -> List<List<F64>> {
  var choices = List<List<F64>>()
  for radius in radii {
    for share in [0.4, 0.7, 1.0] { choices.push([radius, next_ring(radius, widest * share)]) }
  }

  choices
}

pub fn diagonal(wish: Wish, gap: F64) -> F64 { (wish.width + gap).hypot(wish.height + gap) }

// Returns the tracks that a search is likely to try, in any fan. The second rings depend on the
// widest item that it has kept.
pub fn likely_tracks(puzzle: Puzzle, radii: [F64]) -> List<Track> {
  queue = puzzle.wishes.filter(wish => wish.item < surveyed_items).sorted_by(wish => wish.item)
  var tracks = List<Track>(), widest = 0.0
  for i, wish in queue {
    widest = max(widest, diagonal(wish, puzzle.room.gap))
    if queue.get(i + 1) is some(next) and diagonal(next, puzzle.room.gap) <= widest { continue }
    for rings in ring_pairs(radii, widest) {
      for radius in rings {
        tracks.append(queue[..i + 1].map(each => puzzle.track(each, radius)))
      }
    }
  }

  tracks
}
