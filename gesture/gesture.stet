// Follows the pen from its first press until it picks a command or cancels.

import ../layout/input
import ../radial { Choice, Hand, Menu, Options, Point, Problem, Rect }
import ./flicks { Flicks }
import ./menus { Menus, Setup }
import ./pen { Pen }
import ./tree { Node, Outcome }

// Times are in milliseconds. A report that's refused changes nothing, and all are ignored once the
// gesture has ended.
pub type Gesture { setup: Setup, pen: Pen, stage: Stage }
  // What the checks on the input established, and that the pen is always within its rest.
  claim @setup.options.jitter >= 0.0 and not @pen.rest.is_left(@pen.at, @setup.options.jitter)

  // The menu that's shown is the one that opening it and each open parent would give.
  claim if @stage is :showing(open) { open.are_opened_from(@setup) }
  claim every method { identical(@setup, old @setup) }

  claim every pub method {
    if fails or old @stage is :ended(_) { identical(self, old self) }
  }

  // Only lifting the pen picks or cancels. Any other report leaves the flicks alone, unless it
  // shows the menu.
  claim every method except [release] { @outcome() == (old self).outcome() }
  claim every method except [release] { @stage is :showing(_) or identical(@stage, old @stage) }

  // A pause that opens a menu disarms the pen, from the point where it is. While it's disarmed,
  // nothing is highlighted or picked.
  claim every pub method except [release] {
    if @shows_new_menu_since(old self) { @pen.is_disarmed_from(@pen.at) }
  }

  // Holding still on a highlighted command never loses its highlight.
  claim every method except [release] {
    if (old self).highlighted() is some(lit)
        and (old self).is_command(lit)
        and identical(@pen.at, old @pen.at) {
      @highlighted() == lit
    }
  }

type Stage = flicking(Flicks) | showing(Menus) | ended(Outcome)

// Starts a gesture at its first press, which is where the menu will show if it's needed.
pub fn Gesture.new(
  take roots: List<Node>,
  at: Point,
  time: F64,
  screen: Rect,
  hand: Hand? = none,
  options: Options = Options {},
) -> Gesture fails Problem {
  claim if succeeds {
    identical(result.setup, Setup { roots, at, screen, hand, options })
  }

  claim if succeeds { identical(result.stage, :flicking(Flicks(roots, options))) }
  claim if succeeds { result.pen.is_pressed(at, time) }

  tree.check(roots)
  input.check_scene(at, screen, hand)
  input.check_gesture_options(options)

  Gesture {
    pen: Pen(at, time),
    stage: :flicking(Flicks(roots, options)),
    setup: Setup { roots, at, screen, hand, options },
  }
}

pub fn Gesture.press(edit self, at: Point, time: F64) fails Problem {
  claim fails == ((old self).is_going() and (old @pen.is_down or not (old @pen).allows(at, time)))
  claim if succeeds and @is_going() { @pen.is_pressed(at, time) }

  if @stage is :ended(_) { return }
  @pen.press(at, time)
}

// With the pen up, this is just a tick.
pub fn Gesture.move(edit self, to: Point, time: F64) fails Problem {
  claim fails == ((old self).is_going() and not (old @pen).allows(to, time))
  claim if succeeds and @is_going() and @pen.is_down { identical(@pen.at, to) }
  claim identical(@pen.pressed_at, old @pen.pressed_at)
  claim if (old self).is_disarmed_near(to) { identical(@pen.rest, old @pen.rest) }

  if @stage is :ended(_) { return }
  @pen.move(to, time, @setup.options.jitter)
  if @pen.take_pause(@setup.options.pause) { @pause() }
}

// Reports that time has passed, so that a pen that's quite still can pause.
pub fn Gesture.tick(edit self, time: F64) fails Problem {
  claim fails == ((old self).is_going() and not (old @pen).allows_time(time))
  claim identical((@pen.at, @pen.pressed_at), (old @pen.at, old @pen.pressed_at))
  claim if (old self).is_disarmed_near(@pen.at) { identical(@pen.rest, old @pen.rest) }

  if @stage is :ended(_) { return }
  @pen.tick(time)
  if @pen.take_pause(@setup.options.pause) { @pause() }
}

pub fn Gesture.release(edit self, at: Point, time: F64) fails Problem {
  spec before = old self
  spec from = before.pen.pressed_at
  claim fails == (before.is_going() and not (before.pen.is_down and before.pen.allows(at, time)))

  // What a flick does depends only on its direction, the earlier flicks, the tree and the options.
  claim if succeeds
      and before.stage is :flicking(earlier)
      and from.distance_to(at) > @setup.options.dead_zone {
    identical(@stage, after_flick(earlier, from.angle_to(at), @setup.roots, @setup.options))
  }

  // A parent is never picked.
  claim if before.is_going() and @outcome() is :picked(found) {
    tree.children(@setup.roots, found).is_empty()
  }

  // Once the menu shows, lifting without moving picks only what was highlighted.
  claim if before.menu() is not none
      and identical(at, before.pen.at)
      and @outcome() is :picked(found) {
    before.highlighted() is some(lit) and found == before.open_parents()[..lit.level] + [lit.item]
  }

  // Lifting near where a pause opened a menu leaves it open.
  claim if before.menu() is not none and before.is_disarmed_near(at) {
    identical(@stage, before.stage)
  }

  if @stage is :ended(_) { return }
  is_disarmed = @is_disarmed_at(at)
  @pen.release(at, time)

  match edit @stage {
    :flicking(flicked) => {
      if @pen.pressed_at.distance_to(at) > @setup.options.dead_zone {
        @stage = after_flick(flicked, @pen.pressed_at.angle_to(at), @setup.roots, @setup.options)
      } else {
        @stage = :showing(Menus(@setup, flicked.parents))
      }
    }
    :showing(open) => {
      if is_disarmed { return }
      choice = open.shown().select(at) else {
        @stage = :ended(:cancelled)
        return
      }

      path = open.path_to(choice)
      if tree.children(@setup.roots, path).is_empty() {
        @stage = :ended(:picked(path))
      } else {
        open.enter(@setup, choice)
      }
    }
    :ended(_) => {}
  }
}

// Returns the menu to draw. There's none before it shows, or once the gesture has ended.
pub fn Gesture.menu(self) -> read Menu? {
  claim if @stage is :showing(levels) {
    result is some(shown) and levels.end_with(shown) and @open_parents() == levels.parents
  } else {
    result is none
  }

  :showing(open) = @stage else return none
  open.shown()
}

// Returns the position of each parent whose submenu is open in the menu to draw, by level.
pub fn Gesture.open_parents(self) -> [Size] {
  :showing(open) = @stage else return []
  open.parents
}

pub fn Gesture.highlighted(self) -> Choice? {
  claim if @is_disarmed_near(@pen.at) { result is none }

  if not @pen.is_down or @is_disarmed_at(@pen.at) { return none }
  @menu()?.select(@pen.at)
}

pub fn Gesture.outcome(self) -> Outcome {
  if @stage is :ended(outcome) { outcome } else { :going }
}

fn after_flick(take flicked: Flicks, direction: F64, roots: [Node], options: Options) -> Stage {
  outcome = flicked.follow(roots, direction, options.max_wedge)
  if outcome is :going { :flicking(flicked) } else { :ended(outcome) }
}

fn Gesture.pause(edit self) {
  highlighted = @highlighted()
  match edit @stage {
    :flicking(flicked) => {
      @stage = :showing(Menus(@setup, flicked.parents))
      @pen.disarm()
    }
    :showing(open) => {
      choice = highlighted else return
      if open.would_lose_command(@setup, choice, @pen.at) { return }
      open.enter(@setup, choice)
      if open.parents.size > choice.level { @pen.disarm() }
    }
    :ended(_) => {}
  }
}

// Whether the pen is disarmed, and still would be at a point.
fn Gesture.is_disarmed_at(self, at: Point) -> Bool {
  @pen.rest.is_disarmed and not @pen.rest.is_left(at, @setup.options.jitter)
}

spec fn Gesture.is_going(self) -> Bool { @stage is not :ended(_) }

spec fn Gesture.is_command(self, choice: Choice) -> Bool {
  @stage is :showing(open)
    and choice.level <= open.parents.size
    and tree.children(@setup.roots, open.path_to(choice)).is_empty()
}

// Whether it shows a menu or a submenu that it didn't before.
spec fn Gesture.shows_new_menu_since(self, before: Gesture) -> Bool {
  :showing(now) = @stage else return false
  :showing(earlier) = before.stage else return true
  any level, parent in now.parents { earlier.parents.get(level) != parent }
}

// Whether the pen is disarmed, at no more than the jitter from a point.
spec fn Gesture.is_disarmed_near(self, point: Point) -> Bool {
  @pen.is_disarmed_from(@pen.rest.at) and @pen.rest.at.distance_to(point) <= @setup.options.jitter
}
