// Follows the pen from its first press until it picks a command or cancels.

import ../layout/input
import ../radial { Choice, Hand, Menu, Options, Point, Problem, Rect }
import ./flicks { Flicks }
import ./menus { Menus, Setup }
import ./pen { Pen }
import ./tree { Node, Outcome }

// Times are in milliseconds. A report that's refused changes nothing, and all are ignored once the
// gesture has ended.
pub type Gesture { setup: Setup, pen: Pen, stage: Stage }

type Stage = flicking(Flicks) | showing(Menus) | ended(Outcome)

// Starts a gesture at its first press, which is where the menu will show if it's needed.
pub fn Gesture.new(
  take roots: List<Node>,
  at: Point,
  time: F64,
  screen: Rect,
  hand: Hand? = none,
  options: Options = Options {},
) -> Gesture fails Problem {
  tree.check(roots)
  input.check_scene(at, screen, hand)
  input.check_gesture_options(options)

  Gesture {
    pen: Pen(at, time),
    stage: :flicking(Flicks(roots, options)),
    setup: Setup { roots, at, screen, hand, options },
  }
}

pub fn Gesture.press(edit self, at: Point, time: F64) fails Problem {
  if @stage is :ended(_) { return }
  @pen.press(at, time)
}

// With the pen up, this is just a tick.
pub fn Gesture.move(edit self, to: Point, time: F64) fails Problem {
  if @stage is :ended(_) { return }
  @pen.move(to, time, @setup.options.jitter)
  if @pen.take_pause(@setup.options.pause) { @pause() }
}

// Reports that time has passed, so that a pen that's quite still can pause.
pub fn Gesture.tick(edit self, time: F64) fails Problem {
  if @stage is :ended(_) { return }
  @pen.tick(time)
  if @pen.take_pause(@setup.options.pause) { @pause() }
}

pub fn Gesture.release(edit self, at: Point, time: F64) fails Problem {
  if @stage is :ended(_) { return }
  is_held = @is_held(at)
  @pen.release(at, time)

  match edit @stage {
    :flicking(flicked) => {
      if @pen.pressed_at.distance_to(at) > @setup.options.dead_zone {
        direction = @pen.pressed_at.angle_to(at)
        outcome = flicked.follow(@setup.roots, direction, @setup.options.max_wedge)
        if outcome is not :going { @stage = :ended(outcome) }
      } else {
        @stage = :showing(Menus(@setup, flicked.parents))
      }
    }
    :showing(open) => {
      if is_held { return }
      choice = open.shown().select(at) else {
        @stage = :ended(:cancelled)
        return
      }

      path = open.path_to(choice)
      if tree.children(@setup.roots, path).is_empty() {
        @stage = :ended(:picked(path))
      } else {
        open.enter(@setup, choice)
      }
    }
    :ended(_) => {}
  }
}

// Returns the menu to draw. There's none before it shows, or once the gesture has ended.
pub fn Gesture.menu(self) -> read Menu? {
  :showing(open) = @stage else return none
  open.shown()
}

// Returns the position of each parent whose submenu is open in the menu to draw, by level.
pub fn Gesture.open_parents(self) -> [Size] {
  :showing(open) = @stage else return []
  open.parents
}

pub fn Gesture.highlighted(self) -> Choice? {
  if not @pen.is_down or @is_held(@pen.at) { return none }
  @menu()?.select(@pen.at)
}

pub fn Gesture.outcome(self) -> Outcome {
  if @stage is :ended(outcome) { outcome } else { :going }
}

fn Gesture.pause(edit self) {
  highlighted = @highlighted()
  match edit @stage {
    :flicking(flicked) => {
      @stage = :showing(Menus(@setup, flicked.parents))
      @pen.rest.has_opened = true
    }
    :showing(open) => {
      choice = highlighted else return
      open.enter(@setup, choice)
      @pen.rest.has_opened = open.parents.size > choice.level
    }
    :ended(_) => {}
  }
}

// A menu that a pause opens may land under the pen, which selects nothing until it leaves that
// rest.
fn Gesture.is_held(self, at: Point) -> Bool {
  @pen.rest.has_opened and not @pen.rest.is_left(at, @setup.options.jitter)
}
