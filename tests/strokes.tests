// Follows random gestures, beside a slow model that's written from the rules alone.

import radial { Choice, Gesture, Hand, Menu, Node, Options, Outcome, Point, Rect }
import random { Rng }
import ./common { largest_screen }
import ./measure { turn }
import ./scenes { between, random_items, random_options }

const endless = Place { at: largest_screen.center(), screen: largest_screen }

data Place { at: Point, screen: Rect, hand: Hand? = none }

type Kind = press | move | release | tick

// A tick ignores its point.
data Report { kind: Kind, at: Point, time: F64 }

test "a gesture agrees with the model after every report" (seed: u32) {
  set_time_limit(120s)
  expect_agreement(seed, reach: none)
}

test "a gesture with a reach agrees with the model" (seed: u32, reach: u8) {
  set_time_limit(120s)
  expect_agreement(seed, F64(reach) / 3.0)
}

test "a gesture agrees with the model when the pen creeps and hesitates" (seed: u32) {
  set_time_limit(120s)
  expect_agreement(seed, reach: each(none, some(F64(seed % 20))), is_hesitant: true)
}

fn expect_agreement(seed: Int, reach: F64?, is_hesitant: Bool = false) {
  var rng = random.new(seed)
  (roots, place) = (random_tree(edit rng, 3), random_place(edit rng))
  options = Options {
    ..random_options(edit rng),
    jitter: F64(4 * rng.below(5)),
    pause: F64(100 * rng.below(4)),
    reach,
  }

  var gesture = Gesture(roots, place.at, 0.0, place.screen, place.hand, options)
  first = Report { kind: :press, at: place.at, time: 0.0 }
  var model = Model { roots, place, options, last: first, press: first, rest: first, pen: place.at }
  for _ in 0..40 {
    report = if is_hesitant {
      model.hesitant_report(edit rng)
    } else {
      model.random_report(edit rng)
    }

    var next = copy gesture, expected = copy model
    expect is_accepted(edit next, report) == expected.follow(report)
    expect next.outcome() == expected.outcome and next.highlighted() == expected.highlighted()
    expect next.menu() == expected.menu and next.open_parents() == expected.open

    // Only lifting picks, and lifting without moving picks only what was highlighted.
    if next.outcome() is :picked(path) {
      expect report.kind == :release and under(roots, path).is_empty()
      if gesture.menu() is not none and report.at == model.pen {
        expect gesture.highlighted() == Choice { level: path.size - 1, item: path[path.size - 1] }
      }
    }

    // A report that ends the gesture is taken back, so that most gestures are long.
    if next.outcome() == :going {
      gesture = next
      model = expected
    }
  }
}

test "flicks toward a command's home directions pick it, wherever they're made" (seed: u32) {
  set_time_limit(120s)
  var rng = random.new(seed)
  (roots, options) = (random_tree(edit rng, 3), random_options(edit rng))
  place = random_place(edit rng)
  var gesture = Gesture(roots, place.at, 0.0, place.screen, place.hand, options)
  var path = List<Size>(), from = place.at
  while not under(roots, path).is_empty() {
    home = opened(roots, endless, options, path)
    label = rng.choice(home.labels.filter(one => one.choice.level == path.size)) else return
    gesture.release(from.moved(label.angle, options.dead_zone + 1.0 + F64(rng.below(500))), 0.0)
    expect gesture.menu() is none
    path.push(label.choice.item)
    from = random_place(edit rng).at
    gesture.press(from, 0.0)
  }

  expect path.is_empty() or gesture.outcome() == :picked(path)
}

fn is_accepted(edit gesture: Gesture, report: Report) -> Bool {
  {
    match report.kind {
      :press => gesture.press(report.at, report.time)
      :move => gesture.move(report.at, report.time)
      :release => gesture.release(report.at, report.time)
      :tick => gesture.tick(report.time)
    }
  } catch _ {
    return false
  }

  true
}

fn random_tree(edit rng: Rng, depth: Int) -> List<Node> {
  var nodes = random_items(edit rng, 6).map(item => Node { item })
  for edit node in nodes {
    if depth > 0 and rng.chance(0.6) { node.children = random_tree(edit rng, depth - 1) }
  }

  nodes
}

// The press is on a whole pixel, so that a step from it can be exactly the jitter.
fn random_place(edit rng: Rng) -> Place {
  (right, bottom) = (between(edit rng, 150.0, 1200.0), between(edit rng, 30.0, 1200.0))
  at = Point { x: between(edit rng, 0.0, right).round(), y: between(edit rng, 0.0, bottom).round() }
  sector = Hand { direction: rng.float() * 360.0, width: between(edit rng, 0.0, 220.0) }
  screen = Rect { left: 0.0, top: 0.0, right, bottom }
  Place { at, screen, hand: if rng.chance(0.5) { sector } else { none } }
}

// Favors staying still, small steps and labels, with some reports that have to be refused.
fn Model.random_report(self, edit rng: Rng) -> Report {
  kind = if @pen is none and rng.chance(0.5) { Kind.press } else { Kind.all[rng.below(4)] }
  here = @pen else @rest.at
  labels = @menu?.labels else []
  at = match rng.below(16) {
    0 => Point { x: 2e9, y: 0.0 }
    1..=3 => here
    4..=6 => here.moved(F64(90 * rng.below(4)), F64(4 * rng.below(5)))
    7..=12 if rng.choice(labels) is some(label) => label.box.center()
    else => here.moved(rng.float() * 360.0, rng.float() * 200.0)
  }

  Report { kind, at, time: @last.time + F64(50 * (rng.below(8) - 1)) }
}

// Favors ticks, steps that are within the jitter, and the far ends of wedges.
fn Model.hesitant_report(self, edit rng: Rng) -> Report {
  here = @pen else return @random_report(edit rng)
  if rng.chance(0.3) { return @random_report(edit rng) }
  kind = [Kind.move, :move, :tick, :release][rng.below(4)]
  var at = here.moved(rng.float() * 360.0, between(edit rng, 0.5, 1.0) * @options.jitter)
  if rng.chance(0.3) and @menu is some(menu) and rng.choice(menu.labels) is some(label) {
    angle = label.wedge.start + rng.float() * label.wedge.width()
    at = menu.center.moved(angle, min(label.wedge.outer, 2.0 * label.radius) - 0.5)
  }

  Report { kind, at, time: @last.time + F64(100 * rng.below(3)) }
}

// `rest` is the report that began the rest, and `pen` is none while the pen is up. Nothing is
// highlighted until the pen leaves `disarmed_at`.
data Model {
  roots: List<Node>,
  place: Place,
  options: Options,
  last: Report,
  press: Report,
  rest: Report,
  pen: Point?,
  has_paused: Bool = false,
  disarmed_at: Point? = none,
  flicked: List<Size> = [],
  open: List<Size> = [],
  menu: Menu? = none,
  outcome: Outcome = :going,
}

// Returns false if the report is refused.
fn Model.follow(edit self, report: Report) -> Bool {
  if report.time < @last.time or (report.kind != :tick and report.at.x > 1e9) { return false }
  if report.kind == (if @pen is none { Kind.release } else { Kind.press }) { return false }

  @last = report
  kind = if report.kind == :move and @pen is none { Kind.tick } else { report.kind }
  if kind != :tick {
    @pen = if kind == :release { none } else { report.at }
    if @disarmed_at is some(point) and point.distance_to(report.at) > @options.jitter {
      @disarmed_at = none
    }

    if kind != :move or @rest.at.distance_to(report.at) > @options.jitter {
      @rest = report
      @has_paused = false
    }
  }

  match kind {
    :press => @press = report
    :release => @lift(report.at)
    :move | :tick => if not @has_paused and report.time >= @rest.time + @options.pause { @pause() }
  }

  true
}

fn Model.highlighted(self) -> Choice? {
  if @disarmed_at is none { @menu?.select(try @pen) } else { none }
}

fn Model.pause(edit self) {
  @has_paused = true
  if @menu is none {
    @show(@flicked)
    @disarm()
  } else if @highlighted() is some(choice) {
    path = copy @open[..choice.level] + [choice.item]
    is_command = under(@roots, path).is_empty()
    var changed = copy self
    changed.show(if is_command { path[..choice.level] } else { path[..] })
    if not is_command { changed.disarm() }
    if not is_command or changed.highlighted() == choice { self = changed }
  }
}

// For the rest of this rest, the jitter is measured from where the pen is now.
fn Model.disarm(edit self) {
  @disarmed_at = @pen
  if @pen is some(point) { @rest.at = point }
}

fn Model.lift(edit self, at: Point) {
  if @disarmed_at.take() is not none { return }
  if @menu is none and @press.at.distance_to(at) <= @options.dead_zone { return @show(@flicked) }

  found = if @menu is some(menu) { menu.select(at) } else { @flicked_at(@press.at.angle_to(at)) }
  choice = found else return @end(:cancelled)
  parents = if @menu is none { @flicked } else { @open }
  path = copy parents[..choice.level] + [choice.item]
  if under(@roots, path).is_empty() { return @end(:picked(path)) }
  if @menu is none { @flicked = path } else { @show(path) }
}

fn Model.flicked_at(self, direction: F64) -> Choice? {
  misses = opened(@roots, endless, @options, @flicked).labels
    .filter(label => label.choice.level == @flicked.size)
    .map(label => (label.choice, turn(direction, label.angle).abs()))
  if misses.all(miss => miss.1 > @options.max_wedge / 2.0 + 1e-9) { return none }
  nearest = misses.filter(miss => misses.all(other => miss.1 <= other.1 + 1e-9))
  nearest.map(miss => miss.0).min_by(choice => choice.item)
}

fn Model.show(edit self, parents: [Size]) {
  menu = opened(@roots, @place, @options, parents)
  @open = []
  for level, item in parents {
    if menu.label(Choice { level, item }) is not none { @open.push(item) }
  }

  @menu = menu
}

fn Model.end(edit self, outcome: Outcome) { self = Model { ..self, outcome, menu: none, open: [] } }

// Opens a menu afresh, and then those of the parents that it shows.
fn opened(roots: [Node], place: Place, options: Options, parents: [Size]) -> Menu {
  var menu = radial.open(roots.map(node => node.item), place.at, place.screen, place.hand, options)
  for level, item in parents {
    children = under(roots, parents[..=level]).map(node => node.item)
    menu.open_submenu(Choice { level, item }, children) catch :parent_not_shown { break }
  }

  menu
}

fn under(nodes: [Node], path: [Size]) -> List<Node> {
  if path.is_empty() { nodes } else { under(nodes[path[0]].children, path[1..]) }
}
