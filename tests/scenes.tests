// Inputs that the tests share.
//
// seeds.tests keeps old bugs as seeds for these scenes. Changing what's drawn here, or the order in
// which it's drawn, would lose them, so write a new function for a new kind of scene.

import radial { Choice, Hand, Item, Label, Menu, Options, Point, Rect }
import random { Rng }
import ./common { compass, middle, phone, screen }
import ./fans { Request, boxes_of, turns }

// A menu with its open submenus, and everything that it was made from.
pub data Scene { menu: Menu, screen: Rect, hand: Hand?, options: Options, levels: List<Level> }

// Its items' angles are measured from the direction. For the first menu that's 0, with no parent.
// The middle of its fan is `turn` degrees clockwise from there.
pub data Level { items: List<Item>, parent: Choice? = none, direction: F64 = 0.0, turn: F64 = 0.0 }

pub fn open_scene(items: [Item], at: Point, bounds: Rect, hand: Hand?, options: Options) -> Scene {
  menu = radial.open(items, at, bounds, hand, options) catch e { panic("{e}") }
  Scene { menu, screen: bounds, hand, options, levels: [Level { items }] }
}

pub fn Scene.open_submenu(edit self, parent: Label, items: [Item]) {
  @menu.open_submenu(parent.choice, items) catch e { panic("{e}") }
  @levels.truncate(parent.choice.level + 1)
  @levels.push(Level { items, parent: parent.choice, direction: parent.angle })

  // A menu doesn't say how far a fan has turned, so this finds the turn that gives its layout.
  level = parent.choice.level + 1
  (request, boxes) = (@request(level), boxes_of(@menu, level))
  @levels[level].turn = turns.first_where(turn => request.boxes_at(turn) == boxes)
    else panic("no turn gives this layout")
}

pub fn Scene.request(self, level: Size) -> Request {
  parent = @menu.labels.first_where(label => label.choice == @levels[level].parent)
    else panic("a submenu's parent is shown")
  items = @levels[level].items
  Request { menu: @menu, parent, items, screen: @screen, hand: @hand, options: @options }
}

pub fn Scene.close_submenus(edit self, level: Size) {
  @menu.close_submenus(level)
  @levels.truncate(level + 1)
}

pub fn random_scene(seed: Int, reach: F64? = none) -> Scene {
  random_history(seed, reach).last() else panic("it starts with the first menu")
}

// Opens a menu, and then opens, replaces and closes submenus. Returns the scene after each call.
pub fn random_history(seed: Int, reach: F64? = none) -> List<Scene> {
  var rng = random.new(seed)
  var scene = random_menu(edit rng, reach)
  var history: List<Scene> = [scene]
  for _ in 0..rng.below(7) {
    if rng.chance(0.25) {
      scene.close_submenus(rng.below(scene.levels.size + 1))
    } else {
      level = if rng.chance(0.5) { scene.levels.size - 1 } else { rng.below(scene.levels.size) }
      parents = scene.menu.labels.filter(label => label.choice.level == level)
      parent = rng.choice(parents) else continue
      scene.open_submenu(parent, random_items(edit rng, 7))
    }

    history.push(scene)
  }

  history
}

// Returns evenly spaced commands on a small screen, where a second ring and overflow are common.
pub fn phone_scene(seed: Int) -> Scene {
  var rng = random.new(seed)
  var items = compass(4 * (1 + rng.below(4)))
  for edit item in items { item.width = F64(40 + rng.below(80)) }
  bounds = Rect { ..screen, right: 360.0, bottom: between(edit rng, 320.0, 640.0).round() }
  at = Point { x: between(edit rng, 0.0, 360.0).round(), y: between(edit rng, 0.0, 200.0).round() }
  sector = Hand { direction: F64(120 + rng.below(120)), width: F64(30 + rng.below(60)) }
  open_scene(items, at, bounds, if rng.chance(0.5) { sector } else { none }, Options {})
}

// Returns a submenu of the item that's nearest to a corner of a phone, where fans often turn.
pub fn corner_scene(seed: Int) -> Scene {
  var rng = random.new(seed)
  corner = Point { x: phone.right * F64(rng.below(2)), y: phone.bottom * F64(rng.below(2)) }
  at = Point {
    x: (corner.x - F64(20 + rng.below(120))).abs(),
    y: (corner.y - F64(20 + rng.below(120))).abs(),
  }

  sector = Hand { direction: F64(120 + rng.below(120)), width: F64(30 + rng.below(60)) }
  hand: Hand? = if rng.chance(0.5) { sector } else { none }
  options = Options { max_fan: if rng.chance(0.5) { 180.0 } else { between(edit rng, 0.0, 360.0) } }
  var scene = open_scene(compass(4, width: 64.0), at, phone, hand, options)
  parent =
    scene.menu.labels.min_by(label => corner.distance_to(label.box.center())) else return scene

  var children = random_items(edit rng, 6)
  if rng.chance(0.5) {
    for edit child in children { child.angle = 0.0 }
  }

  scene.open_submenu(parent, children)
  scene
}

// Returns a menu whose wedges take all of the circle, or nearly all.
pub fn crowded_scene(seed: Int) -> Scene {
  var rng = random.new(seed)
  items = random_items(edit rng, 14)
  min_wedge = between(edit rng, 320.0, 360.0) / F64(max(items.size, 2))
  open_scene(items, middle, screen, none, Options { min_wedge, max_wedge: 180.0 })
}

// Returns menus in rows and columns of whole pixels, each with a submenu if it shows a parent.
pub fn strip_scenes(seed: Int) -> List<Scene> {
  var rng = random.new(seed), scenes = List<Scene>()
  for _ in 0..8 {
    (is_row, length) = (rng.chance(0.5), F64(200 + 2 * rng.below(300)))
    strip = if is_row {
      Rect.around(middle, length, 28.0)
    } else {
      Rect.around(middle, 28.0, length)
    }

    sector = Hand { direction: rng.float() * 360.0, width: rng.float() * 90.0 }
    hand: Hand? = if rng.chance(0.3) { sector } else { none }
    options = Options { max_radius: between(edit rng, 60.0, 200.0) }
    var scene = open_scene(strip_items(edit rng, is_row), middle, strip, hand, options)
    if rng.choice(scene.menu.labels) is some(parent) {
      scene.open_submenu(parent, strip_items(edit rng, is_row))
    }

    scenes.push(scene)
  }

  scenes
}

// Most of them are exactly as thick as the strip.
fn strip_items(edit rng: Rng, is_row: Bool) -> List<Item> {
  var items = List<Item>()
  for _ in 0..=rng.below(5) {
    (along, across) = (F64(20 + rng.below(160)), if rng.chance(0.8) { 28.0 } else { 20.0 })
    (width, height) = if is_row { (along, across) } else { (across, along) }
    items.push(Item { width, height, angle: 90.0 * F64(rng.below(4)) })
  }

  items
}

// Favors what's awkward: edges and corners, points off the screen, tied angles and empty labels.
fn random_menu(edit rng: Rng, reach: F64?) -> Scene {
  (width, height) = (between(edit rng, 150.0, 1200.0), between(edit rng, 150.0, 900.0))
  bounds = Rect { left: -100.0, top: 50.0, right: width - 100.0, bottom: height + 50.0 }
  at = Point {
    x: between(edit rng, bounds.left, bounds.right) + (if rng.chance(0.2) { 30.0 } else { 0.0 }),
    y: between(edit rng, bounds.top, bounds.bottom),
  }

  sector = Hand { direction: rng.float() * 720.0 - 360.0, width: between(edit rng, 0.0, 220.0) }
  hand: Hand? = if rng.chance(0.6) { sector } else { none }
  options = Options { ..random_options(edit rng), reach }
  open_scene(random_items(edit rng, 14), at, bounds, hand, options)
}

pub fn random_options(edit rng: Rng) -> Options {
  dead_zone = between(edit rng, 0.01, 50.0)
  min_radius = dead_zone + between(edit rng, 0.01, 100.0)
  Options {
    dead_zone,
    min_radius,
    max_radius: min_radius + between(edit rng, 0.0, 200.0),
    gap: between(edit rng, 0.0, 10.0),
    min_wedge: between(edit rng, 1.0, 30.0),
    max_wedge: between(edit rng, 30.0, 180.0),
    max_fan: between(edit rng, 0.0, 360.0),
  }
}

pub fn random_items(edit rng: Rng, most: Int) -> List<Item> {
  var items = List<Item>()
  for _ in 0..rng.below(most + 1) {
    items.push(Item {
      width: between(edit rng, 0.0, 140.0),
      height: between(edit rng, 0.0, 50.0),
      angle: if rng.chance(0.5) { F64(rng.below(16) - 8) * 45.0 } else { rng.float() * 360.0 },
    })
  }

  items
}

// Returns one of the two ends a quarter of the time.
pub fn between(edit rng: Rng, low: F64, high: F64) -> F64 {
  if rng.chance(0.25) {
    return if rng.chance(0.5) { low } else { high }
  }

  low + rng.float() * (high - low)
}
