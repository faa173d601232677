// Prints an SVG picture of one menu, opened in six places.

import markup
import radial { Choice, Hand, Item, Label, Menu, Point, Rect }

const screen = Rect { left: 0.0, top: 0.0, right: 560.0, bottom: 440.0 }
const middle = Point { x: 280.0, y: 220.0 }
const commands: List<Text> = ["Copy", "Paste", "Brush", "Erase", "Undo", "Redo", "Layers", "Cut"]
const brushes: List<Text> = ["Pencil", "Ink", "Marker", "Airbrush"]

data Panel { title: Text, at: Point, hand: Hand? = none, opens_brushes: Bool = false }

const panels: List<Panel> = [
  Panel { title: "In the open", at: middle },
  Panel { title: "Under a right hand", at: middle, hand: Hand { direction: 140.0, width: 50.0 } },
  Panel { title: "Near an edge", at: Point { x: 60.0, y: 220.0 } },
  Panel { title: "In a corner", at: Point { x: 550.0, y: 430.0 } },
  Panel { title: "A submenu", at: Point { x: 220.0, y: 220.0 }, opens_brushes: true },
  Panel { title: "A submenu near an edge", at: Point { x: 400.0, y: 250.0 }, opens_brushes: true },
]

// A real program would ask its font.
fn measure(name: Str, angle: F64) -> Item {
  Item { width: 20.0 + 8.0 * F64(name.char_count()), height: 28.0, angle }
}

fn open_menu(panel: Panel) -> Menu {
  items = List.filled_by(commands.size, i => measure(commands[i], 45.0 * F64(i)))
  var menu = radial.open(items, panel.at, screen, panel.hand)
  if panel.opens_brushes {
    menu.open_submenu(Choice { item: 2 }, brushes.map(name => measure(name, 0.0)))
  }

  menu
}

fn name_of(choice: Choice) -> Text {
  if choice.level == 0 { commands[choice.item] } else { brushes[choice.item] }
}

// Returns a polygon's points for part of a ring, cut to the screen.
fn sector(center: Point, start: F64, width: F64, inner: F64, outer: F64) -> Text {
  angles = List.filled_by(25, i => start + width * F64(i) / 24.0)
  near = angles.map(angle => center.moved(angle, inner))
  far = angles.reversed().map(angle => center.moved(angle, min(outer, 1000.0)))
  cut_to_screen(near + far).map(point => "{point.x.to_fixed(1)},{point.y.to_fixed(1)}").join(" ")
}

// Cuts a polygon by each edge of the screen in turn.
fn cut_to_screen(polygon: [Point]) -> List<Point> {
  across = cut(cut(polygon, point => point.x - screen.left), point => screen.right - point.x)
  cut(cut(across, point => point.y - screen.top), point => screen.bottom - point.y)
}

// Keeps the part of a polygon whose depth isn't negative.
fn cut(polygon: [Point], depth: fn(Point) -> F64) -> List<Point> {
  var kept = List<Point>()
  for i, from in polygon {
    to = polygon[(i + 1) % polygon.size]
    if depth(from) >= 0.0 { kept.push(from) }
    if (depth(from) >= 0.0) != (depth(to) >= 0.0) {
      share = depth(from) / (depth(from) - depth(to))
      kept.push(Point { x: from.x + (to.x - from.x) * share, y: from.y + (to.y - from.y) * share })
    }
  }

  kept
}

fn draw_wedge(center: Point, label: Label) -> Html {
  wedge = label.wedge
  points = sector(center, wedge.start, wedge.width(), wedge.inner, wedge.outer)
  color = if label.choice.level == 0 { "#dce8f7" } else { "#fbe9cf" }
  "<polygon points='{points}' fill='{color}' stroke='white' stroke-width='2'/>"
}

fn draw_label(label: Label) -> Html {
  box = label.box
  """
    <rect x="{box.left}" y="{box.top}" width="{box.width()}" height="{box.height()}" rx="6" fill="#27476e"/>
    <text x="{box.center().x}" y="{box.center().y + 5.0}" text-anchor="middle" fill="white">{name_of(label.choice)}</text>
    """
}

fn draw_panel(position: Int, panel: Panel) -> Html {
  menu = open_menu(panel)
  var shapes = menu.labels.map(label => draw_wedge(menu.center, label))
  if panel.hand is some(hand) {
    points = sector(menu.center, hand.direction - hand.width / 2.0, hand.width, 0.0, F64.infinity())
    shapes.push("<polygon points='{points}' fill='#c0563c' fill-opacity='0.35'/>")
  }

  shapes.append(menu.labels.map(label => draw_label(label)))
  overflow = menu.overflow.map(choice => name_of(choice)).join(", ")
  title = if overflow.is_empty() { panel.title } else { "{panel.title} (no room for {overflow})" }
  """
    <g transform="translate({20 + position % 3 * 580} {40 + position / 3 * 480})">
    <text y="-10" font-size="18">{title}</text>
    {shapes}
    <circle cx="{menu.center.x}" cy="{menu.center.y}" r="5" fill="#c0563c"/>
    <rect width="{screen.width()}" height="{screen.height()}" fill="none" stroke="#444"/>
    </g>
    """
}

fn gallery() -> Html {
  drawn = List.filled_by(panels.size, i => draw_panel(i, panels[i]))
  """
    <svg xmlns="http://www.w3.org/2000/svg" width="1760" height="980" font-family="sans-serif" font-size="14">
    <rect width="1760" height="980" fill="white"/>
    {drawn}
    </svg>
    """
}

fn main() { Console.print(gallery().text()) }
