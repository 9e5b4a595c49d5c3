// Prints an SVG picture of a lake and a letter, each with its whole axis, a pruned one and its
// spine.

import centerlines { Axis, Point, Polygon, medial_axis }
import markup
import math { pi, tau }

const accuracy = 1.0
const panel_size = 400

fn main() {
  var panels = List<Html>()
  for row, polygon in [lake(), letter_p()] {
    axis = medial_axis(polygon, accuracy)
    panels.push(panel("Whole axis", polygon, axis, row, column: 0))
    panels.push(panel("Pruned at 1% of the area", polygon, axis.pruned(axis.area / 100.0), row, 1))
    panels.push(panel("Spine", polygon, axis.spine(), row, column: 2))

    for neck in axis.unresolved_necks {
      Log.line("a neck at ({neck.position.x.round()}, {neck.position.y.round()}) is circled in red")
    }
  }

  picture: Html = """
    <svg xmlns="http://www.w3.org/2000/svg" viewBox="0 0 {3 * panel_size} {2 * panel_size}">
      <rect width="100%" height="100%" fill="#fbfaf6"/>
      <g fill="none" stroke-linecap="round" stroke-linejoin="round">{panels}</g>
    </svg>
    """
  Console.print(picture.text())
}

fn panel(title: Str, polygon: Polygon, axis: Axis, row: Int, column: Int) -> Html {
  shape = polygon.rings().map(ring => "{path(ring)}Z").join("")
  necks = axis.unresolved_necks.map(neck => ring_around(neck.position))
  """
    <g transform="translate({column * panel_size} {row * panel_size})">
      <text x="20" y="28" fill="#444" font-family="sans-serif">{title}</text>
      <path d="{shape}" fill="#d6e9f5" fill-rule="evenodd" stroke="#8fb4cc"/>
      <path d="{paths(axis)}" stroke="#c77b30" stroke-width="0.8"/>
      <path d="{paths(axis.spine())}" stroke="#17405c" stroke-width="2"/>
      {necks}
    </g>
    """
}

fn ring_around(point: Point) -> Html {
  "<circle cx='{point.x}' cy='{point.y}' r='8' stroke='#d22' stroke-width='1.5'/>"
}

fn paths(axis: Axis) -> Text {
  axis.lines().map(line => path(line.points.map(point => point.position))).join("")
}

fn path(points: [Point]) -> Text {
  "M" + points.map(point => "{point.x.to_fixed(2)} {point.y.to_fixed(2)}").join("L")
}

// A winding lake with bays, and an island that nearly touches the shore.
fn lake() -> Polygon {
  outline = List.filled_by(240, i => {
    angle = tau * F64(i) / 240.0
    x = 200.0 + 180.0 * angle.cos()
    width = 46.0 + 7.0 * (13.0 * angle).sin() + 60.0 * max((5.0 * angle + 1.0).sin(), 0.0).powi(8)
    Point { x, y: 200.0 + 45.0 * (x / 55.0).sin() + width * angle.sin() }
  })

  Polygon { outline, holes: [arc(Point { x: 252.0, y: 187.5 }, 16.0, 0.0, 0.95 * tau)] }
}

fn letter_p() -> Polygon {
  bowl = Point { x: 220.0, y: 140.0 }
  foot = [(150, 335), (185, 345), (185, 360), (65, 360), (65, 345), (100, 335)].map(at)
  serif = [(100, 75), (65, 65), (65, 50)].map(at)
  outline = arc(bowl, 90.0, -pi / 2.0, pi) + [at((150, 230))] + foot + serif
  counter = arc(bowl, 52.0, -pi / 2.0, pi) + [(150, 192), (150, 88)].map(at)
  Polygon { outline, holes: [counter] }
}

fn at(pair: (Int, Int)) -> Point { Point { x: F64(pair.0), y: F64(pair.1) } }

fn arc(center: Point, radius: F64, start: F64, sweep: F64) -> List<Point> {
  List.filled_by(21, i => {
    angle = start + sweep * F64(i) / 20.0
    center + Point { x: angle.cos(), y: angle.sin() } * radius
  })
}
