// Polygons for the other tests.

import math { tau }
import random { Rng }
import ./model
import ../shape/plane { Point }
import ../shape/polygon { Polygon }

// Makes a ring from x, y, x, y and so on.
pub fn ring(numbers: [F64]) -> List<Point> {
  List.filled_by(numbers.size / 2, i => Point { x: numbers[2 * i], y: numbers[2 * i + 1] })
}

pub fn box(left: F64, bottom: F64, right: F64, top: F64) -> List<Point> {
  ring([left, bottom, right, bottom, right, top, left, top])
}

pub fn solid(numbers: [F64]) -> Polygon { Polygon { outline: ring(numbers) } }

pub fn bar() -> Polygon { Polygon { outline: box(0, 0, 100, 10) } }

pub fn letter_l() -> Polygon { solid([0, 0, 10, 0, 10, 2, 2, 2, 2, 10, 0, 10]) }

// The creek runs back behind the north shore.
pub fn lake_with_a_creek() -> Polygon {
  solid([0, 0, 100, 0, 100, 44, 10, 44, 10, 42, 98, 42, 98, 40, 0, 40])
}

// A ring around the origin, whose distance from it is given for each angle.
pub fn round_ring(count: Size, radius: fn(F64) -> F64) -> List<Point> {
  List.filled_by(count, i => {
    angle = tau * F64(i) / F64(count)
    heading(angle) * radius(angle)
  })
}

pub fn moved(polygon: Polygon, move: fn(Point) -> Point) -> Polygon {
  Polygon { outline: polygon.outline.map(move), holes: polygon.holes.map(hole => hole.map(move)) }
}

pub fn heading(angle: F64) -> Point { Point { x: angle.cos(), y: angle.sin() } }

pub fn turned_by(polygon: Polygon, angle: F64) -> Polygon {
  moved(polygon, point => point.rotate(heading(angle)))
}

pub fn one_of<T: Copy>(choices: [T], edit rng: Rng) -> T { choices[rng.below(choices.size)] }

// Most of these are full of ties.
pub type Family = lattice | skyline | gear | blob

// Most of these turn ties, straight lines and parallel edges into near misses.
pub type Treatment = untouched | subdivided | tenths | turned | far_away

pub fn generated(family: Family, treatment: Treatment, seed: u32) -> Polygon {
  var rng = random.new(seed)
  polygon = match family {
    :lattice => lattice(edit rng)
    :skyline => skyline(edit rng)
    :gear => gear(edit rng)
    :blob => blob(edit rng)
  }

  treated(polygon, treatment, edit rng)
}

pub fn treated(polygon: Polygon, treatment: Treatment, edit rng: Rng) -> Polygon {
  angle = tau * rng.float()
  match treatment {
    :untouched => polygon
    :subdivided => subdivided(polygon, 2)
    :tenths => moved(polygon, point => point * 1.1 + 0.3)
    :turned => turned_by(subdivided(polygon, 2), angle)
    :far_away => moved(turned_by(polygon, angle), point => point + 5e6)
  }
}

// Bends a generated polygon enough to break its ties, but not enough to make its edges meet.
pub fn warped(polygon: Polygon) -> Polygon {
  moved(polygon, point => {
    Point { x, y } = point
    point + Point { x: (7.1 * x + 3.3 * y + 1.0).sin(), y: (2.7 * x - 5.9 * y + 2.0).sin() } * 0.01
  })
}

// Divides each edge into equal parts.
pub fn subdivided(polygon: Polygon, parts: Size) -> Polygon {
  rings = polygon.rings().map(points => {
    List.filled_by(parts * points.size, i => {
      (start, end) = (points[i / parts], points[(i / parts + 1) % points.size])
      (start * F64(parts - i % parts) + end * F64(i % parts)) / F64(parts)
    })
  })

  Polygon { outline: rings[0], holes: rings[1..] }
}

// A bar 10 high, with a tail up to 60 long on some of its four edges.
pub fn bar_with_tails(length: F64, max_width: F64, edit rng: Rng) -> Polygon {
  var outline = List<Point>()
  for model.Edge { start, end, .. } in model.edges(Polygon { outline: box(0, 0, length, 10) }) {
    outline.push(start)
    if rng.below(2) == 0 { continue }

    along = (end - start) / (end - start).length()
    across = along * max_width * (0.1 + 0.9 * rng.float())
    out = -along.perpendicular() * (0.1 + 59.9 * rng.float())
    foot = start.mix(end - across, 0.01 + 0.98 * rng.float())
    outline.extend([foot, foot + out, foot + out + across, foot + across])
  }

  Polygon { outline }
}

// Grows a polygon on a small grid, by keeping each random change that leaves it valid.
fn lattice(edit rng: Rng) -> Polygon {
  var polygon = Polygon { outline: box(1, 1, 9, 9) }
  for _ in 0..rng.below(80) {
    changed = with_random_change(polygon, edit rng)
    if model.is_valid(changed) { polygon = changed }
  }

  polygon
}

// Adds a point or a small hole on the grid. The result may not be valid.
pub fn with_random_change(polygon: Polygon, edit rng: Rng) -> Polygon {
  var rings = polygon.rings()
  point = Point { x: F64(rng.below(11)), y: F64(rng.below(11)) }
  if rng.below(6) == 0 {
    rings.push(ring([0, 0, 1, 0, 0, 1]).map(offset => point + offset))
  } else {
    edit points = rings[rng.below(rings.size)]
    if not points.has(point) { points.insert(rng.below(points.size), point) }
    points.reverse()
  }

  Polygon { outline: rings[0], holes: rings[1..] }
}

// A row of towers, some of which have a window.
fn skyline(edit rng: Rng) -> Polygon {
  var polygon = solid([0, 0]), x = 0.0
  for _ in 0..1 + rng.below(6) {
    (width, height) = (F64(3 + rng.below(2)), F64(1 + rng.below(7)))
    polygon.outline.extend(ring([x, height, x + width, height]))
    if height > 2.0 and rng.below(2) == 0 { polygon.holes.push(box(x + 1.0, 1, x + 2.0, 2)) }
    x += width
  }

  polygon.outline.push(Point { x, y: 0.0 })
  polygon
}

// Blocks in rows and columns, with canals of just a few widths between them.
pub fn canals(edit rng: Rng) -> Polygon {
  (columns, rows) = (1 + rng.below(3), 1 + rng.below(3))
  holes = List.filled_by(columns * rows, i => {
    (x, y) = (F64(1 + 5 * (i % columns)), F64(1 + 5 * (i / columns)))
    insets = List.filled_by(4, _ => one_of([0.0, 0.0, 0.0, 1.0], edit rng))
    var block = box(x + insets[0], y + insets[1], x + 4.0 - insets[2], y + 4.0 - insets[3])
    if rng.below(3) == 0 { block.insert(1, Point { x: x + 2.0, y: y - 0.5 }) }
    block
  })

  Polygon { outline: box(0, 0, F64(1 + 5 * columns), F64(1 + 5 * rows)), holes }
}

// A regular polygon or star, perhaps with a hole in its middle.
fn gear(edit rng: Rng) -> Polygon {
  (teeth, depth) = (2 + rng.below(8), F64(rng.below(3)))
  outline = round_ring(2 * teeth, angle => 5.0 + depth * (F64(teeth) * angle).cos())
  holes = List.filled(rng.below(2), round_ring(3 + rng.below(6), _ => 1.0))
  Polygon { outline, holes }
}

fn blob(edit rng: Rng) -> Polygon {
  var polygon = Polygon { outline: round_ring(12 + rng.below(20), _ => 3.5 + 4.0 * rng.float()) }
  for center in ring([-1.5, -1, 1.5, -1, 0, 1.5])[..rng.below(4)] {
    hole = round_ring(3 + rng.below(6), _ => 0.1 + 1.3 * rng.float())
    polygon.holes.push(hole.map(point => point + center))
  }

  polygon
}
