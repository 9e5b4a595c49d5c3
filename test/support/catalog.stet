// Large and awkward polygons for the scripts to trace.

import centerlines { Point, Polygon }
import math { tau }
import random

// The kinds of shape that can be made with about any number of points.
pub type Shape =
  | ellipse
  | circle
  | star
  | spiral
  | islands
  | stairs
  | turned_strip
  | slots
  | any_grille
  | chipped_circle
  | any_arcs
  | square_spiral
  | any_spiral
  | any_chevrons
  | any_row
  | any_field

pub fn polygon_of(shape: Shape, count: Size, seed: Int) -> Polygon {
  var rng = random.new(seed)
  outline = match shape {
    :ellipse => round_ring(count, _ => 1000.0).map(point => Point { ..point, y: point.y / 3.0 })
    :circle => round_ring(count, _ => 1000.0)
    :chipped_circle => copy round_ring(count, _ => 1000.0)[1..]
    :star => round_ring(count, _ => 100.0 + 900.0 * rng.float())
    :spiral =>
      band(count, (along, side) => heading(along.sqrt()) * (4.0 + along.sqrt() + 3.0 * side))
    :square_spiral => angular_spiral(count, sides: 4)
    :stairs => band(count, (along, side) => {
      Point { x: (along / 2.0).ceil() - 3.0 * side, y: (along / 2.0).floor() + 3.0 * side }
    })
    :turned_strip =>
      band(count, (along, side) => Point { x: along, y: 5.0 * side }.rotate(heading(1.0)))
    :islands => return islands(count / 4)
    :slots => return slots(count / 4)
    :any_arcs => return any_way_round(uneven_circle(count, edit rng), edit rng)
    :any_spiral => {
      (sides, stretch) = (3 + rng.below(6), 1.0 + 4.0 * rng.float())
      angular_spiral(count, sides).map(point => Point { ..point, y: point.y / stretch })
    }
    :any_chevrons => return any_way_round(chevrons(count / 6), edit rng)
    :any_row => return holes_in_open_water(count, rows: 1, edit rng)
    :any_field => return holes_in_open_water(count, rows: 2 + rng.below(20), edit rng)
    :any_grille => return any_way_round(slots(count / 4), edit rng)
  }

  Polygon { outline }
}

pub fn coast(count: Size) -> Polygon {
  var rng = random.new(1)
  Polygon { outline: round_ring(count, angle => coast_radius(angle) + rng.float()) }
}

// Bays within bays.
fn coast_radius(angle: F64) -> F64 {
  var radius = 20_000.0
  for level in 1..14 {
    radius += 9_000.0 * (2.0.powi(level) * angle + F64(level)).sin() / 1.8.powi(level)
  }

  radius
}

// A grid of diamonds, in which nearly every fork is a tie.
fn islands(count: Size) -> Polygon {
  across = count.isqrt()
  diamond = [(1.0, 0.0), (0.0, 1.0), (-1.0, 0.0), (0.0, -1.0)].map(((x, y)) => Point { x, y })
  holes = List.filled_by(across * across, i => {
    diamond.map(point => point + Point { x: F64(i % across), y: F64(i / across) } * 3.0 + 2.0)
  })

  square = [(0.0, 0.0), (1.0, 0.0), (1.0, 1.0), (0.0, 1.0)]
  Polygon { outline: square.map(((x, y)) => Point { x, y } * F64(3 * across + 1)), holes }
}

// Even rows of regular holes, straight or waved, in a square or a round lake that's far wider.
fn holes_in_open_water(count: Size, rows: Size, edit rng: random.Rng) -> Polygon {
  hole = round_ring([3, 4, 4, 6, 12][rng.below(5)], _ => 1.0)
  (facing, columns) = (heading(tau / 8.0 * F64(rng.below(3))), count / (hole.size * rows))
  length = 4.0 * F64(columns)
  (height, waves) = (length * [0.0, 1e-4, 1e-2][rng.below(3)], 5.0 * rng.float())
  holes = List.filled_by(rows * columns, i => {
    share = F64(i / rows) / F64(columns) - 0.5
    y = 4.0 * F64(i % rows) + height * (tau * waves * share).sin()
    hole.map(point => point.rotate(facing) + Point { x: length * share, y })
  })

  polygon = Polygon { outline: round_ring([4, 2_000][rng.below(2)], _ => length), holes }
  if rng.below(3) == 0 { polygon } else { any_way_round(polygon, edit rng) }
}

// A square grille, with one row of long holes.
fn slots(count: Size) -> Polygon {
  size = F64(2 * count + 1)
  holes = List.filled_by(count, i => box(F64(2 * i + 1), 1.0, F64(2 * i + 2), size - 1.0))
  Polygon { outline: box(0.0, 0.0, size, size), holes }
}

// Holes in the shape of an L, each wrapped around the one before.
fn chevrons(count: Size) -> Polygon {
  holes = List.filled_by(count, i => {
    (inner, outer) = (F64(2 * i + 2), F64(2 * i + 3))
    box(1.0, 1.0, outer, outer)[1..] + box(1.0, 1.0, inner, inner)[1..].reversed()
  })

  size = F64(2 * count + 2)
  Polygon { outline: box(0.0, 0.0, size, size), holes }
}

// A circle made of a few arcs, each of which has its points a different distance apart.
fn uneven_circle(count: Size, edit rng: random.Rng) -> Polygon {
  cuts = List.filled_by(1 + rng.below(3), _ => tau * rng.float())
  joints = (cuts + [0.0, tau]).sorted_by(angle => angle)
  steps = count / (joints.size - 1)
  var outline = List<Point>()
  for at in 1..joints.size {
    step = (joints[at] - joints[at - 1]) / F64(steps)
    outline.extend(List.filled_by(steps, i => heading(joints[at - 1] + step * F64(i)) * 1000.0))
  }

  Polygon { outline }
}

// A winding river, with rough banks.
pub fn river(count: Size) -> Polygon {
  outline = band(count, (x, side) => {
    Point { x, y: 150.0 * (x / 220.0).sin() + (2.0 * side - 1.0) * (40.0 + 0.3 * (x * x).sin()) }
  })

  Polygon { outline }
}

fn square_at(x: Int, y: Int) -> List<Point> { box(F64(x), F64(y), F64(x + 1), F64(y + 1)) }

// A square of water, with `size` more on each side of a square that's `size` across.
fn water_around(size: F64) -> List<Point> { box(-size, -size, 2.0 * size, 2.0 * size) }

pub fn row(count: Size) -> Polygon {
  holes = List.filled_by(count, i => square_at(4 * i + 3, 2 * count))
  Polygon { outline: box(0.0, 0.0, F64(4 * count + 4), F64(4 * count)), holes }
}

pub fn field(across: Size) -> Polygon {
  holes = List.filled_by(across * across, i => square_at(4 * (i % across), 4 * (i / across)))
  Polygon { outline: water_around(F64(4 * across)), holes }
}

pub fn dial(count: Size) -> Polygon {
  holes = List.filled_by(count, i => {
    (first, last) = (heading(tau * F64(i) / F64(count)), heading(tau * (F64(i) + 0.5) / F64(count)))
    [first * 900.0, first * 1000.0, last * 1000.0, last * 900.0].list()
  })

  Polygon { outline: round_ring(360, _ => 1100.0), holes: holes + [round_ring(360, _ => 800.0)] }
}

pub fn even_star(count: Size) -> Polygon {
  radii = [10.0, 1000.0]
  Polygon { outline: List.filled_by(count, i => heading(tau * F64(i) / F64(count)) * radii[i % 2]) }
}

pub fn island_with_piers(count: Size) -> Polygon {
  length = F64(4 * count)
  var island = box(length, 0.0, 0.0, -10.0)[1..] + [Point { x: length, y: 0.0 }]
  for i in reverse 0..count {
    pier = box(F64(4 * i + 1), 0.0, F64(4 * i + 2), 10.0)
    island.extend(pier[1..] + pier[..1])
  }

  Polygon { outline: water_around(length), holes: [island] }
}

// Turns a polygon by any angle, and has its rings start at any point and run either way.
fn any_way_round(polygon: Polygon, edit rng: random.Rng) -> Polygon {
  (turn, shift, is_backward) = (heading(tau * rng.float()), rng.below(1_000), rng.below(2) == 0)
  rings = polygon.rings().map(ring => {
    turned = List.filled_by(ring.size, i => ring[(i + shift) % ring.size].rotate(turn))
    if is_backward { turned.reversed() } else { turned }
  })

  Polygon { outline: rings[0], holes: rings[1..] }
}

pub fn box(left: F64, bottom: F64, right: F64, top: F64) -> List<Point> {
  [(left, bottom), (right, bottom), (right, top), (left, top)].map(((x, y)) => Point { x, y })
}

fn angular_spiral(count: Size, sides: Int) -> List<Point> {
  band(count, (along, side) => {
    turns = along / F64(sides)
    heading(tau * turns) * (4.0 + 2.0 * turns + side)
  })
}

// A ring that goes out along side 0 of a band, and back along side 1.
fn band(count: Size, point_at: fn(F64, F64) -> Point) -> List<Point> {
  out = List.filled_by(count / 2, i => point_at(F64(i), 0.0))
  out + List.filled_by(count / 2, i => point_at(F64(i), 1.0)).reversed()
}

fn round_ring(count: Size, radius: fn(F64) -> F64) -> List<Point> {
  List.filled_by(count, i => {
    angle = tau * F64(i) / F64(count)
    heading(angle) * radius(angle)
  })
}

fn heading(angle: F64) -> Point { Point { x: angle.cos(), y: angle.sin() } }
