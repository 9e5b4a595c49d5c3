// Traces large and awkward polygons, and checks each graph as a whole, and how long it took.
// It also times routes through each, and the thinning of its lines. An argument sets the number of
// points.

import centerlines { Axis, AxisPoint, Point, Polygon, RouteKind, medial_axis }
import math { tau }
import random
import unix { Process }

type Shape =
  | coast
  | ellipse
  | circle
  | star
  | spiral
  | islands
  | stairs
  | turned_strip
  | slots
  | any_grille
  | chipped_circle
  | any_arcs
  | square_spiral
  | any_spiral
  | any_chevrons
  | any_row
  | any_field

// A shape that's drawn at random from a whole kind is tried with several seeds.
table draws(shape: Shape) -> Int {
  :any_grille or :any_arcs or :any_spiral => 3
  :any_row                                => 6
  :any_field                              => 2
  else                                    => 1
}

// No shape takes much over 5 times as long as the coast. Work that grows with the square of the
// points takes 20 times as long, or more.
const max_slowdown = 12

fn main() {
  count = if Env.args() is [arg] { arg.to_int() else panic("expected a number") } else { 12_000 }
  var coast_ms = 0, too_slow = List<Shape>()
  for shape in Shape.all {
    for seed in 1..=draws(shape) {
      ms = checked_ms(polygon_of(shape, count, seed))
      Log.line("{shape}: {ms} ms")
      if shape is :coast { coast_ms = ms }
      if ms > max_slowdown * coast_ms { too_slow.push(shape) }
    }
  }

  check_fine_frame()
  check_long_river()
  for shape in too_slow { Log.line("too slow: {shape}") }
  if not too_slow.is_empty() { panic("a shape took far longer than a coast of its size") }
}

// Checks a polygon's graph, and returns how long it took to trace.
pub fn checked_ms(polygon: Polygon) -> Int {
  start = cpu_ms()
  axis = medial_axis(polygon, 0.01)
  ms = cpu_ms() - start

  area = ring_area(polygon.outline) - polygon.holes.sum(hole => ring_area(hole))
  if not axis.area.is_near(area, area * 1e-9) { panic("the graph doesn't cover the shape") }
  if axis.spine().loop_count != polygon.holes.size { panic("a hole has no loop") }
  check_some_widths(polygon, axis)
  check_routes(polygon, axis, tracing_ms: ms)
  check_thinning(axis, tracing_ms: ms)
  ms
}

// At a fine accuracy, a few corners make a great many points, each of which was quick to trace.
fn check_fine_frame() {
  polygon = Polygon { outline: box(0.0, 0.0, 9.0, 9.0), holes: [box(4.0, 4.1, 5.0, 5.0)] }
  start = cpu_ms()
  axis = medial_axis(polygon, 1e-10)
  ms = cpu_ms() - start
  check_routes(polygon, axis, tracing_ms: ms)
  check_thinning(axis, tracing_ms: ms)
  Log.line("fine frame: {ms} ms")
}

// The places are far apart. The boat only just fits the main channel, and the ship doesn't, which
// takes the most searching.
fn check_routes(polygon: Polygon, axis: Axis, tracing_ms: Int) {
  (from, to) = (axis.nodes[0].position, polygon.outline[polygon.outline.size / 2])
  mouth = axis.spine().route(to, to, :shortest).narrowest.position
  channel = axis.route(from, mouth, :main_channel)
  boat = channel.narrowest.half_width

  var slowest_ms = 0
  for kind in RouteKind.all {
    for (end, least) in [(to, 0.0), (mouth, boat), (mouth, 2.0 * boat)] {
      start = cpu_ms()
      route = some(axis.route(from, end, kind, least)) catch :too_narrow(_) { none }
      slowest_ms = max(slowest_ms, cpu_ms() - start)

      if (route is none) != (least > boat) { panic("a route doesn't fit just the right boats") }
      if end == mouth and route is some(found) and found.length > channel.length * (1.0 + 1e-9) {
        panic("the shortest route is longer than the main channel")
      }
    }
  }

  Log.line("slowest route: {slowest_ms} ms")
  if slowest_ms >= tracing_ms { panic("a route took as long as the tracing") }
}

// Thins all of the whole axis's lines, and then the spine's, which are the longest.
fn check_thinning(axis: Axis, tracing_ms: Int) {
  var slowest_ms = 0
  for lines in [axis.lines(), axis.spine().lines()] {
    for tolerance in [0.0, 1e-9, 1e-6, 1e-3, 0.03, 0.3, 1.0, 30.0, F64.infinity()] {
      start = cpu_ms()
      thinned = lines.map(line => line.thinned(tolerance))
      slowest_ms = max(slowest_ms, cpu_ms() - start)

      for at, line in lines {
        if thinned[at].first() != line.points.first() or thinned[at].last() != line.points.last() {
          panic("a thinned line has lost an end")
        }
      }
    }
  }

  Log.line("slowest thinning: {slowest_ms} ms")
  if slowest_ms >= tracing_ms { panic("thinning took as long as the tracing") }
}

// A winding river of 100,000 points, with rough banks.
fn check_long_river() {
  outline = band(100_000, (x, side) => {
    Point { x, y: 150.0 * (x / 220.0).sin() + (2.0 * side - 1.0) * (40.0 + 0.3 * (x * x).sin()) }
  })

  start = cpu_ms()
  axis = medial_axis(Polygon { outline }, 1.0)
  ms = cpu_ms() - start
  check_thinning(axis, tracing_ms: ms)

  line = axis.route(Point { x: 1000, y: -150 }, Point { x: 49_000, y: 50 }, :main_channel).line
  thinned = line.thinned(1.0)
  Log.line("long river: {ms} ms, and {line.points.size} points thinned to {thinned.size}")
  if line.points.size <= 50_000 { panic("the river's route has too few points") }
  if thinned.size > 2_000 { panic("the river's route isn't thin enough") }
  check_dropped_points(line.points, thinned, tolerance: 1.0)
}

fn check_dropped_points(points: [AxisPoint], thinned: [AxisPoint], tolerance: F64) {
  var next = 1
  for point in points[1..points.size - 1] {
    (start, end) = (thinned[next - 1], thinned[next])
    span = end.position - start.position
    share = ((point.position - start.position).dot(span) / span.dot(span)).clamp(0.0, 1.0)
    offset = (start.position + span * share - point.position).length()
    change = start.half_width + (end.half_width - start.half_width) * share - point.half_width
    if not (max(offset, change.abs()) <= tolerance + 1e-9) { panic("a dropped point is too far") }
    if point == end { next += 1 }
  }

  if next != thinned.size - 1 { panic("a thinned point is new, or out of order") }
}

// Unlike the time on a clock, this doesn't grow while other programs have the processor.
fn cpu_ms() -> Int { Process.read_clock(:thread) / 1_000_000 }

// The other tests' polygons are too small to show a fault deep in the search for the nearest edge.
fn check_some_widths(polygon: Polygon, axis: Axis) {
  rings = polygon.rings()
  points = axis.lines().flat_map(line => line.points)
  var rng = random.new(2)
  for _ in 0..2_000 {
    point = points[rng.below(points.size)]
    if not clearance(rings, point.position).is_near(point.half_width, 1e-9) {
      panic("a half-width isn't the distance to the border")
    }
  }
}

fn clearance(rings: [List<Point>], point: Point) -> F64 {
  var least = F64.infinity()
  for ring in rings {
    for at, start in ring {
      span = ring[(at + 1) % ring.size] - start
      share = ((point - start).dot(span) / span.dot(span)).clamp(0.0, 1.0)
      least = min(least, (start + span * share - point).length())
    }
  }

  least
}

fn polygon_of(shape: Shape, count: Size, seed: Int) -> Polygon {
  var rng = random.new(seed)
  outline = match shape {
    :coast => coast(count, edit rng)
    :ellipse => round_ring(count, _ => 1000.0).map(point => Point { ..point, y: point.y / 3.0 })
    :circle => round_ring(count, _ => 1000.0)
    :chipped_circle => copy round_ring(count, _ => 1000.0)[1..]
    :star => round_ring(count, _ => 100.0 + 900.0 * rng.float())
    :spiral =>
      band(count, (along, side) => heading(along.sqrt()) * (4.0 + along.sqrt() + 3.0 * side))
    :square_spiral => angular_spiral(count, sides: 4)
    :stairs => band(count, (along, side) => {
      Point { x: (along / 2.0).ceil() - 3.0 * side, y: (along / 2.0).floor() + 3.0 * side }
    })
    :turned_strip =>
      band(count, (along, side) => Point { x: along, y: 5.0 * side }.rotate(heading(1.0)))
    :islands => return islands(count / 4)
    :slots => return slots(count / 4)
    :any_arcs => return any_way_round(uneven_circle(count, edit rng), edit rng)
    :any_spiral => {
      (sides, stretch) = (3 + rng.below(6), 1.0 + 4.0 * rng.float())
      angular_spiral(count, sides).map(point => Point { ..point, y: point.y / stretch })
    }
    :any_chevrons => return any_way_round(chevrons(count / 6), edit rng)
    :any_row => return holes_in_open_water(count, rows: 1, edit rng)
    :any_field => return holes_in_open_water(count, rows: 2 + rng.below(20), edit rng)
    :any_grille => return any_way_round(slots(count / 4), edit rng)
  }

  Polygon { outline }
}

pub fn coast(count: Size, edit rng: random.Rng) -> List<Point> {
  round_ring(count, angle => coast_radius(angle) + rng.float())
}

// Bays within bays.
fn coast_radius(angle: F64) -> F64 {
  var radius = 20_000.0
  for level in 1..14 {
    radius += 9_000.0 * (2.0.powi(level) * angle + F64(level)).sin() / 1.8.powi(level)
  }

  radius
}

// A grid of diamonds, in which nearly every fork is a tie.
fn islands(count: Size) -> Polygon {
  across = count.isqrt()
  diamond = [(1.0, 0.0), (0.0, 1.0), (-1.0, 0.0), (0.0, -1.0)].map(((x, y)) => Point { x, y })
  holes = List.filled_by(across * across, i => {
    diamond.map(point => point + Point { x: F64(i % across), y: F64(i / across) } * 3.0 + 2.0)
  })

  square = [(0.0, 0.0), (1.0, 0.0), (1.0, 1.0), (0.0, 1.0)]
  Polygon { outline: square.map(((x, y)) => Point { x, y } * F64(3 * across + 1)), holes }
}

// Even rows of regular holes, straight or waved, in a square or a round lake that's far wider.
fn holes_in_open_water(count: Size, rows: Size, edit rng: random.Rng) -> Polygon {
  hole = round_ring([3, 4, 4, 6, 12][rng.below(5)], _ => 1.0)
  (facing, columns) = (heading(tau / 8.0 * F64(rng.below(3))), count / (hole.size * rows))
  length = 4.0 * F64(columns)
  (height, waves) = (length * [0.0, 1e-4, 1e-2][rng.below(3)], 5.0 * rng.float())
  holes = List.filled_by(rows * columns, i => {
    share = F64(i / rows) / F64(columns) - 0.5
    y = 4.0 * F64(i % rows) + height * (tau * waves * share).sin()
    hole.map(point => point.rotate(facing) + Point { x: length * share, y })
  })

  polygon = Polygon { outline: round_ring([4, 2_000][rng.below(2)], _ => length), holes }
  if rng.below(3) == 0 { polygon } else { any_way_round(polygon, edit rng) }
}

// A square grille, with one row of long holes.
fn slots(count: Size) -> Polygon {
  size = F64(2 * count + 1)
  holes = List.filled_by(count, i => box(F64(2 * i + 1), 1.0, F64(2 * i + 2), size - 1.0))
  Polygon { outline: box(0.0, 0.0, size, size), holes }
}

// Holes in the shape of an L, each wrapped around the one before.
fn chevrons(count: Size) -> Polygon {
  holes = List.filled_by(count, i => {
    (inner, outer) = (F64(2 * i + 2), F64(2 * i + 3))
    box(1.0, 1.0, outer, outer)[1..] + box(1.0, 1.0, inner, inner)[1..].reversed()
  })

  size = F64(2 * count + 2)
  Polygon { outline: box(0.0, 0.0, size, size), holes }
}

// A circle made of a few arcs, each of which has its points a different distance apart.
fn uneven_circle(count: Size, edit rng: random.Rng) -> Polygon {
  cuts = List.filled_by(1 + rng.below(3), _ => tau * rng.float())
  joints = (cuts + [0.0, tau]).sorted_by(angle => angle)
  steps = count / (joints.size - 1)
  var outline = List<Point>()
  for at in 1..joints.size {
    step = (joints[at] - joints[at - 1]) / F64(steps)
    outline.extend(List.filled_by(steps, i => heading(joints[at - 1] + step * F64(i)) * 1000.0))
  }

  Polygon { outline }
}

// Turns a polygon by any angle, and has its rings start at any point and run either way.
fn any_way_round(polygon: Polygon, edit rng: random.Rng) -> Polygon {
  (turn, shift, is_backward) = (heading(tau * rng.float()), rng.below(1_000), rng.below(2) == 0)
  rings = polygon.rings().map(ring => {
    turned = List.filled_by(ring.size, i => ring[(i + shift) % ring.size].rotate(turn))
    if is_backward { turned.reversed() } else { turned }
  })

  Polygon { outline: rings[0], holes: rings[1..] }
}

pub fn box(left: F64, bottom: F64, right: F64, top: F64) -> List<Point> {
  [(left, bottom), (right, bottom), (right, top), (left, top)].map(((x, y)) => Point { x, y })
}

fn angular_spiral(count: Size, sides: Int) -> List<Point> {
  band(count, (along, side) => {
    turns = along / F64(sides)
    heading(tau * turns) * (4.0 + 2.0 * turns + side)
  })
}

// A ring that goes out along side 0 of a band, and back along side 1.
fn band(count: Size, point_at: fn(F64, F64) -> Point) -> List<Point> {
  out = List.filled_by(count / 2, i => point_at(F64(i), 0.0))
  out + List.filled_by(count / 2, i => point_at(F64(i), 1.0)).reversed()
}

pub fn round_ring(count: Size, radius: fn(F64) -> F64) -> List<Point> {
  List.filled_by(count, i => {
    angle = tau * F64(i) / F64(count)
    heading(angle) * radius(angle)
  })
}

pub fn heading(angle: F64) -> Point { Point { x: angle.cos(), y: angle.sin() } }

fn ring_area(points: [Point]) -> F64 {
  var twice = 0.0
  for at, point in points { twice += point.cross(points[(at + 1) % points.size] - point) }
  twice.abs() / 2.0
}
