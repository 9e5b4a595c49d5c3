// Traces large and awkward polygons, and checks each graph as a whole, and how long it took.
// It also times routes through each, and the thinning of its lines. An argument sets the number of
// points.

import centerlines { Axis, AxisPoint, Point, Polygon, RouteKind, medial_axis }
import random
import unix { Process }
import ./support/catalog { Shape, box, polygon_of }

// A shape that's drawn at random from a whole kind is tried with several seeds.
table draws(shape: Shape) -> Int {
  :any_grille or :any_arcs or :any_spiral => 3
  :any_row                                => 6
  :any_field                              => 2
  else                                    => 1
}

// No shape takes much over 5 times as long as the coast. Work that grows with the square of the
// points takes 20 times as long, or more.
const max_slowdown = 12

fn main() {
  count = if Env.args() is [arg] { arg.to_int() else panic("expected a number") } else { 12_000 }
  coast_ms = checked_ms(catalog.coast(count))
  Log.line("coast: {coast_ms} ms")

  var too_slow = List<Shape>()
  for shape in Shape.all {
    for seed in 1..=draws(shape) {
      ms = checked_ms(polygon_of(shape, count, seed))
      Log.line("{shape}: {ms} ms")
      if ms > max_slowdown * coast_ms { too_slow.push(shape) }
    }
  }

  check_fine_frame()
  check_long_river()
  for shape in too_slow { Log.line("too slow: {shape}") }
  if not too_slow.is_empty() { panic("a shape took far longer than a coast of its size") }
}

// Checks a polygon's graph, and returns how long it took to trace.
pub fn checked_ms(polygon: Polygon) -> Int {
  start = cpu_ms()
  axis = medial_axis(polygon, 0.01)
  ms = cpu_ms() - start

  area = ring_area(polygon.outline) - polygon.holes.sum(hole => ring_area(hole))
  if not axis.area.is_near(area, area * 1e-9) { panic("the graph doesn't cover the shape") }
  if axis.spine().loop_count != polygon.holes.size { panic("a hole has no loop") }
  check_some_widths(polygon, axis)
  check_routes(polygon, axis, tracing_ms: ms)
  check_thinning(axis, tracing_ms: ms)
  ms
}

// At a fine accuracy, a few corners make a great many points, each of which was quick to trace.
fn check_fine_frame() {
  polygon = Polygon { outline: box(0.0, 0.0, 9.0, 9.0), holes: [box(4.0, 4.1, 5.0, 5.0)] }
  start = cpu_ms()
  axis = medial_axis(polygon, 1e-10)
  ms = cpu_ms() - start
  check_routes(polygon, axis, tracing_ms: ms)
  check_thinning(axis, tracing_ms: ms)
  Log.line("fine frame: {ms} ms")
}

// The places are far apart. The boat only just fits the main channel, and the ship doesn't, which
// takes the most searching.
fn check_routes(polygon: Polygon, axis: Axis, tracing_ms: Int) {
  (from, to) = (axis.nodes[0].position, polygon.outline[polygon.outline.size / 2])
  mouth = axis.spine().route(to, to, :shortest).narrowest.position
  channel = axis.route(from, mouth, :main_channel)
  boat = channel.narrowest.half_width

  var slowest_ms = 0
  for kind in RouteKind.all {
    for (end, least) in [(to, 0.0), (mouth, boat), (mouth, 2.0 * boat)] {
      start = cpu_ms()
      route = some(axis.route(from, end, kind, least)) catch :too_narrow(_) { none }
      slowest_ms = max(slowest_ms, cpu_ms() - start)

      if (route is none) != (least > boat) { panic("a route doesn't fit just the right boats") }
      if end == mouth and route is some(found) and found.length > channel.length * (1.0 + 1e-9) {
        panic("the shortest route is longer than the main channel")
      }
    }
  }

  Log.line("slowest route: {slowest_ms} ms")
  if slowest_ms >= tracing_ms { panic("a route took as long as the tracing") }
}

// Thins all of the whole axis's lines, and then the spine's, which are the longest.
fn check_thinning(axis: Axis, tracing_ms: Int) {
  var slowest_ms = 0
  for lines in [axis.lines(), axis.spine().lines()] {
    for tolerance in [0.0, 1e-9, 1e-6, 1e-3, 0.03, 0.3, 1.0, 30.0, F64.infinity()] {
      start = cpu_ms()
      thinned = lines.map(line => line.thinned(tolerance))
      slowest_ms = max(slowest_ms, cpu_ms() - start)

      for at, line in lines {
        if thinned[at].first() != line.points.first() or thinned[at].last() != line.points.last() {
          panic("a thinned line has lost an end")
        }
      }
    }
  }

  Log.line("slowest thinning: {slowest_ms} ms")
  if slowest_ms >= tracing_ms { panic("thinning took as long as the tracing") }
}

fn check_long_river() {
  polygon = catalog.river(100_000)
  start = cpu_ms()
  axis = medial_axis(polygon, 1.0)
  ms = cpu_ms() - start
  check_thinning(axis, tracing_ms: ms)

  line = axis.route(Point { x: 1000, y: -150 }, Point { x: 49_000, y: 50 }, :main_channel).line
  thinned = line.thinned(1.0)
  Log.line("long river: {ms} ms, and {line.points.size} points thinned to {thinned.size}")
  if line.points.size <= 50_000 { panic("the river's route has too few points") }
  if thinned.size > 2_000 { panic("the river's route isn't thin enough") }
  check_dropped_points(line.points, thinned, tolerance: 1.0)
}

fn check_dropped_points(points: [AxisPoint], thinned: [AxisPoint], tolerance: F64) {
  var next = 1
  for point in points[1..points.size - 1] {
    (start, end) = (thinned[next - 1], thinned[next])
    span = end.position - start.position
    share = ((point.position - start.position).dot(span) / span.dot(span)).clamp(0.0, 1.0)
    offset = (start.position + span * share - point.position).length()
    change = start.half_width + (end.half_width - start.half_width) * share - point.half_width
    if not (max(offset, change.abs()) <= tolerance + 1e-9) { panic("a dropped point is too far") }
    if point == end { next += 1 }
  }

  if next != thinned.size - 1 { panic("a thinned point is new, or out of order") }
}

// Unlike the time on a clock, this doesn't grow while other programs have the processor.
fn cpu_ms() -> Int { Process.read_clock(:thread) / 1_000_000 }

// The other tests' polygons are too small to show a fault deep in the search for the nearest edge.
fn check_some_widths(polygon: Polygon, axis: Axis) {
  rings = polygon.rings()
  points = axis.lines().flat_map(line => line.points)
  var rng = random.new(2)
  for _ in 0..2_000 {
    point = points[rng.below(points.size)]
    if not clearance(rings, point.position).is_near(point.half_width, 1e-9) {
      panic("a half-width isn't the distance to the border")
    }
  }
}

fn clearance(rings: [List<Point>], point: Point) -> F64 {
  var least = F64.infinity()
  for ring in rings {
    for at, start in ring {
      span = ring[(at + 1) % ring.size] - start
      share = ((point - start).dot(span) / span.dot(span)).clamp(0.0, 1.0)
      least = min(least, (start + span * share - point).length())
    }
  }

  least
}

fn ring_area(points: [Point]) -> F64 {
  var twice = 0.0
  for at, point in points { twice += point.cross(points[(at + 1) % points.size] - point) }
  twice.abs() / 2.0
}
