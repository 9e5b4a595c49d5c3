// Checks a large polygon's graph, its routes and its thinned lines, and how long each took.

import centerlines { Axis, AxisPoint, Point, Polygon, RouteKind, medial_axis }
import random
import ./catalog
import ./timing { timed }

// How long a coast took to trace. Other times are judged against that, so that the speed of the
// machine doesn't matter.
pub type Baseline { coast_ms: Int }

pub fn Baseline.measure(coast_points: Size) -> Baseline {
  Baseline { coast_ms: trace_and_check("coast", catalog.coast(coast_points)) }
}

// Checks a polygon, whose tracing may take at most `max_slowdown` times as long as the coast's.
pub fn Baseline.check(self, name: Str, polygon: Polygon, max_slowdown: Int) {
  if trace_and_check(name, polygon) > max_slowdown * @coast_ms {
    panic("{name} took over {max_slowdown} times as long as the coast")
  }
}

// Returns how long the tracing took.
fn trace_and_check(name: Str, polygon: Polygon) -> Int {
  (axis, ms) = timed(() => medial_axis(polygon, 0.01))
  Log.line("{name}: {ms} ms")

  area = ring_area(polygon.outline) - polygon.holes.sum(hole => ring_area(hole))
  if not axis.area.is_near(area, area * 1e-9) { panic("the graph doesn't cover the shape") }
  if axis.spine().loop_count != polygon.holes.size { panic("a hole has no loop") }
  check_some_widths(polygon, axis)
  check_routes(polygon, axis, tracing_ms: ms)
  check_thinning(axis, tracing_ms: ms)
  ms
}

// The places are far apart. The boat only just fits the main channel, and the ship doesn't, which
// takes the most searching.
pub fn check_routes(polygon: Polygon, axis: Axis, tracing_ms: Int) {
  (from, to) = (axis.nodes[0].position, polygon.outline[polygon.outline.size / 2])
  mouth = axis.spine().route(to, to, :shortest).narrowest.position
  channel = axis.route(from, mouth, :main_channel)
  boat = channel.narrowest.half_width

  var slowest_ms = 0
  for kind in RouteKind.all {
    for (end, least) in [(to, 0.0), (mouth, boat), (mouth, 2.0 * boat)] {
      (route, ms) =
        timed(() => some(axis.route(from, end, kind, least)) catch :too_narrow(_) { none })
      slowest_ms = max(slowest_ms, ms)

      if (route is none) != (least > boat) { panic("a route doesn't fit just the right boats") }
      if end == mouth and route is some(found) and found.length > channel.length * (1.0 + 1e-9) {
        panic("the shortest route is longer than the main channel")
      }
    }
  }

  Log.line("slowest route: {slowest_ms} ms")
  if slowest_ms >= tracing_ms { panic("a route took as long as the tracing") }
}

// Thins all of the whole axis's lines, and then the spine's, which are the longest.
pub fn check_thinning(axis: Axis, tracing_ms: Int) {
  var slowest_ms = 0
  for lines in [axis.lines(), axis.spine().lines()] {
    for tolerance in [0.0, 1e-9, 1e-6, 1e-3, 0.03, 0.3, 1.0, 30.0, F64.infinity()] {
      (thinned, ms) = timed(() => lines.map(line => line.thinned(tolerance)))
      slowest_ms = max(slowest_ms, ms)

      for at, line in lines {
        if thinned[at].first() != line.points.first() or thinned[at].last() != line.points.last() {
          panic("a thinned line has lost an end")
        }
      }
    }
  }

  Log.line("slowest thinning: {slowest_ms} ms")
  if slowest_ms >= tracing_ms { panic("thinning took as long as the tracing") }
}

pub fn check_dropped_points(points: [AxisPoint], thinned: [AxisPoint], tolerance: F64) {
  var next = 1
  for point in points[1..points.size - 1] {
    (start, end) = (thinned[next - 1], thinned[next])
    span = end.position - start.position
    share = ((point.position - start.position).dot(span) / span.dot(span)).clamp(0.0, 1.0)
    offset = (start.position + span * share - point.position).length()
    change = start.half_width + (end.half_width - start.half_width) * share - point.half_width
    if not (max(offset, change.abs()) <= tolerance + 1e-9) { panic("a dropped point is too far") }
    if point == end { next += 1 }
  }

  if next != thinned.size - 1 { panic("a thinned point is new, or out of order") }
}

// The other tests' polygons are too small to show a fault deep in the search for the nearest edge.
fn check_some_widths(polygon: Polygon, axis: Axis) {
  rings = polygon.rings()
  points = axis.lines().flat_map(line => line.points)
  var rng = random.new(2)
  for _ in 0..2_000 {
    point = points[rng.below(points.size)]
    if not clearance(rings, point.position).is_near(point.half_width, 1e-9) {
      panic("a half-width isn't the distance to the border")
    }
  }
}

fn clearance(rings: [List<Point>], point: Point) -> F64 {
  var least = F64.infinity()
  for ring in rings {
    for at, start in ring {
      span = ring[(at + 1) % ring.size] - start
      share = ((point - start).dot(span) / span.dot(span)).clamp(0.0, 1.0)
      least = min(least, (start + span * share - point).length())
    }
  }

  least
}

fn ring_area(points: [Point]) -> F64 {
  var twice = 0.0
  for at, point in points { twice += point.cross(points[(at + 1) % points.size] - point) }
  twice.abs() / 2.0
}
