// Checks many kinds of large and awkward polygon, each against a coast of its size. An argument
// sets the number of points.

import centerlines { Point, Polygon, medial_axis }
import ./support/catalog { Shape, box, polygon_of }
import ./support/checks { Baseline, check_dropped_points, check_routes, check_thinning }
import ./support/timing { timed }

// A shape that's drawn at random from a whole kind is tried with several seeds.
table draws(shape: Shape) -> Int {
  :any_grille or :any_arcs or :any_spiral => 3
  :any_row                                => 6
  :any_field                              => 2
  else                                    => 1
}

// No shape takes much over 5 times as long as the coast. Work that grows with the square of the
// points takes 20 times as long, or more.
const max_slowdown = 12

fn main() {
  count = if Env.args() is [arg] { arg.to_int() else panic("expected a number") } else { 12_000 }
  baseline = Baseline.measure(coast_points: count)
  for shape in Shape.all {
    for seed in 1..=draws(shape) {
      baseline.check(shape.name, polygon_of(shape, count, seed), max_slowdown)
    }
  }

  check_fine_frame()
  check_long_river()
}

// At a fine accuracy, a few corners make a great many points, each of which was quick to trace.
fn check_fine_frame() {
  polygon = Polygon { outline: box(0.0, 0.0, 9.0, 9.0), holes: [box(4.0, 4.1, 5.0, 5.0)] }
  (axis, ms) = timed(() => medial_axis(polygon, 1e-10))
  check_routes(polygon, axis, tracing_ms: ms)
  check_thinning(axis, tracing_ms: ms)
  Log.line("fine frame: {ms} ms")
}

fn check_long_river() {
  polygon = catalog.river(100_000)
  (axis, ms) = timed(() => medial_axis(polygon, 1.0))
  check_thinning(axis, tracing_ms: ms)

  line = axis.route(Point { x: 1000, y: -150 }, Point { x: 49_000, y: 50 }, :main_channel).line
  thinned = line.thinned(1.0)
  Log.line("long river: {ms} ms, and {line.points.size} points thinned to {thinned.size}")
  if line.points.size <= 50_000 { panic("the river's route has too few points") }
  if thinned.size > 2_000 { panic("the river's route isn't thin enough") }
  check_dropped_points(line.points, thinned, tolerance: 1.0)
}
