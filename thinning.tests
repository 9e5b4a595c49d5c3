// Thinned lines whose answers are known, and the rules of thinning on generated shapes.

import random
import ./centerlines { AxisPoint, Line, Place, Polygon, Sides, medial_axis }
import ./helpers/points { at, is_near, point }
import ./helpers/rules
import ./helpers/shapes { Family, Treatment, box, one_of, ring, round_ring, solid }

fn spine_of(polygon: Polygon, accuracy: F64 = 0.001) -> Line {
  [line] = medial_axis(polygon, accuracy).spine().lines() else panic("expected one line")
  line
}

fn thinned(line: Line, tolerance: F64) -> List<AxisPoint> {
  points = line.thinned(tolerance)
  _ = rules.expect_thinned(line, points, tolerance)
  points
}

// A spine may run either way.
fn has_ends(points: [AxisPoint], a: AxisPoint, b: AxisPoint) -> Bool {
  (first, last) = (points[0], points[points.size - 1])
  [(a, b), (b, a)].any(((start, end)) => is_near(first, start, 0.01) and is_near(last, end, 0.01))
}

fn divided_bar() -> Polygon {
  bottom = List.filled_by(101, x => at(F64(x), 0))
  Polygon { outline: bottom + bottom.reversed().map(each => at(each.x, 10)) }
}

test "a straight and even line is thinned to its ends" {
  points = thinned(spine_of(divided_bar()), 0.01)
  expect points.size == 2 and has_ends(points, point(5, 5, 5), point(95, 5, 5))
}

test "a route along a rough bank is thinned to its ends" {
  bank = List.filled_by(101, x => at(F64(x), if x % 2 == 0 { 10.0 } else { 10.1 }))
  axis = medial_axis(Polygon { outline: ring([0, 0, 100, 0]) + bank.reversed() }, 0.001)
  [first, last] = thinned(axis.route(at(20, 5), at(80, 5), :main_channel).line, 0.5)
    else panic("expected two points")
  expect is_near(first, point(20, 5, 5), 0.01) and is_near(last, point(80, 5, 5), 0.01)
}

test "a straight line keeps a waist that's deeper than the tolerance" {
  line =
    spine_of(solid([0, 0, 40, 0, 50, 2, 60, 0, 100, 0, 100, 20, 60, 20, 50, 18, 40, 20, 0, 20]))
  coarse = thinned(line, 3)
  expect coarse.size == 2 and has_ends(coarse, point(10, 10, 10), point(90, 10, 10))

  fine = thinned(line, 0.5)
  expect fine.size <= 10
  expect fine.any(each => (each.position - at(50, 10)).length() <= 3.0 and each.half_width <= 8.5)
}

fn bend() -> Polygon { solid([0, 0, 100, 0, 100, 100, 80, 100, 80, 20, 0, 20]) }

test "a bend keeps more points at a finer tolerance" {
  (tolerance, most) = each((0.5, 10), (0.01, 40))
  points = thinned(spine_of(bend()), tolerance)
  expect points.size <= most and has_ends(points, point(10, 10, 10), point(90, 90, 10))
}

test "a huge or tiny bend is thinned as much" {
  scale = each(1e-100, 1e97)
  line = spine_of(shapes.moved(bend(), corner => corner * scale), 0.001 * scale)
  expect 2 < thinned(line, 0.5 * scale).size <= 10
}

fn round_moat() -> Polygon {
  Polygon { outline: round_ring(360, _ => 100.0), holes: [round_ring(360, _ => 60.0)] }
}

test "a closed line still starts and ends where it did" {
  line = spine_of(round_moat())
  points = thinned(line, 0.5)
  expect points.size <= 70 and points.first() == line.points[0] and points.last() == line.points[0]
}

fn center_of_square() -> Line { spine_of(Polygon { outline: box(0, 0, 10, 10) }) }

test "a line of one point stays one point" {
  expect center_of_square().points == [point(5, 5, 5)]
  expect center_of_square().thinned(each(0.0, -0.0, 1.0, F64.infinity())) == [point(5, 5, 5)]
}

test "a tolerance that's negative or not a number is refused" {
  line = each(center_of_square(), spine_of(divided_bar()))
  expect line.thinned(each(-1.0, -1e-300, -F64.infinity(), F64.nan())) fails :invalid_tolerance(_)
}

test "a tolerance is refused in plain words" {
  words = "{center_of_square().thinned(-1).size}" catch e { "{e}" }
  expect words == "the tolerance has to be 0 or more, not -1"
}

fn line_through(points: [AxisPoint]) -> Line {
  edge = Place { ring: 0, index: 0 }
  sides = Sides { left: :edge(edge), right: :edge(Place { ..edge, index: 2 }) }
  Line { points, sides: List.filled(points.size - 1, sides) }
}

test "a point that's exactly the tolerance away is dropped, and one that's farther is kept" {
  middle = each(point(4, 1, 9), point(4, 0, 8), point(4, 0, 10), point(9, 0, 9), point(-1, 0, 9))
  line = line_through([point(0, 0, 9), middle, point(8, 0, 9)])
  expect thinned(line, 1).size == 2 and thinned(line, 1.0.nextafter(0.0)).size == 3
}

test "a line that one step can replace becomes that step, even if no part of it would" {
  zigzag = [0.0, 0.9, -0.9, 0.9, -0.9, 0.0]
  line = line_through(List.filled_by(6, i => point(10.0 * F64(i), zigzag[i], 9)))
  expect thinned(line, 1).size == 2
}

test "a long straight run after a corner is one step" {
  run = List.filled_by(each(2, 3, 100, 1_000, 1_025), x => point(F64(x), 0, 9))
  expect thinned(line_through([point(0, 5, 9)] + run), 0.1).size == 3
}

test "repeated points are thinned, and a step of no length is measured from its one position" {
  (here, there) = (point(0, 0, 9), point(3, 4, 9))
  expect thinned(line_through([here, here, here]), 0) == [here, here]
  expect thinned(line_through([here, there, here]), 5) == [here, here]
  expect thinned(line_through([here, there, here]), 4.9) == [here, there, here]
}

fn thinned_inside(polygon: Polygon, line: Line, tolerance: F64) -> List<AxisPoint> {
  points = line.thinned(tolerance)
  rules.expect_no_land_skipped(polygon, line, rules.expect_thinned(line, points, tolerance))
  points
}

test "no tolerance cuts a bend's corner across land" {
  line = spine_of(bend(), accuracy: each(0.001, 100.0))
  expect 2 < thinned_inside(bend(), line, each(60.0, F64.infinity())).size <= 5
}

test "no tolerance shrinks a loop onto its island" {
  points = thinned_inside(round_moat(), spine_of(round_moat()), each(50.0, F64.infinity()))
  expect 3 < points.size <= 8
}

test "a route from corner to corner isn't thinned onto the bank between them" {
  bar = shapes.turned_by(shapes.bar(), angle: F64(each(0..12)))
  route = medial_axis(bar, 0.001).route(bar.outline[0], bar.outline[1], :shortest)
  expect thinned_inside(bar, route.line, 10).size == 3
}

test "a line that can stay inside is thinned by a tolerance that's more than its half-width" {
  expect thinned_inside(divided_bar(), spine_of(divided_bar()), F64.infinity()).size == 2
}

test "no step cuts a corner that juts in between two discs" {
  polygon = solid([20, 5, 7, 15, 11, 18, 14, 17, 10, 15])
  route = medial_axis(polygon, 100).route(at(8, 5), at(13, 16), :shortest)
  _ = thinned_inside(polygon, each(route.line, route.line.reversed()), 100)
}

test "no step cuts a corner where a coarse route's end overstates its half-width" {
  polygon = solid([5, 10, 17, 20, 16, 12, 1, 5, 9, 10])
  route = medial_axis(polygon, 100).route(at(10, 4), at(13, 5), :shortest)
  _ = thinned_inside(polygon, each(route.line, route.line.reversed()), 100)
}

fn expect_every_line_thinned(polygon: Polygon, edit rng: random.Rng) {
  whole = medial_axis(polygon, accuracy: one_of([0.002, 0.05, 0.6, 100.0], edit rng))
  axis = whole.pruned(one_of([0.0, 1.0, F64.infinity()], edit rng))
  var lines = axis.branches.map(branch => branch.line) + axis.lines()

  // A route may start and end partway along a step.
  points = whole.lines().flat_map(line => line.points)
  for _ in 0..6 {
    places = List.filled_by(2, _ => {
      points[rng.below(points.size)].position + at(rng.float() - 0.5, rng.float() - 0.5)
    })

    lines.push(axis.route(places[0], places[1], :shortest).line)
  }

  for line in lines {
    for tolerance in [0.0, 0.1 * rng.float(), 2.0 * rng.float(), F64.infinity()] {
      _ = thinned_inside(polygon, line, tolerance)
    }
  }
}

test "every line of any shape is thinned within the tolerance, and inside the shape" (seed: u32) {
  var rng = random.new(seed)
  polygon = if rng.below(5) == 0 {
    shapes.treated(shapes.canals(edit rng), one_of(Treatment.all, edit rng), edit rng)
  } else {
    shapes.generated(one_of(Family.all, edit rng), one_of(Treatment.all, edit rng), seed)
  }

  expect_every_line_thinned(polygon, edit rng)
}
