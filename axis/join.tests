import random
import ../centerlines { medial_axis }
import ../helpers/rules
import ../shape/polygon { Polygon }
import ../helpers/shapes {
  Family, Treatment, bar, generated, heading, one_of, subdivided, turned_by,
}

fn join_in(polygon: Polygon, place: Point, accuracy: F64 = 0.001) -> AxisPoint {
  axis = medial_axis(polygon, accuracy)
  Join { branch, spot } = Join.of(place, axis)
  axis.branches[branch].line.point_at(spot)
}

fn join_in_bar(x: Int, y: Int) -> Text {
  AxisPoint { position, half_width } = join_in(bar(), Point { x: F64(x), y: F64(y) })
  "({position.x.round_to(9)}, {position.y.round_to(9)}), {half_width.round_to(9)}"
}

test join_in_bar {
  20, 1  => "(20, 5), 5"
  130, 5 => "(95, 5), 5"
  0, 0   => "(0, 0), 0"
  2, 1   => "(2, 2), 2"
  3, -7  => "(3, 3), 3"
}

test "a place on a lake's shore joins the lake, and not the nearer creek behind it" {
  lake = shapes.lake_with_a_creek()
  expect distance(join_in(lake, Point { x: 50, y: 39 }).position, Point { x: 50, y: 20 }) < 1e-9
}

test "a distant place joins the part of the shape that faces it" {
  (far, size) = (each(1e20, 1e200, F64.max_value()), each(1.0, 1e-90, 1e90))
  polygon = shapes.moved(bar(), point => point * size)
  for (x, y) in [(1.0, 1.0), (-1.0, 1.0), (1.0, -0.5)] {
    join = join_in(polygon, Point { x, y } * max(far, 1e20 * size), accuracy: size)
    corner = Point { x: if x > 0.0 { 100.0 } else { 0.0 }, y: if y > 0.0 { 10.0 } else { 0.0 } }
    expect join.position == corner * size
  }
}

test "a place doesn't join a branch that only rounding made" {
  angle = F64(each(0..12))
  polygon = turned_by(subdivided(bar(), 4), angle)
  join = join_in(polygon, Point { x: 25.0, y: each(0.0, 1.0) }.rotate(heading(angle)))
  expect join.half_width.is_near(5.0, 1e-9)
}

test "no part of the axis has a disc that's nearer to a place than its join's is" (seed: u32) {
  var rng = random.new(seed)
  polygon = generated(each(Family.all), one_of(Treatment.all, edit rng), seed)
  offset = Point { x: F64(rng.below(9) - 4), y: 8.0 * rng.float() - 4.0 } * F64(rng.below(3))
  place = polygon.outline[rng.below(polygon.outline.size)] + offset

  join = join_in(polygon, place, accuracy: 0.1)
  least = rules.least_gap(medial_axis(polygon, 0.1), place)
  expect rules.gap(place, join).is_near(least, 1e-9 + 3.0 * rules.rounding(polygon))
}
