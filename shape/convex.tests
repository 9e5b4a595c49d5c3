import random
import ../helpers/shapes { heading }

// The points are scattered, on a small grid, nearly in line, on an arc, or next to nothing apart.
fn any_points(edit rng: random.Rng) -> List<Point> {
  (kind, way) = (rng.below(5), heading(7.0 * rng.float()))
  List.filled_by(1 + rng.below(40), _ => {
    cell = Point { x: F64(rng.below(5) - 2), y: F64(rng.below(5) - 2) }
    match kind {
      0 => Point { x: rng.float(), y: rng.float() }
      1 => cell
      2 => way * rng.float()
      3 => heading(4.0 * rng.float()).rotate(way)
      else => if rng.below(5) == 0 { heading(rng.float()).rotate(way) } else { cell * 5e-324 }
    }
  })
}

test "no point is farther back than the hindmost corner" (seed: u32) {
  var rng = random.new(seed)
  points = any_points(edit rng)
  direction =
    each(heading(7.0 * rng.float()), Point { x: 1, y: 0 }, Point { x: 0, y: 1 }) * each(1.0, -1.0)

  corner = Convex.around(points).hindmost(direction)
  expect points.has(corner)
  for point in points { expect point.dot(direction) >= corner.dot(direction) - 1e-15 }
}

test "the gap to a hull is that to its nearest chord, unless it's more than enough" (seed: u32) {
  var rng = random.new(seed)
  points = any_points(edit rng)
  outside = heading(7.0 * rng.float()) * each(3.0, 1e4)
  least = points
      .flat_map(start => points.map(end => Segment { start, end }.distance_to(outside)))
      .min()
    else panic("there are points")

  convex = Convex.around(points)
  expect convex.gap(outside, enough: F64.infinity()).is_near(least, 1e-13 * least)
  expect least / 2.0 < convex.gap(outside, enough: least / 2.0) <= least * (1.0 + 1e-15)
  expect convex.gap(points[0].mix(points[points.size - 1], 0.3), enough: 1.0) <= 1e-15
}
