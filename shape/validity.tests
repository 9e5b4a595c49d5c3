import random
import ../centerlines { medial_axis }
import ../helpers/model
import ../helpers/shapes { box, generated, ring, with_random_change }
import ./polygon { Place, Polygon }

fn check(outline: List<Point>, holes: List<List<Point>>) {
  _ = medial_axis(Polygon { outline, holes }, 1.0)
}

test "edges that cross are named" {
  expect check(ring([0, 0, 2, 2, 2, 0, 0, 2]), []) fails :edges_meet(
    Place { ring: 0, index: 0 },
    Place { ring: 0, index: 2 },
  )
}

test "rings may come as close as they like, but may not touch" {
  expect check(box(0, 0, 9, 9), [ring([1e-300, 4, 3, 3, 3, 5])]) succeeds
  expect check(box(0, 0, 9, 9), [ring([0, 4, 3, 3, 3, 5])]) fails :edges_meet(_, _)
  expect check(box(0, 0, 9, 9), [box(1, 1, 2, 2), box(2, 2, 3, 3)]) fails :edges_meet(_, _)
  expect check(ring([0, 0, 4, 0, 2, 2, 4, 4, 0, 4, 2, 2]), []) fails :edges_meet(_, _)
}

test "a hole has to be inside the shape" {
  expect check(box(0, 0, 9, 9), [box(-5, 1, -4, 2)]) fails :hole_outside(1)
  expect check(box(0, 0, 9, 9), [box(-1, -1, 10, 10)]) fails :hole_outside(1)
  expect check(box(0, 0, 9, 9), [box(3, 3, 4, 4), box(1, 1, 8, 8)]) fails :hole_in_hole(1, 2)
}

test "one bad hole is found among many" {
  holes = List.filled_by(36, i => {
    (x, y) = (F64(i % 6 * 10), F64(i / 6 * 10))
    box(x + 1.0, y + 1.0, x + 9.0, y + 9.0)
  })

  expect check(box(0, 0, 60, 60), holes) succeeds

  host = each(0..36)
  inside = box(1, 1, 2, 2).map(point => point + holes[host][0])
  expect check(box(0, 0, 60, 60), holes + [inside]) fails :hole_in_hole(37, _)
  check(box(0, 0, 60, 60), holes + [inside]) catch problem {
    expect problem == :hole_in_hole(37, host + 1)
  }

  across = box(1, 1, 8.5, 2).map(point => point + holes[host][0])
  expect check(box(0, 0, 60, 60), holes + [across]) fails :edges_meet(_, Place { ring: 37, .. })
}

fn is_true_of(polygon: Polygon, problem: Problem) -> Bool {
  match problem {
    :edges_meet(a, b) =>
      a != b and model.do_meet(polygon, model.edge_at(polygon, a), model.edge_at(polygon, b))
    :hole_outside(hole) => hole > 0 and not model.is_around(polygon, 0, hole)
    :hole_in_hole(inner, outer) =>
      outer > 0 and outer != inner and model.is_around(polygon, outer, inner)
    else => false
  }
}

test "a polygon is refused just when a check of every pair of edges refuses it" (seed: u32) {
  var rng = random.new(seed)
  valid = generated(:lattice, :untouched, seed)
  for _ in 0..20 {
    polygon = with_random_change(valid, edit rng)
    if model.is_valid(polygon) {
      expect check(polygon.outline, polygon.holes) succeeds
    } else {
      expect check(polygon.outline, polygon.holes) fails _
      check(polygon.outline, polygon.holes) catch problem { expect is_true_of(polygon, problem) }
    }
  }
}
