// What a Route measures along a line that's made by hand. Finding routes is tested at the project's
// top, in route_examples.tests and route_model.tests.

import ../helpers/points { point }
import ../shape/polygon { Place }

fn sides(step: Size) -> Sides {
  Sides { left: :edge(Place { ring: 0, index: step }), right: :edge(Place { ring: 1, index: 0 }) }
}

fn neck(x: F64, y: F64) -> Neck {
  Neck { position: Point { x, y }, half_width: 1.0, sides: sides(0) }
}

// An L, with a step of no length at each end and at the bend.
fn sample(necks: [Neck] = []) -> Route {
  points = [point(0, 0, 3), point(4, 0, 1), point(4, 2, 2)].flat_map(each => List.filled(2, each))
  Route.new(Line { points, sides: List.filled_by(5, sides) }, necks, rounding: 0.1)
}

expect sample().length == 6.0 and sample().narrowest == point(4, 0, 1)

test "a route changes evenly along each step, and has the sides of a step with some length" {
  (distance, expected, step) = each(
    (0.0, point(0, 0, 3), 1),
    (1.0, point(1, 0, 2.5), 1),
    (4.0, point(4, 0, 1), 3),
    (5.0, point(4, 1, 1.5), 3),
    (6.0, point(4, 2, 2), 3),
  )
  AxisPoint { position, half_width } = expected
  expect sample().at(distance) == RoutePoint { position, half_width, sides: sides(step) }
}

test "there's nothing at a distance that isn't from 0 to the length" {
  expect sample().at(each(-1e-300, 6.0.nextafter(7.0), F64.infinity(), F64.nan())) is none
}

test "a route of one point has no length and no sides" {
  route = Route.new(Line { points: [point(1, 2, 3)], sides: [] }, [neck(1, 2)], rounding: 0.0)
  expect route.length == 0.0 and route.unresolved_necks == [neck(1, 2)]
  expect route.at(0.0) == RoutePoint { position: Point { x: 1, y: 2 }, half_width: 3, sides: none }
  expect route.at(1e-300) is none
}

test "a route lists each neck that it meets once, in order" {
  route = sample([neck(4, 2), neck(9, 9), neck(-0.0, 0), neck(4, 0)])
  expect route.unresolved_necks == [neck(0, 0), neck(4, 0), neck(4, 2)]
}

test "a route lists a neck that's only rounding away from either end, and none that's farther" {
  route = sample([neck(4, 2.09), neck(4, 2.11), neck(4, 0), neck(-0.11, 0), neck(-0.09, 0)])
  expect route.unresolved_necks == [neck(-0.09, 0), neck(4, 0), neck(4, 2.09)]
}
