// Routes through shapes whose answers are known. route_model.tests has the generated ones.

import ./centerlines {
  Axis, AxisPoint, Place, Point, Polygon, Route, RouteKind, Sides, medial_axis,
}
import ./helpers/model
import ./helpers/points { at, is_at }
import ./helpers/rules
import ./helpers/shapes { bar, box, heading, ring, solid, turned_by }

fn axis_of(polygon: Polygon) -> Axis { medial_axis(polygon, 0.001) }

fn positions(route: Route) -> List<Point> { route.line.points.map(point => point.position) }

fn expect_ends(route: Route, from: Point, to: Point, length: F64) {
  points = positions(route)
  expect is_at(points[0], from.x, from.y) and is_at(points[points.size - 1], to.x, to.y)
  expect route.length.is_near(length, 0.01)
}

fn edges(left: Size, right: Size) -> Sides {
  Sides {
    left: :edge(Place { ring: 0, index: left }),
    right: :edge(Place { ring: 0, index: right }),
  }
}

test "a route runs from join to join, with its sides as seen on the way" {
  kind = each(RouteKind.all)
  route = axis_of(bar()).route(at(20, 1), at(70, 9), kind)
  expect_ends(route, at(20, 5), at(70, 5), length: 50)
  expect route.line.sides == [edges(left: 2, right: 0)]
  expect axis_of(bar()).route(at(70, 9), at(20, 1), kind).line == route.line.reversed()

  mark = route.at(10.0) else panic("expected a point")
  expect is_at(mark.position, 30, 5) and mark.half_width == 5.0 and mark.sides == edges(2, 0)
  expect route.at(51.0) is none and route.at(-1.0) is none
}

test "a route isn't drawn out to its places, however the shape is turned" {
  kind = each(RouteKind.all)
  angle = F64(each(0..12))
  (from, to) = (at(0, 5).rotate(heading(angle)), at(130, 5).rotate(heading(angle)))
  route = axis_of(turned_by(bar(), angle)).route(from, to, kind)
  expect_ends(route, at(5, 5).rotate(heading(angle)), at(95, 5).rotate(heading(angle)), length: 90)
  expect route.line.sides == [edges(left: 2, right: 0)]
}

test "places with the same join have a route of one point, however the shape is turned" {
  kind = each(RouteKind.all)
  angle = F64(each(0..12))
  (from, to) = (at(50, 1).rotate(heading(angle)), at(50, 9).rotate(heading(angle)))
  route = axis_of(turned_by(bar(), angle)).route(from, to, kind)
  [only] = positions(route) else panic("expected one point")
  expect is_at(only.rotate(heading(-angle)), 50, 5) and route.length == 0.0
}

test "a route uses only what its axis still has" {
  kind = each(RouteKind.all)
  whole = axis_of(bar())
  expect_ends(whole.route(at(0, 0), at(50, 5), kind), at(0, 0), at(50, 5), length: 52.07)
  expect_ends(whole.spine().route(at(0, 0), at(50, 5), kind), at(5, 5), at(50, 5), length: 45)

  center = axis_of(Polygon { outline: box(0, 0, 10, 10) }).spine()
  expect positions(center.route(at(0, 0), each(at(0, 0), at(9, 2), at(-50, 70)), kind))
    == [at(5, 5)]
}

test "a route from a lake's shore to the creek behind it goes the long way" {
  kind = each(RouteKind.all)
  route = axis_of(shapes.lake_with_a_creek()).route(at(50, 39), at(50, 43), kind)
  expect_ends(route, at(50, 20), at(50, 43), length: 109.45)
  expect route.narrowest.half_width.is_near(1.0, 0.01)
}

test "a place in an arm that the spine hasn't got joins it across land" {
  hook = solid([0, 0, 200, 0, 200, 40, 54, 40, 54, 44, 150, 44, 150, 48, 50, 48, 50, 40, 0, 40])
  (whole, from, to, kind) = (axis_of(hook), at(140, 46), at(180, 20), each(RouteKind.all))
  route = whole.route(from, to, kind)
  expect_ends(route, from, to, length: 241.36)
  expect route.narrowest.half_width.is_near(2.0, 0.01)
  expect_ends(whole.spine().route(from, to, kind), at(140, 20), to, length: 40)
}

fn frame() -> Polygon {
  Polygon { outline: box(0, 0, 30, 30), holes: [box(2, 2, 28, 28)] }
}

test "a route takes the short way round an even frame, however it's turned" {
  kind = each(RouteKind.all)
  angle = each(0.0, 0.3, 1.0, 2.0, 3.0, 4.0, 5.0)
  (from, to) = (at(10, 1).rotate(heading(angle)), at(20, 1).rotate(heading(angle)))
  axis = axis_of(turned_by(frame(), angle))
  expect_ends(each(axis, axis.spine()).route(from, to, kind), from, to, length: 10)
}

fn notched_frame() -> Axis {
  hole = ring([2, 2, 14, 2, 15, 1, 16, 2, 28, 2, 28, 28, 2, 28])
  axis_of(Polygon { ..frame(), holes: [hole] })
}

test "a notch sends the main channel the other way round a frame" {
  shortest = notched_frame().route(at(10, 1), at(20, 1), :shortest)
  expect shortest.length.is_near(10.19, 0.01) and is_at(shortest.narrowest.position, 15, 0.5)
  expect_ends(
    notched_frame().route(at(10, 1), at(20, 1), :main_channel),
    at(10, 1),
    at(20, 1),
    100.81,
  )
}

// A lake whose island has a chute to its south. These points go into the lake's east shore.
fn lake_with_a_chute(east: [F64] = []) -> Axis {
  outline = ring([0, 0, 100, 0]) + ring(east) + ring([100, 60, 0, 60])
  axis_of(Polygon { outline, holes: [box(20, 4, 80, 40)] })
}

fn lake_with_a_gorge() -> Axis { lake_with_a_chute([100, 14, 140, 14, 140, 16, 100, 16]) }

fn passes(route: Route, place: Point) -> Bool {
  model.clearance(rules.steps_of(route.line), place) <= 0.01
}

fn expect_way(route: Route, through: Point, length: F64, half_width: F64) {
  expect passes(route, through) and route.length.is_near(length, 0.01)
  expect route.narrowest.half_width.is_near(half_width, 0.01)
}

test "the shortest route takes the chute, and the main channel the island's wider side" {
  (axis, from, to) = (lake_with_a_chute(), at(10, 15), at(90, 15))
  expect_way(axis.route(from, to, :shortest), at(50, 2), length: 96.15, half_width: 2)
  expect_way(axis.route(from, to, :main_channel), at(50, 50), length: 144.06, half_width: 10)
}

test "a gorge further on doesn't send the main channel down the chute" {
  (axis, from, to) = (lake_with_a_gorge(), at(10, 15), at(130, 15))
  expect_way(axis.route(from, to, :shortest), at(50, 2), length: 136.13, half_width: 1)
  expect_way(axis.route(from, to, :main_channel), at(50, 50), length: 184.04, half_width: 1)
}

test "among even canals, the main channel goes just round the block that's pinched" {
  var blocks = List.filled_by(25, i => {
    (x, y) = (F64(2 + 10 * (i % 5)), F64(2 + 10 * (i / 5)))
    box(x, y, x + 8.0, y + 8.0)
  })

  blocks[12].insert(1, at(26, 21))
  angle = each(0.0, 0.3)
  axis = axis_of(turned_by(Polygon { outline: box(0, 0, 52, 52), holes: blocks }, angle))
  (from, to) = (at(5, 21).rotate(heading(angle)), at(47, 21).rotate(heading(angle)))
  channel = axis.route(from, to, :main_channel)
  expect channel.narrowest.half_width.is_near(1.0, 1e-9) and 52.0 < channel.length < 63.0
}

test "among nearly even canals, a boat that just fits the main channel can go straight" {
  blocks = List.filled_by(400, i => {
    (x, y) = (F64(2 + 10 * (i % 20)), F64(2 + 10 * (i / 20)))
    box(x, y, x + 8.0, y + 8.0)
  })

  angle = 10.0.to_radians()
  town = turned_by(Polygon { outline: box(0, 0, 202, 202), holes: blocks }, angle)
  mapped = shapes.moved(town, corner => corner.map(number => number.round_to(3)))
  spine = medial_axis(mapped, 0.01).spine()

  (from, to) = (at(11, 101).rotate(heading(angle)), at(191, 101).rotate(heading(angle)))
  boat = spine.route(from, to, :main_channel).narrowest.half_width - 0.001
  expect spine.route(from, to, :shortest, min_half_width: boat).length.is_near(180.0, 0.01)
}

test "a huge or tiny lake has the same routes" {
  scale = each(1e-100, 1e97)
  lake = Polygon { outline: box(0, 0, 100, 60), holes: [box(20, 4, 80, 40)] }
  axis = medial_axis(shapes.moved(lake, point => point * scale), 0.001 * scale)
  (kind, length) = each((RouteKind.shortest, 96.15), (RouteKind.main_channel, 144.06))
  route = axis.route(at(10, 15) * scale, at(90, 15) * scale, kind)
  expect (route.length / scale).is_near(length, 0.01)
}

fn notched_strip() -> Axis {
  outline = ring([0, 0, 60, 0, 60, 8, 42, 8, 40, 0.6, 38, 8, 22, 8, 20, 1, 18, 8, 0, 8])
  medial_axis(Polygon { outline }, 0.6)
}

test "a route lists the necks that it passes, in order" {
  kind = each(RouteKind.all)
  (from, to, expected) = each(
    (at(4, 4), at(56, 4), ring([20, 0.5, 40, 0.3])),
    (at(56, 4), at(4, 4), ring([40, 0.3, 20, 0.5])),
    (at(4, 4), at(30, 4), ring([20, 0.5])),
    (at(4, 4), at(20, 0.5), ring([20, 0.5])),
  )
  necks = notched_strip().route(from, to, kind).unresolved_necks
  expect necks.size == expected.size
  for index, Point { x, y } in expected { expect is_at(necks[index].position, x, y) }
  expect is_at(notched_strip().route(at(4, 4), at(56, 4), kind).narrowest.position, 40, 0.3)
}

test "a route to a neck's own position lists that neck" {
  outline = ring([-6, -8, 0, 0, 12, -9, 15, -5, -5, 10, -2, 14, -6, 17, -9, 13, -13, 16, -16, 12])
    + ring([-4, 3, -10, -5])
  axis = medial_axis(Polygon { outline }, 3.0)
  [neck] = axis.unresolved_necks else panic("expected one neck")
  expect is_at(neck.position, -2.5, 5)

  (corner, kind) = (at(-6, -8), each(RouteKind.all))
  (from, to) =
    each((corner, neck.position), (neck.position, corner), (neck.position, neck.position))
  expect axis.route(from, to, kind).unresolved_necks == [neck]
  expect axis.route(corner, at(-1.7, 4.4), kind).unresolved_necks.is_empty()
}

test "a route to a neck that's been pruned off ends short of it, and doesn't list it" {
  pond = solid([0, 0, 100, 0, 100, 10, 50.2, 10, 53, 13, 47, 13, 49.8, 10, 0, 10])
  whole = medial_axis(pond, 0.5)
  [neck] = whole.unresolved_necks else panic("expected one neck")
  expect is_at(neck.position, 50, 10) and neck.half_width.is_near(0.2, 0.01)

  (from, to, kind) = (at(10, 5), at(50, 10), each(RouteKind.all))
  to_neck = whole.route(from, to, kind)
  expect positions(to_neck).last() == neck.position and to_neck.unresolved_necks == [neck]

  // The pond's opening draws the spine a little off the bar's middle.
  on_spine = whole.spine().route(from, to, kind)
  expect_ends(on_spine, from, at(50, 5.002), length: 40)
  expect whole.spine().unresolved_necks == [neck] and on_spine.unresolved_necks.is_empty()
}

test "a route lists a corridor's neck only if it reaches the point where that's reported" {
  half = ring([-9, -3, -3, -3, -3, -0.1, -1, -0.1, 1, -0.1, 3, -0.1, 3, -3, 9, -3])
  axis = medial_axis(Polygon { outline: half + half.map(point => -point) }, 0.5)
  [neck] = axis.unresolved_necks else panic("expected one neck")

  (from, to, kind) = (at(each(-6.0, 6.0), 0), at(each(-2.0, 0.0, 2.0), 0), each(RouteKind.all))
  route = axis.route(from, to, kind)
  expect route.unresolved_necks == if passes(route, neck.position) { [neck] } else { [] }
  expect route.narrowest.half_width.is_near(0.1, 1e-12)
}

test "a place that isn't finite is refused" {
  kind = each(RouteKind.all)
  axis = axis_of(bar())
  expect axis.route(at(F64.nan(), 5), at(50, 5), kind) fails :place_not_finite(_)
  expect axis.route(at(50, 5), at(F64.infinity(), 5), kind) fails :place_not_finite(_)
}

fn too_narrow_at(axis: Axis, from: Point, to: Point, kind: RouteKind, least: F64) -> AxisPoint {
  _ = axis.route(from, to, kind, least) catch :too_narrow(point) { return point }
  panic("expected no way to be wide enough")
}

test "a route's ends have to be wide enough too" {
  (whole, kind) = (axis_of(bar()), each(RouteKind.all))
  (from, to) = each((at(0, 0), at(50, 5)), (at(50, 5), at(0, 0)), (at(0, 0), at(0, 0)))
  expect too_narrow_at(whole, from, to, kind, 1) == AxisPoint { position: at(0, 0), half_width: 0 }
  expect_ends(whole.spine().route(at(0, 0), at(50, 5), kind, 1), at(5, 5), at(50, 5), length: 45)
}

test "an equal half-width is enough for a route, even on an axis of one point" {
  axis = axis_of(Polygon { outline: box(0, 0, each(10.0, 100.0), 10) }).spine()
  (from, to, kind) = (at(20, 1), at(70, 9), each(RouteKind.all))
  expect axis.route(from, to, kind, min_half_width: 5) == axis.route(from, to, kind, -0.0)
  expect too_narrow_at(axis, from, to, kind, 5.0.nextafter(6.0)).half_width == 5.0
}

test "a wide boat's shortest route keeps out of the chute" {
  (axis, from, to) = (lake_with_a_chute(), at(10, 15), at(90, 15))
  shortest = axis.route(from, to, :shortest)
  expect axis.route(from, to, :shortest, shortest.narrowest.half_width) == shortest
  expect axis.route(from, to, :shortest, 3) == axis.route(from, to, :main_channel)
  expect too_narrow_at(axis, from, to, each(RouteKind.all), 11).half_width.is_near(10.0, 0.01)
}

test "a wide boat's shortest route goes the long way round a notched frame" {
  route = notched_frame().route(at(10, 1), at(20, 1), :shortest, min_half_width: 0.8)
  expect_ends(route, at(10, 1), at(20, 1), length: 100.81)
}

test "a route that's too narrow gives the main channel's narrowest point" {
  kind = each(RouteKind.all)
  gorge = too_narrow_at(lake_with_a_gorge(), at(10, 15), at(130, 15), kind, 1.5)
  expect 99.99 <= gorge.position.x <= 130.01 and is_at(gorge.position, gorge.position.x, 15)
  expect gorge.half_width.is_near(1.0, 0.01)

  notch = too_narrow_at(notched_strip(), at(4, 4), at(56, 4), kind, 0.6)
  expect is_at(notch.position, 40, 0.3) and notch.half_width.is_near(0.3, 0.01)
}

test "a least half-width that's negative or not a number is refused, and infinity is too wide" {
  (axis, from, to, kind) = (axis_of(bar()), at(20, 1), at(70, 9), each(RouteKind.all))
  expect axis.route(from, to, kind, each(-1.0, F64.nan())) fails :invalid_min_half_width(_)
  expect axis.route(from, to, kind, F64.infinity()) fails :too_narrow(_)
}

fn refusal(from: Point, min_half_width: F64) -> Text {
  _ = axis_of(bar()).route(from, at(50, 5), :shortest, min_half_width) catch e { return "{e}" }
  "accepted"
}

test "a route is refused in plain words" {
  expect refusal(at(F64.nan(), 5), -1) == "the place (NaN, 5) isn't finite"
  expect refusal(at(0, 0), -1) == "the least half-width has to be 0 or more, not -1"
  expect refusal(at(0, 0), 1) == "no way is wide enough: the half-width is 0 at (0, 0)"
}
