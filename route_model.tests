// Compares routes through generated shapes with a slow and plain model. That has a node for every
// point of the axis, and a link for every step of a line.

import random { Rng }
import ./centerlines { Axis, AxisPoint, Point, Polygon, Route, RouteKind, Sides, medial_axis }
import ./helpers/model
import ./helpers/points { is_near, mixed, nearest_on }
import ./helpers/rules
import ./helpers/shapes { Family, Treatment, one_of }

// One step of a line.
type Leg { start: AxisPoint, end: AxisPoint, sides: Sides }
type Link { from: Size, to: Size, length: F64, half_width: F64 }
type Model { legs: List<Leg>, nodes: List<AxisPoint>, links: List<Link> }

fn Leg.reversed(self) -> Leg {
  Leg { start: @end, end: @start, sides: Sides { left: @sides.right, right: @sides.left } }
}

fn Leg.length(self) -> F64 { (@end.position - @start.position).length() }

fn legs_of(points: [AxisPoint], sides: [Sides]) -> List<Leg> {
  List.filled_by(sides.size, at => Leg { start: points[at], end: points[at + 1], sides: sides[at] })
}

// Expects the joins to be on the axis, and cuts it there.
fn Model.new(axis: Axis, joins: [AxisPoint], noise: F64) -> Model {
  var nodes = copy axis.nodes, legs = List<Leg>(), pairs = List<(Size, Size)>()
  for branch in axis.branches {
    var from = branch.from
    for at, leg in legs_of(branch.line.points, branch.line.sides) {
      is_last = at == branch.line.sides.size - 1
      to = if is_last { branch.to } else { nodes.size }
      if not is_last { nodes.push(leg.end) }
      legs.push(leg)
      pairs.push((from, to))
      from = to
    }
  }

  for join in joins {
    if nodes.has(join) { continue }

    nearest = legs.map(leg => nearest_on(leg.start, leg.end, join.position))
    at = nearest.find_min_by(point => (point.position - join.position).length())
      else panic("a join is off the axis")
    expect is_near(nearest[at], join, noise)
    legs.push(Leg { ..legs[at], start: join })
    pairs.push((nodes.size, pairs[at].1))
    legs[at].end = join
    pairs[at].1 = nodes.size
    nodes.push(join)
  }

  var links = List<Link>()
  for at, (from, to) in pairs {
    half_width = min(nodes[from].half_width, nodes[to].half_width)
    links.push(Link { from, to, length: legs[at].length(), half_width })
  }

  links += links.reversed().map(link => Link { ..link, from: link.to, to: link.from })
  Model { legs, nodes, links }
}

fn number_in(nodes: [AxisPoint], point: AxisPoint) -> Size {
  nodes.find(point) else panic("a point is off the axis")
}

// Returns the least cost of a way to each node, by improving on them until none can be improved.
fn Model.costs(self, start: AxisPoint, first: F64, after: fn(F64, Link) -> F64) -> List<F64> {
  var costs = List.filled(@nodes.size, F64.infinity())
  costs[number_in(@nodes, start)] = first
  loop {
    before = copy costs
    for link in @links {
      costs[link.to] = min(costs[link.to], after(costs[link.from], link))
    }

    if costs == before { return costs }
  }
}

// It's infinite if no way is wide enough.
fn Model.least_length(self, start: AxisPoint, end: AxisPoint, min_half_width: F64) -> F64 {
  if start.half_width < min_half_width { return F64.infinity() }

  lengths = @costs(start, 0.0, (length, link) => {
    if link.half_width >= min_half_width { length + link.length } else { F64.infinity() }
  })

  lengths[number_in(@nodes, end)]
}

// For each node, how wide a way to it can be at its narrowest.
fn Model.widest_from(self, start: AxisPoint) -> List<F64> {
  @costs(start, -start.half_width, (cost, link) => max(cost, -link.half_width)).map(cost => -cost)
}

fn narrowest(points: [AxisPoint]) -> F64 {
  points.map(point => point.half_width).min() else panic("a line has a point")
}

fn ends(route: Route) -> [AxisPoint; 2] {
  [route.line.points[0], route.line.points[route.line.sides.size]]
}

// Rule 10, and what a route says of itself.
fn expect_on_the_axis(route: Route, plain: Model, noise: F64) {
  var unused = copy plain.legs, passed = 0.0
  for leg in legs_of(route.line.points, route.line.sides) {
    at = unused.find_where(other => other == leg or other == leg.reversed())
      else panic("a step is off the axis, or is taken twice")
    unused.remove(at)

    if leg.length() > 1e-6 {
      mark = route.at(passed + 0.3 * leg.length()) else panic("expected a point")
      found = AxisPoint { position: mark.position, half_width: mark.half_width }
      expect is_near(found, mixed(leg.start, leg.end, 0.3), noise)
      expect mark.sides == leg.sides
    }

    passed += leg.length()
  }

  expect route.length.is_near(passed, noise)
  expect route.line.points.has(route.narrowest)
  expect route.narrowest.half_width == narrowest(route.line.points)
}

// Returns which of a route's points is at this place. Its ends may be rounding away.
fn point_number(route: Route, place: Point, rounding: F64) -> Size? {
  positions = route.line.points.map(point => point.position)
  for end in [0, positions.size - 1] {
    if (positions[end] - place).length() <= rounding { return end }
  }

  positions.find(place)
}

// Rule 8, as it applies to a route.
fn expect_necks_listed(route: Route, axis: Axis, rounding: F64) {
  met = axis.unresolved_necks.filter(
    neck => point_number(route, neck.position, rounding) is not none
  )
  expect route.unresolved_necks
    == met.sorted_by(neck => point_number(route, neck.position, rounding) else 0)
  for neck in axis.unresolved_necks {
    expect met.has(neck) or model.clearance(rules.steps_of(route.line), neck.position) > 0.0
  }
}

fn expect_widest_between_any_two_points(channel: Route, plain: Model, noise: F64) {
  points = channel.line.points
  for first, start in points {
    widest = plain.widest_from(start)
    for last in first..points.size {
      expect narrowest(points[first..last + 1])
        >= widest[number_in(plain.nodes, points[last])] - noise
    }
  }
}

fn expect_only_wider_detours(channel: Route, shortest: Route, margin: F64) {
  (points, direct) = (channel.line.points, shortest.line.points)
  var left_at = 0, direct_at = 0
  for at, point in points {
    meeting = direct.find_where(other => other.position == point.position) else continue
    if at > left_at + 1 {
      avoided = direct[min(direct_at, meeting)..max(direct_at, meeting) + 1]
      expect narrowest(points[left_at..at + 1]) > narrowest(avoided) + margin
    }

    (left_at, direct_at) = (at, meeting)
  }
}

// Either a point of the axis, or a place on or near the border.
fn any_place(polygon: Polygon, axis: Axis, edit rng: Rng) -> Point {
  if rng.below(5) == 0 { return axis.nodes[rng.below(axis.nodes.size)].position }

  border = model.edges(polygon)
  edge = border[rng.below(border.size)]
  offset = Point { x: rng.float() - 0.5, y: rng.float() - 0.5 } * one_of([0.0, 1.0, 6.0], edit rng)
  edge.start.mix(edge.end, F64(rng.below(4)) / 4.0) + offset
}

fn expect_routes_as_modeled(polygon: Polygon, edit rng: Rng) {
  whole = medial_axis(polygon, accuracy: one_of([0.05, 0.6, 100.0], edit rng))
  axis = whole.pruned(one_of([0.0, 1.0, F64.infinity()], edit rng))
  (from, to) = (any_place(polygon, whole, edit rng), any_place(polygon, whole, edit rng))
  (shortest, channel) = (axis.route(from, to, :shortest), axis.route(from, to, :main_channel))

  noise = 4.0 * rules.rounding(polygon)
  [start, end] = ends(shortest)
  expect ends(channel) == [start, end]
  expect rules.gap(from, start).is_near(rules.least_gap(axis, from), 1e-9 + noise)
  expect rules.gap(to, end).is_near(rules.least_gap(axis, to), 1e-9 + noise)

  plain = Model.new(axis, [start, end], noise)
  for route in [shortest, channel] {
    expect_on_the_axis(route, plain, noise)
    expect_necks_listed(route, axis, rules.rounding(polygon))
  }

  expect shortest.length.is_near(plain.least_length(start, end, 0.0), noise)
  expect_widest_between_any_two_points(channel, plain, noise)
  expect_only_wider_detours(channel, shortest, margin: rules.rounding(polygon) / 2.0)

  // Rules 11 and 12, for boats that just fit each route, that just don't, and others.
  for route in [shortest, channel] {
    fit = route.narrowest.half_width
    for least in [fit, fit.nextafter(100.0), 1.5 * rng.float()] {
      if least <= channel.narrowest.half_width {
        expect axis.route(from, to, :main_channel, least) == channel
      } else {
        expect axis.route(from, to, :main_channel, least) fails :too_narrow(_)
      }

      least_length = plain.least_length(start, end, least)
      boat = axis.route(from, to, :shortest, least) catch :too_narrow(point) {
        expect point == channel.narrowest and least_length == F64.infinity()
        continue
      }

      expect ends(boat) == [start, end] and narrowest(boat.line.points) >= least
      expect boat.length.is_near(least_length, noise)
      expect_on_the_axis(boat, plain, noise)
      expect_necks_listed(boat, axis, rules.rounding(polygon))
      expect axis.route(from, to, :shortest, boat.narrowest.half_width) == boat
    }
  }
}

test "routes through any shape agree with the model" (seed: u32) {
  var rng = random.new(seed)
  polygon = shapes.generated(each(Family.all), one_of(Treatment.all, edit rng), seed)
  expect_routes_as_modeled(polygon, edit rng)
}

test "routes through canals that are full of ties agree with the model" (seed: u32) {
  var rng = random.new(seed)
  polygon = shapes.treated(shapes.canals(edit rng), each(Treatment.all), edit rng)
  expect_routes_as_modeled(polygon, edit rng)
}

test "a route with no least half-width gets through gaps that are lost in rounding" (seed: u32) {
  var rng = random.new(seed)
  valid = shapes.generated(:lattice, :untouched, seed)
  for _ in 0..8 {
    polygon = shapes.turned_by(shapes.with_random_change(valid, edit rng), 7.0 * rng.float())
    axis = medial_axis(polygon, 0.01) catch _ { continue }
    for neck in axis.unresolved_necks {
      route = axis.route(neck.position, any_place(polygon, axis, edit rng), each(RouteKind.all))
      expect route.narrowest.half_width >= 0.0
    }
  }
}

// The places are the neck's own position, and others that are only rounding away from it.
fn expect_routes_to_list_their_necks(polygon: Polygon, whole: Axis, edit rng: Rng) {
  axis = whole.pruned(one_of([0.0, 1.0, F64.infinity()], edit rng))
  positions = axis.lines().flat_map(line => line.points.map(point => point.position))
  for neck in axis.unresolved_necks.filter(neck => positions.has(neck.position)) {
    slip = shapes.heading(7.0 * rng.float()) * rules.rounding(polygon) * F64(rng.below(3)) / 4.0
    (here, there) = (neck.position + slip, any_place(polygon, whole, edit rng))
    for (from, to) in [(here, there), (there, here), (here, here)] {
      listed = axis.route(from, to, one_of(RouteKind.all, edit rng)).unresolved_necks
      expect listed.count(each => each == neck) == axis.unresolved_necks.count(each => each == neck)
    }
  }
}

test "a route that starts or ends at a neck lists it" (seed: u32) {
  var rng = random.new(seed)
  polygon = shapes.generated(each(Family.all), one_of(Treatment.all, edit rng), seed)
  expect_routes_to_list_their_necks(polygon, medial_axis(polygon, 3.0), edit rng)
}

test "a route that starts or ends at a neck lists it, however thin that is" (seed: u32) {
  var rng = random.new(seed)
  (gap, base) = (0.1.powi(rng.below(15)), 9.0 * 0.1.powi(rng.below(4)))
  half = shapes.ring([-10, -10, -base, -10, 0, -gap, base, -10, 10, -10])
  polygon =
    shapes.turned_by(Polygon { outline: half + half.map(point => -point) }, 7.0 * rng.float())
  expect_routes_to_list_their_necks(polygon, medial_axis(polygon, 3.0), edit rng)
}
