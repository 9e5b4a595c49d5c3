// The rules that every traced graph follows, on generated and awkward polygons.

import random
import ./helpers/model
import ./helpers/rules
import ./helpers/shapes { Family, Treatment, generated, moved, one_of, solid }

test "the graph follows the rules, however it's pruned" (seed: u32) {
  polygon = generated(each(Family.all), each(Treatment.all), seed)
  whole = medial_axis(polygon, 0.02)
  for line in whole.lines() { rules.expect_down_the_middle(polygon, line, 0.02) }
  rules.expect_nothing_missing(polygon, whole, 0.02)
  expect whole.pruned(0.0) == whole

  var weaker = whole
  for min_area in [0.0, 1e-9, 0.3, 2.0, 10.0, F64.infinity()] {
    pruned = whole.pruned(min_area)
    rules.expect_whole(polygon, pruned)
    expect pruned.branches.all(branch => weaker.branches.has(branch))
    weaker = pruned
  }

  expect weaker == whole.spine()
  rules.expect_loop_around_each_hole(polygon, weaker)
  for line in weaker.lines() { rules.expect_down_the_middle(polygon, line, 0.02) }
  if polygon.holes.is_empty() { expect weaker.lines().size == 1 }
}

test "sides keep the caller's numbers in a ring that runs clockwise and repeats points" {
  spine = medial_axis(solid([0, 0, 0, 2, 0, 2, 10, 2, 10, 0, 0, 0]), 0.001).spine()
  [found] = spine.lines() else panic("expected one line")
  eastward = if found.points[0].position.x < 5.0 { found } else { found.reversed() }

  expect eastward.points.map(point => point.position) == shapes.ring([1, 1, 9, 1])
  (top, bottom) = (Place { ring: 0, index: 2 }, Place { ring: 0, index: 4 })
  expect eastward.sides == [Sides { left: :edge(top), right: :edge(bottom) }]
}

test "a side branch weighs what a cut across its start takes off" (seed: u32) {
  polygon = generated(each(Family.all), each(Treatment.untouched, :turned), seed)
  whole = medial_axis(polygon, 0.1)
  for branch in whole.branches[whole.spine_size..] {
    Sides { left, right } = branch.line.sides[0]
    beyond = model.area_beyond(polygon, whole.nodes[branch.from].position, left, right)
    expect branch.weight.is_near(beyond, 1e-9)
  }
}

test "a huge or tiny shape has the same graph" (seed: u32) {
  polygon = generated(:lattice, :untouched, seed)
  scale = 1.0.ldexp(each(-300, 300))
  plain = medial_axis(polygon, 0.1)
  scaled = medial_axis(moved(polygon, point => point * scale), 0.1 * scale)
  expect scaled.branches.size == plain.branches.size
  for node in scaled.nodes {
    expect plain.nodes.any(twin => plane.distance(twin.position, node.position / scale) < 1e-12)
  }
}

// Some of these polygons are spoiled by the rounding that makes them awkward, and are refused.
fn expect_rules_if_valid(polygon: Polygon, accuracy: F64) {
  whole = medial_axis(polygon, accuracy) catch problem {
    expect problem is :edges_meet(_, _) | :hole_outside(_) | :hole_in_hole(_, _)
    return
  }

  rules.expect_whole(polygon, whole)
  for line in whole.lines() { rules.expect_down_the_middle(polygon, line, accuracy) }
  expect whole.area.is_near(model.area(polygon), 1e-9)
}

test "edges as short as a float's last place follow the rules" (seed: u32) {
  var rng = random.new(seed)
  rings = generated(each(Family.all), :untouched, seed).rings().map(points => {
    var stuttered = List<Point>()
    for at, point in points {
      share = one_of([0.0, 1e-300, 3e-16, 1e-15, 1e-12], edit rng)
      stuttered.extend([point, point.mix(points[(at + 1) % points.size], share)])
    }

    stuttered
  })

  expect_rules_if_valid(Polygon { outline: rings[0], holes: rings[1..] }, 0.01)
}

test "rings that miss each other by next to nothing follow the rules" (seed: u32) {
  var rng = random.new(seed)
  valid = generated(:lattice, :untouched, seed)
  for _ in 0..8 {
    jitter = one_of([2e-15, 1e-13, 1e-8], edit rng)
    touching = shapes.with_random_change(valid, edit rng)
    polygon = moved(touching, point => point + Point { x: rng.float(), y: rng.float() } * jitter)
    expect_rules_if_valid(polygon, 0.01)
  }
}

test "a shape that's only a few last places wide follows the rules" (seed: u32) {
  speck = moved(generated(:lattice, :untouched, seed), point => point * F64.epsilon() + 1.0)
  rules.expect_whole(speck, medial_axis(speck, 0.01))
}

test "one disc can touch many corners at once" {
  var on_circle = List<Point>()
  for x in -65..=65 {
    for y in -65..=65 {
      if x * x + y * y == 65 * 65 { on_circle.push(Point { x: F64(x), y: F64(y) }) }
    }
  }

  on_circle.sort_by(point => point.y.atan2(point.x))
  var outline = List<Point>()
  for at, point in on_circle { outline.extend([point, point + on_circle[(at + 1) % 36]]) }

  whole = medial_axis(Polygon { outline }, 0.1)
  expect whole.nodes[0].half_width.is_near(65.0, 1e-12)
  expect whole.branches.size == 36 and whole.branches.all(branch => branch.from == 0)
}

test "the finest accuracy is met" {
  polygon = solid([0, 0, 8, 0, 8, 2.01, 4, 2, 0, 2.01])
  for line in medial_axis(polygon, 8e-12).lines() {
    rules.expect_down_the_middle(polygon, line, 8e-12)
  }
}
