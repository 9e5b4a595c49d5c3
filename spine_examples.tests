// Spines of shapes whose answers are known. spine_model.tests compares others with a slow model.

import random
import ./centerlines { Axis, Line, Place, Point, Polygon, Sides, medial_axis }
import ./helpers/points { is_at }
import ./helpers/rules
import ./helpers/shapes { box, letter_l, moved, ring, round_ring, solid, subdivided }
import ./shape/plane

fn tips_of(axis: Axis) -> List<Point> {
  var tips = List<Point>()
  for at, node in axis.nodes {
    degree = axis.branches.sum(branch => Int(branch.from == at) + Int(branch.to == at))
    if degree <= 1 { tips.push(node.position) }
  }

  tips
}

// Expects the spine to have a loop for each hole, and just these tips, given as x, y, x, y. A spine
// of one point has that as its only tip. The shape is turned by the angle, and the spine is turned
// back.
fn expect_tips(polygon: Polygon, expected: [F64], angle: F64 = 0.0, accuracy: F64 = 0.01) {
  spine = medial_axis(shapes.turned_by(polygon, angle), accuracy).spine()
  (back, ends) = (shapes.heading(-angle), ring(expected))
  tips = tips_of(spine).map(tip => tip.rotate(back))
  expect spine.loop_count == polygon.holes.size and tips.size == ends.size
  for Point { x, y } in ends { expect tips.any(tip => is_at(tip, x, y)) }

  // Without holes it's one line. If that ends where it starts, it mustn't go anywhere else.
  if not polygon.holes.is_empty() { return }
  [line] = spine.lines() else panic("expected one line")
  if ends.all(end => end == ends[0]) {
    expect line.points.all(point => is_at(point.position.rotate(back), ends[0].x, ends[0].y))
  }
}

test "a rectangle's spine runs between its long edges" {
  spine = medial_axis(Polygon { outline: box(0, 0, 10, 2) }, 0.01).spine()
  [found] = spine.lines() else panic("expected one line")
  eastward = if found.points[0].position.x < 5.0 { found } else { found.reversed() }

  expect eastward.points.map(point => point.position) == ring([1, 1, 9, 1])
  expect eastward.points.all(point => point.half_width == 1.0)
  (top, bottom) = (Place { ring: 0, index: 2 }, Place { ring: 0, index: 0 })
  expect eastward.sides == [Sides { left: :edge(top), right: :edge(bottom) }]
  expect spine.branches.map(branch => branch.weight) == [F64.infinity()]
}

test "a triangle's spine joins its two sharpest corners, and the third is a side branch" {
  triangle = solid([0, 0, 4, 0, 0, 3])
  expect_tips(triangle, [4, 0, 0, 3], accuracy: 0.001)

  whole = medial_axis(triangle, 0.001)
  expect whole.area.is_near(6.0, 0.01)
  [fork] = whole.nodes.filter(node => not tips_of(whole).has(node.position))
    else panic("expected one fork")
  expect is_at(fork.position, 1, 1) and fork.half_width.is_near(1.0, 0.01)

  [side] = whole.branches[whole.spine_size..] else panic("expected one side branch")
  expect is_at(whole.nodes[side.to].position, 0, 0) and side.weight.is_near(0.5, 0.01)
  expect whole.pruned(0.4) == whole and whole.pruned(0.6) == whole.spine()
}

test "a figure of eight's spine is three lines between its two forks" {
  eight = Polygon { outline: box(0, 0, 22, 12), holes: [box(2, 2, 10, 10), box(12, 2, 20, 10)] }
  expect_tips(eight, [], accuracy: 0.001)

  spine = medial_axis(eight, 0.001).spine()
  expect spine.area.is_near(136.0, 0.01)
  for Line { points, .. } in spine.lines() {
    ends = [points[0], points[points.size - 1]].sorted_by(end => end.position.y)
    expect is_at(ends[0].position, 11, 1.25) and is_at(ends[1].position, 11, 10.75)
    expect ends.all(end => end.half_width.is_near(1.25, 0.01))
  }

  lengths = spine.lines().map(line => rules.steps_of(line).sum(step => step.length()))
  expect lengths.size == 3 and lengths.count(length => length.is_near(9.5, 0.01)) == 1
  expect lengths.count(length => length.is_near(29.49, 0.01)) == 2
}

test "the spine stops short of a blunt end, and runs into a sharp one" {
  expect_tips(letter_l(), [1, 9, 9, 1])
  expect_tips(solid([0, -1, 20, 0, 0, 1]), [0.951, 0, 20, 0])
  expect_tips(Polygon { outline: box(0, 0, 2.4, 2) }, [1, 1, 1.4, 1])
}

test "the spine takes the two largest arms" {
  tee = solid([-9, 0, 3, 0, 3, 2, 1, 2, 1, 7, -1, 7, -1, 2, -9, 2])
  expect_tips(tee, [-8, 1, 0, 6])
}

fn bar_with_a_hair() -> Polygon {
  solid([0, 0, 100, 0, 100, 10, 93.1, 10, 93.1, 18, 93, 18, 93, 10, 0, 10])
}

test "the spine passes by a hair, however the bar is turned or its edges are divided" {
  expect_tips(subdivided(bar_with_a_hair(), each(1, 3)), [5, 5, 95, 5], angle: each(0.0, 0.3))
}

test "a hair is a side branch with its own weight" {
  whole = medial_axis(bar_with_a_hair(), 0.01)
  [hair] = whole.branches.filter(branch => is_at(whole.nodes[branch.to].position, 93.05, 17.95))
    else panic("expected one branch up the hair")
  expect hair.weight.is_near(0.8, 0.01)
}

test "a hairy bar has one spine, which takes no hair unless it's in a corner" (seed: u32) {
  var rng = random.new(seed)
  length = 11.0 + 30.0 * rng.float()
  bar = shapes.bar_with_tails(length, max_width: 0.05, edit rng)
  tips = tips_of(medial_axis(bar, 0.01).spine()).flat_map(tip => [tip.x, tip.y].list())
  expect_tips(subdivided(bar, each(1, 3)), tips, angle: each(0.0, 7.0 * rng.float()))

  // A hair's area is at most 3, and the last 2.5 of a corner has more than that.
  has_bare_corners = box(0, 0, length, 10).all(corner => {
    bar.outline.all(point => point == corner or plane.distance(point, corner) > 2.5)
  })

  if has_bare_corners { expect_tips(bar, [5, 5, length - 5.0, 5]) }
}

test "a hair that outweighs the tip of its corner is on the spine" {
  bar = solid([0, 0, 100, 0, 100, 10, 99.5, 10, 99.5, 18, 99.4, 18, 99.4, 10, 0, 10])
  expect_tips(bar, [5, 5, 99.45, 17.95])
}

test "where the limbs start, an arm has to outweigh a blunt end" {
  (top, tip_y) = each((30.0, 28.0), (22.0, 5.2))
  bar = solid([0, 0, 100, 0, 100, 10, 95, 10, 95, top, 91, top, 91, 10, 0, 10])
  expect_tips(bar, [5, 5, 93, tip_y])
}

fn kite() -> Polygon {
  solid([-9, -9, 9, -9, 9, -0.1, 30, -0.1, 30, 0.1, 9, 0.1, 9, 9, -9, 9])
}

test "a large corner counts for more than a thin tail, which pruning can keep" {
  // The tail's opening splits the center into two forks, which are less than 0.001 apart.
  expect_tips(kite(), [0, 0, 0, 0])

  whole = medial_axis(kite(), 0.01)
  expect tips_of(whole.pruned(4.0)).any(tip => is_at(tip, 29.9, 0))
  expect whole.pruned(5.0).nodes.all(node => node.position.x <= 9.0)
}

test "beside a loop, a thin tail counts for more than a large corner" {
  framed = Polygon { ..kite(), holes: [box(-3, -3, 3, 3)] }
  expect_tips(framed, [29.9, 0])
}

// A lake with an island, and a tail 1 wide on its north shore. These points go into its south one.
fn lake_with_a_tail(x: F64, length: F64, south: [F64] = []) -> Polygon {
  tail = ring([x + 1.0, 60, x + 1.0, 60.0 + length, x, 60.0 + length, x, 60])
  outline = ring([0, 60, 0, 0]) + ring(south) + ring([100, 0, 100, 60]) + tail
  Polygon { outline, holes: [box(49, 29, 51, 31)] }
}

test "a lake keeps its river, and only one of two ditches" {
  ditches = [30.0, 0, 30, -30, 31, -30, 31, 0, 60, 0, 60, -30, 61, -30, 61, 0]
  spine = medial_axis(lake_with_a_tail(x: 75, length: 200, south: ditches), 0.001).spine()
  [ditch, river] = tips_of(spine).sorted_by(tip => tip.y) else panic("expected two tips")
  expect spine.loop_count == 1 and is_at(river, 75.5, 259.5)
  expect is_at(ditch, 30.5, -29.5) or is_at(ditch, 60.5, -29.5)
}

test "a lake keeps its river, wherever that opens on its shore" {
  (x, length) = (F64(each(1..99)), each(50.0, 100.0, 200.0))
  expect_tips(lake_with_a_tail(x, length), [x + 0.5, 59.5 + length], accuracy: 0.001)
}

test "a short inlet is only a bulge, wherever it opens on a lake's shore" {
  expect_tips(lake_with_a_tail(F64(each(1..99)), each(5.0, 10.0)), [], accuracy: 0.001)
}

// A lake whose corners are only bulges, with a tail of each of these areas and a short inlet, all
// at random places. Returns it with the ends of the tails.
fn lake_with_tails(areas: [F64], edit rng: random.Rng) -> (Polygon, List<Point>) {
  length = 10.0 * F64(6 + rng.below(5))
  lots = subdivided(Polygon { outline: box(0, 0, length, 60) }, 4).outline
  var order = List.filled_by(lots.size, lot => lot)
  rng.shuffle(edit order)

  var outline = List<Point>(), ends = List.filled(areas.size, Point.zero())
  for lot, start in lots {
    outline.push(start)
    tail = order[lot]
    if tail > areas.size { continue }

    width = (areas.get(tail) else 40.0) / (40.0 + 200.0 * rng.float())
    depth = if tail < areas.size { areas[tail] / width } else { 5.0 }
    along = plane.unit(lots[(lot + 1) % lots.size] - start)
    (across, out) = (along * width, -along.perpendicular())

    // One in four is at the start of its lot, which may put it in the very corner.
    foot = start + along * F64(min(rng.below(4), 1)) * 10.0 * rng.float()
    outline.extend([foot, foot + out * depth, foot + out * depth + across, foot + across])
    if tail < areas.size {
      ends[tail] = foot + out * (depth - width / 2.0) + across / 2.0
    }
  }

  island = box(-1, -1, 1, 1).map(point => point + Point { x: length / 2.0, y: 30 })
  (Polygon { outline, holes: [island] }, ends)
}

// Knows nothing of limbs or caps.
test "a lake's spine ends in its two largest tails, wherever they open" (seed: u32) {
  var rng = random.new(seed)
  areas = [160.0, 120.0, 90.0, 30.0, 10.0]
  (lake, ends) = lake_with_tails(areas[..rng.below(6)], edit rng)
  tips = ends.first_items(2).flat_map(end => [end.x, end.y].list())
  expect_tips(subdivided(lake, each(1, 3)), tips, angle: each(0.0, 7.0 * rng.float()))
}

test "a lake keeps a river in the corner beside the cove that its island is in" (seed: u32) {
  var rng = random.new(seed)
  (south, north) = (1.0 + 25.0 * rng.float(), 1.0 + 57.0 * rng.float())
  outline = ring([0, 60, 0, 0, south, 0, south, -50, south + 1.0, -50, south + 1.0, 0])
    + ring([28, 0, 28, -4, 32, -4, 32, 0, 60, 0, 60, 60])
    + ring([north + 1.0, 60, north + 1.0, 560, north, 560, north, 60])
  lake = Polygon { outline, holes: [box(29.9, -3.1, 30.1, -2.9)] }
  expect_tips(lake, [south + 0.5, -49.5, north + 0.5, 559.5])
}

test "with a hole too, the spine passes by a hair at the far end of a limb" {
  expect_tips(Polygon { ..bar_with_a_hair(), holes: [box(49, 4, 51, 6)] }, [5, 5, 95, 5])
}

fn square_with_a_tail(bottom: F64, top: F64) -> Polygon {
  solid([0, 0, 10, 0, 10, bottom, 90, bottom, 90, top, 10, top, 10, 10, 0, 10])
}

test "a square's tail is on the spine only if it outweighs the corners" {
  angle = each(0.0, 0.3)
  expect_tips(square_with_a_tail(4.9, 5.1), [5, 5, 89.9, 5], angle)
  expect_tips(square_with_a_tail(4.95, 5.05), [5, 5, 5, 5], angle)
}

test "a regular polygon's spine is its center" {
  outline = round_ring(each(3, 4, 5, 6, 64, 301), _ => 1.0)
  for line in medial_axis(Polygon { outline }, 0.01).spine().lines() {
    expect line.points.all(point => point.position.length() < 1e-9)
  }
}

test "a frame's spine is one loop, and a river with an island keeps its ends" {
  frame = Polygon { outline: box(0, 0, 9, 9), holes: [box(2, 2, 7, 7)] }
  [loop_line] = medial_axis(frame, 0.01).spine().lines() else panic("expected one line")
  expect loop_line.points.first() == loop_line.points.last()

  river = Polygon { outline: box(0, 0, 40, 4), holes: [box(10, 1, 12, 3)] }
  expect_tips(river, [2, 2, 38, 2])
}

test "a river keeps both ends when its island is in a cove" {
  outline = ring([0, 0, 100, 0, 100, 4, 52, 4, 52, 10, 48, 10, 48, 4, 0, 4])
  expect_tips(Polygon { outline, holes: [box(49.9, 7, 50.1, 7.2)] }, [2, 2, 98, 2])
}

// A river from x = 0 to 300, with coves and T-shaped tributaries. Its islands may be in any of
// those, or in midstream. What lies beyond them at either end is larger than any tributary.
fn river_with_islands(seed: u32) -> Polygon {
  var rng = random.new(seed), outline = ring([300, 4, 300, 0, 0, 0, 0, 4])
  var spots = ring([24, 2, 95, 1, 205, 3])
  for at in 0..1 + rng.below(5) {
    (x, y) = (100.0 + 20.0 * F64(at), 8.0 + 10.0 * rng.float())
    outline.extend(ring([x - 1.0, 4, x - 1.0, y]))
    spots.extend(ring([x, y - 1.0, x, 5.0]))
    if rng.below(2) == 0 {
      (west, east) = (x - 3.0 - 5.0 * rng.float(), x + 3.0 + 5.0 * rng.float())
      outline.extend(ring([west, y, west, y + 2.0, east, y + 2.0, east, y]))
      spots.extend(ring([west + 0.5, y + 1.0, east - 0.5, y + 1.0]))
    }

    outline.extend(ring([x + 1.0, y, x + 1.0, 4]))
  }

  rng.shuffle(edit spots)
  holes = spots[..1 + rng.below(3)].map(spot => box(0, 0, 0.2, 0.2).map(point => point + spot))
  Polygon { outline, holes }
}

test "a river's spine runs from end to end, wherever its islands are" (seed: u32) {
  spine = medial_axis(river_with_islands(seed), 100.0).spine()
  for end in ring([2, 2, 298, 2]) { expect spine.nodes.any(node => node.position == end) }
}

test "a large tributary takes the place of a short end only if it joins between the loops" {
  outline = ring([0, 0, 100, 0, 100, 4, 52, 4, 52, 24, 48, 24, 48, 4, 0, 4])
  (west, east) = (box(10, 1, 12, 3), box(60, 1, 62, 3))
  expect_tips(Polygon { outline, holes: [west] }, [2, 2, 98, 2])
  expect_tips(Polygon { outline, holes: [west, east] }, [50, 22, 98, 2])
}

test "the spine reaches a second limb that starts near the first one's end" {
  round_end = round_ring(32, _ => 10.0)[..17].map(at => Point { x: 18.0 + at.y, y: 10.0 - at.x })
  outline = round_end + ring([12, 20, 12, 260, 11, 260, 11, 20, 0, 20, 0, 0])
  expect_tips(Polygon { outline, holes: [box(1, 1, 2, 2)] }, [11.5, 259.5, 18, 10])
}

// A bar with an arm, east of which the bar's area is at most 20. A spike makes
// a fork in the middle for the limbs to start from, so that the arm's fork is partway along one.
fn bar_with_an_arm(arm_width: F64, top: F64) -> Polygon {
  arm = ring([10.0 + arm_width, 2, 10.0 + arm_width, top, 10, top, 10, 2])
  spike = ring([0.2, 2, 0, 3, -0.2, 2])
  Polygon { outline: ring([-20, 2, -20, 0, 20, 0, 20, 2]) + arm + spike }
}

test "at a fork in a limb, the spine takes the way with more area" {
  expect_tips(bar_with_an_arm(arm_width: 2, top: 9), [-19, 1, 19, 1])
  expect_tips(bar_with_an_arm(arm_width: 2, top: 11), [-19, 1, 11, 10])
  expect_tips(bar_with_an_arm(arm_width: 0.2, top: 40), [-19, 1, 19, 1])
}

// A frame with three arms, given where each arm ends.
fn frame_with_arms(west: F64, north: F64, east: F64) -> Polygon {
  outline = ring([-4, -4, 4, -4, 4, -1, east, -1, east, 1, 4, 1])
    + ring([4, 4, 1, 4, 1, north, -1, north, -1, 4])
    + ring([-4, 4, -4, 1, west, 1, west, -1, -4, -1])
  Polygon { outline, holes: [box(-2, -2, 2, 2)] }
}

test "beside its loops, the spine has just the two largest limbs" {
  expect_tips(frame_with_arms(-10, 12, 14), [0, 11, 13, 0])
  expect_tips(frame_with_arms(-12, 10, 14), [-11, 0, 13, 0])
  expect_tips(frame_with_arms(-14, 12, 10), [-13, 0, 0, 11])
}

test "the spine doesn't veer toward the small fork in a clipped corner" {
  half = ring([4.8, -1, 5, -0.8, 5, 0.8, 4.8, 1])
  expect_tips(Polygon { outline: half + half.map(point => -point) }, [-4, 0, 4, 0])
}

test "a limb that's just as long as it's wide is all cap, however it's rounded" {
  angle = F64(each(0..12))
  triangle = Polygon { outline: round_ring(3, _ => 1.0) }
  turned = moved(shapes.turned_by(triangle, angle), point => point + 100.0)
  expect_tips(turned, [100, 100])
}
