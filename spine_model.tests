// Compares the spine with a slow model of the rules in NOTES.md. The model is given the whole
// graph, but not its order or its weights, and measures areas on the polygon itself.

import random
import ./centerlines { Axis, AxisPoint, Branch, Line, Polygon, medial_axis }
import ./helpers/model
import ./helpers/rules
import ./helpers/shapes { Family, Treatment, generated, ring, warped }

// A branch, taken in one direction.
data Way { branch: Size, from: Size, to: Size, line: Line }

data Survey { polygon: Polygon, ways_from: List<List<Way>> }

fn Survey.new(polygon: Polygon, axis: Axis) -> Survey {
  var ways_from = List.filled(axis.nodes.size, List<Way>())
  for branch, Branch { from, to, line, .. } in axis.branches {
    ways_from[from].push(Way { branch, from, to, line })
    ways_from[to].push(Way { branch, from: to, to: from, line: line.reversed() })
  }

  Survey { polygon, ways_from }
}

fn Survey.weight(self, way: Way) -> F64 {
  (start, sides) = (way.line.points[0], way.line.sides[0])
  model.area_beyond(@polygon, start.position, sides.left, sides.right)
}

// The nodes on the loops and between them. With no holes, it's the one whose heaviest way is least.
fn Survey.core(self) -> List<Size> {
  if @polygon.holes.is_empty() {
    middle = @ways_from.find_min_by(ways => ways.map(way => @weight(way)).max() else 0.0)
    return [middle else panic("a graph has a node")]
  }

  var nodes = List.filled_by(@ways_from.size, node => Size(node))
  loop {
    inner = nodes.filter(node => @ways_from[node].count(way => nodes.has(way.to)) > 1)
    if inner == nodes { return nodes }
    nodes = inner
  }
}

fn Survey.limb(self, first: Way) -> List<Way> {
  onward = @ways_from[first.to].filter(way => way.branch != first.branch)
  heaviest = onward.min_by(way => -@weight(way)) else return [first]
  [first].list() + @limb(heaviest)
}

// Takes a line apart wherever one of its sides changes.
fn curves_of(line: Line) -> List<Line> {
  var curves = List<Line>(), at = 0
  for sides in line.sides.chunks_by(sides => sides) {
    curves.push(Line { points: line.points[at..at + sides.size + 1], sides })
    at += sides.size
  }

  curves
}

fn end_of(line: Line) -> AxisPoint { line.points[line.sides.size] }

// Measures each curve by its chord.
fn length_of(line: Line) -> F64 {
  curves_of(line).sum(curve => (end_of(curve).position - curve.points[0].position).length())
}

fn cap_start(limb: [Way]) -> Size {
  for at, way in limb {
    width = 2.0 * way.line.points[0].half_width
    if limb[at..].sum(rest => length_of(rest.line)) <= width { return at }
  }

  limb.size
}

// A way from the core to a tip. Its mouth is on `ways[mouth]`, and has this much area beyond it.
data Candidate { ways: List<Way>, mouth: Size, weight: F64 }

// Follows the last of these ways to a tip. A cap may start at any fork from `origin` on.
fn Survey.tails(self, start: [Way], origin: Size) -> List<Candidate> {
  first = start.size - 1
  ways = start[..first] + @limb(start[first])

  var places = List<(F64, Size, Line)>(), passed = 0.0
  for at in first..ways.size {
    for curve in curves_of(ways[at].line) {
      places.push((passed + 2.0 * curve.points[0].half_width, at, curve))
      passed += length_of(curve)
    }
  }

  (_, mouth, line) = places.min_by(place => place.0) else panic("a limb has a curve")
  is_long = origin + cap_start(ways[origin..]) > mouth

  var tails = List<Candidate>()
  if is_long {
    tails.push(Candidate { ways, mouth, weight: @weight(Way { ..ways[mouth], line }) })
  }

  for fork in first + 1..(if is_long { mouth + 1 } else { ways.size }) {
    for rival in @rivals(ways, fork) { tails.extend(@tails(ways[..fork] + [rival], origin)) }
  }

  tails
}

fn Survey.rivals(self, ways: [Way], fork: Size) -> List<Way> {
  @ways_from[ways[fork].from].filter(rival => ways.all(own => own.branch != rival.branch))
}

// The tails that grow from this one, by a way that's heavier than all that lies behind its fork.
fn Survey.offshoots(self, tail: Candidate) -> List<Candidate> {
  var offshoots = List<Candidate>()
  for fork in tail.mouth + 1..tail.ways.size {
    line = tail.ways[fork - 1].line
    (end, sides) = (end_of(line), line.sides[line.sides.size - 1])
    behind =
      model.area(@polygon) - model.area_beyond(@polygon, end.position, sides.left, sides.right)
    for rival in @rivals(tail.ways, fork).filter(rival => @weight(rival) > behind) {
      offshoots.extend(@tails(tail.ways[..fork] + [rival], origin: fork))
    }
  }

  offshoots
}

// Returns the spine's ways from the core to each of its ends, with their caps.
fn Survey.limbs(self, core: [Size]) -> List<List<Way>> {
  starts = core.flat_map(node => @ways_from[node]).filter(way => not core.has(way.to))
  if @polygon.holes.is_empty() {
    return starts.sorted_by(way => -@weight(way)).first_items(2).map(way => @limb(way))
  }

  tails = starts.flat_map(way => @tails([way], origin: 0))
  candidates = tails + tails.flat_map(tail => @offshoots(tail))
  candidates.sorted_by(tail => -tail.weight).first_items(2).map(tail => tail.ways)
}

// Returns the spine's nodes, in order of their numbers.
fn Survey.spine(self) -> List<Size> {
  core = @core()
  limbs = @limbs(core)
  taken = limbs.flat_map(limb => limb.map(way => way.branch))

  var nodes = core
  for limb in limbs {
    passed_by = limb.map(way => @ways_from[way.from].filter(rival => not taken.has(rival.branch)))
    shared = limb.count(way => taken.count(branch => branch == way.branch) > 1)
    cap = max(cap_start(limb), shared)
    in_cap = passed_by[cap..].flat_map(rivals => rivals)

    var end = limb.size
    for at in cap..limb.size {
      is_major =
        passed_by[at].any(rival => in_cap.all(other => 2.0 * @weight(rival) >= @weight(other)))
      if is_major { end = at }
    }

    nodes.extend(limb[..end].map(way => way.to))
  }

  Set.of(nodes).keys().sorted()
}

// Fills in the holes, and puts a speck of an island next to a tip.
fn with_island_in_a_corner(polygon: Polygon, seed: u32) -> Polygon {
  branches = medial_axis(Polygon { ..polygon, holes: [] }, 100.0).branches
  to_tips =
    branches.map(branch => branch.line.reversed()).filter(line => line.points[0].half_width == 0.0)
  [tip, next, ..] = to_tips[Int(seed) % to_tips.size].points else panic("a branch has a step")
  speck = ring([0, 0, 1, 0.1, 0.3, 1]).map(point => point * next.half_width * 0.01)
  Polygon { ..polygon, holes: [speck.map(point => point + tip.position.mix(next.position, 0.1))] }
}

test "the spine is the one that a slow model chooses" (seed: u32) {
  // A tie may go either way, so these shapes have none.
  plain = warped(generated(each(Family.all), :untouched, seed))
  polygon = if each(false, true) { with_island_in_a_corner(plain, seed) } else { plain }
  whole = medial_axis(polygon, 100.0)
  nodes = Survey.new(polygon, whole).spine()
  expect whole.spine().nodes == nodes.map(node => whole.nodes[node])
  expect whole.spine().branches
    == whole.branches.filter(branch => nodes.has(branch.from) and nodes.has(branch.to))
}

test "however its ties go, the spine has at most two tips" (seed: u32) {
  polygon = generated(each(Family.all), each(Treatment.untouched, :turned), seed)
  survey = Survey.new(polygon, medial_axis(polygon, 100.0).spine())
  expect survey.ways_from.count(ways => ways.size == 1) <= 2
}

// Knows nothing of limbs or caps, and holds however the ties go.
fn expect_one_line_by_area(polygon: Polygon) {
  whole = medial_axis(polygon, 100.0)
  expect whole.spine().lines().size == 1

  perimeter = model.edges(polygon).sum(edge => edge.length())
  noise = rules.rounding(polygon) * perimeter
  survey = Survey.new(polygon, whole)
  for ways in survey.ways_from {
    taken = ways.filter(way => way.branch < whole.spine_size)
    if taken.size < 2 { continue }

    for passed_by in ways.filter(way => way.branch >= whole.spine_size) {
      for way in taken {
        expect survey.weight(passed_by) <= survey.weight(way) + noise
      }
    }
  }
}

test "without holes, the spine never passes by a way with more area" (seed: u32) {
  polygon = generated(each(Family.all), each(Treatment.all), seed)
  expect_one_line_by_area(Polygon { ..polygon, holes: [] })
}

test "a tail of any width counts only for its area" (seed: u32) {
  var rng = random.new(seed)
  bar = shapes.bar_with_tails(5.0 + 20.0 * rng.float(), max_width: each(0.5, 4.0), edit rng)
  expect_one_line_by_area(if each(false, true) { shapes.turned_by(bar, 0.3) } else { bar })
}
