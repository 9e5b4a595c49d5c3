// The rules in NOTES.md, as checks against the model.

import graph
import ../axis/axis { Axis }
import ../axis/line { AxisPoint, Line }
import ../shape/plane { Point }
import ../shape/polygon { Polygon }
import ./model
import ./points { mixed, nearest_on }

// What rounding alone may add to an error.
pub fn rounding(polygon: Polygon) -> F64 {
  1e-14 * (polygon.outline.map(point => point.max_abs_component()).max() else 0.0)
}

// Rules 1 and 2, at the line's points and between them.
pub fn expect_down_the_middle(polygon: Polygon, line: Line, accuracy: F64) {
  border = model.edges(polygon)
  noise = rounding(polygon)
  for at, sides in line.sides {
    (start, end) = (line.points[at], line.points[at + 1])
    for share in [0.0, 0.2, 0.5, 0.8, 1.0] {
      position = start.position.mix(end.position, share)
      half_width = start.half_width + (end.half_width - start.half_width) * share
      if half_width > noise { expect model.is_inside(border, position) }

      tolerance = if 0.0 < share < 1.0 { accuracy + noise } else { noise }
      to_left = model.contact(polygon, sides.left, position) - position
      to_right = model.contact(polygon, sides.right, position) - position
      expect model.clearance(border, position).is_near(half_width, tolerance)
      expect to_left.length().is_near(half_width, tolerance)
      expect to_right.length().is_near(half_width, tolerance)

      (heading, across) = (end.position - start.position, to_left - to_right)
      expect sides.left != sides.right
      expect heading.cross(across) >= -noise * (heading.length() + across.length())
    }
  }
}

// Rules 3 and 4. A graph in one piece has a loop for each branch beyond those of a tree.
pub fn expect_whole(polygon: Polygon, axis: Axis) {
  var pieces = graph.UnionFind.new(), loops = 0
  for branch in axis.branches {
    expect branch.line.points.first() == axis.nodes[branch.from]
    expect branch.line.points.last() == axis.nodes[branch.to]
    if not pieces.union(branch.from, branch.to) { loops += 1 }
  }

  for node in 0..axis.nodes.size { expect pieces.find(node) == pieces.find(0) }
  expect loops == polygon.holes.size and axis.loop_count == loops
}

// Rule 4 as it's drawn: of any two rings, some loop goes around just one.
//
// It takes two copies of the graph, and has a branch pass from one to the other wherever it crosses
// a ray from either ring. Only such a loop can join the copies.
pub fn expect_loop_around_each_hole(polygon: Polygon, axis: Axis) {
  crosses_ray = polygon.rings().map(ring => {
    axis.branches.map(branch => model.is_inside(steps_of(branch.line), ring[0]))
  })

  for ring, first in crosses_ray {
    for second in crosses_ray[..ring] {
      var pieces = graph.UnionFind.new()
      for at, branch in axis.branches {
        twist = Int(first[at] != second[at])
        _ = pieces.union(2 * branch.from, 2 * branch.to + twist)
        _ = pieces.union(2 * branch.from + 1, 2 * branch.to + 1 - twist)
      }

      expect pieces.find(0) == pieces.find(1)
    }
  }
}

// The rest of rule 1. Grows a disc from the middle of each edge until it touches something else,
// and expects the graph to pass through its center.
pub fn expect_nothing_missing(polygon: Polygon, axis: Axis, accuracy: F64) {
  border = model.edges(polygon)
  steps = axis.branches.flat_map(branch => steps_of(branch.line))
  for edge in border.filter(edge => edge.start != edge.end) {
    center = model.center_of_disc_on(border, edge, rounding(polygon))
    expect model.clearance(steps, center) <= accuracy + 1e-3
  }
}

pub fn steps_of(line: Line) -> List<model.Edge> {
  points = line.points.map(point => point.position)
  List.filled_by(points.size - 1, index => {
    model.Edge { ring: 0, index, start: points[index], end: points[index + 1] }
  })
}

// A place joins the axis where this is least.
pub fn gap(place: Point, point: AxisPoint) -> F64 {
  (point.position - place).length() - point.half_width
}

// The gap has only one dip along a step, so this closes in on that from both ends.
pub fn least_gap(axis: Axis, place: Point) -> F64 {
  var least = gap(place, axis.nodes[0])
  for branch in axis.branches {
    for at in 1..branch.line.points.size {
      var a = branch.line.points[at - 1], b = branch.line.points[at]
      for _ in 0..70 {
        if gap(place, a) - 2.0 * (b.position - a.position).length() > least { break }
        (near_a, near_b) = (mixed(a, b, 1.0 / 3.0), mixed(a, b, 2.0 / 3.0))
        if gap(place, near_a) < gap(place, near_b) { b = near_b } else { a = near_a }
      }

      least = min(least, min(gap(place, a), gap(place, b)))
    }
  }

  least
}

// Rule 13. Returns where in the line each of the thinned points is.
pub fn expect_thinned(line: Line, thinned: [AxisPoint], tolerance: F64) -> List<Size> {
  points = line.points
  expect thinned.first() == points.first() and thinned.last() == points.last()
  expect (thinned.size == 1) == (points.size == 1)

  noise = 1e-14 * (points.map(point => point.position.max_abs_component()).max() else 0.0)
  var kept: List<Size> = [0]
  for next in 1..thinned.size {
    from = kept[next - 1]
    found = points[from + 1..].find(thinned[next]) else panic("a point is new, or out of order")
    to = if next == thinned.size - 1 { points.size - 1 } else { from + 1 + found }
    for point in points[from + 1..to] {
      spot = nearest_on(points[from], points[to], point.position)
      expect (point.position - spot.position).length() <= tolerance + noise
      expect (point.half_width - spot.half_width).abs() <= tolerance + noise
    }

    kept.push(to)
  }

  kept
}

// Rule 14. No step that replaces a stretch of the line touches the border, other than at a tip, and
// no corner lies between the two.
pub fn expect_no_land_skipped(polygon: Polygon, line: Line, kept: [Size]) {
  (border, steps, noise) = (model.edges(polygon), steps_of(line), rounding(polygon))
  for next in 1..kept.size {
    stretch = copy steps[kept[next - 1]..kept[next]]
    if stretch.size == 1 { continue }

    (start, end) = (stretch[0].start, stretch[stretch.size - 1].end)
    step = model.Edge { ring: 0, index: 0, start, end }
    (middle, circuit) = (start.mix(end, 0.5), stretch + [step])
    expect model.is_inside(border, middle) and model.clearance(border, middle) > noise
    for edge in border {
      if [start, end].all(tip => model.clearance([edge], tip) > noise) {
        expect not (edge.separates(step) and step.separates(edge))
      }

      if [start, end].all(tip => (edge.start - tip).length() > noise) {
        expect model.clearance([step], edge.start) > noise
        expect not model.is_inside(circuit, edge.start)
      }
    }
  }
}
