// The ways between two places: an axis's branches, cut where those places join them.

import ./axis { Axis, Branch, is_on_a_branch }
import ./chains { Link, Step, are_exits_of, exits_of }
import ./join { Join }
import ./line { AxisPoint, Line, Spot, joined }
import ./search { best_way, leads }

// A branch, or the part of one that's to one side of a join. It may be a single point.
type Stretch { branch: Size, start: Spot, end: Spot }

// Its nodes are the axis's, and then the two joins. Its links are the stretches.
internal type Chart {
  branches: [Branch],
  stretches: List<Stretch>,
  links: List<Link>,
  lengths: List<F64>,
  // Each stretch's half-width at its narrowest.
  half_widths: List<F64>,
  exits: List<List<Step>>,
  start: Size,
  goal: Size,
  rounding: F64,
  // Where each node is, and how wide.
  nodes: ProofOnly<List<AxisPoint>>,
}
  claim are_exits_of(@exits, @links) and @half_widths.size == @links.size
  claim @start < @goal < @nodes.size and are_stretches_for(@links, @stretches, @branches, @nodes)

// The ways run from the first join to the last.
internal fn Chart.new(axis: Axis, first: Join, last: Join) -> Chart {
  proved require first.is_on(axis.branches), last.is_on(axis.branches)

  claim identical(result.branches, axis.branches)
  claim identical(result.nodes[result.start], first.point(axis.branches))
  claim identical(result.nodes[result.goal], last.point(axis.branches))

  (start, goal) = (axis.nodes.size, axis.nodes.size + 1)
  var joins = [(first, start), (last, goal)]
  if last.spot.is_before(first.spot) { joins.swap(0, 1) }
  spec nodes = axis.nodes + [first.point(axis.branches), last.point(axis.branches)]

  // A join cuts its branch even at one end, so that it's always a node of its own.
  var stretches = List<Stretch>(), links = List<Link>()
  for at, branch in axis.branches {
    var spot = Spot.at(0), node = branch.from
    for turn, (join, next) in joins {
      invariant are_stretches_for(links, stretches, axis.branches, nodes)
      invariant branch.line.has(spot)
        and node < nodes.size
        and identical(nodes[node], branch.line.point_at(spot))
      invariant every later in turn..2 { not joins[later].0.spot.is_before(spot) }

      if join.branch != at { continue }
      stretches.push(Stretch { branch: at, start: spot, end: join.spot })
      links.push(Link { from: node, to: next })
      (spot, node) = (join.spot, next)
    }

    stretches.push(Stretch { branch: at, start: spot, end: Spot.at(branch.line.sides.size) })
    links.push(Link { from: node, to: branch.to })
  }

  var lengths = List<F64>(), half_widths = List<F64>()
  for stretch in stretches {
    line = stretch.line(axis.branches)
    lengths.push(line.length())
    half_widths.push(line.narrowest().half_width)
  }

  exits = exits_of(goal + 1, links)
  Chart {
    branches: axis.branches,
    stretches,
    links,
    lengths,
    half_widths,
    exits,
    start,
    goal,
    rounding: axis.rounding,
    nodes: proof_only(nodes),
  }
}

// Returns none if no way is wide enough.
internal fn Chart.shortest(self, min_half_width: F64) -> Line? {
  claim if result is some(line) { @is_route(line) }

  @line_along(try @shortest_way(min_half_width))
}

// Ranks the stretches by their widths, in units of the rounding. Those of the shortest way get a
// little more, so that the channel only leaves it for a way that's wider by more than rounding.
internal fn Chart.main_channel(self) -> Line {
  claim @is_route(result)

  direct = @shortest_way(min_half_width: 0.0) else panic("an axis is in one piece")
  var ranks = @half_widths.map(half_width => (half_width / @rounding).round())
  for step in direct { ranks[step.link] += 1.5 }

  way = best_way(@exits, @lengths, ranks.map(rank => some(rank)), @start, @goal, @links)
  @line_along(way else panic("an axis is in one piece"))
}

fn Chart.shortest_way(self, min_half_width: F64) -> List<Step>? {
  ranks = @half_widths.map(half_width => if half_width < min_half_width { none } else { some(0.0) })
  best_way(@exits, @lengths, ranks, @start, @goal, @links)
}

// Joins that are only rounding apart are the same.
fn Chart.line_along(self, way: [Step]) -> Line {
  proved require leads(way, @start, @goal), every step in way { step.takes_one_of(@links) }

  claim @is_route(result)

  line = joined(way.map(step => @line_of(step)))
  if line.length() > @rounding { line } else { Line.only(line.start()) }
}

fn Chart.line_of(self, step: Step) -> Line {
  proved require step.takes_one_of(@links)

  claim identical(result.start(), @nodes[step.from]) and identical(result.end(), @nodes[step.to])
  claim every stroke in result.strokes() { is_on_a_branch(stroke, @branches) }

  @stretches[step.link].line(@branches).facing(step)
}

fn Stretch.line(self, branches: [Branch]) -> Line {
  proved require @is_part_of(branches)

  branches[@branch].line.between(@start, @end)
}

// Says that a line starts at one join, keeps to the branches, and ends at the other join unless
// it's one point.
internal spec fn Chart.is_route(self, line: Line) -> Bool {
  identical(line.points[0], @nodes[@start])
    and (line.sides.size == 0 or identical(line.points[line.sides.size], @nodes[@goal]))
    and every stroke in line.strokes() { is_on_a_branch(stroke, @branches) }
}

spec fn Stretch.is_part_of(self, branches: [Branch]) -> Bool {
  @branch < branches.size
    and branches[@branch].line.has(@start)
    and branches[@branch].line.has(@end)
    and not @end.is_before(@start)
}

// Says that each link's stretch runs between that link's nodes.
spec fn are_stretches_for(
  links: [Link],
  stretches: [Stretch],
  branches: [Branch],
  nodes: [AxisPoint],
) -> Bool {
  links.size == stretches.size and every at, stretch in stretches {
    stretch.is_part_of(branches)
      and max(links[at].from, links[at].to) < nodes.size
      and identical(branches[stretch.branch].line.point_at(stretch.start), nodes[links[at].from])
      and identical(branches[stretch.branch].line.point_at(stretch.end), nodes[links[at].to])
  }
}
