// The medial axis as a graph, and its pruning.
//
// The branches are kept in order of importance, and the nodes in the order that the branches reach
// them. So pruning just shortens the two lists, and what's left keeps its numbers.

part proofs/axis

import ../shape/plane { Point }
import ./chains { Chain, Link, Step, chains_of, times_taken }
import ./chart { Chart }
import ./join { Join }
import ./line { AxisPoint, Line, Stroke, joined }
import ./necks { Neck }
import ./route { Route, RouteKind, RouteProblem }

// A stretch of the axis from one fork or tip to the next.
pub data Branch {
  // The nodes at the start and end of its line. A side branch points away from the spine.
  from: Size,
  to: Size,
  line: Line,
  // How much shape a side branch accounts for: the area beyond a straight cut between the two
  // points of the border that are nearest to its start. On the spine, it's infinite.
  weight: F64,
}

pub type Axis {
  pub readonly nodes: List<AxisPoint>,
  pub readonly branches: List<Branch>,
  // The spine is this many of the first branches.
  pub readonly spine_size: Size,
  pub readonly loop_count: Size,
  // The area of the whole polygon.
  pub readonly area: F64,
  // The whole polygon's necks whose half-width is less than the accuracy, narrowest first.
  pub readonly unresolved_necks: List<Neck>,
  // How far rounding may have moved a point or changed a half-width.
  internal readonly rounding: F64,
}
  claim @loop_count <= @spine_size <= @branches.size
  claim @nodes.size + @loop_count == @branches.size + 1
  claim every at, branch in @branches { is_in_place(branch, at, @spine_size, @loop_count) }
  claim every branch in @branches { joins_its_nodes(branch, @nodes) }
  claim every at, branch in @branches { is_valid_weight(branch.weight, at < @spine_size) }
  claim every at in @spine_size + 1..@branches.size {
    @branches[at - 1].weight >= @branches[at].weight
  }

Axis is Equal

// First comes a tree that reaches every node of the spine, then the branches that close its loops,
// and then the side branches. Each branch but those that close a loop leads to the next new node.
pub fn is_in_place(branch: Branch, at: Size, spine_size: Size, loop_count: Size) -> Bool {
  tree_size = spine_size - loop_count
  if at < tree_size {
    branch.from < branch.to and branch.to == at + 1
  } else if at < spine_size {
    branch.from <= tree_size and branch.to <= tree_size
  } else {
    branch.from < branch.to and branch.to == at + 1 - loop_count
  }
}

fn joins_its_nodes(branch: Branch, nodes: [AxisPoint]) -> Bool {
  max(branch.from, branch.to) < nodes.size
    and branch.line.start().is_exactly(nodes[branch.from])
    and branch.line.end().is_exactly(nodes[branch.to])
}

fn is_valid_weight(weight: F64, is_on_spine: Bool) -> Bool {
  if is_on_spine { weight == F64.infinity() } else { 0.0 <= weight < F64.infinity() }
}

internal fn Axis.new(
  take nodes: List<AxisPoint>,
  take branches: List<Branch>,
  spine_size: Size,
  loop_count: Size,
  area: F64,
  take unresolved_necks: List<Neck>,
  rounding: F64,
) -> Axis {
  require loop_count <= spine_size <= branches.size
  require nodes.size + loop_count == branches.size + 1
  require every at, branch in branches { is_in_place(branch, at, spine_size, loop_count) }
  require every branch in branches { joins_its_nodes(branch, nodes) }
  require every at, branch in branches { is_valid_weight(branch.weight, at < spine_size) }
  require every at in spine_size + 1..branches.size {
    branches[at - 1].weight >= branches[at].weight
  }

  Axis { nodes, branches, spine_size, loop_count, area, unresolved_necks, rounding }
}

// Returns the axis without the side branches that account for less than this much area.
pub fn Axis.pruned(self, min_area: F64) -> Axis {
  require not min_area.is_nan()

  claim never panics
  claim result.is_start_of(self)
  claim every at, branch in @branches {
    (at < result.branches.size) == (at < @spine_size or branch.weight >= min_area)
  }

  var kept = @branches.size
  while kept > @spine_size and not (@branches[kept - 1].weight >= min_area) {
    decreases kept

    kept -= 1
  }

  @first_branches(kept)
}

// Returns the axis without any of its side branches.
pub fn Axis.spine(self) -> Axis {
  claim never panics
  claim result.is_start_of(self) and result.branches.size == @spine_size

  @first_branches(@spine_size)
}

// Joins the branches wherever pruning has left just two at a node. So the spine of a shape without
// holes is one line. An axis that's only a node gives a line of that one point.
pub fn Axis.lines(self) -> List<Line> {
  claim never panics
  claim if @branches.is_empty() {
    result.size == 1 and identical(result[0].points, @nodes)
  } else {
    result.size == @chains().size
      and every at, chain in @chains() { @is_drawn_as(chain, result[at]) }
  }

  // Drawing the lines gives the same picture as drawing the branches.
  claim every stroke: Stroke {
    result.sum(line => stroke.times_in(line.strokes()))
      == @branches.sum(branch => stroke.times_in(branch.line.strokes()))
  }

  if @branches.is_empty() { return [Line { points: @nodes, sides: [] }] }

  chains = @chains()
  lines = chains.map(chain => @line_along(chain))
  proof same_picture(self, chains, lines)
  lines
}

// Returns a route along this axis between any two places. Each joins the axis where its distance
// from the axis, less the half-width there, is least. The route runs from join to join.
//
// It's nowhere narrower than `min_half_width`, which never moves the joins or the main channel.
pub fn Axis.route(self, from: Point, to: Point, kind: RouteKind, min_half_width: F64 = 0.0) -> Route
    fails RouteProblem {
  spec are_finite = from.is_finite() and to.is_finite()

  claim (fails :place_not_finite(_)) == not are_finite
  claim (fails :invalid_min_half_width(_)) == (are_finite and not (min_half_width >= 0.0))
  claim if fails :too_narrow(point) { not (point.half_width >= min_half_width) }

  // No boat runs aground.
  claim if succeeds {
    every point in result.line.points { not (point.half_width < min_half_width) }
  }

  claim if succeeds {
    identical(result.line.start(), @join_of(from))
      and (result.line.sides.size == 0 or identical(result.line.end(), @join_of(to)))
      and every stroke in result.line.strokes() { is_on_a_branch(stroke, @branches) }
  }

  for place in [from, to] {
    if not place.is_finite() { fail :place_not_finite(place) }
  }

  if not (min_half_width >= 0.0) { fail :invalid_min_half_width(min_half_width) }

  // If no way is wide enough, it's the main channel that shows where.
  line = if @branches.is_empty() {
    Line.only(@nodes[0])
  } else {
    chart = Chart.new(self, Join.of(from, self), Join.of(to, self))
    match kind {
      :shortest => chart.shortest(min_half_width) else chart.main_channel()
      :main_channel => chart.main_channel()
    }
  }

  route = Route.new(line, @unresolved_necks, @rounding)
  if not (route.narrowest.half_width >= min_half_width) { fail :too_narrow(route.narrowest) }
  route
}

// Says which branches make up each line.
fn Axis.chains(self) -> List<Chain> {
  claim every at in 0..@branches.size { times_taken(result, at) == 1 }
  claim every chain in result {
    chain.is_path_in(@links()) and chain.stops_just_at_forks(@links())
  }

  chains_of(@nodes.size, @branches.map(branch => Link { from: branch.from, to: branch.to }))
}

fn Axis.line_along(self, chain: Chain) -> Line {
  proved require chain.is_path_in(@links())

  claim @is_drawn_as(chain, result)

  parts = chain.steps.map(step => @line_of(step))
  prove every at, step in chain.steps {
    identical(parts[at].start(), @nodes[step.from]) and identical(parts[at].end(), @nodes[step.to])
  }

  proof flat_map_same(parts, part => part.strokes(), chain.steps, step => @strokes_of(step))
  joined(parts)
}

fn Axis.line_of(self, step: Step) -> Line {
  proved require step.takes_one_of(@links())

  claim identical(result.strokes(), @strokes_of(step))
  claim identical(result.start(), @nodes[step.from]) and identical(result.end(), @nodes[step.to])

  @branches[step.link].line.facing(step)
}

fn Axis.first_branches(self, count: Size) -> Axis {
  proved require @spine_size <= count <= @branches.size

  Axis { ..self, nodes: @nodes[..count + 1 - @loop_count], branches: @branches[..count] }
}

// Says that this axis has the other's spine, area and necks, and its first nodes and branches just
// as they were.
pub spec fn Axis.is_start_of(self, whole: Axis) -> Bool {
  @spine_size == whole.spine_size
    and @loop_count == whole.loop_count
    and identical(@area, whole.area)
    and identical(@unresolved_necks, whole.unresolved_necks)
    and identical(@rounding, whole.rounding)
    and @branches.size <= whole.branches.size
    and @nodes.size <= whole.nodes.size
    and identical(@branches, whole.branches[..@branches.size])
    and identical(@nodes, whole.nodes[..@nodes.size])
}

// Says that a line runs between a chain's end nodes, and is made of its branches and nothing else.
spec fn Axis.is_drawn_as(self, chain: Chain, line: Line) -> Bool {
  identical(line.strokes(), chain.steps.flat_map(step => @strokes_of(step)))
    and max(chain.from, chain.to) < @nodes.size
    and identical(line.points[0], @nodes[chain.from])
    and identical(line.points[line.points.size - 1], @nodes[chain.to])
}

spec fn Axis.join_of(self, place: Point) -> AxisPoint {
  if @branches.size == 0 { @nodes[0] } else { Join.of(place, self).point(@branches) }
}

// Says that a stroke lies along a step of some branch, with the left and right that it has that
// way.
internal spec fn is_on_a_branch(stroke: Stroke, branches: [Branch]) -> Bool {
  any branch in branches {
    branch.line.holds(stroke) or branch.line.holds(stroke.reversed())
  }
}

spec fn Axis.strokes_of(self, step: Step) -> [Stroke] {
  branch = @branches.get(step.link) else return []
  if step.is_backward { branch.line.strokes_backward() } else { branch.line.strokes() }
}

spec fn Axis.links(self) -> [Link] {
  @branches.map(branch => Link { from: branch.from, to: branch.to })
}
