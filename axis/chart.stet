// The ways between two places: an axis's branches, cut where those places join them.

import ../shape/plane { Point }
import ./axis { Axis, Branch }
import ./chains { Link, Step, are_exits_of, exits_of }
import ./join { Join }
import ./line { Line, Spot, joined }
import ./search { best_way }

// A branch, or the part of one that's to one side of a join. It may be a single point.
type Stretch { branch: Size, start: Spot, end: Spot }

// Its nodes are the axis's, and then the two joins. Its links are the stretches.
internal type Chart {
  branches: [Branch],
  stretches: List<Stretch>,
  links: List<Link>,
  lengths: List<F64>,
  // Each stretch's half-width at its narrowest.
  half_widths: List<F64>,
  exits: List<List<Step>>,
  start: Size,
  goal: Size,
  rounding: F64,
}
  claim are_exits_of(@exits, @links) and @half_widths.size == @links.size

internal fn Chart.new(axis: Axis, from: Point, to: Point, rounding: F64) -> Chart {
  (start, goal) = (axis.nodes.size, axis.nodes.size + 1)
  joins = [(from, start), (to, goal)]
    .map(((place, node)) => (Join.of(place, axis.branches, rounding), node))
    .sorted_by(((join, _)) => (join.spot.index, join.spot.share))

  var stretches = List<Stretch>(), links = List<Link>()
  for at, branch in axis.branches {
    var spot = Spot.at(0), node = branch.from
    for (join, next) in joins {
      if join.branch != at { continue }
      stretches.push(Stretch { branch: at, start: spot, end: join.spot })
      links.push(Link { from: node, to: next })
      (spot, node) = (join.spot, next)
    }

    stretches.push(Stretch { branch: at, start: spot, end: Spot.at(branch.line.sides.size) })
    links.push(Link { from: node, to: branch.to })
  }

  var lengths = List<F64>(), half_widths = List<F64>()
  for stretch in stretches {
    line = stretch.line(axis.branches)
    lengths.push(line.length())
    half_widths.push(line.narrowest().half_width)
  }

  exits = exits_of(goal + 1, links)
  Chart {
    branches: axis.branches,
    stretches,
    links,
    lengths,
    half_widths,
    exits,
    start,
    goal,
    rounding,
  }
}

// Returns none if no way is wide enough.
internal fn Chart.shortest(self, min_half_width: F64) -> Line? {
  @line_along(try @shortest_way(min_half_width))
}

// Ranks the stretches by their widths, in units of the rounding. Those of the shortest way get a
// little more, so that the channel only leaves it for a way that's wider by more than rounding.
internal fn Chart.main_channel(self) -> Line {
  direct = @shortest_way(min_half_width: 0.0) else panic("an axis is in one piece")
  var ranks = @half_widths.map(half_width => (half_width / @rounding).round())
  for step in direct { ranks[step.link] += 1.5 }

  way = best_way(@exits, @lengths, ranks.map(rank => some(rank)), @start, @goal, @links)
  @line_along(way else panic("an axis is in one piece"))
}

fn Chart.shortest_way(self, min_half_width: F64) -> List<Step>? {
  ranks = @half_widths.map(half_width => if half_width < min_half_width { none } else { some(0.0) })
  best_way(@exits, @lengths, ranks, @start, @goal, @links)
}

// Joins that are only rounding apart are the same.
fn Chart.line_along(self, way: [Step]) -> Line {
  line = joined(way.map(step => @stretches[step.link].line(@branches).facing(step)))
  if line.length() > @rounding { line } else { Line.only(line.start()) }
}

fn Stretch.line(self, branches: [Branch]) -> Line { branches[@branch].line.between(@start, @end) }
