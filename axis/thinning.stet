// Chooses which of a line's points to keep when it's thinned.

import ../shape/plane { Point, distance }
import ./line { AxisPoint, Line, Sides }

pub type ThinningProblem =
  // The tolerance is negative, or isn't a number.
  | invalid_tolerance(F64)

ThinningProblem is Shown {
  fn text(self) -> Text {
    match self {
      :invalid_tolerance(number) => "the tolerance has to be 0 or more, not {number}"
    }
  }
}

// The search for a step's end stops once what's in doubt is under one part in this many of the
// step. That bounds how often each point is looked at, however long the line is.
const search_parts = 16

// A step keeps within this share of each half-width, so that rounding can't put it on the border.
const usable_share = 0.999

// Says that these indexes rise from the line's first point to its last, and that each step between
// them is close to all of the points that it skips.
internal spec fn is_thinning(line: Line, kept: [Size], tolerance: F64) -> Bool {
  kept.size > 0
    and kept[0] == 0
    and kept[kept.size - 1] == line.points.size - 1
    and every at in kept { at < line.points.size }
    and every next in 1..kept.size { is_close_step(line, kept[next - 1], kept[next], tolerance) }
}

spec fn is_close_step(line: Line, from: Int, to: Int, tolerance: F64) -> Bool {
  0 <= from < to < line.points.size and every at in from + 1..to {
    is_close(line.points[at], line.points[from], line.points[to], tolerance)
  }
}

spec fn is_close(point: AxisPoint, start: AxisPoint, end: AxisPoint, tolerance: F64) -> Bool {
  share = nearest_share(start.position, end.position, point.position)
  spot = start.toward(end, share)
  0.0 <= share <= 1.0
    and distance(point.position, spot.position) <= tolerance
    and (point.half_width - spot.half_width).abs() <= tolerance
}

// Returns the indexes of the points to keep.
internal fn points_to_keep(line: Line, tolerance: F64) -> List<Size> {
  claim is_thinning(line, result, tolerance)

  last = line.sides.size
  if last > 0 and can_replace(line, 0, last, tolerance) { return [0, last] }

  var kept: List<Size> = [0], from = 0
  while from < last {
    invariant kept.size > 0 and kept[0] == 0 and kept[kept.size - 1] == from and from <= last

    // Each step so far is close to the points that it skips.
    invariant every next in 1..kept.size {
      is_close_step(line, kept[next - 1], kept[next], tolerance)
    }

    decreases last - from

    from = end_of_step(line, from, tolerance)
    kept.push(from)
  }

  kept
}

// Doubles a step until it goes too far, and then closes in on its end by halves.
fn end_of_step(line: Line, from: Size, tolerance: F64) -> Size {
  require from < line.sides.size

  claim from < result <= line.sides.size
  claim is_close_step(line, from, result, tolerance)

  last = line.sides.size
  var reached = from + 1, too_far = min(from + 2, last)
  while reached < last and can_replace(line, from, too_far, tolerance) {
    invariant is_close_step(line, from, reached, tolerance)
    invariant reached < too_far or reached == last
    decreases last - reached

    reached = too_far
    too_far = min(reached + (reached - from), last)
  }

  while too_far - reached > 1 + (reached - from) / search_parts {
    invariant is_close_step(line, from, reached, tolerance)
    decreases too_far - reached

    middle = (reached + too_far) / 2
    if can_replace(line, from, middle, tolerance) { reached = middle } else { too_far = middle }
  }

  reached
}

// Says whether one step can take the place of the line between two of its points.
//
// The step mustn't cross land, or skip an island. So it has to pass through each dropped point's
// disc, and be on open water from each disc to the next. Between two edges that's certain, since
// the discs sweep out a convex region. But a corner may jut in, unless the two crossings overlap.
fn can_replace(line: Line, from: Size, to: Size, tolerance: F64) -> Bool {
  require from < to < line.points.size

  claim if result { is_close_step(line, from, to, tolerance) }

  (start, end) = (line.points[from], line.points[to])
  length = distance(start.position, end.position)

  // The ends' discs aren't relied on, since a route's may be too large by as much as the accuracy.
  var behind = Crossing { along: 0.0, room: 0.0 }
  for at in from + 1..to {
    point = line.points[at]
    share = nearest_share(start.position, end.position, point.position)
    nearest = start.toward(end, share)
    offset = distance(point.position, nearest.position)
    if not (offset <= tolerance and (point.half_width - nearest.half_width).abs() <= tolerance) {
      return false
    }

    here = Crossing { along: share * length, room: usable_share * point.half_width - offset }
    if not (here.room > 0.0) { return false }
    if not behind.overlaps(here) and has_corner(line.sides[at - 1]) { return false }
    behind = here
  }

  behind.overlaps(Crossing { along: length, room: 0.0 }) or not has_corner(line.sides[to - 1])
}

// Where a step passes nearest to a point of the line, and how far that is inside the point's disc.
type Crossing { along: F64, room: F64 }

fn Crossing.overlaps(self, other: Crossing) -> Bool {
  (@along - other.along).abs() < @room + other.room
}

fn has_corner(sides: Sides) -> Bool { sides.left is :corner(_) or sides.right is :corner(_) }

// Returns what share of the way along a step its nearest spot to a place is.
fn nearest_share(start: Point, end: Point, place: Point) -> F64 {
  span = end - start
  share = (place - start).dot(span) / span.length_squared()

  // If the step has no length, then the share is NaN, and its start is as near as any spot.
  if share >= 1.0 { 1.0 } else if share > 0.0 { share } else { 0.0 }
}
