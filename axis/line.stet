// A polyline down the middle of a shape.

import ../shape/plane { Disc, Point, distance }
import ../shape/polygon { Side }
import ./chains { Step }
import ./thinning { ThinningProblem, is_thinning, points_to_keep }

pub data AxisPoint { position: Point, half_width: F64 }

// The nearest parts of the border, looking along the line with the y axis pointing up.
pub data Sides { left: Side, right: Side }

// `sides[i]` is for the step from `points[i]` to `points[i + 1]`.
pub data Line { points: List<AxisPoint>, sides: List<Sides> } where points.size == sides.size + 1

// A place on a line, which is a share of the way from one of its points to the next. The share is
// less than 1, so that each place has only one name.
internal data Spot { index: Size, share: F64 } where 0.0 <= share < 1.0

// All that a line says about one of its straight pieces.
internal spec data Stroke { start: AxisPoint, end: AxisPoint, left: Side, right: Side }

internal spec fn Stroke.reversed(self) -> Stroke {
  Stroke { start: @end, end: @start, left: @right, right: @left }
}

// A stroke looks the same whichever way it's drawn, so this counts both ways.
internal spec fn Stroke.times_in(self, strokes: [Stroke]) -> Int {
  strokes.count(each => identical(each, self) or identical(each, @reversed()))
}

internal spec fn Line.strokes(self) -> [Stroke] {
  range_list(0, @sides.size).map(at => {
    Stroke {
      start: @points[at],
      end: @points[at + 1],
      left: @sides[at].left,
      right: @sides[at].right,
    }
  })
}

internal spec fn Line.strokes_backward(self) -> [Stroke] {
  @strokes().reversed().map(stroke => stroke.reversed())
}

internal spec fn Line.is_narrowest_at(self, narrowest: AxisPoint) -> Bool {
  any point in @points { identical(point, narrowest) }
    and every point in @points { not (point.half_width < narrowest.half_width) }
}

// Says that a stroke is all or part of one of the line's steps, and has that step's sides.
internal spec fn Line.holds(self, stroke: Stroke) -> Bool {
  any step, sides in @sides {
    sides.left == stroke.left
      and sides.right == stroke.right
      and @is_on_step(stroke.start, step)
      and @is_on_step(stroke.end, step)
  }
}

spec fn Line.is_on_step(self, point: AxisPoint, step: Int) -> Bool {
  0 <= step < @sides.size
    and (identical(point, @points[step]) or identical(point, @points[step + 1]) or any share: F64 {
      0.0 < share < 1.0 and identical(point, @points[step].toward(@points[step + 1], share))
    })
}

internal spec fn Line.has(self, spot: Spot) -> Bool {
  spot.index < @sides.size or (spot.index == @sides.size and spot.share == 0.0)
}

internal fn AxisPoint.of(disc: Disc) -> AxisPoint {
  AxisPoint { position: disc.center, half_width: disc.radius }
}

// Unlike `==`, this tells 0 from -0, so either point can stand in for the other.
internal fn AxisPoint.is_exactly(self, other: AxisPoint) -> Bool {
  claim if result { identical(self, other) }

  @position.x.bits() == other.position.x.bits()
    and @position.y.bits() == other.position.y.bits()
    and @half_width.bits() == other.half_width.bits()
}

// The position and the half-width both change evenly.
internal fn AxisPoint.toward(self, other: AxisPoint, share: F64) -> AxisPoint {
  half_width = @half_width + (other.half_width - @half_width) * share
  AxisPoint { position: @position.mix(other.position, share), half_width }
}

internal fn Spot.at(index: Size) -> Spot { Spot { index, share: 0.0 } }

internal fn Spot.is_before(self, other: Spot) -> Bool {
  @index < other.index or (@index == other.index and @share < other.share)
}

internal fn Line.only(point: AxisPoint) -> Line { Line { points: [point], sides: [] } }

internal fn Line.start(self) -> AxisPoint { @points[0] }

internal fn Line.end(self) -> AxisPoint { @points[@sides.size] }

internal fn Line.point_at(self, spot: Spot) -> AxisPoint {
  Spot { index, share } = spot
  if share > 0.0 { @points[index].toward(@points[index + 1], share) } else { @points[index] }
}

// Returns the part of the line from one spot to another that's no earlier.
internal fn Line.between(self, start: Spot, end: Spot) -> Line {
  proved require @has(start), @has(end), not end.is_before(start)

  claim identical(result.start(), @point_at(start)) and identical(result.end(), @point_at(end))
  claim every stroke in result.strokes() { @holds(stroke) }

  last = if end.share > 0.0 { end.index + 1 } else { end.index }
  var points = copy @points[start.index..last + 1]
  points[0] = @point_at(start)
  points[last - start.index] = @point_at(end)
  Line { points, sides: @sides[start.index..last] }
}

internal fn Line.length(self) -> F64 { @distances()[@sides.size] }

// Returns how far along the line each of its points is.
internal fn Line.distances(self) -> List<F64> {
  var distances: List<F64> = [0.0]
  for at in 1..@points.size {
    distances.push(distances[at - 1] + distance(@points[at - 1].position, @points[at].position))
  }

  distances
}

internal fn Line.narrowest(self) -> AxisPoint {
  claim @is_narrowest_at(result)

  var narrowest = @start()
  for point in @points {
    if point.half_width < narrowest.half_width { narrowest = point }
  }

  narrowest
}

pub fn Line.reversed(self) -> Line {
  claim identical(result.strokes(), @strokes_backward())
  claim identical(result.start(), @end()) and identical(result.end(), @start())

  sides = @sides.reversed().map(each => Sides { left: each.right, right: each.left })
  Line { points: @points.reversed(), sides }
}

// Returns some of the line's own points, in order, and always its first and last. Each point that's
// dropped is within the tolerance of the step that replaces it, in position and in half-width.
// However large the tolerance is, the result stays inside the shape and skips no island.
pub fn Line.thinned(self, tolerance: F64) -> List<AxisPoint> fails ThinningProblem {
  spec kept = points_to_keep(self, tolerance)

  claim never panics
  claim terminates
  claim fails == not (tolerance >= 0.0)

  // Lines that met still meet.
  claim if succeeds {
    result.size > 0
      and identical(result[0], @start())
      and identical(result[result.size - 1], @end())
  }

  claim if succeeds {
    is_thinning(self, kept, tolerance) and identical(result, kept.map(at => @points[at]))
  }

  if not (tolerance >= 0.0) { fail :invalid_tolerance(tolerance) }

  points_to_keep(self, tolerance).map(at => @points[at])
}

// Turns a link's line to run the way that a step takes that link.
internal fn Line.facing(take self, step: Step) -> Line {
  if step.is_backward { @reversed() } else { self }
}

// Joins lines that follow one another.
internal fn joined(parts: [Line]) -> Line {
  require not parts.is_empty()

  spec do_meet = every at in 1..parts.size { identical(parts[at - 1].end(), parts[at].start()) }

  claim if do_meet {
    identical(result.strokes(), parts.flat_map(part => part.strokes()))
  }

  claim if do_meet { identical(result.start(), parts[0].start()) }
  claim identical(result.end(), parts[parts.size - 1].end())

  var line = copy parts[0]
  for at in 1..parts.size {
    invariant if do_meet {
      identical(line.strokes(), parts[..at].flat_map(part => part.strokes()))
    }

    invariant identical(line.end(), parts[at - 1].end())

    line = line.followed_by(parts[at])
  }

  line
}

fn Line.followed_by(take self, next: Line) -> Line {
  claim if identical(@end(), next.start()) {
    identical(result.strokes(), @strokes() + next.strokes()) and identical(result.start(), @start())
  }

  claim identical(result.end(), next.end())

  var points = take @points, sides = take @sides
  points.truncate(sides.size)  // The next line starts with this one's final point.
  points.extend(next.points)
  sides.extend(next.sides)
  Line { points, sides }
}
