// A polyline down the middle of a shape.

import ../shape/plane { Disc, Point }
import ../shape/polygon { Side }
import ./chains { Step }

pub data AxisPoint { position: Point, half_width: F64 }

// The nearest parts of the border, looking along the line with the y axis pointing up.
pub data Sides { left: Side, right: Side }

// `sides[i]` is for the step from `points[i]` to `points[i + 1]`.
pub data Line { points: List<AxisPoint>, sides: List<Sides> } where points.size == sides.size + 1

internal fn AxisPoint.of(disc: Disc) -> AxisPoint {
  AxisPoint { position: disc.center, half_width: disc.radius }
}

internal fn Line.start(self) -> AxisPoint { @points[0] }

internal fn Line.end(self) -> AxisPoint { @points[@sides.size] }

pub fn Line.reversed(self) -> Line {
  sides = @sides.reversed().map(each => Sides { left: each.right, right: each.left })
  Line { points: @points.reversed(), sides }
}

// Turns a link's line to run the way that a step takes that link.
internal fn Line.facing(take self, step: Step) -> Line {
  if step.is_backward { @reversed() } else { self }
}

// Joins the lines of links that follow one another.
internal fn line_along(steps: [Step], line_of: fn(Size) -> Line) -> Line {
  require not steps.is_empty()

  var points = List<AxisPoint>(), sides = List<Sides>()
  for step in steps {
    line = line_of(step.link).facing(step)
    points.truncate(sides.size)  // This line starts with the last one's final point.
    points.extend(line.points)
    sides.extend(line.sides)
  }

  Line { points, sides }
}
