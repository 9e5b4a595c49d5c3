// A polyline down the middle of a shape.

import ../shape/plane { Point }
import ../shape/polygon { Side }

pub data AxisPoint { position: Point, half_width: F64 }

// The nearest parts of the border, looking along the line with the y axis pointing up.
pub data Sides { left: Side, right: Side }

// `sides[i]` is for the step from `points[i]` to `points[i + 1]`.
pub data Line { points: List<AxisPoint>, sides: List<Sides> } where points.size == sides.size + 1
