// Makes and compares points, with or without a half-width.

import ../axis/line { AxisPoint }
import ../shape/plane { Point }
import ./model

pub fn at(x: F64, y: F64) -> Point { Point { x, y } }

pub fn point(x: F64, y: F64, half_width: F64) -> AxisPoint {
  AxisPoint { position: at(x, y), half_width }
}

pub fn is_at(position: Point, x: F64, y: F64) -> Bool { (position - at(x, y)).length() <= 0.001 }

pub fn is_near(a: AxisPoint, b: AxisPoint, tolerance: F64) -> Bool {
  (a.position - b.position).length() <= tolerance and a.half_width.is_near(b.half_width, tolerance)
}

pub fn mixed(a: AxisPoint, b: AxisPoint, share: F64) -> AxisPoint {
  AxisPoint {
    position: a.position + (b.position - a.position) * share,
    half_width: a.half_width + (b.half_width - a.half_width) * share,
  }
}

// Returns the spot on a step that's nearest to a place.
pub fn nearest_on(start: AxisPoint, end: AxisPoint, place: Point) -> AxisPoint {
  length = (end.position - start.position).length()
  if length == 0.0 { return start }

  step = model.Edge { ring: 0, index: 0, start: start.position, end: end.position }
  mixed(start, end, (step.nearest_to(place) - start.position).length() / length)
}
