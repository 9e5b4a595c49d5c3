// Polygons for the other tests.

import ./shape/plane { Point }
import ./shape/polygon { Polygon }

// Makes a ring from x, y, x, y and so on.
pub fn ring(numbers: [F64]) -> List<Point> {
  List.filled_by(numbers.size / 2, i => Point { x: numbers[2 * i], y: numbers[2 * i + 1] })
}

pub fn box(left: F64, bottom: F64, right: F64, top: F64) -> List<Point> {
  ring([left, bottom, right, bottom, right, top, left, top])
}

pub fn solid(numbers: [F64]) -> Polygon { Polygon { outline: ring(numbers) } }

pub fn letter_l() -> Polygon { solid([0, 0, 10, 0, 10, 2, 2, 2, 2, 10, 0, 10]) }
