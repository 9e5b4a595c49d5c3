// Traces even rows and fields of holes in open water, at up to 100,000 points. It checks each graph
// as large.stet does, and its time against a coastline's of 100,000 points.

import centerlines { Point, Polygon }
import random
import ./large { box, checked_ms }

fn main() {
  coast = coast_ms()
  check_within(3 * coast, "row of 5,000", row(5_000))
  check_within(6 * coast, "row of 25,000", row(25_000))
  check_within(3 * coast, "field of 10,000", field(across: 100))
  check_within(6 * coast, "field of 25,000", field(across: 158))
}

pub fn coast_ms() -> Int {
  var rng = random.new(1)
  ms = checked_ms(Polygon { outline: large.coast(100_000, edit rng) })
  Log.line("coast: {ms} ms")
  ms
}

pub fn check_within(max_ms: Int, name: Str, polygon: Polygon) {
  ms = checked_ms(polygon)
  Log.line("{name}: {ms} ms")
  if ms > max_ms { panic("a shape took far longer than the coast") }
}

fn square_at(x: Int, y: Int) -> List<Point> { box(F64(x), F64(y), F64(x + 1), F64(y + 1)) }

// A square of water, with `size` more on each side of a square that's `size` across.
pub fn water_around(size: F64) -> List<Point> { box(-size, -size, 2.0 * size, 2.0 * size) }

fn row(count: Size) -> Polygon {
  holes = List.filled_by(count, i => square_at(4 * i + 3, 2 * count))
  Polygon { outline: box(0.0, 0.0, F64(4 * count + 4), F64(4 * count)), holes }
}

fn field(across: Size) -> Polygon {
  holes = List.filled_by(across * across, i => square_at(4 * (i % across), 4 * (i / across)))
  Polygon { outline: water_around(F64(4 * across)), holes }
}
