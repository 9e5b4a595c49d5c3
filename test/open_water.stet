// Traces even rows and fields of holes in open water, at up to 100,000 points. It checks each graph
// as large.stet does, and its time against a coastline's of 100,000 points.

import centerlines { Polygon }
import ./large { checked_ms }
import ./support/catalog { field, row }

fn main() {
  coast = coast_ms()
  check_within(3 * coast, "row of 5,000", row(5_000))
  check_within(6 * coast, "row of 25,000", row(25_000))
  check_within(3 * coast, "field of 10,000", field(across: 100))
  check_within(6 * coast, "field of 25,000", field(across: 158))
}

pub fn coast_ms() -> Int {
  ms = checked_ms(catalog.coast(100_000))
  Log.line("coast: {ms} ms")
  ms
}

pub fn check_within(max_ms: Int, name: Str, polygon: Polygon) {
  ms = checked_ms(polygon)
  Log.line("{name}: {ms} ms")
  if ms > max_ms { panic("a shape took far longer than the coast") }
}
