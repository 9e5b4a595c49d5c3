// Checks even rows and fields of holes in open water, at up to 100,000 points.

import ./support/catalog { field, row }
import ./support/checks { Baseline }

fn main() {
  baseline = Baseline.measure(coast_points: 100_000)
  baseline.check("row of 5,000", row(5_000), max_slowdown: 3)
  baseline.check("row of 25,000", row(25_000), max_slowdown: 6)
  baseline.check("field of 10,000", field(across: 100), max_slowdown: 3)
  baseline.check("field of 25,000", field(across: 158), max_slowdown: 6)
}
