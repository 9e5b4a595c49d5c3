// Checks even rings of long slots, at up to 100,000 points.

import ./support/catalog { dial }
import ./support/checks { Baseline }

fn main() {
  baseline = Baseline.measure(coast_points: 100_000)
  baseline.check("dial of 12,500", dial(12_500), max_slowdown: 3)
  baseline.check("dial of 25,000", dial(25_000), max_slowdown: 6)
}
