// Checks even rings and rows of long teeth, at up to 100,000 points: slots, spikes and piers.

import ./support/catalog { dial, even_star, island_with_piers }
import ./support/checks { Baseline }

fn main() {
  baseline = Baseline.measure(coast_points: 100_000)
  baseline.check("dial of 12,500", dial(12_500), max_slowdown: 3)
  baseline.check("dial of 25,000", dial(25_000), max_slowdown: 6)
  baseline.check("star", even_star(100_000), max_slowdown: 6)
  baseline.check("piers", island_with_piers(25_000), max_slowdown: 6)
}
