// Checks even rings and rows of long teeth, at 100,000 points: a star's spikes, and piers.

import ./support/catalog { even_star, island_with_piers }
import ./support/checks { Baseline }

fn main() {
  baseline = Baseline.measure(coast_points: 100_000)
  baseline.check("star", even_star(100_000), max_slowdown: 6)
  baseline.check("piers", island_with_piers(25_000), max_slowdown: 6)
}
