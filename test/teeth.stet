// Does as open_water.stet does, for even rings and rows of long teeth: slots, spikes and piers.

import ./open_water { check_within, coast_ms }
import ./support/catalog { dial, even_star, island_with_piers }

fn main() {
  coast = coast_ms()
  check_within(3 * coast, "dial of 12,500", dial(12_500))
  check_within(6 * coast, "dial of 25,000", dial(25_000))
  check_within(6 * coast, "star", even_star(100_000))
  check_within(6 * coast, "piers", island_with_piers(25_000))
}
