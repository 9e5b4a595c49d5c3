// Does as open_water.stet does, for even rings and rows of long teeth: slots, spikes and piers.

import centerlines { Point, Polygon }
import math { tau }
import ./large { box, heading, round_ring }
import ./open_water { check_within, coast_ms, water_around }

fn main() {
  coast = coast_ms()
  check_within(3 * coast, "dial of 12,500", dial(12_500))
  check_within(6 * coast, "dial of 25,000", dial(25_000))
  check_within(6 * coast, "star", star(100_000))
  check_within(6 * coast, "piers", island_with_piers(25_000))
}

fn dial(count: Size) -> Polygon {
  slots = List.filled_by(count, i => {
    (first, last) = (heading(tau * F64(i) / F64(count)), heading(tau * (F64(i) + 0.5) / F64(count)))
    [first * 900.0, first * 1000.0, last * 1000.0, last * 900.0].list()
  })

  Polygon { outline: round_ring(360, _ => 1100.0), holes: slots + [round_ring(360, _ => 800.0)] }
}

fn star(count: Size) -> Polygon {
  radii = [10.0, 1000.0]
  Polygon { outline: List.filled_by(count, i => heading(tau * F64(i) / F64(count)) * radii[i % 2]) }
}

fn island_with_piers(count: Size) -> Polygon {
  length = F64(4 * count)
  var island = box(length, 0.0, 0.0, -10.0)[1..] + [Point { x: length, y: 0.0 }]
  for i in reverse 0..count {
    pier = box(F64(4 * i + 1), 0.0, F64(4 * i + 2), 10.0)
    island.extend(pier[1..] + pier[..1])
  }

  Polygon { outline: water_around(length), holes: [island] }
}
