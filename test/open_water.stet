// Traces even rows, fields and rings of small things that face open water, at up to 100,000 points.
// It checks each graph as large.stet does, and its time against a coastline's of 100,000 points.

import centerlines { Point, Polygon }
import math { tau }
import random
import ./large { box, checked_ms, coast, heading, round_ring }

// The count is of holes, points or piers, or of a field's holes along one side.
table Case    | count: Size | max_slowdown: Int {
  short_row   | 5_000       | 3
  long_row    | 25_000      | 6
  small_field | 100         | 3
  large_field | 158         | 6
  coarse_dial | 12_500      | 3
  fine_dial   | 25_000      | 6
  star        | 100_000     | 6
  piers       | 25_000      | 6
}

fn main() {
  var rng = random.new(1)
  coast_ms = checked_ms(Polygon { outline: coast(100_000, edit rng) })
  Log.line("coast: {coast_ms} ms")

  for case in Case.all {
    ms = checked_ms(polygon_of(case))
    Log.line("{case}: {ms} ms")
    if ms > case.max_slowdown * coast_ms { panic("a shape took far longer than the coast") }
  }
}

fn polygon_of(case: Case) -> Polygon {
  match case {
    :short_row | :long_row => row(case.count)
    :small_field | :large_field => field(case.count)
    :coarse_dial | :fine_dial => dial(case.count)
    :star => star(case.count)
    :piers => island_with_piers(case.count)
  }
}

fn square_at(x: Int, y: Int) -> List<Point> { box(F64(x), F64(y), F64(x + 1), F64(y + 1)) }

// A square of water, with `size` more on each side of a square that's `size` across.
fn water_around(size: F64) -> List<Point> { box(-size, -size, 2.0 * size, 2.0 * size) }

fn row(count: Size) -> Polygon {
  holes = List.filled_by(count, i => square_at(4 * i + 3, 2 * count))
  Polygon { outline: box(0.0, 0.0, F64(4 * count + 4), F64(4 * count)), holes }
}

fn field(across: Size) -> Polygon {
  holes = List.filled_by(across * across, i => square_at(4 * (i % across), 4 * (i / across)))
  Polygon { outline: water_around(F64(4 * across)), holes }
}

fn dial(count: Size) -> Polygon {
  slots = List.filled_by(count, i => {
    (first, last) = (heading(tau * F64(i) / F64(count)), heading(tau * (F64(i) + 0.5) / F64(count)))
    [first * 900.0, first * 1000.0, last * 1000.0, last * 900.0].list()
  })

  Polygon { outline: round_ring(360, _ => 1100.0), holes: slots + [round_ring(360, _ => 800.0)] }
}

fn star(count: Size) -> Polygon {
  radii = [10.0, 1000.0]
  Polygon { outline: List.filled_by(count, i => heading(tau * F64(i) / F64(count)) * radii[i % 2]) }
}

fn island_with_piers(count: Size) -> Polygon {
  length = F64(4 * count)
  var island = box(length, 0.0, 0.0, -10.0)[1..] + [Point { x: length, y: 0.0 }]
  for i in reverse 0..count {
    pier = box(F64(4 * i + 1), 0.0, F64(4 * i + 2), 10.0)
    island.extend(pier[1..] + pier[..1])
  }

  Polygon { outline: water_around(length), holes: [island] }
}
