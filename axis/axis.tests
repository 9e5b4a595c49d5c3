import ../shape/plane { Point }

// A loop at node 0 and a stem to node 1, with a side branch at each, one of which goes on.
fn sample() -> Axis {
  point = AxisPoint { position: Point.zero(), half_width: 1.0 }
  endless = F64.infinity()
  links = [(0, 1, endless), (0, 0, endless), (1, 2, 5.0), (0, 3, 2.0), (2, 4, 2.0)]
  branches = links.map(((from, to, weight)) => {
    Branch { from, to, weight, line: Line { points: [point], sides: [] } }
  })

  Axis.new(List.filled(5, point), branches, spine_size: 2, loop_count: 1, area: 20.0)
}

fn sizes_after(min_area: F64) -> (Int, Int) {
  pruned = sample().pruned(min_area)
  (pruned.nodes.size, pruned.branches.size)
}

test sizes_after {
  -1.0           => (5, 5)
  2.0            => (5, 5)
  2.1            => (3, 3)
  5.0            => (3, 3)
  F64.infinity() => (2, 2)
}

expect sample().spine() == sample().pruned(F64.infinity())
