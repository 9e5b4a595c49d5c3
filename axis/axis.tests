import ../shape/polygon { Place }
import ./line { Sides }

fn node(number: Int) -> AxisPoint {
  AxisPoint { position: Point { x: F64(number), y: 0.0 }, half_width: 1.0 }
}

// A loop at node 0 and a stem to node 1, with a side branch at each, one of which goes on.
fn sample() -> Axis {
  place = Place { ring: 0, index: 0 }
  sides = Sides { left: :edge(place), right: :corner(place) }
  endless = F64.infinity()
  links = [(0, 1, endless), (0, 0, endless), (1, 2, 5.0), (0, 3, 2.0), (2, 4, 2.0)]
  branches = links.map(((from, to, weight)) => {
    Branch { from, to, weight, line: Line { points: [node(from), node(to)], sides: [sides] } }
  })

  Axis.new(
    List.filled_by(5, node),
    branches,
    spine_size: 2,
    loop_count: 1,
    area: 20.0,
    unresolved_necks: [Neck { position: node(2).position, half_width: 1.0, sides }],
    rounding: 0.0,
  )
}

fn sizes_after(min_area: F64) -> (Int, Int) {
  pruned = sample().pruned(min_area)
  (pruned.nodes.size, pruned.branches.size)
}

test sizes_after {
  -1.0           => (5, 5)
  2.0            => (5, 5)
  2.1            => (3, 3)
  5.0            => (3, 3)
  F64.infinity() => (2, 2)
}

expect sample().spine() == sample().pruned(F64.infinity())

test "a pruned axis still has the whole polygon's area and necks" {
  for pruned in [sample().pruned(3.0), sample().spine()] {
    expect pruned.area == 20.0
    expect pruned.unresolved_necks.map(neck => neck.position.x) == [2.0]
  }
}

fn Axis.xs_along_lines(self) -> Text {
  "{@lines().map(line => line.points.map(point => point.position.x))}"
}

test "lines run on through the nodes that are no longer forks" {
  expect sample().xs_along_lines() == "[[0, 1, 2, 4], [0, 0], [0, 3]]"
  expect sample().pruned(3.0).xs_along_lines() == "[[0, 1, 2], [0, 0]]"
  expect Axis.new([node(7)], [], 0, 0, 1.0, [], 0.0).xs_along_lines() == "[[7]]"
}

test "a reversed line swaps its sides" {
  line = sample().branches[0].line.reversed()
  expect line.points == [node(1), node(0)] and line.sides[0].left is :corner(_)
}
