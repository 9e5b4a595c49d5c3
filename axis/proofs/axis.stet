// Lemmas for axis.stet.

part of axis

proof fn same_picture(axis: Axis, chains: [Chain], lines: [Line]) {
  require every at in 0..axis.branches.size { times_taken(chains, at) == 1 }
  require lines.size == chains.size
  require every at, chain in chains { axis.is_drawn_as(chain, lines[at]) }

  claim every stroke: Stroke {
    lines.sum(line => stroke.times_in(line.strokes()))
      == axis.branches.sum(branch => stroke.times_in(branch.line.strokes()))
  } by {
    drawn_as_often(axis, chains, lines, stroke)
  }
}

proof fn drawn_as_often(axis: Axis, chains: [Chain], lines: [Line], stroke: Stroke) {
  require every at in 0..axis.branches.size { times_taken(chains, at) == 1 }
  require lines.size == chains.size
  require every at, chain in chains { axis.is_drawn_as(chain, lines[at]) }

  claim lines.sum(line => stroke.times_in(line.strokes()))
    == times_in_each_branch(axis, stroke).sum()

  times = times_in_each_branch(axis, stroke)
  prove every at, chain in chains {
    stroke.times_in(lines[at].strokes()) == total_along(chain.steps, times)
  } by {
    times_along(axis, chain.steps, stroke)
  }

  total_of_chains(chains, times)
}

spec fn times_in_each_branch(axis: Axis, stroke: Stroke) -> [Int] {
  axis.branches.map(branch => stroke.times_in(branch.line.strokes()))
}

// Adds up the amounts of the links that some steps take.
spec fn total_along(steps: [Step], amounts: [Int]) -> Int {
  steps.sum(step => amounts.get(step.link) else 0)
}

proof fn times_along(axis: Axis, steps: [Step], stroke: Stroke) {
  claim stroke.times_in(steps.flat_map(step => axis.strokes_of(step)))
    == total_along(steps, times_in_each_branch(axis, stroke))

  if steps.last() is some(last) {
    times_along(axis, steps[..steps.size - 1], stroke)
    if axis.branches.get(last.link) is some(branch) {
      times_backward(branch.line.strokes(), stroke)
    }
  }
}

proof fn times_backward(strokes: [Stroke], stroke: Stroke) {
  claim stroke.times_in(strokes.reversed().map(each => each.reversed())) == stroke.times_in(strokes)
}

// If the chains take each link once, then adding up along them counts each amount once.
proof fn total_of_chains(chains: [Chain], amounts: [Int]) {
  require every link in 0..amounts.size { times_taken(chains, link) == 1 }

  claim chains.sum(chain => total_along(chain.steps, amounts)) == amounts.sum()

  if amounts.size > 0 {
    total_of_chains(chains, amounts[..amounts.size - 1])
    last_amount_in_chains(chains, amounts)
  }
}

proof fn last_amount_in_chains(chains: [Chain], amounts: [Int]) {
  require amounts.size > 0

  spec last = amounts.size - 1

  claim chains.sum(chain => total_along(chain.steps, amounts))
    == chains.sum(chain => total_along(chain.steps, amounts[..last]))
      + amounts[last] * times_taken(chains, last)

  if chains.last() is some(chain) {
    last_amount_in_chains(chains[..chains.size - 1], amounts)
    last_amount_in_steps(chain.steps, amounts)
  }
}

proof fn last_amount_in_steps(steps: [Step], amounts: [Int]) {
  require amounts.size > 0

  spec last = amounts.size - 1

  claim total_along(steps, amounts)
    == total_along(steps, amounts[..last]) + amounts[last] * steps.count(step => step.link == last)
}
