// Strings a graph's links into chains that run from one fork or tip to the next.

pub data Link { from: Size, to: Size }

// A link, taken in one direction.
pub data Step { link: Size, from: Size, to: Size, is_backward: Bool }

pub data Chain { from: Size, to: Size, steps: List<Step> }

pub fn Step.reversed(self) -> Step {
  Step { link: @link, from: @to, to: @from, is_backward: not @is_backward }
}

// Lists the steps that lead away from each node.
pub fn exits_of(node_count: Size, links: [Link]) -> List<List<Step>> {
  var exits = List.filled(node_count, List<Step>())
  for link, Link { from, to } in links {
    exits[from].push(Step { link, from, to, is_backward: false })
    exits[to].push(Step { link, from: to, to: from, is_backward: true })
  }

  exits
}

// Each link is in exactly one chain. A loop with no fork on it ends where it starts.
pub fn chains_of(node_count: Size, links: [Link]) -> List<Chain> {
  exits = exits_of(node_count, links)
  from_ends = exits.filter(steps => steps.size != 2).flat_map(steps => steps)
  from_middles = exits.filter(steps => steps.size == 2).map(steps => steps[0])

  var is_used = List.filled(links.size, false), chains = List<Chain>()
  for first in from_ends + from_middles {
    var chain = Chain { from: first.from, to: first.from, steps: [] }, step = first
    while not is_used[step.link] {
      decreases is_used.count(used => not used)

      is_used[step.link] = true
      chain.steps.push(step)
      chain.to = step.to

      [one, other] = exits[step.to] else break
      step = if one.link == step.link { other } else { one }
    }

    if not chain.steps.is_empty() { chains.push(chain) }
  }

  chains
}
