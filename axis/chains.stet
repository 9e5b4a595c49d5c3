// Strings a graph's links into chains that run from one fork or tip to the next.

part proofs/chains

pub data Link { from: Size, to: Size }

// A link, taken in one direction.
pub data Step { link: Size, from: Size, to: Size, is_backward: Bool }

pub data Chain { from: Size, to: Size, steps: List<Step> }

pub fn Step.reversed(self) -> Step {
  Step { link: @link, from: @to, to: @from, is_backward: not @is_backward }
}

// Lists the steps that lead away from each node.
pub fn exits_of(node_count: Size, links: [Link]) -> List<List<Step>> {
  claim result.size == node_count and are_exits_of(result, links)

  var exits = List.filled(node_count, List<Step>())
  for link, Link { from, to } in links {
    invariant exits.size == node_count and are_exits_of(exits, links[..link])

    exits[from].push(Step { link, from, to, is_backward: false })
    exits[to].push(Step { link, from: to, to: from, is_backward: true })
  }

  exits
}

// Each link is in exactly one chain. A loop with no fork on it ends where it starts.
pub fn chains_of(node_count: Size, links: [Link]) -> List<Chain> {
  claim every chain in result { chain.is_path_in(links) and chain.stops_just_at_forks(links) }
  claim every link in 0..links.size { times_taken(result, link) == 1 }

  exits = exits_of(node_count, links)
  from_ends = exits.filter(steps => steps.size != 2).flat_map(steps => steps)
  from_middles = exits.filter(steps => steps.size == 2).map(steps => steps[0])

  prove every step in from_ends { step.takes_one_of(links) and exits[step.from].size != 2 }
  prove every step in from_middles { step.takes_one_of(links) }
  prove every steps in exits {
    if steps.size != 2 {
      every step in steps { from_ends.has(step) }
    }
  }

  prove every steps in exits {
    if steps.size == 2 { from_middles.has(steps[0]) }
  }

  starts = from_ends + from_middles
  var is_used = List.filled(links.size, false), chains = List<Chain>()
  for at, first in starts {
    invariant is_used.size == links.size
    invariant every chain in chains { chain.is_path_in(links) and chain.stops_just_at_forks(links) }
    invariant every link in 0..links.size { times_taken(chains, link) == Int(is_used[link]) }
    invariant every done in 0..at { is_used[starts[done].link] }
    invariant every steps in exits { not is_half_used(steps, is_used) }

    if not is_used[first.link] { chains.push(chain_from(first, exits, edit is_used, links)) }
  }

  prove every steps in exits {
    every step in steps { is_used[step.link] }
  }

  prove every link in 0..links.size { is_used[link] } by { link_is_an_exit(exits, links, link) }
  chains
}

// Walks on until it comes to a fork, a tip or its own start, and marks the links that it takes.
// Only the claims read `links`.
fn chain_from(first: Step, exits: [List<Step>], edit is_used: [Bool], links: [Link]) -> Chain {
  proved require are_exits_of(exits, links), is_used.size == links.size
  proved require first.takes_one_of(links), not is_used[first.link]
  proved require every steps in exits { not is_half_used(steps, is_used) }

  // It only starts in the middle of a chain if all that's left is loops with no fork on them.
  proved require if exits[first.from].size == 2 {
    every steps in exits {
      steps.size == 2 or every step in steps { is_used[step.link] }
    }
  }

  claim result.is_path_in(links) and result.stops_just_at_forks(links)
  claim is_used[first.link]
  claim every link in 0..links.size {
    Int(is_used[link]) == Int((old is_used)[link]) + result.times_taken(link)
  }

  claim every steps in exits { not is_half_used(steps, is_used) }

  var steps: List<Step> = [first], last = first
  proof using_a_link(exits, links, is_used, first)
  is_used[first.link] = true
  while last.to != first.from and exits[last.to] is [one, other] {
    invariant is_used[first.link] and is_used[last.link] and not (old is_used)[last.link]
    invariant every link in 0..links.size {
      Int(is_used[link]) == Int((old is_used)[link]) + steps.count(step => step.link == link)
    }

    // Only the two ends of the walk so far can be half used.
    invariant every node in 0..exits.size {
      is_half_used(exits[node], is_used)
        == (exits[node].size == 2 and (node == first.from) != (node == last.to))
    }

    decreases is_used.count(used => not used)

    proof step_is_an_exit(exits, links, last)
    prove one == last.reversed() or other == last.reversed()
    last = if one.link == last.link { other } else { one }

    // The node was half used, by the link that led to it. So its other link is still free.
    prove not is_used[last.link]
    proof using_a_link(exits, links, is_used, last)
    is_used[last.link] = true
    steps.push(last)
  }

  prove exits[last.to].has(last.reversed())
  Chain { from: first.from, to: last.to, steps }
}

pub spec fn Step.takes_one_of(self, links: [Link]) -> Bool {
  @link < links.size
    and if @is_backward {
      links[@link].from == @to and links[@link].to == @from
    } else {
      links[@link].from == @from and links[@link].to == @to
    }
}

pub spec fn Chain.is_path_in(self, links: [Link]) -> Bool {
  @steps.size > 0
    and @steps[0].from == @from
    and @steps[@steps.size - 1].to == @to
    and every step in @steps { step.takes_one_of(links) }
    and every at in 1..@steps.size { @steps[at - 1].to == @steps[at].from }
}

// Says that a chain passes through no fork, and that it ends at forks or tips unless it's a loop.
pub spec fn Chain.stops_just_at_forks(self, links: [Link]) -> Bool {
  (@from == @to or (degree(@from, links) != 2 and degree(@to, links) != 2))
    and every at in 1..@steps.size { degree(@steps[at].from, links) == 2 }
}

pub spec fn degree(node: Int, links: [Link]) -> Int {
  links.count(link => link.from == node) + links.count(link => link.to == node)
}

pub spec fn Chain.times_taken(self, link: Int) -> Int { @steps.count(step => step.link == link) }

pub spec fn times_taken(chains: [Chain], link: Int) -> Int {
  chains.sum(chain => chain.times_taken(link))
}

// Says that each node has all of the steps that leave it, and no others.
pub spec fn are_exits_of(exits: [List<Step>], links: [Link]) -> Bool {
  every node, steps in exits {
    steps.size == degree(node, links)
      and every step in steps { step.from == node and step.takes_one_of(links) }
      and (steps.size < 2 or steps[0] != steps[1])
  }
    and every step: Step {
      if step.takes_one_of(links) { step.from < exits.size and exits[step.from].has(step) }
    }
    and every link in links { link.from < exits.size and link.to < exits.size }
}
