// Lemmas for chains.stet.

part of chains

// Says that a node is no fork or tip, and yet a chain has stopped there.
spec fn is_half_used(exits: [Step], is_used: [Bool]) -> Bool {
  exits.size == 2 and is_used.get(exits[0].link) != is_used.get(exits[1].link)
}

proof fn step_is_an_exit(exits: [List<Step>], links: [Link], step: Step) {
  require are_exits_of(exits, links), step.takes_one_of(links)

  claim step.from < exits.size and exits[step.from].has(step)
  claim step.to < exits.size and exits[step.to].has(step.reversed())
}

proof fn link_is_an_exit(exits: [List<Step>], links: [Link], link: Size) {
  require are_exits_of(exits, links), link < links.size

  claim any step in exits[links[link].from] { step.link == link }

  Link { from, to } = links[link]
  step_is_an_exit(exits, links, Step { link, from, to, is_backward: false })
}

// Using a link changes whether a node is half used just at the link's two ends.
proof fn using_a_link(exits: [List<Step>], links: [Link], is_used: [Bool], step: Step) {
  require are_exits_of(exits, links), is_used.size == links.size
  require step.takes_one_of(links), not is_used[step.link]

  claim every node, steps in exits {
    (is_half_used(steps, is_used.with_item_at(step.link, true)) != is_half_used(steps, is_used))
      == (steps.size == 2 and (node == step.from) != (node == step.to))
  }

  step_is_an_exit(exits, links, step)
}
