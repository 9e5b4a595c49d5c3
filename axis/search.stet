// Finds a way through a graph.

import ./chains { Link, Step, are_exits_of }

// A step out of a node that's been reached, and the length of the whole way to its end.
type Offer { step: Step, rank: F64, length: F64 }

// Returns the steps of a way, or none if there's no way. Each link has a length, and a rank unless
// it's closed.
//
// It grows a tree from the start, always by the link of the highest rank, and among those by the
// shortest way. So if all ranks are equal, the way is the shortest (Dijkstra's algorithm). In any
// case, no part of it can be replaced by one whose lowest rank is higher (Prim's algorithm).
// Only the claims read `links`.
internal fn best_way(
  exits: [List<Step>],
  lengths: [F64],
  ranks: [F64?],
  start: Size,
  goal: Size,
  links: [Link],
) -> List<Step>? {
  proved require are_exits_of(exits, links), ranks.size == links.size

  claim if result is some(way) {
    leads(way, start, goal)
      and never_returns(way)
      and every step in way { is_open(step, links, ranks) }
  }

  var is_reached = List.filled(exits.size, false), taken = List<Step>()
  var offers = Heap<Offer>(), node = start, length = 0.0
  while node != goal {
    invariant is_in_tree(node, start, taken) and is_tree(taken, start) and never_returns(taken)
    invariant every step in taken {
      is_reached[step.from] and (step.to == node or is_reached[step.to])
    }

    is_reached[node] = true
    for step in exits[node] {
      if not is_reached[step.to] and ranks[step.link] is some(rank) {
        offers.push(Offer { step, rank, length: length + lengths[step.link] }, is_better)
      }
    }

    var best = try offers.pop(is_better)
    while is_reached[best.step.to] {
      invariant every offer in offers.items() {
        is_open(offer.step, links, ranks)
          and is_reached[offer.step.from]
          and is_in_tree(offer.step.from, start, taken)
      }

      invariant is_open(best.step, links, ranks)
        and is_reached[best.step.from]
        and is_in_tree(best.step.from, start, taken)

      best = try offers.pop(is_better)
    }

    taken.push(best.step)
    (node, length) = (best.step.to, best.length)
  }

  way_between(start, goal, taken)
}

// The link settles a tie, so that closing links that the way doesn't use won't change it.
fn is_better(a: Offer, b: Offer) -> Bool {
  (-a.rank, a.length, a.step.link) < (-b.rank, b.length, b.step.link)
}

// Picks out the steps that led to a node, from all those of a search in the order it took them.
fn way_between(start: Size, goal: Size, taken: [Step]) -> List<Step> {
  proved require is_tree(taken, start), never_returns(taken), is_in_tree(goal, start, taken)

  claim leads(result, start, goal) and never_returns(result)
  claim every step in result { taken.has(step) }

  var way = List<Step>(), node = goal
  for at, step in reverse taken {
    invariant is_in_tree(node, start, taken[..at])
    invariant leads(way.reversed(), node, goal) and never_returns(way.reversed())
    invariant every later in way { taken[at..].has(later) }

    if node == start { break }
    if step.to == node {
      way.push(step)
      node = step.from
    }
  }

  way.reversed()
}

// Says that each step starts where the one before it ends.
internal spec fn leads(way: [Step], start: Int, goal: Int) -> Bool {
  if way.size == 0 { return start == goal }

  way[0].from == start
    and way[way.size - 1].to == goal
    and every at in 1..way.size { way[at - 1].to == way[at].from }
}

// Says that each step leads somewhere new, and so takes a link that no earlier one did.
internal spec fn never_returns(steps: [Step]) -> Bool {
  every at, step in steps {
    every earlier in 0..at {
      step.to != steps[earlier].from and step.to != steps[earlier].to
    }
  }
}

internal spec fn is_open(step: Step, links: [Link], ranks: [F64?]) -> Bool {
  step.takes_one_of(links) and step.link < ranks.size and ranks[step.link] is not none
}

spec fn is_tree(taken: [Step], start: Int) -> Bool {
  every at, step in taken { is_in_tree(step.from, start, taken[..at]) }
}

spec fn is_in_tree(node: Int, start: Int, taken: [Step]) -> Bool {
  node == start or any step in taken { step.to == node }
}
