// Finds a way through a graph.

import ./chains { Step }

// A step out of a node that's been reached, and the length of the whole way to its end.
type Offer { step: Step, length: F64 }

// Returns the steps of the shortest way, or none if there's no way. `lengths` has each link's.
internal fn best_way(exits: [List<Step>], lengths: [F64], start: Size, goal: Size) -> List<Step>? {
  var is_reached = List.filled(exits.size, false), taken = List<Step>()
  var offers = Heap<Offer>(), node = start, length = 0.0
  while node != goal {
    is_reached[node] = true
    for step in exits[node] {
      if not is_reached[step.to] {
        offers.push(Offer { step, length: length + lengths[step.link] }, is_better)
      }
    }

    var best = try offers.pop(is_better)
    while is_reached[best.step.to] { best = try offers.pop(is_better) }
    taken.push(best.step)
    (node, length) = (best.step.to, best.length)
  }

  way_to(goal, taken)
}

fn is_better(a: Offer, b: Offer) -> Bool { a.length < b.length }

// Picks out the steps that led to a node, from all those of a search in the order it took them.
fn way_to(goal: Size, taken: [Step]) -> List<Step> {
  var way = List<Step>(), node = goal
  for step in reverse taken {
    if step.to == node {
      way.push(step)
      node = step.from
    }
  }

  way.reversed()
}
