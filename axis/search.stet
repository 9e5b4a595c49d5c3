// Finds a way through a graph.

import ./chains { Step }

// A step out of a node that's been reached, and the length of the whole way to its end.
type Offer { step: Step, rank: F64, length: F64 }

// Returns the steps of a way, or none if there's no way. Each link has a length, and a rank unless
// it's closed.
//
// It grows a tree from the start, always by the link of the highest rank, and among those by the
// shortest way. So if all ranks are equal, the way is the shortest (Dijkstra's algorithm). In any
// case, no part of it can be replaced by one whose lowest rank is higher (Prim's algorithm).
internal fn best_way(
  exits: [List<Step>],
  lengths: [F64],
  ranks: [F64?],
  start: Size,
  goal: Size,
) -> List<Step>? {
  var is_reached = List.filled(exits.size, false), taken = List<Step>()
  var offers = Heap<Offer>(), node = start, length = 0.0
  while node != goal {
    is_reached[node] = true
    for step in exits[node] {
      if not is_reached[step.to] and ranks[step.link] is some(rank) {
        offers.push(Offer { step, rank, length: length + lengths[step.link] }, is_better)
      }
    }

    var best = try offers.pop(is_better)
    while is_reached[best.step.to] { best = try offers.pop(is_better) }
    taken.push(best.step)
    (node, length) = (best.step.to, best.length)
  }

  way_to(goal, taken)
}

// The link settles a tie, so that closing links that the way doesn't use won't change it.
fn is_better(a: Offer, b: Offer) -> Bool {
  (-a.rank, a.length, a.step.link) < (-b.rank, b.length, b.step.link)
}

// Picks out the steps that led to a node, from all those of a search in the order it took them.
fn way_to(goal: Size, taken: [Step]) -> List<Step> {
  var way = List<Step>(), node = goal
  for step in reverse taken {
    if step.to == node {
      way.push(step)
      node = step.from
    }
  }

  way.reversed()
}
