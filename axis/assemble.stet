// Puts a skeleton's branches in order of importance, which makes it an Axis.

import ../shape/border { Border }
import ../tracing/skeleton { Skeleton }
import ./axis { Axis, Branch }
import ./chains { Step }
import ./flatten { flatten }
import ./line { AxisPoint, joined }
import ./necks { necks_of }
import ./network { Network }
import ./spine { Spine }

pub fn assemble(border: Border, skeleton: Skeleton, accuracy: F64) -> Axis {
  Skeleton { discs, arcs } = skeleton
  network = Network.new(border, skeleton)
  twigs = network.twigs()
  rounding = border.rounding()
  spine = Spine.new(network, twigs, rounding)

  (tree, loop_ends) = walk_spine(network, spine)
  var ranked = (tree + loop_ends).map(step => (step, F64.infinity()))
  for twig in twigs {
    if not spine.has_strand[twig.step.link] { ranked.push((twig.step, twig.weight)) }
  }

  var node_of_disc = Map.of_pairs([(spine.root, Size(0))]), branches = List<Branch>()
  for (step, weight) in ranked {
    from = node_of_disc.get(step.from) else panic("a branch comes after the one that leads to it")
    to = node_of_disc.get_or_insert(step.to, node_of_disc.size)
    chain = network.strands[step.link].chain
    parts = chain.steps.map(part => flatten(border, discs, arcs[part.link], accuracy).facing(part))
    branches.push(Branch { from, to, weight, line: joined(parts).facing(step) })
  }

  nodes = node_of_disc.keys().map(disc => AxisPoint.of(discs[disc]))
  necks = necks_of(nodes, branches, rounding).filter(neck => neck.half_width < accuracy)
  spine_size = tree.size + loop_ends.size
  Axis.new(nodes, branches, spine_size, loop_ends.size, network.area(), necks, rounding)
}

// Walks every strand of the spine once. Returns the steps that reached a new node, and those that
// closed a loop.
fn walk_spine(network: Network, spine: Spine) -> (List<Step>, List<Step>) {
  var tree = List<Step>(), loop_ends = List<Step>(), is_left = copy spine.has_strand
  var reached = Set.of([spine.root]), waiting: List<Size> = [spine.root]
  while waiting.pop() is some(node) {
    for step in network.exits[node] {
      if not is_left[step.link] { continue }
      is_left[step.link] = false

      if reached.add(step.to) {
        tree.push(step)
        waiting.push(step.to)
      } else {
        loop_ends.push(step)
      }
    }
  }

  (tree, loop_ends)
}
