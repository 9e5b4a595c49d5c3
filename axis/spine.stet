// Chooses the spine: the network's core, and the main lines of its two largest limbs.

import ./network { Network, Twig }

// A node of the spine, and whether each strand is on it.
internal data Spine { root: Size, has_strand: List<Bool> }

// The twigs, with those that grow from each node listed heaviest first.
type Growth { network: read Network, twigs_at: List<List<Twig>>, rounding: F64 }

// A path from a fork to a tip, which takes the heaviest twig at each fork. The twigs from
// `cap_start` on are its cap: the part that's no longer than the shape is wide where it begins.
type Limb { twigs: List<Twig>, cap_start: Size }

// `twigs` are the network's own, heaviest first. Lengths within `rounding` count as equal.
internal fn Spine.new(network: Network, twigs: [Twig], rounding: F64) -> Spine {
  var has_strand = List.filled(network.strands.size, true)
  var is_in_core = network.exits.map(exits => not exits.is_empty())
  var growth = Growth { network, twigs_at: List.filled(is_in_core.size, List<Twig>()), rounding }
  for twig in twigs {
    has_strand[twig.step.link] = false
    is_in_core[twig.step.to] = false
    growth.twigs_at[twig.step.from].push(twig)
  }

  // Beside a loop, a limb that's all cap is only a bulge. With no loops, area alone decides.
  has_loops = twigs.size < network.strands.size
  var limbs = twigs.filter(twig => is_in_core[twig.step.from]).map(twig => growth.limb_from(twig))
  if has_loops { limbs.retain(limb => limb.cap_start > 0) }
  limbs.truncate(2)
  if has_loops and limbs.first() is some(largest) and growth.split(largest) is some(pair) {
    limbs = pair
  }

  for limb in limbs {
    for twig in limb.twigs { has_strand[twig.step.link] = true }
  }

  overhangs = limbs.flat_map(limb => growth.overhang(limb, has_strand))
  for twig in overhangs { has_strand[twig.step.link] = false }

  Spine { root: is_in_core.find(true) else panic("plucking leaves a core"), has_strand }
}

fn Growth.limb_from(self, first: Twig) -> Limb {
  var twigs: List<Twig> = [first]
  while @twigs_at[twigs[twigs.size - 1].step.to].first() is some(heaviest) { twigs.push(heaviest) }

  var cap_start = twigs.size, length = 0.0
  for at, twig in reverse twigs {
    length += @network.strands[twig.step.link].extent.length
    if length <= 2.0 * @network.discs[twig.step.from].radius + @rounding { cap_start = at }
  }

  Limb { twigs, cap_start }
}

// Loops in a cove or a tributary have only one limb to the rest of the shape. This splits that limb
// at the last fork where it passes by one that outweighs the way back, and returns both.
fn Growth.split(self, limb: Limb) -> List<Limb>? {
  area = @network.area()
  for fork in reverse 1..limb.twigs.size {
    way_in = limb.twigs[fork - 1]
    way_back = area - @network.weight_at_end(way_in)
    for rival in @twigs_at[way_in.step.to][1..].filter(twig => twig.weight > way_back) {
      other = @limb_from(rival)

      // The spine may leave out a cap, so that mustn't start before the fork.
      if other.cap_start > 0 {
        return [Limb { ..limb, cap_start: max(limb.cap_start, fork) }, other]
      }
    }
  }

  none
}

// Returns the end of a limb that the spine leaves out, so as not to veer into one corner of a blunt
// end. The spine stops at the last major fork in the cap. That's one where the twig that it passes
// by is at least half as heavy as any other that it passes by in the cap.
fn Growth.overhang(self, limb: Limb, is_taken: [Bool]) -> List<Twig> {
  cap = limb.twigs[limb.cap_start..]
  passed_by = cap.map(twig => {
    @twigs_at[twig.step.from].first_where(rival => not is_taken[rival.step.link])?.weight else 0.0
  })

  heaviest = passed_by.max() else return []
  fork = passed_by.find_last_where(weight => weight >= heaviest / 2.0) else panic("one is heaviest")
  cap[fork..]
}
