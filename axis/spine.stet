// Chooses the spine: the network's core, and the main lines of its two largest limbs.

import ./network { Network, Twig }

// A node of the spine, and whether each strand is on it.
internal data Spine { root: Size, has_strand: List<Bool> }

// The twigs, with those that grow from each node listed heaviest first.
type Growth { network: read Network, twigs_at: List<List<Twig>>, rounding: F64 }

// A path from a fork to a tip, which takes the heaviest twig at each fork. The twigs from
// `cap_start` on are its cap: the part that's no longer than the shape is wide where it begins.
type Limb { twigs: List<Twig>, cap_start: Size }

// Beside a loop, a limb counts only for the area beyond its mouth, which is on the twig `mouth`.
type Tail { limb: Limb, mouth: Size, weight: F64 }

// `twigs` are the network's own, heaviest first. Lengths within `rounding` count as equal.
internal fn Spine.new(network: Network, twigs: [Twig], rounding: F64) -> Spine {
  var has_strand = List.filled(network.strands.size, true)
  var is_in_core = network.exits.map(exits => not exits.is_empty())
  var growth = Growth { network, twigs_at: List.filled(is_in_core.size, List<Twig>()), rounding }
  for twig in twigs {
    has_strand[twig.step.link] = false
    is_in_core[twig.step.to] = false
    growth.twigs_at[twig.step.from].push(twig)
  }

  // With no loops, area alone decides.
  starts = twigs.filter(twig => is_in_core[twig.step.from])
  limbs = if twigs.size < network.strands.size {
    growth.limbs_beside_loops(starts)
  } else {
    starts.first_items(2).map(twig => growth.limb_from(twig))
  }

  // A limb needn't start at the core, so this takes the whole way back from its tip.
  var leads_to_a_tip = List.filled(is_in_core.size, false)
  for limb in limbs {
    leads_to_a_tip[limb.twigs[limb.twigs.size - 1].step.to] = true
  }

  for twig in reverse twigs {
    if not leads_to_a_tip[twig.step.to] { continue }
    has_strand[twig.step.link] = true
    leads_to_a_tip[twig.step.from] = true
  }

  overhangs = limbs.flat_map(limb => growth.overhang(limb, has_strand))
  for twig in overhangs { has_strand[twig.step.link] = false }

  Spine { root: is_in_core.find(true) else panic("plucking leaves a core"), has_strand }
}

// A cap that begins on the way to the first twig may go on for `reach` more.
fn Growth.limb_from(self, first: Twig, reach: F64 = 0.0) -> Limb {
  var twigs: List<Twig> = [first]
  while @twigs_at[twigs[twigs.size - 1].step.to].first() is some(heaviest) { twigs.push(heaviest) }

  var cap_start = twigs.size, length = 0.0
  for at, twig in reverse twigs {
    length += @network.length_of(twig)
    if length <= @network.width_at(twig.step.from) + @rounding { cap_start = at }
  }

  Limb { twigs, cap_start: if length <= reach + @rounding { 0 } else { cap_start } }
}

// Returns the limbs of the two largest tails.
//
// Loops in a cove or a tributary have only one limb to the rest of the shape. So the second may
// start on the first, at a fork where that passes by a twig that outweighs the way back.
fn Growth.limbs_beside_loops(self, starts: [Twig]) -> List<Limb> {
  tails = @tails_among(starts)
  largest = tails.first() else return []

  area = @network.area()
  var second = copy tails.get(1), cap_start = largest.limb.cap_start
  for fork in largest.mouth + 1..largest.limb.twigs.size {
    way_in = largest.limb.twigs[fork - 1]
    way_back = area - @network.weight_at_end(way_in)
    rivals = @twigs_at[way_in.step.to][1..].filter(twig => twig.weight > way_back)
    other = @tails_among(rivals).first() else continue
    if second is some(known) and known.weight > other.weight { continue }

    // The spine may leave out a cap, so that mustn't start before the fork.
    second = other
    cap_start = max(largest.limb.cap_start, fork)
  }

  first = Limb { ..largest.limb, cap_start }
  if second is some(tail) { [first, tail.limb] } else { [first] }
}

// Returns the tails that these twigs lead to, heaviest first.
//
// What comes before a tail's mouth is only a bulge, and so is all of a limb whose cap starts that
// early. Each twig that a bulge passes by starts a limb of its own.
fn Growth.tails_among(self, starts: [Twig]) -> List<Tail> {
  var waiting = starts.reversed().map(twig => (twig, 0.0)), tails = List<Tail>()
  while waiting.pop() is some((first, first_reach)) {
    tail = @tail_of(@limb_from(first, first_reach))
    is_long = tail.limb.cap_start > tail.mouth
    bulge = if is_long { tail.limb.twigs[..tail.mouth] } else { tail.limb.twigs[..] }

    var reach = first_reach
    for twig in bulge {
      reach = max(reach, @network.width_at(twig.step.from)) - @network.length_of(twig)
      for at, rival in @twigs_at[twig.step.to] {
        if at > 0 { waiting.push((rival, reach)) }
      }
    }

    if is_long { tails.push(tail) }
  }

  tails.sorted_by(tail => -tail.weight)
}

// A corner narrows by more than it advances, and a tail doesn't. So the mouth is where the way so
// far, plus the width there, is least.
fn Growth.tail_of(self, take limb: Limb) -> Tail {
  var mouth = Size(0), weight = 0.0, least = F64.infinity(), passed = 0.0
  for at, twig in limb.twigs {
    for cut in @network.cuts_along(twig) {
      total = passed + cut.distance + cut.width
      if total <= least + @rounding { (mouth, weight, least) = (at, cut.weight, total) }
    }

    passed += @network.length_of(twig)
  }

  Tail { limb, mouth, weight }
}

// Returns the end of a limb that the spine leaves out, so as not to veer into one corner of a blunt
// end. The spine stops at the last major fork in the cap. That's one where the twig that it passes
// by is at least half as heavy as any other that it passes by in the cap.
fn Growth.overhang(self, limb: Limb, is_taken: [Bool]) -> List<Twig> {
  cap = limb.twigs[limb.cap_start..]
  passed_by = cap.map(twig => {
    @twigs_at[twig.step.from].first_where(rival => not is_taken[rival.step.link])?.weight else 0.0
  })

  heaviest = passed_by.max() else return []
  fork = passed_by.find_last_where(weight => weight >= heaviest / 2.0) else panic("one is heaviest")
  cap[fork..]
}
