// Chooses the spine: the network's core, and the ways from it along at most two limbs.
//
// network.stet divides the strands into the core and the twigs that grow from it. Then:
// - A limb starts with some twig, and takes the heaviest twig at each fork until it comes to a tip.
// - Its cap is its end, from the first fork where what's left is no longer than the shape is wide.
//   The spine stops in the cap, so as not to veer into one corner of a blunt end.
//
// Without loops, the two limbs are the heaviest at the core. But beside a loop, any corner of the
// shore starts a heavy limb that leads nowhere. So there, each limb is divided in two:
// - Its mouth is where the way along it, plus the width there, is least. That's past any corner,
//   since a corner narrows by more than it advances.
// - Its tail is the part beyond its mouth. It has none if its cap starts no later than that.
// - Its bulge is the part before its tail, or all of it if it has none.
// The two limbs are then those with the heaviest tails.

import ./network { Network, Twig }

// A node of the spine, and whether each strand is on it.
internal data Spine { root: Size, has_strand: List<Bool> }

// How the twigs grow from the core. Every list of twigs here has the heaviest first.
type Growth {
  network: read Network,
  twigs: [Twig],
  twigs_at: List<List<Twig>>,
  is_in_core: List<Bool>,
  // Lengths that are within this count as equal.
  rounding: F64,
}

// Its cap is `twigs[cap_start..]`, which is empty if it ends in a long, sharp tip.
type Limb { twigs: List<Twig>, length: F64, cap_start: Size }

// The mouth is on `limb.twigs[mouth]`, and the weight is the area beyond it.
type Tail { limb: Limb, mouth: Size, weight: F64 }

// `twigs` are the network's own, heaviest first.
internal fn Spine.new(network: Network, twigs: [Twig], rounding: F64) -> Spine {
  growth = Growth.new(network, twigs, rounding)
  limbs = if network.has_loops() { growth.limbs_by_tail() } else { growth.limbs_by_weight() }
  Spine { root: growth.root(), has_strand: growth.spine_strands(limbs) }
}

fn Growth.new(network: Network, twigs: [Twig], rounding: F64) -> Growth {
  var is_in_core = network.exits.map(exits => not exits.is_empty())
  var twigs_at = List.filled(is_in_core.size, List<Twig>())
  for twig in twigs {
    is_in_core[twig.step.to] = false
    twigs_at[twig.step.from].push(twig)
  }

  Growth { network, twigs, twigs_at, is_in_core, rounding }
}

fn Growth.root(self) -> Size { @is_in_core.find(true) else panic("plucking leaves a core") }

fn Growth.twigs_at_core(self) -> List<Twig> { @twigs.filter(twig => @is_in_core[twig.step.from]) }

// Returns the twigs that a limb passes by at the end of one of its own.
fn Growth.rivals_after(self, twig: Twig) -> [Twig] {
  onward = @twigs_at[twig.step.to]
  if onward.is_empty() { [] } else { onward[1..] }
}

fn Growth.limb_from(self, first: Twig) -> Limb {
  var twigs: List<Twig> = [first]
  while @twigs_at[twigs[twigs.size - 1].step.to].first() is some(heaviest) { twigs.push(heaviest) }

  var cap_start = twigs.size, length = 0.0
  for at, twig in reverse twigs {
    length += @network.length_of(twig)
    if length <= @network.width_at(twig.step.from) + @rounding { cap_start = at }
  }

  Limb { twigs, length, cap_start }
}

fn Limb.tip(self) -> Size { @twigs[@twigs.size - 1].step.to }

fn Growth.limbs_by_weight(self) -> List<Limb> {
  @twigs_at_core().first_items(2).map(twig => @limb_from(twig))
}

// Loops in a cove or a tributary have only one limb to the rest of the shape. So the second limb
// may grow from the first one's tail, by a twig that outweighs the way back to the loops.
fn Growth.limbs_by_tail(self) -> List<Limb> {
  tails = @tails_among(@twigs_at_core())
  largest = tails.first() else return []

  area = @network.area()
  var second = copy tails.get(1)
  for way_in in largest.limb.twigs[largest.mouth..] {
    way_back = area - @network.weight_at_end(way_in)
    offshoots = @rivals_after(way_in).filter(twig => twig.weight > way_back)
    other = @tails_among(offshoots).first() else continue
    if second is some(known) and known.weight > other.weight { continue }
    second = other
  }

  if second is some(tail) { [largest.limb, tail.limb] } else { [largest.limb] }
}

// Returns the tails that these twigs lead to, heaviest first.
//
// Each twig that a bulge passes by starts a limb of its own, whose cap may start back in the bulge.
// So it waits with its `cap_room`, which is how much farther such a cap could go on.
fn Growth.tails_among(self, starts: [Twig]) -> List<Tail> {
  var waiting = starts.reversed().map(twig => (twig, 0.0)), tails = List<Tail>()
  while waiting.pop() is some((first, first_cap_room)) {
    limb = @limb_from(first)
    (mouth, weight) = @mouth_of(limb)
    has_tail = limb.cap_start > mouth and limb.length > first_cap_room + @rounding
    bulge = if has_tail { limb.twigs[..mouth] } else { limb.twigs[..] }

    var cap_room = first_cap_room
    for twig in bulge {
      cap_room = max(cap_room, @network.width_at(twig.step.from)) - @network.length_of(twig)
      for rival in @rivals_after(twig) { waiting.push((rival, cap_room)) }
    }

    if has_tail { tails.push(Tail { limb, mouth, weight }) }
  }

  tails.sorted_by(tail => -tail.weight)
}

// Returns which of a limb's twigs its mouth is on, and the area beyond that mouth.
fn Growth.mouth_of(self, limb: Limb) -> (Size, F64) {
  var mouth = Size(0), weight = 0.0, least = F64.infinity(), passed = 0.0
  for at, twig in limb.twigs {
    for cut in @network.cuts_along(twig) {
      total = passed + cut.distance + cut.width
      if total <= least + @rounding { (mouth, weight, least) = (at, cut.weight, total) }
    }

    passed += @network.length_of(twig)
  }

  (mouth, weight)
}

// Says which strands are in the core or on the way to a limb's tip, and not in its overhang. A limb
// needn't start at the core, so that way may begin with twigs that aren't its own.
fn Growth.spine_strands(self, limbs: [Limb]) -> List<Bool> {
  tips_beyond = @tips_beyond(limbs)
  var has_strand = List.filled(@network.strands.size, true)
  for twig in @twigs { has_strand[twig.step.link] = tips_beyond[twig.step.to] > 0 }

  for limb in limbs {
    for twig in @overhang(limb, tips_beyond) { has_strand[twig.step.link] = false }
  }

  has_strand
}

// Counts, for each node, the limbs that end there or beyond it.
fn Growth.tips_beyond(self, limbs: [Limb]) -> List<Int> {
  var counts = List.filled(@twigs_at.size, 0)
  for limb in limbs { counts[limb.tip()] += 1 }
  for twig in reverse @twigs { counts[twig.step.from] += counts[twig.step.to] }
  counts
}

// Returns the end of a limb that the spine leaves out, which starts at the last major fork in its
// cap. That's one where the twig that it passes by is at least half as heavy as any other that it
// passes by in the cap. Any part of the cap that also leads to the other limb doesn't count.
fn Growth.overhang(self, limb: Limb, tips_beyond: [Int]) -> List<Twig> {
  cap = limb.twigs[limb.cap_start..].filter(twig => tips_beyond[twig.step.to] == 1)
  passed_by = cap.map(twig => {
    @twigs_at[twig.step.from].first_where(rival => tips_beyond[rival.step.to] == 0)?.weight else 0.0
  })

  heaviest = passed_by.max() else return []
  fork = passed_by.find_last_where(weight => weight >= heaviest / 2.0) else panic("one is heaviest")
  cap[fork..]
}
