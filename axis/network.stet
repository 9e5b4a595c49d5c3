// The axis's branches before they're put in order, and how much shape lies beyond each.

import ../shape/border { Border }
import ../shape/plane { Disc, Point, distance }
import ../tracing/skeleton { Arc, Skeleton }
import ./chains { Chain, Link, Step, chains_of, exits_of }

// A branch, as a chain of the skeleton's arcs.
internal data Strand { chain: Chain, extent: Extent }

// The size of a stretch of the axis. A spoke runs from a point of the axis to the border on one
// side.
internal data Extent {
  length: F64,
  // The area that its spokes sweep. Together, all the stretches sweep the polygon once.
  swept: F64,
  // The triangle between the two spokes at each end. It's negative if it's outside the swept area.
  start_wedge: F64,
  end_wedge: F64,
}

// Its nodes are the skeleton's discs. Those in the middle of a strand have no exits.
internal data Network {
  discs: List<Disc>,
  arcs: List<Extent>,
  strands: List<Strand>,
  exits: List<List<Step>>,
}

// A strand that's in no loop and joins no loops, pointing away from the middle of the shape.
internal data Twig { step: Step, weight: F64 }

// A place along a twig: how far it is from the twig's start, how wide the shape is there, and the
// area that a cut there would take off.
internal data Cut { distance: F64, width: F64, weight: F64 }

internal fn Network.new(border: Border, skeleton: Skeleton) -> Network {
  Skeleton { discs, arcs } = skeleton
  chains = chains_of(discs.size, arcs.map(arc => Link { from: arc.from, to: arc.to }))
  extents = arcs.map(arc => extent_of(border, discs, arc))
  strands = chains.map(chain => {
    parts = chain.steps.map(step => extents[step.link].along(step))
    extent = Extent {
      length: parts.sum(part => part.length),
      swept: parts.sum(part => part.swept),
      start_wedge: parts[0].start_wedge,
      end_wedge: parts[parts.size - 1].end_wedge,
    }

    Strand { chain, extent }
  })

  links = chains.map(chain => Link { from: chain.from, to: chain.to })
  Network { discs, arcs: extents, strands, exits: exits_of(discs.size, links) }
}

// A chord can stand in for a parabola here, since what one side gains, the other loses.
fn extent_of(border: Border, discs: [Disc], arc: Arc) -> Extent {
  (start, end) = (discs[arc.from].center, discs[arc.to].center)
  (left, right) = (border.sites[arc.left].segment, border.sites[arc.right].segment)
  (left_start, left_end) = (left.nearest_to(start), left.nearest_to(end))
  (right_start, right_end) = (right.nearest_to(start), right.nearest_to(end))

  start_wedge = triangle_area(start, right_start, left_start)
  end_wedge = triangle_area(end, left_end, right_end)
  between = triangle_area(right_start, right_end, left_end)
    + triangle_area(right_start, left_end, left_start)
  swept = start_wedge + between + end_wedge
  Extent { length: distance(start, end), swept, start_wedge, end_wedge }
}

// It's negative if the corners run clockwise.
fn triangle_area(a: Point, b: Point, c: Point) -> F64 { (b - a).cross(c - a) / 2.0 }

fn Extent.along(self, step: Step) -> Extent {
  if not step.is_backward { return self }
  Extent { ..self, start_wedge: @end_wedge, end_wedge: @start_wedge }
}

internal fn Network.area(self) -> F64 { @strands.sum(strand => strand.extent.swept) }

// A network is in one piece, so it would have one arc fewer than nodes if it were a tree.
internal fn Network.has_loops(self) -> Bool { @arcs.size >= @discs.size }

// Returns the twigs, heaviest first, with each after the one that it grows from.
//
// They're found by plucking the lightest tip again and again. That leaves the core: the loops and
// what joins them, or if there are none, the one node that the shape's area balances on.
internal fn Network.twigs(self) -> List<Twig> {
  var tips = Heap<Twig>()
  for exits in @exits {
    if exits is [exit] { tips.push(@twig_behind(exit, swept_beyond: 0.0), is_lighter) }
  }

  var is_plucked = List.filled(@strands.size, false), degrees = @exits.map(exits => exits.size)
  var swept_beyond = List.filled(@discs.size, 0.0), twigs = List<Twig>(), weight = 0.0
  while tips.pop(is_lighter) is some(tip) {
    Step { link, from, .. } = tip.step
    if is_plucked[link] { continue }

    // The weights rise by themselves, apart from rounding.
    weight = max(weight, tip.weight)
    twigs.push(Twig { ..tip, weight })
    is_plucked[link] = true
    swept_beyond[from] += swept_beyond[tip.step.to] + @strands[link].extent.swept

    degrees[from] -= 1
    if degrees[from] == 1 {
      exit = @exits[from].first_where(step => not is_plucked[step.link]) else panic("one is left")
      tips.push(@twig_behind(exit, swept_beyond[from]), is_lighter)
    }
  }

  twigs.reversed()
}

// Returns the twig that leads to a tip, given the tip's one exit.
fn Network.twig_behind(self, exit: Step, swept_beyond: F64) -> Twig {
  step = exit.reversed()
  extent = @strands[step.link].extent.along(step)
  Twig { step, weight: swept_beyond + extent.swept - extent.start_wedge }
}

// The area that a cut would take off at the twig's end, where its weight is for one at its start.
internal fn Network.weight_at_end(self, twig: Twig) -> F64 {
  extent = @strands[twig.step.link].extent
  twig.weight - (extent.swept - extent.start_wedge - extent.end_wedge)
}

// Returns a cut at the start of each of the twig's arcs, in order.
internal fn Network.cuts_along(self, twig: Twig) -> List<Cut> {
  strand = @strands[twig.step.link]
  steps = strand.chain.steps
  onward = if twig.step.is_backward { steps.reversed().map(step => step.reversed()) } else { steps }

  var swept_beyond = twig.weight + strand.extent.along(twig.step).start_wedge
  var passed = 0.0, cuts = List<Cut>()
  for step in onward {
    arc = @arcs[step.link].along(step)
    cuts.push(Cut {
      distance: passed,
      width: @width_at(step.from),
      weight: swept_beyond - arc.start_wedge,
    })

    passed += arc.length
    swept_beyond -= arc.swept
  }

  cuts
}

internal fn Network.width_at(self, node: Size) -> F64 { 2.0 * @discs[node].radius }

internal fn Network.length_of(self, twig: Twig) -> F64 { @strands[twig.step.link].extent.length }

fn is_lighter(a: Twig, b: Twig) -> Bool { a.weight < b.weight }
