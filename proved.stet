// The laws of pruning. This file is only here for its proofs, and users can't import it.

import ./axis/axis { Axis }

// Every Axis, pruned or not, is in one piece: if its nodes are colored so that each branch has the
// same color at both ends, then there's only one color.
pub proof fn is_in_one_piece(axis: Axis, colors: [Int], node: Size) {
  require colors.size == axis.nodes.size, node < colors.size
  require every branch in axis.branches { colors.get(branch.from) == colors.get(branch.to) }

  claim colors[node] == colors[0]

  decreases node

  if node > 0 {
    is_on_spine = node <= axis.spine_size - axis.loop_count
    way_in = axis.branches[if is_on_spine { node - 1 } else { node - 1 + axis.loop_count }]
    is_in_one_piece(axis, colors, way_in.from)
  }
}

// So branches that share a node's number also meet when they're drawn, and have the same width
// there.
pub proof fn branches_run_between_their_nodes(axis: Axis) {
  claim every branch in axis.branches {
    identical(branch.line.points[0], axis.nodes[branch.from])
      and identical(branch.line.points[branch.line.points.size - 1], axis.nodes[branch.to])
  }
}

// Says that none of the chosen branches comes to a dead end, as is so for those of any loop.
pub spec fn has_no_dead_end(axis: Axis, chosen: [Bool]) -> Bool {
  chosen.size == axis.branches.size and every at, branch in axis.branches {
    if chosen[at] and branch.from != branch.to {
      any other_at, other in axis.branches {
        chosen[other_at] and other_at != at and (other.from == branch.to or other.to == branch.to)
      }
    }
  }
}

pub proof fn pruning_breaks_no_loop(axis: Axis, min_area: F64, is_in_loop: [Bool], at: Size) {
  require not min_area.is_nan(), has_no_dead_end(axis, is_in_loop)
  require at < is_in_loop.size, is_in_loop[at]

  claim at < axis.pruned(min_area).branches.size and at < axis.spine().branches.size

  side_branches_are_in_no_loop(axis, is_in_loop, axis.spine_size)
}

proof fn side_branches_are_in_no_loop(axis: Axis, is_in_loop: [Bool], first: Size) {
  require has_no_dead_end(axis, is_in_loop), first >= axis.spine_size

  claim every at in first..is_in_loop.size { not is_in_loop[at] }

  decreases is_in_loop.size - first

  if first < is_in_loop.size { side_branches_are_in_no_loop(axis, is_in_loop, first + 1) }
}

pub proof fn stronger_pruning_keeps_a_subset(axis: Axis, weak: F64, strong: F64) {
  require weak <= strong

  claim axis.pruned(strong).is_start_of(axis.pruned(weak))
}

// A caller can tell from a branch's weight alone whether it's kept, and whether it's on the spine.
pub proof fn weight_says_what_is_kept(axis: Axis, min_area: F64, at: Size) {
  require not min_area.is_nan(), at < axis.branches.size

  claim (at < axis.pruned(min_area).branches.size) == (axis.branches[at].weight >= min_area)
  claim (at < axis.spine().branches.size) == (axis.branches[at].weight == F64.infinity())
}

pub proof fn pruning_runs_from_the_whole_axis_to_the_spine(axis: Axis) {
  claim identical(axis.pruned(0.0), axis)
  claim identical(axis.pruned(F64.infinity()), axis.spine())
}
