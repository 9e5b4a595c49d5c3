// Where the spine stops in a cap that's made by hand. Choosing a whole spine is tested at the
// project's top, in spine_examples.tests and spine_model.tests.

import ./chains { Step }

// Returns the fork that the spine stops at, given the weights that a cap passes by at each one.
fn last_major_fork(passed_by: [List<F64>]) -> Int {
  // The forks are nodes 0 and up. Then come the limb's tip, and one that all the rivals lead to.
  (tip, aside) = (passed_by.size, passed_by.size + 1)
  var twigs_at = List<List<Twig>>()
  for fork, weights in passed_by {
    step = Step { link: 0, from: fork, to: fork + 1, is_backward: false }
    rivals = weights.map(weight => Twig { step: Step { ..step, link: 1, to: aside }, weight })
    twigs_at.push([Twig { step, weight: 99.0 }].list() + rivals)
  }

  network = Network { discs: [], arcs: [], strands: [], exits: [] }
  growth = Growth { network, twigs: [], twigs_at, is_in_core: [], rounding: 0.0 }
  limb = Limb { twigs: twigs_at.map(twigs => twigs[0]), length: 0.0, cap_start: 0 }
  tips_beyond = List.filled_by(aside + 1, node => Int(node <= tip))
  passed_by.size - growth.overhang(limb, tips_beyond).size
}

// The model's shapes have no exact ties, and no forks of more than three ways.
test last_major_fork {
  [[8.0], [4.0]]               => 1
  [[8.0], [3.99]]              => 0
  [[8.0], [1.0], [5.0], [3.0]] => 2
  [[8.0, 1.0], [3.0]]          => 0
  [[8.0], [5.0, 1.0]]          => 1
}
