import random
import ../helpers/model
import ../shape/plane { Point }
import ../shape/polygon { Polygon }
import ../helpers/shapes { Family, Treatment, box, generated, letter_l, one_of }

fn skeleton_of(polygon: Polygon) -> Skeleton {
  border = Border.new(polygon)
  Skeleton.new(border, SiteTree.new(border))
}

test "simple shapes have the arcs that they should" {
  expect skeleton_of(Polygon { outline: box(0, 0, 1, 1) }).arcs.size == 4
  expect skeleton_of(Polygon { outline: box(0, 0, 2, 1) }).arcs.size == 5
  expect skeleton_of(letter_l()).arcs.size == 9
  expect skeleton_of(Polygon { outline: box(0, 0, 3, 3), holes: [box(1, 1, 2, 2)] }).arcs.size == 16
}

test "each disc just fits between its sites, and each hole makes one loop" (seed: u32) {
  polygon = generated(each(Family.all), each(Treatment.all), seed)
  border = Border.new(polygon)
  Skeleton { discs, arcs } = skeleton_of(polygon)
  expect arcs.size == discs.size - 1 + polygon.holes.size
  expect discs.count(disc => disc.radius == 0.0) == border.sites.count(site => not site.is_smooth)

  edges = model.edges(polygon)
  for disc in discs {
    expect model.clearance(edges, disc.center).is_near(disc.radius, 1e-8)
  }

  for arc in arcs {
    for disc in [discs[arc.from], discs[arc.to]] {
      expect border.sites[arc.left].segment.distance_to(disc.center).is_near(disc.radius, 1e-8)
      expect border.sites[arc.right].segment.distance_to(disc.center).is_near(disc.radius, 1e-8)
    }
  }
}

// A row of holes in a lake that's large beside them.
fn piles(edit rng: random.Rng) -> Polygon {
  (hole, bend) = (shapes.round_ring(3 + rng.below(4), _ => 1.0), 0.01 * F64(rng.below(3)))
  holes = List.filled_by(2 + rng.below(6), i => {
    hole.map(point => point + Point { x: F64(3 * i), y: bend * F64(i * i) })
  })

  Polygon { outline: shapes.round_ring(3 + rng.below(20), _ => 100.0), holes }
}

// Small shapes seldom use up a disc's patience, so this gives it less.
fn expect_plain_stops(polygon: Polygon, patience: Int) {
  border = Border.new(polygon)
  tree = SiteTree.new(border)
  left = border.sites.find_where(site => not site.is_smooth) else panic("expected a convex corner")
  first = Course { right: border.sites[left].next, left, start: :onto_right }

  var waiting = [(first, Disc { center: border.sites[left].segment.end, radius: 0.0 })].list()
  var known = Set<[Size; 3]>()
  while waiting.pop() is some((course, from)) {
    stop = roll(border, tree, course, from, patience)
    expect stop.sites == rolling.roll_plainly(border, course, from).sites
    if known.add(name_of(stop.sites)) {
      waiting.extend(ways_on(border, stop.sites).map(way => (way, stop.disc)))
    }
  }
}

test "a disc stops where it would if it tried every site, however soon it closes in" (seed: u32) {
  var rng = random.new(seed)
  (treatment, patience) = (one_of(Treatment.all, edit rng), 1 + rng.below(3))
  polygon = if each(false, true) {
    shapes.treated(piles(edit rng), treatment, edit rng)
  } else {
    generated(one_of(Family.all, edit rng), treatment, seed)
  }

  expect_plain_stops(polygon, patience)
}
