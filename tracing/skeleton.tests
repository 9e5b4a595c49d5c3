import ../model
import ../shape/polygon { Polygon }
import ../shapes { Family, Treatment, box, generated, letter_l }

fn skeleton_of(polygon: Polygon) -> Skeleton {
  border = Border.new(polygon)
  Skeleton.new(border, SiteTree.new(border))
}

test "simple shapes have the arcs that they should" {
  expect skeleton_of(Polygon { outline: box(0, 0, 1, 1) }).arcs.size == 4
  expect skeleton_of(Polygon { outline: box(0, 0, 2, 1) }).arcs.size == 5
  expect skeleton_of(letter_l()).arcs.size == 9
  expect skeleton_of(Polygon { outline: box(0, 0, 3, 3), holes: [box(1, 1, 2, 2)] }).arcs.size == 16
}

test "each disc just fits between its sites, and each hole makes one loop" (seed: u32) {
  polygon = generated(each(Family.all), each(Treatment.all), seed)
  border = Border.new(polygon)
  Skeleton { discs, arcs } = skeleton_of(polygon)
  expect arcs.size == discs.size - 1 + polygon.holes.size
  expect discs.count(disc => disc.radius == 0.0) == border.sites.count(site => not site.is_smooth)

  edges = model.edges(polygon)
  for disc in discs {
    expect model.clearance(edges, disc.center).is_near(disc.radius, 1e-8)
  }

  for arc in arcs {
    for disc in [discs[arc.from], discs[arc.to]] {
      expect border.sites[arc.left].segment.distance_to(disc.center).is_near(disc.radius, 1e-8)
      expect border.sites[arc.right].segment.distance_to(disc.center).is_near(disc.radius, 1e-8)
    }
  }
}
