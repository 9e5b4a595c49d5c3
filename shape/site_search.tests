import random
import ../helpers/shapes { round_ring }
import ./border { Border }
import ./polygon { Polygon }
import ./taper { Taper }

fn any_point(edit rng: random.Rng) -> Point { Point { x: rng.float(), y: rng.float() } }

fn sites_near(border: Border, taper: Taper, origin: Point) -> List<Size> {
  tree = SiteTree.new(border)
  var search = OutwardSearch.new(tree, origin), found = List<Size>()
  while search.next(cluster => taper.may_touch(cluster.bounds)) is some(site) { found.push(site) }
  found
}

test "a search finds the sites that touch a taper, and no others" (seed: u32) {
  var rng = random.new(seed)
  rings = List.filled_by(9, _ => {
    origin = any_point(edit rng)
    List.filled_by(5, _ => origin + any_point(edit rng) * 0.2)
  })

  border = Border.new(Polygon { outline: rings[0], holes: rings[1..] })
  first = Disc { center: any_point(edit rng), radius: 0.3 * rng.float() }
  second = Disc { center: any_point(edit rng), radius: 0.3 * rng.float() }
  found = sites_near(border, Taper.new(border, first, second), first.center)

  for at, site in border.sites {
    gaps = List.filled_by(201, step => {
      share = F64(step) / 200.0
      radius = first.radius + (second.radius - first.radius) * share
      site.segment.distance_to(first.center.mix(second.center, share)) - radius
    })

    if gaps.any(gap => gap <= 0.0) { expect found.count(each => each == at) == 1 }
    if gaps.all(gap => gap > 0.01) { expect not found.has(at) }
  }
}

test "a search finds the sites of an arc that a disc only just touches" (seed: u32) {
  var rng = random.new(seed)
  (center, radius) = (any_point(edit rng), 0.1.powi(rng.below(8)))
  wobble = 0.1.powi(1 + rng.below(16))
  circle = round_ring(60, _ => radius * (1.0 + wobble * rng.float()))
  border = Border.new(Polygon { outline: circle[rng.below(50)..].map(point => point + center) })

  near = center + (any_point(edit rng) - 0.5) * 10.0 * 0.1.powi(rng.below(16))
  touching = border.sites[rng.below(border.sites.size)].segment.distance_to(near)
  step = (any_point(edit rng) - 0.5) * each(0.0, wobble, radius)
  taper = Taper.new(
    border,
    Disc { center: near - step, radius: touching },
    Disc { center: near + step, radius: touching },
  )

  found = sites_near(border, taper, near)
  for at, site in border.sites {
    if site.segment.distance_to(near) <= touching { expect found.has(at) }
  }
}

test "a search within a disc gives just the sites in it, nearest first" (seed: u32) {
  var rng = random.new(seed)
  rings = List.filled_by(20, _ => {
    origin = any_point(edit rng)
    round_ring(3 + rng.below(12), _ => 0.05).map(point => point + origin)
  })

  border = Border.new(Polygon { outline: rings[0], holes: rings[1..] })
  (center, radius) = (any_point(edit rng) * 2.0, rng.float())
  tree = SiteTree.new(border)
  var search = DiscSearch.new(tree, Disc { center, radius }), found = List<F64>()
  while search.next(_ => true) is some(site) {
    found.push(border.sites[site].segment.distance_to(center))
  }

  expected = border.sites.map(site => site.segment.distance_to(center)).filter(gap => gap <= radius)
  expect found.size == expected.size
  for at, gap in expected.sorted_by(gap => gap) { expect found[at].is_near(gap, 1e-13) }
}
