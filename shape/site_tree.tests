import random
import ./polygon { Polygon }

fn any_point(edit rng: random.Rng) -> Point { Point { x: rng.float(), y: rng.float() } }

test "a search finds the sites that touch a hull, and no others" (seed: u32) {
  var rng = random.new(seed)
  rings = List.filled_by(9, _ => {
    origin = any_point(edit rng)
    List.filled_by(5, _ => origin + any_point(edit rng) * 0.2)
  })

  border = Border.new(Polygon { outline: rings[0], holes: rings[1..] })
  first = Disc { center: any_point(edit rng), radius: 0.3 * rng.float() }
  second = Disc { center: any_point(edit rng), radius: 0.3 * rng.float() }
  hull = Hull.new(border, first, second)

  tree = SiteTree.new(border)
  var search = tree.search(first.center), found = List<Size>()
  while search.next(cluster => hull.may_touch(cluster.bounds)) is some(site) { found.push(site) }

  for at, site in border.sites {
    gaps = List.filled_by(201, step => {
      share = F64(step) / 200.0
      radius = first.radius + (second.radius - first.radius) * share
      site.segment.distance_to(first.center.mix(second.center, share)) - radius
    })

    if gaps.any(gap => gap <= 0.0) { expect found.count(each => each == at) == 1 }
    if gaps.all(gap => gap > 0.01) { expect not found.has(at) }
  }
}
