import ../helpers/model
import ../shape/polygon { Polygon }
import ../shape/site_tree { SiteTree }
import ../helpers/shapes { Family, Treatment, box, generated, solid }

fn network_of(polygon: Polygon) -> Network {
  border = Border.new(polygon)
  Network.new(border, Skeleton.new(border, SiteTree.new(border)))
}

fn weights(polygon: Polygon) -> List<F64> {
  network_of(polygon).twigs().map(twig => twig.weight.round_to(9))
}

test "each arm of a cross weighs its own area, and each corner a triangle" {
  cross =
    solid([1, 1, 1, 5, -1, 5, -1, 1, -6, 1, -6, -1, -1, -1, -1, -7, 1, -7, 1, -1, 8, -1, 8, 1])
  expect weights(cross) == [14.0, 12.0, 10.0, 8.0].list() + List.filled(8, 0.5)
}

test "loops are never twigs" {
  expect weights(Polygon {
    outline: box(0, 0, 9, 3),
    holes: [box(1, 1, 2, 2), box(7, 1, 8, 2)],
  }).size == 4
}

test "the strands account for the whole area" (seed: u32) {
  polygon = generated(each(Family.all), each(Treatment.all), seed)
  expect network_of(polygon).area().is_near(model.area(polygon), 1e-6)
}
