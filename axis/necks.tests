import ../centerlines { medial_axis }
import ../helpers/model
import ../shape/polygon { Place, Polygon }
import ../helpers/shapes {
  Family, Treatment, box, generated, letter_l, ring, solid, turned_by, warped,
}

fn necks_in(polygon: Polygon, accuracy: F64) -> List<Neck> {
  medial_axis(polygon, accuracy).unresolved_necks
}

test "a neck is reported once the accuracy is more than its half-width" {
  hourglass = solid([-4, -4, 4, -4, 0.25, 0, 4, 4, -4, 4, -0.25, 0])
  expect necks_in(hourglass, 0.25).is_empty()

  [neck] = necks_in(hourglass, 0.26) else panic("expected one neck")
  expect neck.position == Point.zero() and neck.half_width == 0.25
  for index in [2, 5] {
    expect [neck.sides.left, neck.sides.right].has(:corner(Place { ring: 0, index }))
  }
}

test "tips and dead ends aren't necks" { expect necks_in(letter_l(), 100.0).is_empty() }

test "an even corridor is one neck, even when rounding has roughened it" {
  half = ring([-9, -3, -3, -3, -3, -0.1, -2, -0.1, -1, -0.1, 0.5, -0.1, 3, -0.1, 3, -3, 9, -3])
  dumbbell = Polygon { outline: half + half.map(point => -point) }
  angle = F64(each(0..12))
  turned = turned_by(dumbbell, angle)
  [neck] = necks_in(turned, 0.5) else panic("expected one neck")
  expect neck.half_width.is_near(0.1, 1e-12)
}

test "a frame has a neck in each side, or just one if it's too thin to widen at its corners" {
  (wall, count) = each((0.125, 4), (0.5.powi(48), 1))
  frame = Polygon { outline: box(0, 0, 1, 1), holes: [box(wall, wall, 1.0 - wall, 1.0 - wall)] }
  expect necks_in(frame, 0.1).map(neck => neck.half_width) == List.filled(count, wall / 2.0)
}

test "the graph runs through a neck that's far finer than the accuracy" {
  gap = each(1e-6, 1e-17, 1e-300)
  axis = medial_axis(Polygon { outline: box(0, 0, 9, 9), holes: [ring([gap, 4, 3, 3, 3, 5])] }, 0.1)
  [neck] = axis.spine().unresolved_necks else panic("expected one neck")
  expect axis.loop_count == 1 and neck.half_width <= gap and neck.position.y.is_near(4.0, 1e-12)
}

test "every gap from a corner to the border opposite is reported" (seed: u32) {
  // Blobs and warped shapes have no parallel edges, so each neck is the empty disc across one such
  // gap.
  family = each(Family.all)
  plain = generated(family, :untouched, seed)
  polygon = if family is :blob { plain } else { warped(plain) }
  border = model.edges(polygon)
  var expected = List<Point>()
  for corner in border.map(edge => edge.start) {
    for edge in border {
      middle = (corner + edge.nearest_to(corner)) / 2.0
      radius = (middle - corner).length()
      if not 1e-9 < radius < 0.8 or not model.is_inside(border, middle) { continue }

      is_new = expected.all(known => (known - middle).length() > 1e-9)
      if is_new and model.clearance(border, middle) > radius - 1e-14 { expected.push(middle) }
    }
  }

  necks = necks_in(polygon, 0.8)
  expect necks.size == expected.size and necks.map(neck => neck.half_width).is_sorted()
  for middle in expected {
    expect necks.any(neck => (neck.position - middle).length() < 1e-9)
  }

  for Neck { position, half_width, sides } in necks {
    for side in [sides.left, sides.right] {
      expect (model.contact(polygon, side, position) - position).length().is_near(half_width, 1e-12)
    }
  }
}

test "turning or moving a shape doesn't change its necks" (seed: u32) {
  family = each(Family.lattice, :skyline)
  plain = necks_in(generated(family, :untouched, seed), 100.0)
  turned = necks_in(generated(family, each(Treatment.turned, :far_away), seed), 100.0)
  expect turned.size == plain.size
  for at, neck in plain { expect turned[at].half_width.is_near(neck.half_width, 1e-7) }
}
