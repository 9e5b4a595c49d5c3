import ../helpers/shapes { box, letter_l, solid }

// Lists the sites, with a dot for each convex corner.
fn spelled(polygon: Polygon) -> Text {
  Border.new(polygon).sites
    .map(site => {
      kind = if site.is_corner() { "c" } else { "e" }
      "{kind}{site.side.place().index}{if site.is_smooth { "" } else { "." }}"
    })
    .join(" ")
}

test "sites keep the caller's numbers, whichever way a ring runs" {
  expect spelled(letter_l()) == "e0. e1. e2 c3 e3. e4. e5."
  expect spelled(Polygon { outline: letter_l().outline.reversed() }) == "e5. e4. e3. e2 c2 e1. e0."
}

test "a hole's corners point into the shape" {
  frame = Polygon { outline: box(0, 0, 3, 3), holes: [box(1, 1, 2, 2)] }
  expect spelled(frame) == "e0. e1. e2. e3. e3 c3 e2 c2 e1 c1 e0 c0"
}

test "repeated points are skipped, and a point on a straight line is no corner" {
  expect spelled(solid([0, 0, 1, 0, 2, 0, 2, 0, 0, 2, 0, 0])) == "e0 e1. e3. e4."
}

test "a ring that encloses nothing is refused" {
  expect spelled(solid([])) fails :too_few_points(0)
  expect spelled(solid([0, 0, 1, 1, 0, 0])) fails :too_few_points(0)
  expect spelled(solid([0, 0, 1, 1, 2, 2])) fails :edges_meet(_, _)
}

test "numbers that can't be computed with are refused" {
  bad = each(F64.nan(), F64.infinity())
  expect spelled(solid([0, 0, 1, bad, 0, 1])) fails :not_finite(Place { ring: 0, index: 1 })
  size = each(1e-101, 1e101, 1e308)
  expect spelled(solid([-size, 0, size, 0, 0, size])) fails :scale_out_of_range
}
