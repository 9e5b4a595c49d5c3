// What medial_axis refuses, in what words, and the last inputs that it still accepts.

import ./centerlines { Polygon, medial_axis }
import ./helpers/model
import ./helpers/rules
import ./helpers/shapes { box, letter_l, moved, solid }

test "an accuracy that floats can't meet is refused" {
  expect medial_axis(letter_l(), each(0.0, -1.0, F64.nan(), 9e-12)) fails :accuracy_too_fine(_)
}

fn refusal(polygon: Polygon, accuracy: F64 = 0.1) -> Text {
  _ = medial_axis(polygon, accuracy) catch problem { return "{problem}" }
  "accepted"
}

test "a bad polygon is refused in plain words" {
  expect refusal(solid([0, 0, 2, 2, 2, 0, 0, 2])) == "edge 0 of ring 0 meets edge 2 of ring 0"

  (hole, words) = each(
    (box(7, 7, 8, F64.nan()), "point 2 of ring 2 isn't finite"),
    (box(7, 7, 8, 7), "ring 2 has fewer than three different points"),
    (shapes.ring([7, 7, 10, 7, 8, 8]), "edge 1 of ring 0 meets edge 0 of ring 2"),
    (box(11, 1, 12, 2), "ring 2 is a hole, but isn't inside the outline"),
    (box(2, 2, 3, 3), "ring 2 is inside ring 1, and both are holes"),
  )
  expect refusal(Polygon { outline: box(0, 0, 9, 9), holes: [box(1, 1, 5, 5), hole] }) == words
}

test "a bad polygon is refused before a bad accuracy is" {
  crossed = solid([0, 0, 2, 2, 2, 0, 0, 2])
  expect refusal(crossed, accuracy: 0) == "edge 0 of ring 0 meets edge 2 of ring 0"

  astray = Polygon { outline: box(0, 0, 9, 9), holes: [box(11, 1, 12, 2)] }
  expect refusal(astray, accuracy: 0) == "ring 1 is a hole, but isn't inside the outline"
}

test "a refusal names the finest accuracy that's accepted" {
  square = Polygon { outline: box(0, 0, 1, 1) }
  expect refusal(square, 1e-12) == "accepted"
  expect refusal(square, 1e-12.nextafter(0.0))
    == "the accuracy has to be at least 1e-12 for this polygon"
}

test "the largest and smallest shapes follow the rules, and any beyond them are refused" {
  (size, beyond) = each((1e100, F64.infinity()), (1e-100, 0.0))
  unit = Polygon { outline: box(-1, -1, 1, 1), holes: [shapes.ring([0, 0, 0.5, 0.1, 0.2, 0.7])] }
  polygon = moved(unit, point => point * size)
  whole = medial_axis(polygon, size / 100.0)
  rules.expect_whole(polygon, whole)
  for line in whole.lines() { rules.expect_down_the_middle(polygon, line, size / 100.0) }
  expect (whole.area / model.area(polygon)).is_near(1.0, 1e-12)

  expect refusal(moved(unit, point => point * size.nextafter(beyond)), size)
    == "the largest coordinate isn't between 1e-100 and 1e+100"
}
