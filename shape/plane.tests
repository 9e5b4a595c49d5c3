import ../helpers/points { at }

test "a turn of one last place is seen" {
  nudged = 0.5.nextafter(1.0)
  expect turn(at(0.5, 0.5), at(12.1, 12.1), at(24.3, 24.3)) == 0
  expect turn(at(0.5, nudged), at(12.1, 12.1), at(24.3, 24.3)) == 1
  expect turn(at(nudged, 0.5), at(12.1, 12.1), at(24.3, 24.3)) == -1
}

fn meets_diagonal(x1: F64, y1: F64, x2: F64, y2: F64) -> Bool {
  diagonal = Segment { start: at(0, 0), end: at(4, 4) }
  diagonal.meets(Segment { start: at(x1, y1), end: at(x2, y2) })
}

test meets_diagonal {
  0, 4, 4, 0   => true
  2, 2, 4, 0   => true
  3, 5, 5, 3   => true
  1, 1, 2, 2   => true
  -1, -1, 5, 5 => true
  5, 5, 6, 6   => false
  1, 0, 5, 4   => false
  3, 2, 4, 0   => false
}
