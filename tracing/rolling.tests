import ../shape/plane { Point, distance }
import ../shape/polygon { Polygon }
import ../helpers/shapes { box, letter_l, solid }

// Rolls out of the polygon's first corner, which has to be at the origin.
fn first_stop(polygon: Polygon) -> Stop {
  border = Border.new(polygon)
  course = Course { right: 0, left: border.rings[0].last, start: :onto_right }
  roll(border, SiteTree.new(border), course, Disc { center: Point.zero(), radius: 0.0 })
}

fn Stop.is_at(self, x: F64, y: F64) -> Bool {
  distance(@disc.center, Point { x, y }) < 1e-14 and @disc.radius.is_near(y, 1e-14)
}

test "in a triangle, the disc stops as the incircle" {
  stop = first_stop(solid([0, 0, 4, 0, 4, 3]))
  expect stop.is_at(3, 1) and stop.sites == [0, 1, 2]
}

test "in a square, it stops at all four edges at once" {
  stop = first_stop(Polygon { outline: box(0, 0, 0.2, 0.2) })
  expect stop.is_at(0.1, 0.1) and stop.sites == [0, 1, 2, 3]
}

test "a square that's one last place too wide is no tie" {
  expect first_stop(Polygon { outline: box(0, 0, 0.2.nextafter(1.0), 0.2) }).sites == [0, 2, 3]
}

test "it stops at a corner that points inward" {
  stop = first_stop(letter_l())
  radius = 4.0 - 8.0.sqrt()
  expect stop.is_at(radius, radius) and stop.sites == [0, 3, 6]
}

test "it stops where it rolls onto another edge" {
  stop = first_stop(solid([0, 0, 1, 0, 9, 0, 0, 9, 0, 1]))
  expect stop.is_at(1, 1) and stop.sites == [0, 1, 3, 4]
}

// Rolls without a search, by trying every site of the border.
pub fn roll_plainly(border: Border, course: Course, from: Disc) -> Stop {
  var trial = Trial.new(border, course, from, :off_right)
  if border.sites[course.right].is_smooth { trial.touched.push(border.sites[course.right].next) }
  for site in 0..border.sites.size {
    if border.is_joined(site, course.left) { trial.offer(:off_left, site) }
    if not course.is_own_or_joined(border, site) { trial.offer(:meets(site), site) }
  }

  trial.stop()
}
