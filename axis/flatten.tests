import ../helpers/rules
import ../shape/polygon { Polygon }
import ../shape/site_tree { SiteTree }
import ../helpers/shapes { Family, Treatment, generated, solid }
import ../tracing/skeleton { Skeleton }

fn lines_of(polygon: Polygon, accuracy: F64) -> List<Line> {
  border = Border.new(polygon)
  skeleton = Skeleton.new(border, SiteTree.new(border))
  skeleton.arcs.map(arc => flatten(border, skeleton.discs, arc, accuracy))
}

test "every arc's line is inside the polygon, and within the accuracy" (seed: u32) {
  polygon = generated(each(Family.all), each(Treatment.all), seed)
  accuracy = [100.0, 0.1, 0.002][seed % 3]
  for line in lines_of(polygon, accuracy) { rules.expect_down_the_middle(polygon, line, accuracy) }
}

test "a parabola keeps its narrowest point, and gains others as the accuracy gets finer" {
  notched = solid([0, 0, 8, 0, 8, 6, 4, 2, 0, 6])
  (accuracy, count) = each((100.0, 3), (0.01, 9), (0.0001, 65))
  under_notch = lines_of(notched, accuracy).filter(line => line.points.size > 2)
  expect under_notch.map(line => line.points.size) == [count]

  waist = AxisPoint { position: Point { x: 4.0, y: 1.0 }, half_width: 1.0 }
  expect under_notch[0].points[count / 2] == waist
}
