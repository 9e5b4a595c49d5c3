// A polygon as the caller gives it, the names of its parts, and what can be wrong with it.

import ./plane { Point }

// Each ring may run either way, and may repeat a point at once, or its first point at its end.
pub data Polygon { outline: List<Point>, holes: List<List<Point>> = [] }

// One of a polygon's points, as the caller numbered it. Ring 0 is the outline, and ring 1 is the
// first hole. An edge goes by the name of the point that it starts from.
pub data Place { ring: Size, index: Size }

// A part of the border. A corner is where its edge meets the one before.
pub type Side = edge(Place) | corner(Place)

// A polygon's largest coordinate has to be between these, so that areas fit in a float.
pub const min_scale = 1e-100
pub const max_scale = 1e100

pub type Problem =
  | not_finite(Place)
  | scale_out_of_range
  | too_few_points(Size)
  | edges_meet(Place, Place)
  | hole_outside(Size)
  | hole_in_hole(Size, Size)
  | accuracy_too_fine(F64)

Problem is Shown {
  fn text(self) -> Text {
    match self {
      :not_finite(place) => "point {place.index} of ring {place.ring} isn't finite"
      :scale_out_of_range => "the largest coordinate isn't between {min_scale} and {max_scale}"
      :too_few_points(ring) => "ring {ring} has fewer than three different points"
      :edges_meet(a, b) => "edge {a.index} of ring {a.ring} meets edge {b.index} of ring {b.ring}"
      :hole_outside(ring) => "ring {ring} is a hole, but isn't inside the outline"
      :hole_in_hole(inner, outer) => "ring {inner} is inside ring {outer}, and both are holes"
      :accuracy_too_fine(finest) => "the accuracy has to be at least {finest} for this polygon"
    }
  }
}

pub fn Polygon.rings(self) -> List<List<Point>> { [@outline].list() + @holes }

pub fn Side.place(self) -> Place {
  match self {
    :edge(place) | :corner(place) => place
  }
}
