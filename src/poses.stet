// The ways to lay a solid on the saw.
//
// Every direction comes from the solid's own faces and none from the model's axes. That's why
// moving or rotating a solid doesn't change what's measured.
import ./model { Point }
import ./planes { Hull, Plane }
import ./precision { tolerance }
import ./spans { Span, span_of }

// Right-handed axes for a board on the saw.
pub data Axes { rightward: Point, backward: Point, upward: Point }

// A solid with one of its planes on top, and another at the back.
pub data Pose {
  hull: read Hull,
  top: read Plane,
  back: read Plane,
  axes: Axes,
  width: Span,
  thickness: Span,
}

// Tries each of the guides as the top, with each other as the back.
pub fn for_each_pose(hull: Hull, guides: [Plane], visit: fn(Pose)) {
  for top in guides {
    for back in guides {
      axes = axes_of(top, back) else continue
      width = span_of(hull.corners, axes.backward)
      thickness = span_of(hull.corners, axes.upward)
      visit(Pose { hull, top, back, axes, width, thickness })
    }
  }
}

fn axes_of(top: Plane, back: Plane) -> Axes? {
  // This only rules out planes that are far from square, such as two that meet in no line.
  if top.normal.dot(back.normal).abs() > 0.5 { return none }

  rightward = try back.normal.cross(top.normal).normalize()
  Axes { rightward, backward: top.normal.cross(rightward), upward: top.normal }
}

// This isn't a field, since most poses are turned down before it's needed.
pub fn Pose.length(self) -> Span { span_of(@hull.corners, @axes.rightward) }

// An end is any plane that isn't the front, the back, the top or the bottom.
pub fn Pose.is_end(
  self,
  plane: Plane,
  width_margin: F64 = tolerance,
  thickness_margin: F64 = tolerance,
) -> Bool {
  not plane.is_side(@width, width_margin) and not plane.is_side(@thickness, thickness_margin)
}
