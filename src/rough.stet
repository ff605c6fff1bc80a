// Guesses what a solid may have been, before its corners were rounded to 0.001".
//
// Rounding tilts a small side, and a pose takes its axes from the sides. That can hide a reading or
// put its sizes out, so that a full-width piece looks like a rip. The limits here allow for that.
// They're estimates for small angles, and are tested but not proved.
import ./inches { nearest_16th, nearest_64th }
import ./lumber { Stock }
import ./planes { hull_of }
import ./poses { Pose, for_each_pose }
import ./precision { tolerance }
import ./spans { span_of }
import ./surface { Face }

// How far rounding can move one corner from another, in inches. Each coordinate moves by up to
// 0.0005", so two corners can part by 0.001" on each of three axes. This is 0.001 × √3, rounded up.
const rounding_error = 0.001733

// The limits of a board's sizes, in 64ths. They're rounded as a reading's are.
data RoughReading { thinnest: Int, thickest: Int, narrowest: Int, widest: Int, longest: Int }

// Returns true if a piece of some lumber could look like this, once its corners were rounded.
pub fn may_be_full_width(faces: [Face], stocks: [Stock]) -> Bool {
  rough_readings_of(faces).any(reading => {
    reading.is_plausible() and stocks.any(stock => reading.allows(stock))
  })
}

// Most of the ways to lay a solid could be no lumber at all, and needn't search the lumber list.
fn RoughReading.is_plausible(self) -> Bool {
  @thinnest <= @widest and @thinnest <= @longest + lumber.slack
}

fn RoughReading.allows(self, stock: Stock) -> Bool {
  @thinnest <= stock.thickness <= @thickest
    and @narrowest <= stock.width <= @widest
    and not lumber.is_slice(@longest, stock.thickness)
}

fn rough_readings_of(faces: [Face]) -> List<RoughReading> {
  hull = hull_of(faces) else return []

  // Of two opposite sides, the larger is tilted less, so the smaller has nothing to add.
  guides = hull.planes.filter(plane => not hull.planes.any(other => {
    other.area() > plane.area() and plane.is_side(span_of(hull.corners, other.normal))
  }))

  var readings = List<RoughReading>()
  for_each_pose(hull, guides, pose => {
    if read_roughly(pose) is some(reading) { readings.push_unique(reading) }
  })

  readings
}

fn read_roughly(pose: Pose) -> RoughReading? {
  (length, width, thickness) = (pose.length().size(), pose.width.size(), pose.thickness.size())

  // The top sets the pitch and the roll, and the back then sets the yaw.
  pitch = tilt_about(width, pose.top.area())
  roll = tilt_about(length, pose.top.area())
  yaw = tilt_about(thickness, pose.back.area())

  // A roll leans the front and the back over their height, and a pitch lifts the bottom along its
  // length. They're still sides, and a board has no more than two other planes.
  (width_margin, thickness_margin) = (tolerance + roll * thickness, tolerance + pitch * length)
  ends = pose.hull.planes.count(plane => pose.is_end(plane, width_margin, thickness_margin))
  if ends > 2 { return none }

  // A size is out by the rounding of its own two corners. Each turn adds its angle times the size
  // that it swings into this one. A roll adds nothing to the thickness, since the top spans the
  // whole width, and so stays level with its own corners all the way across.
  thickness_error = rounding_error + pitch * length
  width_error = rounding_error + yaw * length + roll * thickness
  length_error = rounding_error + yaw * width + pitch * thickness
  RoughReading {
    thinnest: nearest_64th(thickness - thickness_error),
    thickest: nearest_64th(thickness + thickness_error),
    narrowest: nearest_64th(width - width_error),
    widest: nearest_64th(width + width_error),
    longest: nearest_16th(length + length_error),
  }
}

// How far rounding can tilt a side about a line in it, in radians. If the side reaches `extent`
// along that line, then on average it runs `area / extent` across it. Over that run, one edge can
// rise `rounding_error` above the other, and a small angle is its rise over its run.
fn tilt_about(extent: F64, area: F64) -> F64 { rounding_error * extent / area }
