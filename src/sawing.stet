// Tries a line of the cut list before anybody saws it.
//
// A line is rounded, and its lumber may be a little off the drawn size. Neither matters for an
// ordinary cut. But a steep cut magnifies both, until its corners are far from the design's.
import vectors { vec3 }
import ./cuts { Cuts, End }
import ./lumber { Stock }
import ./model { Point }
import ./precision { tolerance }
import ./slopes { Slope }

// How far a sawn corner or length may be out: just under 1/8", where no round dimension falls.
const max_miss = 0.1247

// How far inside the lumber's edge two sawn cuts may meet: just under 1/32".
const max_crossing = 0.031

// A board's shape in inches, measured from the middle of the box around it.
pub data Block { thickness: F64, width: F64, length: F64, left: Tip, right: Tip }

// One end of a block. Its reach is how far out it is along the center line.
pub data Tip { reach: F64, slope: Slope }

// Returns true if this lumber, sawn to this length in 64ths with these cuts, has the drawn shape.
pub fn gives(drawn: Block, stock: Stock, length: Size, cuts: Cuts) -> Bool {
  sawn = saw(stock, length, cuts)
  (wanted, got) = (drawn.corners(), sawn.corners())
  for at, corner in got {
    if not ((corner - wanted[at]).length() <= max_miss) { return false }
  }

  if not (sawn.has_wood_at_center() and sawn.ends_spare_each_edge(max_crossing)) { return false }

  // Steep cuts that cross by only a hair can still take a good deal off a long point.
  (sawn.remaining_length() - drawn.length).abs() <= max_miss
}

fn saw(stock: Stock, length: Size, cuts: Cuts) -> Block {
  Block {
    thickness: inches(stock.thickness),
    width: inches(stock.width),
    length: inches(length),
    left: saw_end(stock, length, cuts.left),
    right: saw_end(stock, length, cuts.right),
  }
}

// The long point is half the length from the middle.
fn saw_end(stock: Stock, length: Size, end: End) -> Tip {
  slope = slopes.sawn(F64(end.miter) / 10.0, F64(end.bevel) / 10.0)
  overhang = overhang_of(slope, inches(stock.thickness), inches(stock.width))
  Tip { reach: inches(length) / 2.0 - overhang, slope }
}

fn inches(size: Size) -> F64 { F64(size) / 64.0 }

// How far a slope's long point is past its middle, and its short point behind it.
fn overhang_of(slope: Slope, thickness: F64, width: F64) -> F64 {
  (slope.back.abs() * width + slope.top.abs() * thickness) / 2.0
}

// Where each end meets each of the four long edges.
fn Block.corners(self) -> List<Point> {
  var corners = List<Point>()
  for y in [-@width / 2.0, @width / 2.0] {
    for z in [-@thickness / 2.0, @thickness / 2.0] {
      corners.extend([vec3(-@left.reach_at(y, z), y, z), vec3(@right.reach_at(y, z), y, z)])
    }
  }

  corners
}

fn Tip.reach_at(self, y: F64, z: F64) -> F64 { @reach + @slope.back * y + @slope.top * z }

// How much wood there is between the ends. It's negative where they've crossed.
fn Block.wood_at(self, y: F64, z: F64) -> F64 { @left.reach_at(y, z) + @right.reach_at(y, z) }

// From long point to long point. Each is on a long edge that's left, or where the two ends meet.
fn Block.remaining_length(self) -> F64 {
  (back, top) = (@width / 2.0, @thickness / 2.0)
  section = [(-back, -top), (back, -top), (back, top), (-back, top)]
  var outline = List<(F64, F64)>()
  for i, (y, z) in section {
    (next_y, next_z) = section[(i + 1) % 4]
    (wood, next_wood) = (@wood_at(y, z), @wood_at(next_y, next_z))
    if wood >= 0.0 { outline.push((y, z)) }
    if (wood >= 0.0) != (next_wood >= 0.0) {
      share = wood / (wood - next_wood)
      outline.push((y + (next_y - y) * share, z + (next_z - z) * share))
    }
  }

  @left.farthest_of(outline) + @right.farthest_of(outline)
}

fn Tip.farthest_of(self, outline: [(F64, F64)]) -> F64 {
  reaches = outline.map(((y, z)) => @reach_at(y, z))
  reaches.max_by(reach => reach) else panic("the ends stay apart, so some wood is left")
}

fn Block.center_line(self) -> F64 { @left.reach + @right.reach }

pub fn Block.volume(self) -> F64 { @thickness * @width * @center_line() }

pub fn Block.has_wood_at_center(self) -> Bool { @center_line() > tolerance }

// Returns true unless the ends meet more than `margin` inside a long edge.
pub fn Block.ends_spare_each_edge(self, margin: F64) -> Bool {
  taper = Slope {
    back: @left.slope.back + @right.slope.back,
    top: @left.slope.top + @right.slope.top,
  }

  shortest_edge = @center_line() - overhang_of(taper, @thickness, @width)
  shortest_edge >= -margin * taper.back.hypot(taper.top)
}
