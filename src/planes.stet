// Joins a solid's faces into the few planes that a board has.
import ./model { Point }
import ./precision { rounded, tolerance }
import ./spans { Span }
import ./surface { Face }

// Four sides and two ends.
const max_planes = 6

// A plane reaches several times as far in each round, so a flat side needs few. The limit keeps a
// curved one from taking a round for each of its faces.
const max_rounds = 12

// All of a solid's faces that lie in one plane, taken as one. The normal points outward.
pub data Plane { face: Face, normal: Point }

pub fn Plane.anchor(self) -> Point { @face.corners[0] }

pub fn Plane.area(self) -> F64 { @face.area.length() }

// Returns true if the plane lies across one end of the span.
pub fn Plane.is_side(self, span: Span, margin: F64 = tolerance) -> Bool {
  @face.lies_on(span.low, span.direction, margin)
    or @face.lies_on(span.high, span.direction, margin)
}

// A solid that has no hollow, and no more planes than a board.
pub data Hull { planes: List<Plane>, corners: List<Point> }

// Returns none if the solid has a hollow, or too many planes for a board.
pub fn hull_of(faces: [Face]) -> Hull? {
  corners = faces.flat_map(face => face.corners)
  var planes = List<Plane>()
  joined = try join_coplanar(faces)
  for face in take joined {
    if not face.is_flat() { return none }
    normal = try face.normal()
    heights = corners.map(corner => (corner - face.corners[0]).dot(normal))
    is_outward = heights.all(height => height <= tolerance)
    if not is_outward and heights.any(height => height < -tolerance) { return none }
    planes.push(Plane { face, normal: if is_outward { normal } else { -normal } })
  }

  Hull { planes, corners }
}

// A design may split one side into many faces, such as triangles. The largest face of a side goes
// first, since it gives the truest plane. Areas are rounded so that noise doesn't break their ties.
fn join_coplanar(faces: [Face]) -> List<Face>? {
  var sides = List<List<Size>>(), sides_at = List.filled(faces.size, 0)
  positions: List<Size> = List.filled_by(faces.size, at => at)
  for first in positions.sorted_by(at => -rounded(faces[at].area.length() * 64.0)) {
    if sides_at[first] > 0 { continue }
    if sides.size == max_planes { return none }
    side = try coplanar_with(faces, first)
    for at in side { sides_at[at] += 1 }
    sides.push(side)
  }

  // A sliver along an edge lies on two planes, and would tilt the one that it isn't part of.
  for edit side in sides { side.retain(at => sides_at[at] == 1) }
  sides.retain(side => not side.is_empty())
  sides.map(side => as_one(faces, side))
}

// Returns the positions of the faces that are in one plane with the first. A small face's plane is
// only true nearby, so each round fits it to the faces found so far, and then it reaches farther.
fn coplanar_with(faces: [Face], first: Size) -> List<Size>? {
  var found: List<Size> = [first], is_found = List.filled_by(faces.size, at => at == first)
  for _ in 0..max_rounds {
    (patch, count) = (as_one(faces, found), found.size)
    (middle, normal) = (patch.middle(), try patch.truest_normal())
    for at, face in faces {
      if is_found[at] or not face.lies_on(middle, normal) { continue }
      is_found[at] = true
      found.push(at)
    }

    if found.size == count { break }
  }

  found
}

fn as_one(faces: [Face], positions: [Size]) -> Face {
  var joined = Face { corners: [], area: Point.zero() }
  for at in positions {
    joined.corners.extend(faces[at].corners)
    joined.area += faces[at].area
  }

  joined
}
