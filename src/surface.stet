// Follows one solid's links down to its corners, and checks that they make a closed surface.
import graph
import extra/space
import ./flatness
import ./links { Linked }
import ./model { Geometry, Link, Point, Step }
import ./precision { tolerance }
import ./spans { span_of }

pub data Face {
  corners: List<Point>,  // These include the corners of any holes.
  area: Point,           // This is at right angles to the face, and its length is the face's area.
}

// Each case but the first holds the index of the record that's at fault.
pub type Damage =
  | no_faces
  | empty_face(Link)
  | open_loop(Link)
  | unpaired_edge(Link)
  | bent_face(Link)

pub Damage is Shown {
  fn text(self) -> Text {
    match self {
      :no_faces => "it has no faces"
      :empty_face(face) => "face {face + 1} has no loops"
      :open_loop(index) => "loop {index + 1} isn't a closed ring of three or more edges"
      :unpaired_edge(edge) => "edge {edge + 1} isn't walked exactly once in each direction"
      :bent_face(face) => "face {face + 1} isn't flat"
    }
  }
}

pub fn faces_of(linked: Linked, solid: Size) -> List<Face> {
  claim if succeeds { is_closed(linked.geometry, linked.geometry.solids[solid]) }

  geometry = linked.geometry
  face_links = geometry.solids[solid]
  if face_links.is_empty() { fail Damage.no_faces }

  faces = face_links.map(face => trace_face(geometry, face))
  check_closed(geometry, face_links)
  faces
}

// What FORMAT.md asks of a solid's links.
pub spec fn is_closed(geometry: Geometry, face_links: [Link]) -> Bool {
  face_links.size > 0
    and (every face in face_links { has_rings(geometry, face) })
    and are_paired(steps_of(geometry, face_links))
}

spec fn has_rings(geometry: Geometry, face: Link) -> Bool {
  geometry.faces[face].size > 0
    and every index in geometry.faces[face] { is_ring(geometry, geometry.loops[index]) }
}

spec fn is_ring(geometry: Geometry, steps: [Step]) -> Bool {
  steps.size >= 3 and every i, step in steps {
    next = steps[(i + 1) % steps.size]
    (edge, next_edge) = (geometry.edges[step.edge], geometry.edges[next.edge])
    (if step.is_backward { edge.start } else { edge.end })
      == if next.is_backward { next_edge.end } else { next_edge.start }
  }
}

spec fn are_paired(steps: [Step]) -> Bool {
  every step in steps {
    steps.count_of(Step { edge: step.edge, is_backward: false }) == 1
      and steps.count_of(Step { edge: step.edge, is_backward: true }) == 1
  }
}

// Counts a solid's separate surfaces. Two faces are on the same one if they share an edge.
pub fn shell_count(linked: Linked, solid: Size) -> Int {
  geometry = linked.geometry
  face_links = geometry.solids[solid]
  var shells = graph.UnionFind.new(), count = face_links.size, face_at_edge = Map<Link, Size>()
  for at, face in face_links {
    for index in geometry.faces[face] {
      for step in geometry.loops[index] {
        if face_at_edge.put(step.edge, at) is some(other) and shells.union(at, other) { count -= 1 }
      }
    }
  }

  count
}

// Returns the middle of the box around a solid, even a damaged one, or none if it has no corners.
pub fn center_of(linked: Linked, solid: Size) -> Point? {
  geometry = linked.geometry
  steps = steps_of(geometry, geometry.solids[solid])
  if steps.is_empty() { return none }
  space.Bounds.from_points(steps.map(step => geometry.points[ends_of(geometry, step).0])).center()
}

// Returns none for a sliver, which is too thin to face any particular way.
pub fn Face.normal(self) -> Point? {
  if @area.length() < tolerance * tolerance { none } else { @area.normalize() }
}

// The average of the corners.
pub fn Face.middle(self) -> Point {
  var total = Point.zero()
  for corner in @corners { total += corner - @corners[0] }
  @corners[0] + total / F64(@corners.size)
}

pub fn Face.lies_on(self, anchor: Point, normal: Point, margin: F64 = tolerance) -> Bool {
  @corners.all(corner => (corner - anchor).dot(normal).abs() <= margin)
}

// Returns true if the corners fit between two parallel planes that are the tolerance apart. For
// most faces, the normal shows that quickly.
pub fn Face.is_flat(self) -> Bool {
  (@normal() is some(normal) and span_of(@corners, normal).size() <= tolerance)
    or flatness.fits_between_planes(@corners)
}

// Rounded corners tilt the normal of a face that has little area for its reach, such as an L or a
// frame. Three corners that are far apart then give a truer one, which may point either way.
pub fn Face.truest_normal(self) -> Point? {
  normal = try @normal()
  other = normal_through(@corners) else return normal
  if span_of(@corners, other).size() < span_of(@corners, normal).size() { other } else { normal }
}

fn normal_through(corners: [Point]) -> Point? {
  spokes = corners.map(corner => corner - corners[0])
  longest = try spokes.max_by(spoke => spoke.length())
  areas = spokes.map(spoke => longest.cross(spoke))
  (try areas.max_by(area => area.length())).normalize()
}

fn trace_face(geometry: Geometry, index: Link) -> Face {
  claim if succeeds { has_rings(geometry, index) }

  if geometry.faces[index].is_empty() { fail Damage.empty_face(index) }

  var face = Face { corners: [], area: Point.zero() }
  for loop_link in geometry.faces[index] {
    ring = trace_loop(geometry, loop_link)
    face.area += area_of(ring)
    face.corners.extend(ring)
  }

  if not face.is_flat() { fail Damage.bent_face(index) }
  face
}

fn trace_loop(geometry: Geometry, index: Link) -> List<Point> {
  claim succeeds == is_ring(geometry, geometry.loops[index])

  walked = geometry.loops[index].map(step => ends_of(geometry, step))
  if walked.size < 3 { fail Damage.open_loop(index) }
  for i, (_, to) in walked {
    if to != walked[(i + 1) % walked.size].0 { fail Damage.open_loop(index) }
  }

  walked.map(((from, _)) => geometry.points[from])
}

fn ends_of(geometry: Geometry, step: Step) -> (Link, Link) {
  edge = geometry.edges[step.edge]
  if step.is_backward { (edge.end, edge.start) } else { (edge.start, edge.end) }
}

// Measuring from the ring's own corner keeps this exact for a solid that's far from the origin.
fn area_of(ring: [Point]) -> Point {
  var area = Point.zero()
  for i in 2..ring.size {
    area += (ring[i - 1] - ring[0]).cross(ring[i] - ring[0]) / 2.0
  }

  area
}

// A surface has no gaps if each of its edges is walked once forward and once backward.
fn check_closed(geometry: Geometry, face_links: [Link]) {
  claim succeeds == are_paired(steps_of(geometry, face_links))

  var walks = Map<Step, Int>()
  steps = steps_of(geometry, face_links)
  for at, step in steps {
    invariant every other: Step { (walks.get(other) else 0) == steps[..at].count_of(other) }

    invariant every _, times in walks { times >= 1 }

    walks.increment(step)
  }

  for step, times in walks {
    if times != 1 or not walks.has(Step { ..step, is_backward: not step.is_backward }) {
      fail Damage.unpaired_edge(step.edge)
    }
  }

  prove every step in steps { walks.has(step) }
  prove every step in steps {
    walks.get(step) == 1 and walks.get(Step { ..step, is_backward: not step.is_backward }) == 1
  }
}

fn steps_of(geometry: Geometry, face_links: [Link]) -> List<Step> {
  // It leaves out no loop of these faces.
  claim every face in face_links {
    every index in geometry.faces[face] {
      every step in geometry.loops[index] { result.has(step) }
    }
  }

  face_links.flat_map(face => geometry.faces[face]).flat_map(index => geometry.loops[index])
}
