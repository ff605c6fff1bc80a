// Follows one solid's links down to its corners, and checks that they make a closed surface.
import graph
import extra/space
import ./links { Linked }
import ./model { Geometry, Link, Point, Step }
import ./precision { tolerance }

pub data Face {
  corners: List<Point>,  // These include the corners of any holes.
  area: Point,           // This is at right angles to the face, and its length is the face's area.
}

// Each case but the first holds the index of the record that's at fault.
pub type Damage =
  | no_faces
  | empty_face(Link)
  | open_loop(Link)
  | unpaired_edge(Link)
  | bent_face(Link)

pub Damage is Shown {
  fn text(self) -> Text {
    match self {
      :no_faces => "it has no faces"
      :empty_face(face) => "face {face + 1} has no loops"
      :open_loop(index) => "loop {index + 1} isn't a closed ring of three or more edges"
      :unpaired_edge(edge) => "edge {edge + 1} isn't walked exactly once in each direction"
      :bent_face(face) => "face {face + 1} isn't flat"
    }
  }
}

pub fn faces_of(linked: Linked, solid: Size) -> List<Face> {
  geometry = linked.geometry
  face_links = geometry.solids[solid]
  if face_links.is_empty() { fail Damage.no_faces }

  faces = face_links.map(face => trace_face(geometry, face))
  check_closed(geometry, face_links)
  faces
}

// Counts a solid's separate surfaces. Two faces are on the same one if they share an edge.
pub fn shell_count(linked: Linked, solid: Size) -> Int {
  geometry = linked.geometry
  face_links = geometry.solids[solid]
  var shells = graph.UnionFind.new(), count = face_links.size, face_at_edge = Map<Link, Size>()
  for at, face in face_links {
    for index in geometry.faces[face] {
      for step in geometry.loops[index] {
        if face_at_edge.put(step.edge, at) is some(other) and shells.union(at, other) { count -= 1 }
      }
    }
  }

  count
}

// Returns the middle of the box around a solid, even a damaged one, or none if it has no corners.
pub fn center_of(linked: Linked, solid: Size) -> Point? {
  geometry = linked.geometry
  steps = steps_of(geometry, geometry.solids[solid])
  if steps.is_empty() { return none }
  space.Bounds.from_points(steps.map(step => geometry.points[ends_of(geometry, step).0])).center()
}

// Returns none for a sliver, which is too thin to face any particular way.
pub fn Face.normal(self) -> Point? {
  if @area.length() < tolerance * tolerance { none } else { @area.normalize() }
}

pub fn Face.lies_on(self, anchor: Point, normal: Point) -> Bool {
  @corners.all(corner => (corner - anchor).dot(normal).abs() <= tolerance)
}

fn trace_face(geometry: Geometry, index: Link) -> Face {
  if geometry.faces[index].is_empty() { fail Damage.empty_face(index) }

  var face = Face { corners: [], area: Point.zero() }
  for loop_link in geometry.faces[index] {
    ring = trace_loop(geometry, loop_link)
    face.area += area_of(ring)
    face.corners.extend(ring)
  }

  if face.normal() is some(normal) and not face.lies_on(face.corners[0], normal) {
    fail Damage.bent_face(index)
  }

  face
}

fn trace_loop(geometry: Geometry, index: Link) -> List<Point> {
  walked = geometry.loops[index].map(step => ends_of(geometry, step))
  if walked.size < 3 { fail Damage.open_loop(index) }
  for i, (_, to) in walked {
    if to != walked[(i + 1) % walked.size].0 { fail Damage.open_loop(index) }
  }

  walked.map(((from, _)) => geometry.points[from])
}

fn ends_of(geometry: Geometry, step: Step) -> (Link, Link) {
  edge = geometry.edges[step.edge]
  if step.is_backward { (edge.end, edge.start) } else { (edge.start, edge.end) }
}

// Measuring from the ring's own corner keeps this exact for a solid that's far from the origin.
fn area_of(ring: [Point]) -> Point {
  var area = Point.zero()
  for i in 2..ring.size {
    area += (ring[i - 1] - ring[0]).cross(ring[i] - ring[0]) / 2.0
  }

  area
}

// A surface has no gaps if each of its edges is walked once forward and once backward.
fn check_closed(geometry: Geometry, face_links: [Link]) {
  var walks = Map<Step, Int>()
  for step in steps_of(geometry, face_links) { walks.increment(step) }
  for step, times in walks {
    if times != 1 or not walks.has(Step { ..step, is_backward: not step.is_backward }) {
      fail Damage.unpaired_edge(step.edge)
    }
  }
}

fn steps_of(geometry: Geometry, face_links: [Link]) -> List<Step> {
  face_links.flat_map(face => geometry.faces[face]).flat_map(index => geometry.loops[index])
}
