// Tells whether some corners fit between two parallel planes that are the tolerance apart.
//
// A chord joins two corners, and rules out each direction along which it's longer than the
// tolerance. Those directions make a convex cone. So the search splits all directions into cones,
// until it finds one direction that no chord rules out, or has a chord that rules out each cone.
import vectors { vec3 }
import ./model { Point }
import ./precision { tolerance }
import ./spans { span_of }

// The directions between some unit vectors. Of the chords that were tried, `chord` is the longest
// along every one of them.
data Cone { edges: List<Point>, chord: Point = Point.zero(), tried: List<Point> = [] }

pub fn fits_between_planes(corners: [Point]) -> Bool {
  var cones = half_of_all_directions()
  while cones.pop() is some(cone) {
    direction = cone.edges.first_where(edge => cone.chord.dot(edge) <= tolerance) else continue
    span = span_of(corners, direction)
    chord = span.high - span.low

    // A chord that was tried is no longer than the cone's own, whatever its last digits say.
    if span.size() <= tolerance or cone.tried.has(chord) { return true }

    tried = cone.tried + [chord]
    cones.push(Cone { edges: clip(cone.edges, cone.chord - chord), chord: cone.chord, tried })
    cones.push(Cone { edges: clip(cone.edges, chord - cone.chord), chord, tried })
  }

  false
}

// Four octants are enough, as opposite directions give the same two planes.
fn half_of_all_directions() -> List<Cone> {
  [(1.0, 1.0), (1.0, -1.0), (-1.0, 1.0), (-1.0, -1.0)].map(((x, y)) => {
    Cone { edges: [vec3(x, 0.0, 0.0), vec3(0.0, y, 0.0), vec3(0.0, 0.0, 1.0)] }
  })
}

// Returns the edges of the part of a cone that doesn't point away from `side`.
fn clip(edges: [Point], side: Point) -> List<Point> {
  var kept = List<Point>()
  for i, edge in edges {
    next = edges[(i + 1) % edges.size]
    (here, there) = (edge.dot(side), next.dot(side))
    if here >= 0.0 { kept.push(edge) }
    if here * there < 0.0 {
      between = edge.mix(next, here / (here - there))
      kept.push(between.normalize() else panic("a cone is within one octant"))
    }
  }

  kept
}
