import vectors { vec3 }
import ./model { Edge, Step }

// This is no solid, but every link leads somewhere.
fn one_of_each() -> Geometry {
  Geometry {
    points: [vec3(0.0, 0.0, 0.0)],
    edges: [Edge { start: 0, end: 0 }],
    loops: [[Step { edge: 0, is_backward: false }]],
    faces: [[0]],
    solids: [[0]],
  }
}

fn verdict(geometry: Geometry) -> Text {
  _ = check(geometry) catch e { return "{e}" }
  "ok"
}

test "sound links pass" { expect verdict(each(one_of_each(), Geometry {})) == "ok" }

test "a link to nothing is named, in each table" {
  good = one_of_each()
  expect verdict(Geometry { ..good, edges: [Edge { start: 0, end: 1 }] })
    == "edge 1 links to point 2, which doesn't exist"
  expect verdict(Geometry { ..good, edges: [Edge { start: -1, end: 0 }] })
    == "edge 1 links to point 0, which doesn't exist"
  expect verdict(Geometry { ..good, edges: [] }) == "loop 1 links to edge 1, which doesn't exist"
  expect verdict(Geometry { ..good, faces: [[0, 6]] })
    == "face 1 links to loop 7, which doesn't exist"
  expect verdict(Geometry { ..good, solids: [[0], [1]] })
    == "solid 2 links to face 2, which doesn't exist"
}

test "a loop or a face has exactly one owner" {
  good = one_of_each()
  expect verdict(Geometry { ..good, faces: [[0, 0]] })
    == "loop 1 has 2 links to it, and needs exactly one"
  expect verdict(Geometry { ..good, solids: [[0], [0]] })
    == "face 1 has 2 links to it, and needs exactly one"
  expect verdict(Geometry { ..good, solids: [] })
    == "face 1 has 0 links to it, and needs exactly one"
}
