// Checks the links between a model's tables. If these are wrong, no solid can be trusted.
import ./model { Geometry, Link }

pub type Kind = point | edge | edge_loop | face | solid

fn Kind.noun(self) -> Str {
  if self is :edge_loop { "loop" } else { @name }
}

pub data Record { kind: Kind, index: Int }

Record is Shown {
  fn text(self) -> Text { "{@kind.noun()} {@index + 1}" }
}

pub type LinkError = dangling(from: Record, to: Record) | not_used_once(Record, uses: Int)

pub LinkError is Shown {
  fn text(self) -> Text {
    match self {
      :dangling(from, to) => "{from} links to {to}, which doesn't exist"
      :not_used_once(record, uses) => "{record} has {uses} links to it, and needs exactly one"
    }
  }
}

// Geometry whose links have been checked.
pub type Linked { pub readonly geometry: Geometry }
  claim is_well_linked(@geometry)

// Every link leads to a record. Each loop is in one face, and each face is in one solid, so a face
// can't be lost, and the work on all the solids is bounded by the size of the file.
spec fn is_well_linked(geometry: Geometry) -> Bool {
  (every edge in geometry.edges {
    0 <= edge.start < geometry.points.size and 0 <= edge.end < geometry.points.size
  })
    and (every steps in geometry.loops {
      every step in steps { 0 <= step.edge < geometry.edges.size }
    })
    and has_one_owner_each(geometry.faces, geometry.loops.size)
    and has_one_owner_each(geometry.solids, geometry.faces.size)
}

spec fn has_one_owner_each(owners: [List<Link>], count: Int) -> Bool {
  (every links in owners {
    every link in links { 0 <= link < count }
  }) and every part in 0..count { links_to(part, owners) == 1 }
}

spec fn links_to(part: Int, owners: [List<Link>]) -> Int {
  owners.sum(links => links.count(link => link == part))
}

pub fn check(take geometry: Geometry) -> Linked {
  claim succeeds == is_well_linked(old geometry)
  claim if succeeds { identical(result.geometry, old geometry) }

  for index, edge in geometry.edges {
    from = Record { kind: :edge, index }
    check_link(from, :point, edge.start, geometry.points.size)
    check_link(from, :point, edge.end, geometry.points.size)
  }

  for index, steps in geometry.loops {
    from = Record { kind: :edge_loop, index }
    for step in steps { check_link(from, :edge, step.edge, geometry.edges.size) }
  }

  check_owners(:face, geometry.faces, :edge_loop, geometry.loops.size)
  check_owners(:solid, geometry.solids, :face, geometry.faces.size)
  Linked { geometry }
}

fn check_link(from: Record, kind: Kind, index: Link, count: Size) {
  if not (0 <= index < count) { fail LinkError.dangling(from, Record { kind, index }) }
}

fn check_owners(owner_kind: Kind, owners: [List<Link>], kind: Kind, count: Size) {
  claim succeeds == has_one_owner_each(owners, count)

  var uses = List.filled(count, 0)
  for index, links in owners {
    invariant every part in 0..count { uses[part] == links_to(part, owners[..index]) }

    for at, link in links {
      invariant every part in 0..count {
        uses[part] == links_to(part, owners[..index]) + links[..at].count(done => done == part)
      }

      check_link(Record { kind: owner_kind, index }, kind, link, count)
      uses[link] += 1
    }
  }

  if uses.find_where(times => times != 1) is some(index) {
    fail LinkError.not_used_once(Record { kind, index }, uses[index])
  }
}
