// Gathers identical pieces into groups.
import ./pieces { Finding, Piece, Reason }

pub data Group { piece: Piece, solids: List<Size> }

pub data Unrecognized { solid: Size, reason: Reason }

pub type CutList { pub readonly groups: List<Group>, pub readonly unrecognized: List<Unrecognized> }
  // The solids are numbered without a gap, and each is listed once.
  claim every solid: Int {
    times_grouped(@groups, solid) + times_unrecognized(@unrecognized, solid)
      == if 0 <= solid < solids_in(@groups, @unrecognized) { 1 } else { 0 }
  }

pub spec fn solids_in(groups: [Group], unrecognized: [Unrecognized]) -> Int {
  groups.sum(group => group.solids.size) + unrecognized.size
}

pub fn CutList.piece_count(self) -> Int { @groups.sum(group => group.solids.size) }

// Takes a finding for each solid. Groups are in the lumber list's order, then widest first and then
// longest first, so their order doesn't depend on where the boards are in the model.
pub fn build(findings: [Finding]) -> CutList {
  // Every solid appears exactly once.
  claim solids_in(result.groups, result.unrecognized) == findings.size
  claim every solid in 0..findings.size {
    times_grouped(result.groups, solid) + times_unrecognized(result.unrecognized, solid) == 1
  }

  // Each is listed as what it was found to be, and nothing else is listed.
  claim every group in result.groups { is_true_group(group, findings) }
  claim every shape in result.unrecognized {
    shape.solid < findings.size and findings[shape.solid] == :unrecognized(shape.reason)
  }

  // Identical pieces are never split between two groups.
  claim every group in result.groups { groups_of(result.groups, group.piece) == 1 }

  // Two boards share a group just if one can be turned to match the other.
  claim every a, first in findings {
    every b, second in findings {
      if first is :piece(one) and second is :piece(other) {
        result.groups.any(group => group.solids.has(a) and group.solids.has(b))
          == pieces.is_same_board(one, other)
      }
    }
  }

  var groups = List<Group>(), unrecognized = List<Unrecognized>(), positions = Map<Piece, Size>()
  for solid, finding in findings {
    invariant every other: Int {
      times_grouped(groups, other) + times_unrecognized(unrecognized, other)
        == if 0 <= other < solid { 1 } else { 0 }
    }

    invariant solids_in(groups, unrecognized) == solid
    invariant every group in groups { is_true_group(group, findings) }
    invariant every piece, at in positions { at < groups.size and groups[at].piece == piece }

    // A piece has a position just if it has a group, which is why it never gets a second one.
    invariant every piece: Piece {
      groups_of(groups, piece) == if positions.has(piece) { 1 } else { 0 }
    }

    match finding {
      :unrecognized(reason) => unrecognized.push(Unrecognized { solid, reason })
      :piece(piece) => if positions.get(piece) is some(at) {
        groups[at].solids.push(solid)
      } else {
        positions[piece] = groups.size
        groups.push(Group { piece, solids: [solid] })
      }
    }
  }

  groups.sort_by(group => {
    (group.piece.stock, width_rank(group.piece), -group.piece.length, group.piece.cuts.rank())
  })

  CutList { groups, unrecognized }
}

// Full width comes first, and then the rips from widest to narrowest.
fn width_rank(piece: Piece) -> (Int, Int) {
  if piece.ripped_to is some(width) { (1, -width) } else { (0, 0) }
}

// No solid is in two groups, or in a group and among the unrecognized shapes.
pub proof fn places_are_distinct(list: CutList) {
  claim every i, group in list.groups {
    every solid in group.solids {
      every j, other in list.groups { i == j or not other.solids.has(solid) }
    }
  } by {
    prove times_grouped(list.groups.without(i), solid) == 0
  }

  claim every shape in list.unrecognized {
    shape.solid < solids_in(list.groups, list.unrecognized)
      and every group in list.groups { not group.solids.has(shape.solid) }
  } by {
    prove times_unrecognized(list.unrecognized, shape.solid) >= 1
  }
}

spec fn times_grouped(groups: [Group], solid: Int) -> Int {
  groups.sum(group => group.solids.count(member => member == solid))
}

spec fn times_unrecognized(shapes: [Unrecognized], solid: Int) -> Int {
  shapes.count(shape => shape.solid == solid)
}

spec fn groups_of(groups: [Group], piece: Piece) -> Int {
  groups.count(group => group.piece == piece)
}

spec fn is_true_group(group: Group, findings: [Finding]) -> Bool {
  group.solids.size > 0 and every solid in group.solids {
    solid < findings.size and findings[solid] == :piece(group.piece)
  }
}
