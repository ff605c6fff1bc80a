// Plans any number of pieces, all of one width of one lumber, as the owner would by hand.
import ./fitting { Board, Load, Part, Saw }
import ./lumber { Feet }

// Puts each piece on the first longest board with room, and then swaps each board for the shortest
// that holds its pieces. The lengths are shortest first, and each piece has to fit one of them.
pub fn pack(parts: [Part], lengths: [Feet], saw: Saw) -> List<Board> {
  longest = lengths.last() else panic("each piece fits some length")
  var loads = List<Load>(), group_ids = List<List<Size>>()
  for part in parts {
    // A board that had no room for one of these pieces has none for the next.
    var at = 0
    piece = part.one_piece()
    for _ in 0..part.count {
      while at < loads.size and not saw.fits(loads[at].plus(piece), longest) { at += 1 }
      if at == loads.size {
        loads.push(Load {})
        group_ids.push([])
      }

      loads[at] = loads[at].plus(piece)
      group_ids[at].push(part.group_id)
    }
  }

  List.filled_by(loads.size, at => Board {
    feet: saw.shortest_for(loads[at], lengths) else panic("the longest length holds it"),
    group_ids: group_ids[at],
  })
}
