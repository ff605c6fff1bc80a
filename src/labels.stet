// The labels that are penciled on the pieces.
import ./cut_list { CutList, solids_in }

// Labels the groups A to Z, then AA, AB and so on.
pub fn for_group(index: Size) -> Text {
  // A label tells which group it's for, so no two groups share one.
  claim counted_to(result.bytes) == index + 1
  claim not result.is_empty() and every letter in result.bytes { letter is 'A'..='Z' }

  var label = if index < 26 { "" } else { for_group(index / 26 - 1) }
  label.push('A' + u8(index % 26))
  label
}

// Returns each solid's label, which is empty for an unrecognized shape.
pub fn for_solids(list: CutList) -> List<Text> {
  claim result.size == solids_in(list.groups, list.unrecognized)
  claim are_labels_of(result, list)

  proof cut_list.places_are_distinct(list)
  var labels: List<Text> = List.filled(list.piece_count() + list.unrecognized.size, "")
  for index, group in list.groups {
    // No solid is in two groups, so a later group never overwrites an earlier one's labels.
    invariant every done in 0..index {
      every solid in list.groups[done].solids {
        solid < labels.size and labels[solid] == for_group(done)
      }
    }

    label = for_group(index)
    spec before = labels
    for at, solid in group.solids {
      invariant every done in group.solids[..at] { done < labels.size and labels[done] == label }
      invariant every other in 0..labels.size {
        group.solids.has(other) or labels[other] == before[other]
      }

      labels[solid] = label
    }
  }

  labels
}

pub spec fn are_labels_of(labels: [Text], list: CutList) -> Bool {
  (every index, group in list.groups {
    every solid in group.solids { solid < labels.size and labels[solid] == for_group(index) }
  })
    and every shape in list.unrecognized { shape.solid < labels.size and labels[shape.solid] == "" }
}

spec fn counted_to(letters: [u8]) -> Int {
  last = letters.last() else return 0
  counted_to(letters[..letters.size - 1]) * 26 + (last - 'A' + 1)
}

expect [0, 25, 26, 27, 701, 702].map(index => for_group(index))
  == ["A", "Z", "AA", "AB", "ZZ", "AAA"]
