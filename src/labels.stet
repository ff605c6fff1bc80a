// The labels that are penciled on the pieces.
import ./cut_list { CutList }

// Labels the groups A to Z, then AA, AB and so on.
pub fn for_group(index: Size) -> Text {
  // A label tells which group it's for, so no two groups share one.
  claim counted_to(result.bytes) == index + 1

  var label = if index < 26 { "" } else { for_group(index / 26 - 1) }
  label.push('A' + u8(index % 26))
  label
}

// Returns each solid's label, which is empty for an unrecognized shape.
pub fn for_solids(list: CutList) -> List<Text> {
  var labels: List<Text> = List.filled(list.piece_count() + list.unrecognized.size, "")
  for index, group in list.groups {
    label = for_group(index)
    for solid in group.solids { labels[solid] = label }
  }

  labels
}

spec fn counted_to(letters: [u8]) -> Int {
  last = letters.last() else return 0
  counted_to(letters[..letters.size - 1]) * 26 + (last - 'A' + 1)
}

expect [0, 25, 26, 27, 701, 702].map(index => for_group(index))
  == ["A", "Z", "AA", "AB", "ZZ", "AAA"]
