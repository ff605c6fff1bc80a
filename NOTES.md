# Notes

## Open questions about the spec
None.

## Rules that must always hold
1. Every solid appears exactly once, in the cut list or among the unrecognized shapes.
2. Moving or rotating a board never changes its group, even if it comes to a point. Moving, rotating or
   reordering solids never changes the plan. The exceptions are README.md's limits on the rounding point
   and on coarse coordinates.
3. Boards share a group exactly when one can be turned to match the other, going by the lumber, rip,
   length and angles that are printed. So mirror images share one only if turning one over makes them
   the same.
4. If I saw what a line says, I get the board in the design, to within 1/8". A shape that takes more
   than that, or whose links are broken, is never passed off as a board.
5. The label on a solid is the one on its line of the cut list, and no two lines have the same label.
6. Writing labels changes nothing else in my model, and never leaves it half written.
7. A triangle with one square end and one miter of up to 60° is always listed, if it's drawn at the size
   of lumber up to 12" wide and is at least as long as it is thick. Its corners have to be better
   than 0.001" if it was rotated, and its length mustn't round to nothing, as it can in lumber that's
   1/64" thick.
8. If I buy and saw what the plan says, I get every piece on the cut list exactly once, except those that
   it names as left out.
9. `--plan` never changes the cut list or the labels.
10. A solid that can be listed without a rip is never listed as ripped. Nor does a full-width piece become
    a rip when it's moved or rotated and its corners are rounded to 0.001", if it's drawn at its lumber's
    size. For that rule's sake a few exact shapes are unrecognized: slanted slivers, and slices that are
    very nearly boards.
11. A ripped piece always comes from wider lumber of its own thickness.
12. No line of my lumber list is skipped without my being told.
13. Moving or rotating a sound solid with flat faces, and rounding its corners to 0.001", never makes it
    damaged.

## Other rules
### Recognizing a board
- Faces that lie in one plane, to 1/300", count as one side.
- A solid that's made of separate shells is unrecognized, even if they lie on top of each other. It
  isn't damaged, so the exit code stays 0.
- Two end cuts may meet at the board's edge. If they cross inside it in the design, the shape is
  unrecognized.
- Of the lumber that matches, the closest wins, judged by the size that's farther off and then by the
  other. After that, the earlier line wins.
- Of two equally long ways to saw a solid, the earlier lumber wins, and then the easier cuts.

### Rips
- Of equally narrow lumber to rip from, the closest thickness wins, and then the earlier line.
- A rip's width is rounded once, from the drawn size. The piece is then sawn like any other, from lumber
  of that width and the listed thickness, so a strip that's ripped square may lie on any side.
- If that width is nothing or gives no piece, no other is tried, and the solid is unrecognized. So a steep
  triangle is only ripped across its longest side.

### The cut list and the labels
- Groups are in the lumber list's order. Within a lumber, full width comes first and then the rips from
  widest to narrowest, each by its printed length, longest first. They're labeled A to Z, AA, AB and so on.
- A board is described in the position with the least bevel, and then with its squarer end on the left.
- Each run replaces every label, and clears those of unrecognized shapes.
- If the labels can't be saved, or the model was changed during the run, no list or plan is printed.
- Saving labels replaces the model's file, so another hard link to it keeps the old labels.

### Plans
- With `--plan`, a missing `lengths` column or a bad cell in it is refused, even for lumber that the model
  doesn't use, and is named before a mistake in any line's name or sizes. Without `--plan`, that column is
  ignored, and `--kerf` and `--trim` are refused.
- The range of `--kerf` and `--trim` goes by what's written, before it's rounded. So `--kerf 12.001` is
  refused, and `--kerf 0.001` is no kerf at all.
- A planned piece comes whole from its own lumber, and takes its printed length. Angled ends don't nest.
- A cut eats kerf ÷ (cos miter × cos bevel), by the printed angles, rounded up to a 64th. A board's gap is
  the most that any end of its pieces eats.
- Pieces fit a board if their lengths, both trims and one gap between neighbors come to at most its
  length. The offcut is what's left after one more gap, rounded down to 1/16", and is never negative.
- Where the plan buys the fewest feet, a tie goes to the fewest of the longest length, then of the next,
  and so on. Pieces that are left out don't count toward making an order large.
- A large order never buys more than taking pieces in label order, putting each on the first
  longest-length board with room, and then swapping each board for the shortest that holds its pieces.
- The order and the sawing go in the lumber list's order, and then longest first, ripped or not. Identical
  boards share a row, and of two rows the one with more of the first label where they differ comes first.
