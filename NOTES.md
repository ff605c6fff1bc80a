# Notes

## Open questions about the spec
None.

## Rules that must always hold
1. Every solid appears exactly once, in the cut list or among the unrecognized shapes.
2. Moving or rotating a board never changes its group, even if it comes to a point.
3. Boards share a group exactly when one can be turned to match the other. So mirror images share one
   only if turning one over makes them the same.
4. If I saw what a line says, I get the board in the design, to within 1/8". A shape that takes more
   than that, or whose links are broken, is never passed off as a board.
5. The label on a solid is the one on its line of the cut list, and no two lines have the same label.
6. Writing labels changes nothing else in my model, and never leaves it half written.
7. A triangle with one square end and one miter of up to 60° is always listed, if it's drawn at the size
   of lumber up to 12" wide and is at least as long as it is thick. Its corners have to be better
   than 0.001" if it was rotated, and it mustn't be a slice, as it can be in lumber that's 1/64" thick.
8. If I buy and saw what the plan says, I get every piece on the cut list exactly once, except those that
   it names as left out.
9. Moving, rotating or reordering solids never changes the plan.
10. `--plan` never changes the cut list or the labels.
11. A solid that can be listed without a rip is never listed as ripped.
12. A ripped piece always comes from wider lumber of its own thickness.
13. No line of my lumber list is skipped without my being told.
14. Moving or rotating a sound solid with flat faces, and rounding its corners to 0.001", never makes it
    damaged.
15. Doing that to a full-width piece that's drawn at its lumber's size never makes it a rip.

## Other rules
- Identical pieces have the same lumber, the same printed rip and length, and the same angles to 0.1°.
- Angles go to 0.1°, as no saw sets finer. Each cut has to pass within 1/8" of the design's corners, on
  the lumber's listed size, and leave its length to 1/8". A long taper that fails is unrecognized.
- A length goes to the nearest 1/16". If no way to saw a solid passes at that length, each is tried once
  more, 1/16" longer, with the same lumber, angles and check. The board is then grouped, ordered and
  labeled by the line that's printed.
- Lengths, angles and sizes, including those in the lumber list, round up from 0.4683 of the way between
  two marks, where no round dimension falls.
- If a solid can be sawn from the list in more than one way, the longest wins, even where a shorter one
  takes fewer cuts. So a 3 1/2" block of 2x6 is listed as 5 1/2" of 2x4. After that the earlier lumber
  wins, and then the easier cuts.
- A model has no grain, so any direction may be the length. A 6" block of 2x10 is listed as that, and a
  9 1/4" strip that's ripped to 2" is 2" of 2x10.
- A solid whose reason would be `no lumber in the list is T x W` is ripped, if some lumber is wider than
  W and within 1/32" of T, the smaller size. The narrowest wins, then the closest thickness, and then the
  earlier line.
- So is one that's "not a plain board" only because it's wider than it's long. It's measured along the
  longest direction in which it has one straight cut at each end. No other solid is ripped.
- A rip's width goes from the drawn size to the nearest 1/16", as a length does. The piece is then sawn by
  the same rules as any other, from lumber of that width and the listed thickness. So a strip that's
  ripped square may lie on any side.
- A solid keeps its reason if its rip rounds to nothing, is a slice or doesn't saw true. No other width is
  tried, so a steep triangle is only ripped across its longest side.
- A solid also keeps its reason if rounding a full-width piece's corners to 0.001" could have given it,
  however exact its own are. That takes a slanted sliver, or a slice that's very nearly a board.
- A slice is never crosscut from its lumber, and is never rounded up into a board. It's a solid whose
  nearest length is over 1/32" less than its lumber's thickness, or is nothing at all. That length is from
  long point to long point, so a sheet 0.02" thick that crosses a 2x6 at 45° is no slice, and is 5 9/16"
  of 2x6. Thinner lumber may still give it, so a 1" slice of 4x4 is 3 1/2" of `5/4x6 ripped to 3 1/2"`.
- A triangle in 1/64" lumber is unrecognized if its length rounds to nothing.
- A board with a notch, a hole, a beveled or tapered rip, or two cuts on one end isn't a plain board, and
  is unrecognized.
- Sizes go to the nearest 64th of an inch. The closest lumber wins, judged by the size that's farther
  off and then by the other. After that, the earlier line wins.
- A lumber list is refused if it's empty, or repeats a name, a size or a heading. Its other columns are
  ignored, and thickness and width may be in either order. A fraction has to be less than one, so
  `11/2` and `4/4` are refused.
- Groups are in the lumber list's order. Within a lumber, full width comes first and then the rips from
  widest to narrowest, each longest first. They're labeled A to Z, AA, AB and so on.
- A board is described in the position with the least bevel, and then with its squarer end on the left.
- Faces that lie in one plane, to 1/300", count as one side. A board may still be unrecognized if its
  faces are about 0.1" across and its coordinates are only good to 0.001".
- Two end cuts may meet at the board's edge. If they cross inside it in the design, or by more than
  1/32" when they're sawn as printed, the shape is unrecognized.
- A solid that's made of separate shells is unrecognized, even if they lie on top of each other. It
  isn't damaged, so the exit code stays 0.
- Each run replaces every label, and clears those of unrecognized shapes.
- Labels are saved before the list is printed. If they can't be, or the model was changed during the
  run, no list or plan is printed.
- Saving labels replaces the model's file, so another hard link to it keeps the old labels.
- `sample` never replaces a file.
- A plan's `lengths` are whole feet from 1 to 100, in any order, and a blank cell means none. With
  `--plan`, a missing column or a bad cell is refused, even for lumber that the model doesn't use.
  Without it the column is ignored, and `--kerf` and `--trim` are refused.
- The range of `--kerf` and `--trim` goes by what's written, before it's rounded. So `--kerf 12.001` is
  refused, and `--kerf 0.001` is no kerf at all.
- A planned piece comes whole from its own lumber, and takes its printed length. Angled ends don't nest.
- All the pieces from one board have the same width, and it gives just one strip, however narrow that is.
- A cut eats kerf ÷ (cos miter × cos bevel), by the printed angles, rounded up to a 64th. A board's gap is
  the most that any end of its pieces eats.
- Pieces fit a board if their lengths, both trims and one gap between neighbors come to at most its
  length. The offcut is what's left after one more gap, rounded down to 1/16", and is never negative.
- A piece that fits no length is left out, and the exit code is 1. Unrecognized shapes are never planned.
- Each width of a lumber is planned by itself. If it has at most 12 pieces to plan, or at most 40 under at
  most four labels, the plan buys the fewest feet possible. On a tie, it buys the fewest of the longest
  length, then of the next, and so on. Pieces that are left out don't count toward those numbers.
- Otherwise it never buys more than taking pieces in label order, putting each on the first
  longest-length board with room, and then swapping each board for the shortest that holds its pieces.
- The order and the sawing go in the lumber list's order, and then longest first, ripped or not. Identical
  boards share a row, and of two rows the one with more of the first label where they differ comes first.
