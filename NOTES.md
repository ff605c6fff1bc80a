# Notes

## Open questions about the spec
- **Is a block that's wider than it is long a board?** The spec matches the cross section in the long
  direction, which would leave a 6" block of 2x10 unrecognized. Decks have many of those, so when the
  long direction matches no lumber, the other directions are tried. A slice that's shorter than its
  lumber is thick, such as a post's base plate, is never a board. The price is that a 9 1/4" strip
  that's ripped to 2" is listed as 2" of 2x10, with its grain running across it.
- **How alike are "identical" pieces?** Here they have the same lumber, the same length to 1/16" and
  the same angles to 0.1°. Rotating a board rounds its coordinates, so a measurement that sits exactly
  where the rounding changes could go either way. No rule avoids that altogether. This one puts the
  change just under halfway between two marks, where no round dimension falls.
- **Should notched boards be recognized?** The spec speaks only of lengths and end cuts. A board with a
  notch, a hole, a rip or two cuts on one end is unrecognized, so that no cut goes unmentioned.
- **How closely does a sawn piece have to match the design?** The spec doesn't say. Here each cut has
  to pass within 1/8" of the design's corners, on the lumber's listed size, and leave its length to
  1/8". Past about 70°, a tenth of a degree can move a corner by more than that. So a long taper, such
  as a 48" by 5 1/2" triangle, is unrecognized unless some setting happens to give it. Printing finer
  angles would list more of them.
- **May a pointed wedge's length be rounded up?** Here it goes to the nearest 1/16". If that's shorter,
  the cuts may cross by more than 1/32", and the wedge is unrecognized. That befalls a triangle of 2x6
  with one 22.5° miter, and about a quarter of those from 15° to 30°. Rounding up would list them.
- **Should fewer cuts win over the longest direction?** The spec says the long direction, so a 50" by
  5 1/2" triangle is listed along its hypotenuse with two cuts, though it was drawn with one.

## Rules that must always hold
1. Every solid appears exactly once, in the cut list or among the unrecognized shapes.
2. Moving or rotating a board never changes its group.
3. Boards share a group exactly when one can be turned to match the other. So mirror images share one
   only if turning one over makes them the same.
4. If I saw what a line says, I get the board in the design. A shape that takes more than that, or
   whose links are broken, is never passed off as a board.
5. The label on a solid is the one on its line of the cut list, and no two lines have the same label.
6. Writing labels changes nothing else in my model, and never leaves it half written.

## Other rules
- If a solid can be sawn from the list in more than one way, the longest wins, so a 3 1/2" block of 2x6
  is listed as 5 1/2" of 2x4.
- Sizes are compared in 64ths of an inch. The closest lumber wins, judged by the size that's farther
  off and then by the other. After that, the earlier line wins.
- A lumber list is refused if it's empty, or repeats a name, a size or a heading. Its other columns are
  ignored, and thickness and width may be in either order. A fraction has to be less than one, so
  `11/2` is refused.
- Groups are in the lumber list's order, and then longest first. They're labeled A to Z, AA, AB and so on.
- A board is described in the position with the least bevel, and then with its squarer end on the left.
- Faces that lie in one plane, to 1/300", count as one side. A board may still be unrecognized if its
  faces are about 0.1" across and its coordinates are only good to 0.001".
- Two end cuts may meet at the board's edge. If they cross inside it in the design, or by more than
  1/32" when they're sawn as printed, the shape is unrecognized.
- A solid that's made of separate shells is unrecognized, even if they lie on top of each other. It
  isn't damaged, so the exit code stays 0.
- Each run replaces every label, and clears those of unrecognized shapes.
- Labels are saved before the list is printed. If they can't be, or the model was changed during the
  run, no list is printed.
- Saving labels replaces the model's file, so another hard link to it keeps the old labels.
- `sample` never replaces a file.
